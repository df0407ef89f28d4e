# Notes

## Open questions
- **Should giving a version cut scores never take away another's placements?** In a tangle of links
  it still can, by the owner's order of joining. Say the keys list C, A, B, D and E, and the links are
  A–B, A–D, A–E, B–C and B–E. With cut scores for A, B and E are placed. Add some for C, and B moves
  to C's scale, D takes its place on A's, and E isn't placed. The report says so, and cut scores for
  E mend it.

## Rules that must always hold
1. A question is always compared with scores that leave that question out.
2. Wrong, skipped and unreached answers are counted separately, and add up with the correct ones to
   the number of takers.
3. Versions with too few shared questions are never put on one scale.
4. A version isn't called harder just because a weaker group took it. If two groups have the same
   lead, converting between their versions changes no percentage, however far apart the groups are.
5. No placement is called clear if the test's own error could put that person in another level.
6. No sheet is dropped, counted twice or guessed at. A mistake in a file stops the review, and the
   message says where it is.
7. A cell that's missing from a sheet is never read as a blank answer.
8. Within a version, a question that fewer people got right never ranks as easier.
9. No two versions are on one scale if their shared questions, meaning those that their link would
   use, are over 20 points easier or harder than either whole version, for its own group.
10. A question only counts as shared, or carries a link, if both versions score it, and score it the
    same way.
11. The takers listed as changed are exactly those whose level differs from the same command's
    without `--rescore`.
12. Rescoring never changes who skipped a question or didn't reach it.
13. Nobody is in both the stronger and the weaker half, and nobody who didn't reach a question is in
    either.
14. `--halves` adds its paragraphs and tables, and changes nothing else in the report.
15. A perfect score is only "clear" in the highest level, and a 0 only in the lowest.

## Other rules
- Names of versions, questions, takers and levels are compared without regard to case. Accents
  count, and so do the spaces inside a name and the kind of apostrophe.
- A person may take several versions, but has one sheet for each. A retake needs another name.
- A quoted cell may have several lines. It's refused as stray quotes if one of its pieces, between
  separators and line ends, is just a version's name. So is a header of several lines in which a
  version's name heads an empty column. In the rescoring file, questions' names are used for this,
  and a row or header of several lines is also refused if one fills a cell of an ignored column.
  The owner chose to keep that last check out of the other files, where it would refuse good notes,
  and accepts the gap in rule 6 that README.md gives under "Limits".
- In a file that's separated by tabs, a tab isn't trimmed when looking for a separator at both ends
  of a cell, so ditto marks are refused there too.
- An empty sheet counts as a taker who scored 0 and reached nothing, and is placed, since true
  beginners hand them in. A paragraph just above the version's summary table names them all, in the
  order read. A sheet with a `*` isn't empty.
- Ranks and verdicts go by the figures as they're printed. Equal figures share a rank.
- Success is out of all the version's takers. A question that nobody reached has dashes for its
  success and its ranks, and is listed last, even by `--order difficulty`.
- A version is judged by its group's mean and what that's worth on the earlier version, in whole
  percentages as printed. A gap of 5 points or more is harder or easier, and less is about as hard.
  So a gap between 4 and 5 can go either way. The scores are converted whatever the judgment.
- Questions are ranked within their version, since different groups took each one.
- Two versions need 8 shared questions (`--min-shared`), and always a fifth of the longer one. Only
  scored questions count, there and in every score, percentage and reliability.
- Rule 9 goes by each group's mean percentages, whole and with halves rounded up. Any other reason
  for not comparing comes first. If both groups fail, the finding names the version that's earlier
  in the report.
- There's no scale through a third version: every two versions on a scale have to be linked to each
  other. A version never borrows cut scores from one on another scale.
- Each version with cut scores starts as the base of its own scale. In report order, each of the
  others joins the first scale that it can, or else starts one. Last, in report order, each version
  with cut scores that's still alone joins the first scale that it can, among those whose base is
  earlier. So if B and C can each be linked only to A, one without cut scores joins A's scale before
  one with them, and otherwise the earlier one does. The other is only compared with A.
- Everyone is taken to get the same time, so unreached questions score 0.
- A shared question stays out of a link only if it has another number in each version, and over a
  quarter of a group didn't reach it.
- A converted score can fall below 0 or above the base's top score, and isn't trimmed.
- The cut scores come from the teacher's file. A placement is too close to call if one standard
  error (`--margin`) would change it. That margin doesn't include the link's error.
- Versions with cut scores come first in the report. A version that has its own cut scores is placed
  by them, even if it's on another version's scale.
- If a version's standard error is missing or 0, its takers are placed, with the call "unknown".
- A wrong option is listed if at least 3 people picked it, and its pull is at least 0.10 and at
  least 1/√n, where n people reached the question.
- By rule 1, a question's halves are split at the median score on the other questions, and not at
  the median total. Gap goes by the two percentages as they're printed.
- In the rescoring file, `drop` in any case is the word, even for a question with the options D, R,
  O and P. A row may accept the old key, or every option.
- A dropped question keeps its cell on the sheets, and the others keep their numbers. A mark in that
  cell counts for skipped or unreached, "Reached the end" and empty sheets.
- Cut scores are out of all the questions asked. Scaled scores and margins are multiplied by the
  base's questions asked over those scored, after any link and before rounding. A version that's
  placed by its own cut scores uses its own ratio.
- Gaining or losing a placement is a change of level. It can happen on a version that asks no
  rescored question, since its link can change.
- The report is in English. Names may be in any language.
