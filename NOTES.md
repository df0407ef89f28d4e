# Notes

## Rules that must always hold
1. A question is always compared with scores that leave that question out.
2. Wrong, skipped and unreached answers are counted separately, and add up with the correct ones to
   the number of takers. Rescoring never changes who skipped a question or didn't reach it.
3. Within a version, a question that fewer people got right never ranks as easier.
4. No sheet is dropped, counted twice or guessed at, and a missing cell is never read as a blank
   answer. A mistake in a file stops the review, and the message says where it is. The slips that
   can't be noticed are among README.md's limits.
5. Two versions are never on one scale if they share too few questions, or if those that their link
   would use are over 20 points easier or harder than either whole version, for its own group. A
   question only counts as shared, or carries a link, if both versions score it the same way.
6. A version isn't called harder just because a weaker group took it. If two groups have the same
   lead, converting between their versions changes no percentage, however far apart the groups are.
7. No placement is called clear if the test's own error could put that person in another level. A
   perfect score is only clear in the highest level, and a 0 only in the lowest.
8. The takers listed as changed are exactly those whose level differs from the same command's
   without `--rescore`. Gaining or losing a placement counts, even on a version that asks no rescored
   question.
9. Nobody is in both the stronger and the weaker half, and nobody who didn't reach a question is in
   either. `--halves` adds only its own paragraphs and tables to the report.

## Other rules
### Files
- Names of versions, questions, takers and levels are compared without regard to case. Accents
  count, and so do the spaces inside a name and the kind of apostrophe.
- A person may take several versions, but has one sheet for each. A retake needs another name.
- A row of the answer sheets may leave off the cells after its version's questions.
- In any file, a row or header is refused for stray quotes if it has a cell which, once trimmed,
  begins and ends with the file's separator, or is just that separator. A tab isn't trimmed if it's
  the separator.
- A quoted cell may have several lines. It's refused as stray quotes if one of its pieces, between
  separators and line ends, is just a version's name. So is a header of several lines in which a
  version's name heads an empty column. The rescoring file goes by questions' names instead. There
  alone, a row or header of several lines is also refused if one fills a cell of an ignored column.

### Output
- Figures are worked out exactly, and an exact half rounds up, or away from 0 if it's negative.
- A closed pipe, as with `| head`, gives the exit code 141.

### Questions
- A taker with an empty sheet reached nothing, and is placed, since true beginners hand them in. A
  paragraph just above the version's summary table names them all, in the order read. A sheet with a
  `*` isn't empty.
- Questions are ranked within their version, since different groups took each one. Ranks and verdicts
  go by the figures as they're printed, and equal figures share a rank.
- A question that nobody reached has dashes for its success and its ranks, and is listed last, even
  by `--order difficulty`.
- Separation and pull are point-biserial correlations, among those who reached the question.
- A wrong option is listed if at least 3 people picked it, and its pull is at least 0.10 and at
  least 1/√n, where n people reached the question. The strongest pull comes first.
- With `--halves`, each version that has takers gets a table under its questions, in the same order.
  Those who reached a question are split at their median score on the other questions, so the halves
  can change from row to row. With an even number of takers, the median is midway between the middle
  two. Anyone exactly on it is in neither half.
- In a half, a skipped question or a `*` isn't right. Gap is the stronger half's printed percentage
  minus the weaker's. An empty half shows `-`, and then so does Gap.

### Scales and placements
- A link uses the shared questions that have the same number in both versions, or that three in four
  takers of each reached. Only those that three in four reached count toward the number that it
  needs. It's refused if the scores on a version, or on those that it uses, are all the same.
- A version is called harder or easier if its group's mean, and what that's worth on the earlier
  version, are 5 points or more apart, in whole percentages as printed. So a gap between 4 and 5 can
  go either way. The scores are converted whatever the judgment.
- The 20 points of rule 5 go by whole percentages too, though a link's leads are unrounded. Any
  other reason for not comparing comes first. If both groups fail, the finding names the version
  that's earlier in the report.
- Versions with cut scores come first in the report, and each starts as the base of its own scale. In
  report order, each of the others joins the first scale that it can, or else starts one. Last, in
  report order, each version with cut scores that's still alone joins the first scale that it can,
  among those whose base is earlier.
- A version that has its own cut scores is placed by them, even if it's on another version's scale.
- Levels go by the scaled score as it's printed, which can fall below 0 or above the base's top score.
  The border between two levels is half a point below the cut score.
- A margin is stretched to the scale just as its version's scores are.
- A standard error of 0 counts as none, and a perfect score means every scored question. A taker whose
  call is "unknown" keeps their level, is always listed, and counts under "Couldn't be judged".

### Rescoring
- The options to accept may be in any order or case, and may be the old key or every option. `drop`
  in any case is the word, even for a question with the options D, R, O and P. Every version has to
  keep a question.
- A dropped question is in no score, figure or link, so two versions can lose their link or gain one.
  It keeps its cell on the sheets, and the others keep their numbers. A mark in that cell counts for
  skipped or unreached, "Reached the end" and empty sheets.
- Cut scores are out of all the questions asked. Scaled scores and margins are multiplied by the
  base's questions asked over those scored, after any link and before rounding. A version that's
  placed by its own cut scores uses its own ratio. "Score" and the summary are plain counts.
- The section "Rescoring" gives the old and new keys and reliabilities, and with `--levels` the
  changes of level.
