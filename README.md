# question-review

Reviews a home-grown placement test from its keys and answer sheets. It ranks each version's
questions by difficulty and usefulness, gives its reliability, lists the wrong options that attract
strong learners, puts versions that share enough questions on one scale, and counts the placements
that are too close to call.

    stet build
    tmp/main example/keys.csv example/sheets.csv --levels example/levels.csv

That prints [example/report.txt](example/report.txt). In its made-up data, version B is harder than
A and has the wrong key for `dont`, and version C shares too few questions to be compared.

## The files
They're CSV in UTF-8, with commas or semicolons. Columns with other headings are ignored, but in the
answer sheets any heading that's a whole number, even a year, is taken for a question's.

Don't use ditto marks (`"`), since CSV reads all that's between two of them as one cell. In any file,
a row or header is refused for stray quotes if it has a cell which, once trimmed, begins and ends
with the file's separator, or is just that separator. A note of that form, such as `", late,"`, is
refused too.

**Keys** have a row for each question of each version, in the order it's asked. A question is shared
if it has the same name in two versions, and then it needs the same options and answer in both.

    version,question,options,answer
    A,articles,ABCD,B
    A,négation,VF,F
    A,imparfait,ABCD,D

**Answer sheets,** in one file or several, have the answer to a version's first question in column
1, and so on. Leave a cell empty or write `-` for no answer. That counts as *skipped* if anything is
marked after it, and otherwise as *unreached*. Write `*` for a double or unreadable mark, which is
wrong. Each correct answer scores one point. A sheet with no mark counts as a score of 0, and the
report names it, so that you can remove it if it's an absentee's. Those inflate the reliability.

    taker,version,1,2,3
    Zoé,A,B,F,D
    Luc,A,,V,

A row needs a cell, even an empty one, for each of its version's questions, or it's refused for
having too few cells. Cells after those may be left off. These slips can't be noticed, so long as
each answer lands on a question that has that option:
- A forgotten cell in a row that still has enough, because an empty one follows the answers. That
  happens with an empty note, or a short version's row that's padded to the width of a longer one.
- Answers typed one column off in a spreadsheet, which pads every row when it saves the file.
- An extra cell that pushes out only a blank, pushes the last answer into an ignored column, or makes
  up for a forgotten cell.
- A file that's cut off between two rows, or just before a row's last answer.

**Levels** give the lowest score of each class, starting from 0. Give them for one version, and they
carry over to the others on its scale. A version on another scale needs rows of its own. It then
leaves the places on other scales to the versions that have none.

    version,level,from
    A,Débutant,0
    A,Avancé,2

A paper can't measure beyond its ends. So where a perfect score outside the highest level, or a 0
outside the lowest, would be "clear", it's called "unknown". Perfect means every scored question.
The taker keeps their level, is always listed, and counts under "Couldn't be judged".

## The stronger and the weaker half
With `--halves`, each version that has takers gets another table, under its table of questions and
in the same order. These are two of the example's rows for version A:

    Question    Stronger half  Weaker half  Gap
    comparatif      88% of 16    28% of 18   60
    dépanneur       56% of 18    74% of 19  -18

So 88% of the 16 stronger takers got `comparatif` right, and 28% of the 18 weaker ones. A good
question has a wide gap. A negative one means that the weaker half did better.

- Those who reached the question are split at their median score **on the other questions**. So the
  halves can change from row to row, and can differ from a count by hand that goes by total scores.
  By the total, a right answer would help to put its own taker in the stronger half, and even a
  useless question would show a gap.
- Anyone exactly on the median is in neither half, so the two can differ in size. With an even number
  of takers, the median is midway between the middle two.
- A skipped question or a `*` isn't right. Percentages are rounded like Success, and Gap is the first
  printed one minus the second. An empty half shows `-`, and then so does Gap.
- With `--rescore`, all of this goes by the new scoring.

## Rescoring
To mend bad questions without touching the other files, list them in a file for `--rescore`. A row
applies to every version that asks the question. `accept` is the word `drop`, or the options that
now earn the point in place of the key, written together in any order or case.

    question,accept
    dont,B
    magasiner,AC
    dépanneur,drop

The whole report then uses the new scoring. Its section "Rescoring" gives the old and new keys and
reliabilities and, with `--levels`, everyone whose level differs from what they'd get without it.

- A dropped question is in no score, figure or link, so two versions can lose their link or gain
  one. The sheets still need its cell, and the other questions keep their numbers. Every version has
  to keep a question.
- Cut scores stay as they're written. If a scale's base asks 20 questions and 19 are scored, scaled
  scores and margins on that scale are multiplied by 20/19. A version that's placed by its own cut
  scores uses its own ratio. "Score" and the summary stay plain counts.
- That treats a dropped question as one of average difficulty. So dropping a very hard or easy
  question shifts everyone a little: up if it was hard, and down if it was easy.
- Write `AC` and not `A,C`. In a file with commas and a column for notes, the `C` would be taken for
  a note.

## Options
| Option | What it sets | Default |
|-|-|-|
| `--levels FILE` | The cut scores. Nobody is placed without them | |
| `--rescore FILE` | The questions to drop, or to score by another key | |
| `--everyone` | Lists every placement, and not just the doubtful ones | |
| `--halves` | Shows how the stronger and the weaker half did on each question | |
| `--margin N` | How many standard errors from a border are too close to call | 1 |
| `--order NAME` | Lists questions by `usefulness`, `difficulty` or `position` | `usefulness` |
| `--min-shared N` | The questions that two versions must share. A fifth of the longer one is always needed | 8 |
| `--min-takers N` | The takers that a version needs to be compared | 10 |

It exits with 1 for a mistake in a file, 2 for one on the command line, and 3 if output was lost.
A closed pipe, as with `| head`, gives 141.

## Methods
- **Difficulty** goes by success, the share of all takers who got the question right. So a late
  question looks harder than it is if people ran out of time.
- **Usefulness** is the point-biserial correlation with the score on the other questions, among
  those who reached the question.
- **Reliability** is KR-20, which also gives the standard error of measurement.
- **Figures** are worked out exactly, and an exact half rounds up, or away from 0 if it's negative.
  Levels go by the scaled score as it's printed.
- **Versions** are linked through the shared questions that have the same number in both, or that
  three in four takers of each reached. A group's *lead* is its mean percentage on those, minus its
  mean percentage on its whole version, unrounded. A percentage on B is worth that percentage on A,
  plus B's lead, minus A's. So B's margin is multiplied by A's scored questions over B's.
- Two versions aren't compared if either group's mean percentage on those questions is over 20 points
  from that on its whole version. One is called harder or easier only if the two percentages in the
  finding are 5 points or more apart.

## Limits
The rates here are from 400 simulated sittings each, of two equally hard versions. They use Rasch's
model, with difficulties from −2 to 2, abilities of deviation 1, and 1 guess in 4 right. Unless they
say otherwise, the groups average 75% and 50%, and the shared questions run from easy to hard.
- The margin for close calls covers the test's error but not the link's, so a converted placement
  can be "clear" and still wrong.
- **The shared questions must separate learners about as well as the others do.** If they separate
  less, the weaker group's version looks harder, and larger groups don't help. With 8 of 40 shared,
  and those only half as sharp, it was called harder about 79 times in 100 with groups of 40, and
  every time with groups of 500. So share questions that have a typical Separation.
- A link from small groups or few shared questions is rough. This is how many times in 100 the weaker
  group's version was called harder, and how many easier. Equal groups gave much the same.

      Shared    Groups of 12  Groups of 40  Groups of 500
      15 of 30      8 and 10       1 and 0        0 and 0
      8 of 40      19 and 20       7 and 5        0 and 0

- The 20-point rule can miss lopsided questions, most of all if both groups score near the top or the
  bottom. With groups of 20 and only the 8 easiest of 30 questions shared, it refused 62 links in 100
  between groups that averaged 69% and 56%. Between groups of 90% and 80% it refused 4, and the
  weaker one's version was called harder 63 times. So share questions from easy to hard.
- The links assume that everyone gets the same time. A group with a shorter sitting looks weaker.
- A shared question that has moved stays out of the link if too few reached it. If that group was
  just slower, this can shift the conversion. The sheets can't tell which it was.
- There's no scale through a third version, so every two on a scale have to share enough. In a tangle
  of links, new cut scores can still move the other versions between scales and leave one unplaced.
- Stray quotes that join two rows needn't leave a separator at both ends of a cell, as when one is in
  the first or last column. They're then noticed by the name of a version in the row that they take
  in, or of a question in the rescoring file, so they're missed if that name is misspelled. In the
  keys, sheets and levels they can also be missed if the name comes after the closing quote and lands
  in an ignored column.
- The report is in English.

## What's proved, and what's tested
The proofs cover every run that gets to its answer. They take the claims of Stet's own libraries as
given, and don't rule out a crash. They stop at a table's cells, so the headings, the layout, and
that each table gets onto the page are only tested.

**Rounding**
- Proved: scaled scores, margins, KR-20, separations, pulls and the mean scores beside them are their
  formulas' exact values, rounded once, with halves away from 0.
- Only tested: the same of the summary's mean, deviation and standard error, and of a finding's
  percentages.

**From the files to the sheets**
- Proved: if the sheets files are accepted, each row that isn't empty becomes exactly one sheet, of
  the version that it names, with that row's taker and the answers under its numbered headings.
  Every answer comes from a cell that's really in the row, and is a blank, a `*` or one of the
  question's options. There are no other sheets, no name has two for one version, and every version
  is handed to the report.
- That goes by the rows and cells as CSV reads them, which may not be as you typed them. Noticing
  stray quotes is only tested, and misses some that join two rows (see "Limits").
- Only tested: that good files are accepted, guessing the separator, and the place and wording of a
  mistake.
- Only tested: reading the keys, the levels and the rescoring file, telling that two questions are
  the same, and handing the levels and the rescoring to the report.

**Counts**
- Proved: each answer is marked correct, wrong, skipped or unreached as described above. A version's
  table has one row for each scored question, in any `--order`, with its number on the paper. The
  four counts in a row are those of the question that it names, and add up to the version's takers.
- Proved: a row's success is the percentage of all takers who got its question right, or a dash if
  nobody reached it. Each question that anyone reached gets a difficulty rank, and one that fewer
  people got right never ranks as easier.
- Only tested: the numbers printed under Hardest and Best, the verdicts, the order of the rows, each
  version's summary table and its list of empty sheets.

**Leaving the question out**
- Proved: a question's separation, a wrong option's pull, and the two mean scores beside a pull use
  only the takers who reached the question, and only their scores on the other questions.
- Proved: the wrong options that are found are exactly those that meet the rule in NOTES.md,
  strongest first.
- Only tested: that the correlation matches the textbook's, writing the separation as text, and
  printing the wrong options.

**Halves**
- Proved: the table has the rows of the table of questions, in the same order. A row gives the size
  and the percentage right of each half of its own question, and their gap, or dashes as described
  above. The halves are those who reached the question and are above, or below, their median score on
  the other questions.
- Proved: nobody is in both halves, and nobody who didn't reach the question is in either. Everyone
  in the stronger half did better on the other questions than everyone in the weaker.
- Only tested: that `--halves` adds these paragraphs and tables, and changes nothing else.

**Scales**

A link converts one version's scores to another's. A scale counts in the points of its first
version, which is its base.
- Proved: a question only counts as shared, or carries a link, if both versions score it, and by the
  same key.
- Proved: every two versions on one scale share at least `--min-shared` questions, and a fifth of
  each. A link also needs that many shared questions that three in four of each group reached, and
  `--min-takers` on both sides.
- Proved: for every two versions on one scale, each group's mean on the shared questions that their
  link would use is within 20 points of its mean on its whole version, in whole percentages.
- Proved: a pair that meets those rules isn't refused for breaking them. It can still be refused for
  scores that are all the same, and that check is only tested. So it isn't proved that two versions
  which qualify do get linked.
- Proved: a version's scores go through its own link to its scale's base. A scale's conversion table
  only uses the links of versions on that scale.
- Proved: a version without cut scores passes over an earlier scale only if it can't be linked to the
  base, or to an earlier member that has no cut scores either. Every earlier version with cut scores
  offers it a scale. One with cut scores passes over an earlier scale only if it can't be linked to a
  member, or if it's the base for a version without any. Listing those with cut scores first is only
  tested.
- Proved: a link shifts a percentage by its own group's lead, minus the other's. If the two leads are
  the same, a scaled score is just the same percentage of the base's questions. "Limits" says when a
  weaker group can still make a version look harder.
- Only tested: all that's printed under "Versions compared", and that each scaled score gets into its
  own cell of a conversion table.

**Placements**
- Proved: each taker's level and call come from their own score, converted to the scale of the cut
  scores that are used, and from their version's margin. The margin is `--margin` times the
  version's standard error, converted to that scale too. A higher scaled score never gets a lower
  level.
- Proved: a placement is too close to call exactly when a border, half a point below a cut score, is
  within the margin. So no error within the margin would change a clear placement, though the link's
  own error could. With no standard error, the call is unknown.
- Proved: a perfect score is only clear in the highest level, and a 0 only in the lowest. Elsewhere
  it's unknown, unless it's too close to call. Any other placement with a margin is clear or too close.
- Proved: a taker's row has their own name, scores and level, and says "clear" only if the call is.
  Everyone who isn't clear has a row. The total under "Placements" counts every close call.
- Those proofs go by the scaled score and the margin as printed, to one place. Only tested: that
  this rounding can't hide a close call, that the standard error's formula is the textbook's, the
  count for each level and for "Couldn't be judged", and the names of the levels in a close call.

**Rescoring**
- Proved: rescoring keeps the same sheets. Every question that isn't dropped is scored, by its new
  key if it has one, and no other is. Who skipped a question or didn't reach it never changes.
- Proved: a placement's scaled score and margin are multiplied by the questions asked over those
  scored, of the version whose cut scores are used.
- Proved: the takers listed as changed are exactly those who would get another level from the same
  sheets and options without `--rescore`. They're in order, with their own old and new scores and
  levels.
- Only tested: the call in those rows, the "Changed level" line, the tables of keys and
  reliabilities, and that "Reached the end" and empty sheets count marks on dropped questions.

The tests run generated files through the whole command, and compare the printed counts with a plain
model's. Links are tried on generated groups with the same lead, and to within a point on simulated
learners whose true scores are known. Scales are compared with a plain model on generated families
of five versions, and the figures of 10,000 small sittings with whole-number arithmetic. A script
runs 50,000 sheets of 100 questions, plainly, with rescoring and with `--halves`.
