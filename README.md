# question-review

This command is for a teacher who places people in classes with a home-grown test that has several
versions. From the keys and the answer sheets, it shows which questions work, how reliable each
version is, whether one is harder than another, and whose placement is too close to call.

## Running it
Build the program, and give it the keys, the answer sheets and the lowest score of each class:

    stet build
    tmp/main example/keys.csv example/sheets.csv --levels example/levels.csv

That prints [example/report.txt](example/report.txt), which ends with a guide to its figures. These
are a few of its lines:

    Question  Option  Picked by  Pull  Their score  Key  Key's score
    dont      B              10  0.57         15.1  A            7.3

    A and B       10       8  B is harder: its mean of 54% is worth 70% on A
    A and C        3       8  not compared: too few shared questions

    Too close to call: 41 of 76 placements. Not placed: 12 takers.

Strong learners answered B to `dont`, so its key is probably wrong. Version B is harder than A, and
its scores are raised to make up for that. Version C shares too few questions to be compared, so its
12 takers aren't placed.

## How it works
A question's **success** is the share of all takers who got it right. Its **separation** is the
correlation between getting it right and the score on the other questions, and a wrong option's
**pull** is the same for picking that option. A version's **reliability** is KR-20, which also gives
its **standard error**, or how many points a score is typically off by. With `--halves`, the
takers are also split by their scores on the other questions, and a good question shows a wide
**gap** between the stronger half's success and the weaker's.

Different groups take different versions, so versions are compared through the questions that they
share. A group's **lead** is its mean percentage on those, minus its mean percentage on its whole
version. A percentage on B is worth that percentage on A, plus B's lead, minus A's. That conversion
is a **link**. The **20-point rule** refuses one if either lead is more than 20 points from 0.

A **scale** is a set of versions that are all linked to each other. It counts in the points of its
first version, which is its **base**, and a score in those points is a **scaled score**.

A **cut score** is the lowest score of a class, or **level**. A placement is **too close** to call
if an error within its **margin** would change the level, and otherwise it's **clear**. It's
**unknown** if there's no standard error. So is an otherwise clear perfect score outside the highest
level, or 0 outside the lowest, since a paper can't measure beyond its ends.

## The files
The files are CSV in UTF-8, with commas or semicolons, and other columns are ignored. Don't use
ditto marks (`"`), since CSV reads all that's between two of them as one cell.

**The keys** have a row for each question of each version, in the order it's asked. A question with
the same name in two versions is shared, and needs the same options and answer in both.

    version,question,options,answer
    A,articles,ABCD,B
    A,négation,VF,F
    A,imparfait,ABCD,D

**The answer sheets** have the answer to the first question in column 1, and so on, and may be in
several files. Each correct answer scores one point. Write `*` for a double or unreadable mark, which
is wrong. An empty cell or a `-` is *skipped* if anything is marked after it, and otherwise it's
*unreached*. A row needs a cell, even an empty one, for each of its version's questions.

    taker,version,1,2,3
    Zoé,A,B,F,D
    Luc,A,,V,

**The levels** give the cut scores, starting from 0. A base's cut scores carry over to the other
versions on its scale, and a version on another scale needs rows of its own.

    version,level,from
    A,Débutant,0
    A,Avancé,2

**A rescoring file** mends bad questions in every version that asks them. Under `accept`, write the
options that now earn the point, or `drop`. The whole report then uses the new scoring, and lists
everyone whose level changes. The other files stay as they are, even the cut scores.

    question,accept
    articles,AC
    imparfait,drop

## Options
| Option | What it does | Default |
|-|-|-|
| `--levels FILE` | Gives the cut scores. Nobody is placed without them | |
| `--rescore FILE` | Gives the questions to drop, or to score by another key | |
| `--everyone` | Lists every placement, and not just the doubtful ones | |
| `--halves` | Shows how the stronger and the weaker half did on each question | |
| `--margin N` | Sets the margin, in standard errors | 1 |
| `--order NAME` | Lists questions by `usefulness` (separation), `difficulty` or `position` | `usefulness` |
| `--min-shared N` | Sets how many questions a link needs. It always needs a fifth of the longer version | 8 |
| `--min-takers N` | Sets how many takers a version needs for a link | 10 |

The command exits with 1 for a mistake in a file, 2 for one on the command line, and 3 if output was
lost. [NOTES.md](NOTES.md) has the finer rules.

## Limits
**Some good files are refused.**
- A file with semicolons is refused if a heading and its cells have commas, and its rows end in a
  spare `;`.
- A note that begins and ends with the separator, such as `", late,"`, is taken for ditto marks.
- In the answer sheets, any heading that's a whole number, even a year, is taken for a question's.

**Some slips in the files go unnoticed.**
- Answers can shift, so long as each lands on a question that has that option. They may be typed one
  column off, or a cell may be forgotten in a row that has a spare empty one at its end. An extra cell
  is missed if it pushes out only a blank, pushes the last answer into an ignored column, or makes up
  for a forgotten cell.
- A file can be cut off between two rows, or just before a row's last answer. A rescoring file that's
  cut off at `,d` accepts D, and drops nothing.
- Sorting the keys marks the sheets by the wrong answers.
- Names that differ by a no-break space or an invisible character count as two people.
- In a file with commas, beside a column for notes, the answer `A,B` is read as A, and the cut score
  `1,5` as 1. So in the rescoring file, write `AC` and not `A,C`.
- Stray quotes that join two rows needn't leave a separator at both ends of a cell, as when one is in
  the first or last column. They're then noticed by the name of the version that they take in, or of
  the question in the rescoring file, so they're missed if it's misspelled. In the keys, sheets and
  levels, they can also be missed if that name comes after the closing quote, in an ignored column.

**Some figures can mislead.**
- An empty sheet counts as a score of 0. An absentee's inflates the reliability, and can change other
  people's levels through the link. The report names empty sheets, so that you can remove those.
- A late question looks harder than it is if people ran out of time.
- A dropped question is treated as one of average difficulty. So dropping a very hard one shifts
  everyone up a little, and dropping a very easy one shifts them down.
- The report is only in English.

**A link is an estimate.** The rates here are from 400 simulated sittings each, of two equally hard
versions. They use Rasch's model, with difficulties from −2 to 2, abilities of deviation 1, and 1
guess in 4 right. Unless they say otherwise, the groups average 75% and 50%, and the shared questions
run from easy to hard.
- The margin covers the test's error but not the link's, so a converted placement can be "clear" and
  still wrong.
- The shared questions must separate learners about as well as the others do, or the weaker group's
  version looks harder. With 8 of 40 shared, and those only half as sharp, it was called harder about
  79 times in 100 with groups of 40, and every time with groups of 500. So share questions that have
  a typical separation.
- A link from small groups or few shared questions is rough. This is how many times in 100 the weaker
  group's version was called harder, and how many easier. Equal groups gave much the same.

      Shared    Groups of 12  Groups of 40  Groups of 500
      15 of 30      8 and 10       1 and 0        0 and 0
      8 of 40      19 and 20       7 and 5        0 and 0

- The 20-point rule can miss shared questions that are too easy or too hard, most of all if both
  groups score near the top or the bottom. With groups of 20 and only the 8 easiest of 30 questions
  shared, it refused 62 links in 100 between groups that averaged 69% and 56%. Between groups of 90%
  and 80% it refused 4, and the weaker one's version was called harder 63 times. So share questions
  from easy to hard.
- Links assume that everyone gets the same time, so a group with a shorter sitting looks weaker.
- A shared question that has moved stays out of the link if too few reached it. If that group was
  just slower, this can shift the conversion, and the sheets can't tell which it was.
- There's no scale through a third version. In a tangle of links, new cut scores can move the other
  versions between scales and leave one unplaced.

## What's proved, and what's only tested
The proofs cover every run that gets to its answer. They take Stet's own libraries as given, and
don't rule out a crash. They stop at a table's cells, so the headings, the layout, the order of the
report and that each table gets onto the page are only tested.

**Files.** It's proved that each row of accepted answer sheets, as CSV reads it, becomes exactly one
sheet with that row's taker, version and answers. No missing cell is read as a blank, and nobody has
two sheets for one version. Accepting good files, noticing stray quotes, the messages, telling
that two questions are the same, and reading and passing on the keys, the levels and the rescoring
file are only tested.

**Questions.** It's proved that each scored question has one row with its own success and its four
counts, which add up to the takers, and that one which fewer people got right never ranks as easier.
Separations, pulls and halves use only those who reached the question, and only their scores on the
other questions. The halves' rows, and the wrong options that are found, follow the rules in
NOTES.md. The printed ranks, the verdicts, the summary, the printing of separations and wrong options,
and that `--halves` changes nothing else are only tested.

**Scales.** It's proved that every two versions on one scale share enough questions, scored the same
way, have enough takers, and meet the 20-point rule. A version only passes over an earlier scale if
it can't be linked to a version on it, or if another needs it as a base. Each score goes through its
own version's link to the base, and equal leads change no percentage. The refusal of scores that are
all the same is only tested, so it isn't proved that two versions which qualify do get linked. All
that's printed under "Versions compared", and that each scaled score gets into its own cell of a
conversion table, are only tested too.

**Placements.** It's proved that each taker's level and call come from their own scaled score and
their version's margin, as those are printed. No error within the margin would change a clear
placement, and a perfect score is only clear in the highest level, and a 0 in the lowest. Everyone
who isn't clear is listed, and the total counts every close call. That rounding can't hide a close
call, the other counts, and the names of the levels in a close call are only tested.

**Rescoring.** It's proved that the same sheets are marked by the new keys, without the dropped
questions, and that who skipped a question or didn't reach it never changes. The takers listed as
changed are exactly those who would get another level without `--rescore`. Their calls, and the rest
of that section, are only tested.

**Rounding.** It's proved that scaled scores, margins, KR-20, separations and pulls are their
formulas' exact values, rounded once. The rounding of the summary's other figures, and that the
correlation and the standard error match the textbook's, are only tested.

To check all this, run `stet prove --thorough` and `stet test --thorough --scripts`. The tests compare
the program with plain models on generated files, try links on simulated learners, match the whole
reports in test/reports, and run 50,000 sheets of 100 questions.
