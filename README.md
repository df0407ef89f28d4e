# question-review

Reviews a home-grown placement test from its keys and answer sheets. It ranks each version's
questions by difficulty and usefulness, gives its reliability, lists the wrong options that attract
strong learners, puts versions that share enough questions on one scale, and counts the placements
that are too close to call.

    stet build
    tmp/main example/keys.csv example/sheets.csv --levels example/levels.csv

That prints [example/report.txt](example/report.txt). In its made-up data, version B is harder than
A and has the wrong key for `dont`, and version C shares too few questions to be compared.

## The files
They're CSV in UTF-8, with commas or semicolons. Columns with other headings are ignored.

**Keys** have a row for each question of each version, in the order it's asked. A question is shared
if it has the same name in two versions, and then it needs the same options and answer in both.

    version,question,options,answer
    A,articles,ABCD,B
    A,négation,VF,F
    A,imparfait,ABCD,D

**Answer sheets,** in one file or several, have the answer to a version's first question in column
1, and so on. Leave a cell empty or write `-` for no answer. That counts as *skipped* if anything is
marked after it, and otherwise as *unreached*. Write `*` for a double or unreadable mark, which is
wrong. Each correct answer scores one point.

    taker,version,1,2,3
    Zoé,A,B,F,D
    Luc,A,,V,

**Levels** give the lowest score of each class, starting from 0. Give them for one version, and they
carry over to the others on its scale. A version on another scale needs rows of its own.

    version,level,from
    A,Débutant,0
    A,Avancé,2

## Options
| Option | What it sets | Default |
|-|-|-|
| `--levels FILE` | The cut scores. Nobody is placed without them | |
| `--everyone` | Lists every placement, and not just the doubtful ones | |
| `--margin N` | How many standard errors from a border are too close to call | 1 |
| `--order NAME` | Lists questions by `usefulness`, `difficulty` or `position` | `usefulness` |
| `--min-shared N` | The questions that two versions must share. A fifth of the longer one is always needed | 8 |
| `--min-takers N` | The takers that a version needs to be compared | 10 |

It exits with 1 for a mistake in a file, 2 for one on the command line, and 3 if output was lost.

## Methods
- **Difficulty** is the share of correct answers, and **usefulness** the point-biserial correlation
  with the score on the other questions. Both leave out those who didn't reach the question.
- **Reliability** is KR-20, which also gives the standard error of measurement.
- **Versions** are linked by chained linear equating, through the shared questions that three in
  four takers of each reached. A link from small groups is rough, and the margin for close calls
  covers the test's error but not the link's.

## What's proved, and what's tested
Proved, for every call that returns:
- Each answer is marked correct, wrong, skipped or unreached as described above. The four are
  counted separately, and add up to the version's takers for every question.
- The score that's handed over with each answer is the number of correct answers to the other
  questions, whatever that answer was. The correlations made from those scores are only tested.
- Every two versions on one scale share at least `--min-shared` questions, and a fifth of each. No
  pair that shares that many is said to share too few.
- A higher scaled score never gets a lower level. Given a margin, a placement is too close to call
  exactly when a border is within it, so no error within it would change a clear one. Working out
  the scaled score and the margin is only tested.

Only tested: reading the files, the ranks, the wrong options, the printed report, the correlations
and KR-20 (against the textbook formulas, on generated sheets), and the links' arithmetic (on
simulated learners whose true scores are known). A script runs 50,000 sheets of 100 questions.
