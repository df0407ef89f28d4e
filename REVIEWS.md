# Reviews

## 2027-01-08, of 29cf5f0
Two bugs were found. The first puts people in the wrong class, and the second is in a last digit.

### Bug 1: two ditto marks in one row shift its answers, with no warning
    keys.csv                           sheets.csv                            levels.csv
    version,question,options,answer    taker,version,site,team,1,2,3,note    version,level,from
    A,q1,ABCD,B                        Zoé,A,Laval,Ventes,B,C,D,             A,Un,0
    A,q2,ABCD,C                        Luc,A,",",B,C,D,                      A,Deux,2
    A,q3,ABCD,D                        Eve,A,Laval,Achats,B,A,A,

    tmp/main keys.csv sheets.csv --levels levels.csv --everyone

- **Right answer:** Luc typed a cell under every heading, and the same answers as Zoé. So he scores
  3, or the file is refused at line 3, as it is for ditto marks in two rows. See rules 6 and 7 in
  NOTES.md. The effect is that of README.md's "forgotten cell", but no cell was forgotten, and it
  isn't the gap in stray quotes that the owner accepted, where a row is lost.
- **What it did:** it exits with 0, and prints `Luc  0  0.0  Un  clear`. Question 3 is counted as
  unreached for him.
- It also happens without `note`, if the row is padded to a longer version's width. With `site`,
  `team` and an empty `note` added to example/sheets.csv, and dittos in all rows but the first, 60 of
  the 76 placements change. E103 goes from 18 and Avancé to 3 and Débutant, "clear".

### Bug 2: an exact half is sometimes rounded down
Every question here has the options AB and the answer A. Each word below is one sheet.
- **A scaled score.** Version A asks a, b and c, with the sheets `AAA AAA AAA BBB`. Version B asks
  a, b and d, with `ABA ABB ABA AAB`. Run with `--min-shared 2 --min-takers 4`.
  - **Right answer:** the link is exactly 1.5 × score − 0.75, so a score of 1 is worth 0.75, or 0.8.
    NOTES.md says of scaled scores that halves round up.
  - **What it did:** the conversion table gives 0.7, though it rounds 2.25 to 2.3 in the next row.
- **A reliability.** One version of six questions, with `ABABBA ABABBA ABAABB ABBBBB BBABBB BBAABA`.
  - **Right answer:** KR-20 is exactly 3/40, or 0.075. Rounded like the other figures, that's 0.08.
  - **What it did:** it prints 0.07.

It showed in 7 of the 3,981 random sittings below.

### Known gaps that could hurt someone, for the owner to decide
Each was tried, and gives no error. README.md or NOTES.md names them all, and the owner has already
accepted those marked †.
- **A forgotten cell, or answers one column off.** With the keys of bug 1 and the heading
  `taker,version,1,2,3,note`, both `Luc,A,C,D,` and `Luc,A,,B,C,D` are accepted and marked wrongly.
- **A file cut between two rows.** The first 60 of the example's sheets give a normal report.
- **Stray quotes can lose a row:** a ditto mark in each of two rows, if the first misspells its
  version, or if the second's version lands in an ignored column†.
- **An absentee's empty sheet can change other people's levels,** through the link. README.md only
  warns of the reliability. One empty sheet for A, added to the example, moves four of B's takers
  from Intermédiaire to Débutant. All four are called too close either way.
- **Dropping an easy question moves people down.** Dropping `salutations` in the example moves seven.
  The report lists them.
- **A rough link can be "clear" and wrong†.** In 200 simulated sittings of two equally hard versions,
  none of B's clear placements was in the wrong level with groups of 40, and 7 of 1,284 were with
  groups of 12. With strong groups of 20 that share only the 8 easiest questions, 86 of 1,486 were.
- **A slower group can make its version look harder†.** Two versions had the same 30 questions, with
  the last ten reversed in B. When 7 in 10 of B's group stopped at question 20, B was called harder
  in 43 of 100 sittings.

### What else was tried, with nothing found
- 3,981 random sittings against a separate model in exact arithmetic: up to four versions, 0 to 40
  takers each, with ties, unreached questions, several sets of cut scores, rescoring and `--halves`.
  It checked the summaries, questions, halves, wrong options, comparisons, conversions, placements
  and changed levels.
- Files with a byte-order mark, CRLF or CR, semicolons or tabs, commas in names and headings,
  reordered columns, other encodings, unclosed quotes, and names that differ only in case or in how
  an accent is typed. The same file twice, through a link, joined to itself and through a pipe, the
  report as input, a full disk, and the edges of `--margin`.
- 100,000 sheets of 100 questions, 60 versions, 1,000 questions, and 5,000 files. With levels,
  rescoring and `--halves`, each took under 4 s.

## 2027-01-08, second review, of f7dde28
The code is unchanged, so bugs 1 and 2 stand. The first review checked the figures against their
formulas, and this one mostly asked whether the links find a known truth. It found two more bugs.

### Bug 3: a weaker group's version is called harder, however large the groups
    with open("keys.csv", "w") as keys, open("sheets.csv", "w") as sheets:
        print("version,question,options,answer", file=keys)
        print("taker", "version", *range(1, 25), sep=",", file=sheets)
        for version, parts, scores in [("A", "sab", "456 564 645 678 786 867"),
                                       ("B", "scd", "012 120 201 234 342 423")]:
            for part in parts:
                for n in range(8): print(f"{version},{part}{n},AB,A", file=keys)
            for n, word in enumerate(scores.split() * 100):
                marks = "".join(("A" * int(right)).ljust(8, "B") for right in word)
                print(f"{version}{n}", version, *marks, sep=",", file=sheets)

Run that in Python, and then run the command with `--everyone` and the levels `A,Un,0`, `A,Deux,4`
and `A,Trois,16`. Each version has three parts of 8 questions, of which the first is shared. A word
gives one sheet's score on each part.

- **Right answer:** B is about as hard, or isn't compared, by rule 4 in NOTES.md. A's 600 takers
  average 75% on every part, and B's 600 average 25% on every part. In each group, every question has
  exactly the success of its counterpart in the shared part. Only the groups differ.
- **What it did:** it prints `B is harder: its mean of 25% is worth 36% on A`, and adds 2.7 points to
  B's scores. The 300 who scored 3 go up to Deux, all "clear". If B's questions are just given A's
  names, the same sheets give "25% is worth 25%", and those 300 are in Un.
- **It isn't one of README.md's limits.** Those warn of small groups, lopsided shared questions and
  lack of time, and there's none of that here. Nor is it noise, since larger groups don't cure
  it. Below is how often B was called harder, in 100 simulated sittings of two equally hard
  versions. The shared questions were spread evenly from easy to hard, and everyone finished.

      Shared     Gap between the groups  Groups of 40  Groups of 500
      8 of 40    none                               6              0
      8 of 40    1 deviation                       27              8
      8 of 40    1.5 deviations                    48             69
      8 of 40    2 deviations                      69             98
      8 of 24    2 deviations                      47             81
      15 of 30   2 deviations                       9              0

  The model is Rasch's, with difficulties from −2 to 2, abilities of deviation 1, and 1 guess in 4
  right. Two deviations give means of about 75% and 50%. There, with 8 of 40 shared and groups of 40,
  202 of B's 1,737 clear placements were in the wrong level. README.md's "1 time in 100" is for half
  the questions shared, but the program links on a fifth.

### Bug 4 (minor): a good file with semicolons is refused, for a false reason
    taker;version;1;2;3;Nom, prénom
    E1;A;B;C;D;Roy, Zoé;

- **Right answer:** with the keys of bug 1, E1 scores 3. README.md allows semicolons and other
  columns, and the file is read if either the heading's comma or the row's last `;` is taken out.
- **What it did:** it exits with 1, and says `line 1: no column is headed "taker"`.

### More for the owner to decide
Each was tried, and exits with 0. The first four follow from rules in NOTES.md or README.md.
- **Giving one version cut scores can take away another's placements.** B and C each share 8 of their
  16 questions with A, and none with each other. With cut scores for A, B is placed and C isn't. Add
  rows for C, as README.md advises, and none of B's takers is placed. C has taken B's place on A's
  scale, though its placements don't use that link. The report says only that B isn't placed.
- **A perfect or an empty sheet can be "clear" in a middle level.** Give the example cut scores of 0,
  9, 15 and 19 for B alone, and add a perfect sheet for A. It's worth 16.5, and is "clear" of the top
  level, which nobody on A can reach. At the other end, an empty sheet on a much harder version was
  placed above the lowest of five levels in 51 of 100 simulated sittings, and "clear" in 19 of those.
- **A scaled score is rounded twice.** Drop `dépanneur` in the example, and begin Intermédiaire at
  10. A score of 9 is worth 9.47, which prints as 9.5 and is placed as 10, though the report says
  "the nearest whole one". Five of A's takers get the higher level that way, all called too close.
- **A sheet that's entered twice counts twice if the names only look the same,** as when one has a
  no-break space for its space, or an invisible character from pasting.
- **A keys file that has been sorted marks the sheets by the wrong answers,** even if a `number`
  column gives the true order. Sorting the example's by version and question changes 61 of the 76
  placements. The sign is in the figures, such as A's reliability of −0.13.
- **The other files have unnoticed slips too.** With a column for notes, the answer `A,B` in the keys
  is read as A, and the cut score `1,5` as 1. A rescoring file that's cut off at `dépanneur,d` accepts
  D, and drops nothing.

### What else was tried, with nothing found
- Spreadsheet exports with 16,384 columns, a million empty rows, empty rows or columns before the
  table, every cell quoted, and 500 notes of 6,000 lines. Each took under 1 s.
- The order of 120 versions, 50 of them with cut scores, and of 45 rulings.
- A `sep=;` line, a group's title among the rows, headings such as `01`, control characters in a
  mistake, levels called `<A1` and `clear`, file names with accents or not in UTF-8, a folder for a
  file, a closed output, `--margin 1,5`, and the edges of `--min-shared` and `--min-takers`.

README.md's "What's proved" wasn't checked again, as the issue asked.
