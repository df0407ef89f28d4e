# Reviews

## 2027-01-08, of 29cf5f0
Two bugs were found. The first puts people in the wrong class, and the second is in a last digit.

### Bug 1: two ditto marks in one row shift its answers, with no warning
    keys.csv                           sheets.csv                            levels.csv
    version,question,options,answer    taker,version,site,team,1,2,3,note    version,level,from
    A,q1,ABCD,B                        Zoé,A,Laval,Ventes,B,C,D,             A,Un,0
    A,q2,ABCD,C                        Luc,A,",",B,C,D,                      A,Deux,2
    A,q3,ABCD,D                        Eve,A,Laval,Achats,B,A,A,

    tmp/main keys.csv sheets.csv --levels levels.csv --everyone

- **Right answer:** Luc typed a cell under every heading, and the same answers as Zoé. So he scores
  3, or the file is refused at line 3, as it is for ditto marks in two rows. See rules 6 and 7 in
  NOTES.md. The effect is that of README.md's "forgotten cell", but no cell was forgotten, and it
  isn't the gap in stray quotes that the owner accepted, where a row is lost.
- **What it did:** it exits with 0, and prints `Luc  0  0.0  Un  clear`. Question 3 is counted as
  unreached for him.
- It also happens without `note`, if the row is padded to a longer version's width. With `site`,
  `team` and an empty `note` added to example/sheets.csv, and dittos in all rows but the first, 60 of
  the 76 placements change. E103 goes from 18 and Avancé to 3 and Débutant, "clear".

### Bug 2: an exact half is sometimes rounded down
Every question here has the options AB and the answer A. Each word below is one sheet.
- **A scaled score.** Version A asks a, b and c, with the sheets `AAA AAA AAA BBB`. Version B asks
  a, b and d, with `ABA ABB ABA AAB`. Run with `--min-shared 2 --min-takers 4`.
  - **Right answer:** the link is exactly 1.5 × score − 0.75, so a score of 1 is worth 0.75, or 0.8.
    NOTES.md says of scaled scores that halves round up.
  - **What it did:** the conversion table gives 0.7, though it rounds 2.25 to 2.3 in the next row.
- **A reliability.** One version of six questions, with `ABABBA ABABBA ABAABB ABBBBB BBABBB BBAABA`.
  - **Right answer:** KR-20 is exactly 3/40, or 0.075. Rounded like the other figures, that's 0.08.
  - **What it did:** it prints 0.07.

It showed in 7 of the 3,981 random sittings below.

### Known gaps that could hurt someone, for the owner to decide
Each was tried, and gives no error. README.md or NOTES.md names them all, and the owner has already
accepted those marked †.
- **A forgotten cell, or answers one column off.** With the keys of bug 1 and the heading
  `taker,version,1,2,3,note`, both `Luc,A,C,D,` and `Luc,A,,B,C,D` are accepted and marked wrongly.
- **A file cut between two rows.** The first 60 of the example's sheets give a normal report.
- **Stray quotes can lose a row:** a ditto mark in each of two rows, if the first misspells its
  version, or if the second's version lands in an ignored column†.
- **An absentee's empty sheet can change other people's levels,** through the link. README.md only
  warns of the reliability. One empty sheet for A, added to the example, moves four of B's takers
  from Intermédiaire to Débutant. All four are called too close either way.
- **Dropping an easy question moves people down.** Dropping `salutations` in the example moves seven.
  The report lists them.
- **A rough link can be "clear" and wrong†.** In 200 simulated sittings of two equally hard versions,
  none of B's clear placements was in the wrong level with groups of 40, and 7 of 1,284 were with
  groups of 12. With strong groups of 20 that share only the 8 easiest questions, 86 of 1,486 were.
- **A slower group can make its version look harder†.** Two versions had the same 30 questions, with
  the last ten reversed in B. When 7 in 10 of B's group stopped at question 20, B was called harder
  in 43 of 100 sittings.

### What else was tried, with nothing found
- 3,981 random sittings against a separate model in exact arithmetic: up to four versions, 0 to 40
  takers each, with ties, unreached questions, several sets of cut scores, rescoring and `--halves`.
  It checked the summaries, questions, halves, wrong options, comparisons, conversions, placements
  and changed levels.
- Files with a byte-order mark, CRLF or CR, semicolons or tabs, commas in names and headings,
  reordered columns, other encodings, unclosed quotes, and names that differ only in case or in how
  an accent is typed. The same file twice, through a link, joined to itself and through a pipe, the
  report as input, a full disk, and the edges of `--margin`.
- 100,000 sheets of 100 questions, 60 versions, 1,000 questions, and 5,000 files. With levels,
  rescoring and `--halves`, each took under 4 s.
