Version A: 6 questions, 6 takers
================================

With fewer than 30 takers, these figures are rough.

Mean score  Deviation  Reached the end  Reliability (KR-20)  Standard error
       2.8        2.1                6                 0.85             0.8

Question  No.  Correct  Wrong  Skipped  Unreached  Success  Hardest  Separation  Best  Verdict
a           1        4      2        0          0      67%        5        0.67     3  good
b           2        4      2        0          0      67%        5        0.44     6  good
c           3        3      3        0          0      50%        3        0.56     4  good
d           4        3      3        0          0      50%        3        0.78     2  good
e           5        1      5        0          0      17%        1        0.55     5  good
f           6        2      4        0          0      33%        2        0.83     1  good

No wrong option was found to attract strong learners.

Version B: 3 questions, 2 takers
================================

With fewer than 30 takers, these figures are rough.

Mean score  Deviation  Reached the end  Reliability (KR-20)  Standard error
       2.0        0.0                2                    -               -

Question  No.  Correct  Wrong  Skipped  Unreached  Success  Hardest  Separation  Best  Verdict
x           1        2      0        0          0     100%        3           -     -  unknown
y           2        1      1        0          0      50%        1       -1.00     1  backwards
z           3        1      1        0          0      50%        1       -1.00     1  backwards

No wrong option was found to attract strong learners.

Versions compared
=================

Versions  Shared  Needed  Finding
A and B        0       8  not compared: too few shared questions

Placements
==========

Version A, by the cut scores of A, with a margin of 2.0 points:

Level     Placed  Too close
Débutant       2          2
Moyen          2          2
Avancé         2          1

Taker  Score  Scaled  Level     Call
Luc        5     5.0  Avancé    too close: Moyen or Avancé
Léa        3     3.0  Moyen     too close: Débutant or Moyen or Avancé
Max        2     2.0  Moyen     too close: Débutant or Moyen or Avancé
Ali        1     1.0  Débutant  too close: Débutant or Moyen
Tom        0     0.0  Débutant  too close: Débutant or Moyen

Version B, by the cut scores of B, with no standard error to judge close calls by:

Level     Placed  Too close
Débutant       0          -
Moyen          2          -

Taker  Score  Scaled  Level  Call
Eve        2     2.0  Moyen  unknown
Léo        2     2.0  Moyen  unknown

Too close to call: 5 of 8 placements. Couldn't be judged: 2.

How to read this
