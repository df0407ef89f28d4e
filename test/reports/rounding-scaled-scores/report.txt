Version A: 20 questions, 6 takers
=================================

With fewer than 30 takers, these figures are rough.

Mean score  Deviation  Reached the end  Reliability (KR-20)  Standard error
      10.3        6.7                6                 0.96             1.3

Question  No.  Correct  Wrong  Skipped  Unreached  Success  Hardest  Separation  Best  Verdict
q1          1        6      0        0          0     100%       20           -     -  unknown
q2          2        5      1        0          0      83%       18        0.59    15  good
q3          3        5      1        0          0      83%       18        0.59    15  good
q4          4        4      2        0          0      67%       12        0.86     5  good
q5          5        4      2        0          0      67%       12        0.86     5  good
q6          6        4      2        0          0      67%       12        0.86     5  good
q7          7        4      2        0          0      67%       12        0.86     5  good
q8          8        4      2        0          0      67%       12        0.86     5  good
q9          9        4      2        0          0      67%       12        0.86     5  good
q10        10        3      3        0          0      50%        8        0.88     1  good
q11        11        3      3        0          0      50%        8        0.88     1  good
q12        12        3      3        0          0      50%        8        0.88     1  good
q13        13        3      3        0          0      50%        8        0.88     1  good
q14        14        2      4        0          0      33%        4        0.78    11  good
q15        15        2      4        0          0      33%        4        0.78    11  good
q16        16        2      4        0          0      33%        4        0.78    11  good
q17        17        2      4        0          0      33%        4        0.78    11  good
q18        18        1      5        0          0      17%        2        0.54    17  good
q19        19        1      5        0          0      17%        2        0.54    17  good
q20        20        0      6        0          0       0%        1           -     -  unknown

No wrong option was found to attract strong learners.

Version B: 2 questions, 3 takers
================================

With fewer than 30 takers, these figures are rough.

Mean score  Deviation  Reached the end  Reliability (KR-20)  Standard error
       1.0        0.8                3                 0.67             0.5

Question  No.  Correct  Wrong  Skipped  Unreached  Success  Hardest  Separation  Best  Verdict
articles    1        2      1        0          0      67%        2        0.50     1  good
négation    2        1      2        0          0      33%        1        0.50     1  good

No wrong option was found to attract strong learners.

Versions compared
=================

Versions  Shared  Needed  Finding
A and B        0       8  not compared: too few shared questions

What scores are worth on the scale of version A
===============================================

Score  From A
    0     0.0
    1     1.2
    2     2.3
    3     3.5
    4     4.6
    5     5.8
    6     6.9
    7     8.1
    8     9.2
    9    10.4
   10    11.5
   11    12.7
   12    13.8
   13    15.0
   14    16.1
   15    17.3
   16    18.4
   17    19.6
   18    20.7
   19    21.9
   20    23.0

Placements
==========

Version A, by the cut scores of A, with a margin of 1.5 points:

Level     Placed  Too close
Débutant       4          1
Avancé         2          0

Taker  Score  Scaled  Level     Call
Zoé       19    21.9  Avancé    clear
Luc       17    19.6  Avancé    clear
Mia       13    15.0  Débutant  too close: Débutant or Avancé
Ali        9    10.4  Débutant  clear
Eva        3     3.5  Débutant  clear
Max        1     1.2  Débutant  clear

Version B, by the cut scores of B, with a margin of 0.5 points:

Level     Placed  Too close
Débutant       2          1
Avancé         1          1

Taker  Score  Scaled  Level     Call
Léo        2     2.0  Avancé    too close: Débutant or Avancé
Ana        1     1.0  Débutant  too close: Débutant or Avancé
Tom        0     0.0  Débutant  clear

Too close to call: 3 of 9 placements.

Rescoring
=========

Question  Versions  Old key  Key
q21       A         A        dropped
q22       A         A        dropped
q23       A         A        dropped

Version  Asked  Scored  Old reliability  Reliability
A           23      20             0.96         0.96

Scaled scores are still out of all the questions asked, so the cut scores stay as they are.

Changed level: 0 of 9 takers.

How to read this
