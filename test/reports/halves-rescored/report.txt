Version A: 7 questions, 6 takers
================================

With fewer than 30 takers, these figures are rough.

Mean score  Deviation  Reached the end  Reliability (KR-20)  Standard error
       3.8        2.9                6                 0.92             0.8

Question   No.  Correct  Wrong  Skipped  Unreached  Success  Hardest  Separation  Best  Verdict
heure        2        3      3        0          0      50%        1        0.82     3  good
négation     3        3      3        0          0      50%        1        0.52     6  good
partitif     4        3      3        0          0      50%        1        0.82     3  good
dont         6        3      3        0          0      50%        1        0.82     3  good
pronom-y     7        3      3        0          0      50%        1        0.52     6  good
articles     1        4      2        0          0      67%        6        0.93     1  good
imparfait    5        4      2        0          0      67%        6        0.93     1  good

Right answers in the stronger and the weaker half:

Question   Stronger half  Weaker half  Gap
heure          100% of 3      0% of 3  100
négation        67% of 3     33% of 3   34
partitif       100% of 3      0% of 3  100
dont           100% of 3      0% of 3  100
pronom-y        67% of 3     33% of 3   34
articles       100% of 3     33% of 3   67
imparfait      100% of 3     33% of 3   67

No wrong option was found to attract strong learners.

What scores are worth on the scale of version A
===============================================

Score  From A
    0     0.0
    1     1.1
    2     2.3
    3     3.4
    4     4.6
    5     5.7
    6     6.9
    7     8.0

Placements
==========

Version A, by the cut scores of A, with a margin of 0.9 points:

Level     Placed  Too close
Débutant       2          0
Avancé         4          1

Taker  Score  Scaled  Level   Call
Ana        4     4.6  Avancé  too close: Débutant or Avancé

Too close to call: 1 of 6 placements.

Rescoring
=========

Question    Versions  Old key  Key
imparfait   A         A        AC
dont        A         A        B
subjonctif  A         A        dropped

Version  Asked  Scored  Old reliability  Reliability
A            8       7             0.19         0.92

Scaled scores are still out of all the questions asked, so the cut scores stay as they are.

Taker  Version  Old score  Score  Old level  Level   Call
Luc    A                4      6  Débutant   Avancé  clear

Changed level: 1 of 6 takers.

How to read this
