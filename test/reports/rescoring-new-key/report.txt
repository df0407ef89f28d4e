Version A: 5 questions, 6 takers
================================

With fewer than 30 takers, these figures are rough.

Mean score  Deviation  Reached the end  Reliability (KR-20)  Standard error
       2.5        1.7                5                 0.83             0.7

Question   No.  Correct  Wrong  Skipped  Unreached  Success  Hardest  Separation  Best  Verdict
dont         5        3      2        0          1      50%        3        0.72     1  good
négation     2        4      2        0          0      67%        4        0.70     2  good
partitif     3        2      4        0          0      33%        2        0.70     2  good
imparfait    4        1      3        1          1      17%        1        0.51     4  good
articles     1        5      1        0          0      83%        5        0.50     5  good

No wrong option was found to attract strong learners.

Placements
==========

Version A, by the cut scores of A, with a margin of 0.7 points:

Level     Placed  Too close
Débutant       3          1
Avancé         3          1

Taker  Score  Scaled  Level     Call
Mia        3     3.0  Avancé    too close: Débutant or Avancé
Ali        2     2.0  Débutant  too close: Débutant or Avancé

Too close to call: 2 of 6 placements.

Rescoring
=========

Question  Versions  Old key  Key
dont      A         A        B

Version  Asked  Scored  Old reliability  Reliability
A            5       5             0.49         0.83

Taker  Version  Old score  Score  Old level  Level     Call
Mia    A                2      3  Débutant   Avancé    too close: Débutant or Avancé
Ali    A                3      2  Avancé     Débutant  too close: Débutant or Avancé

Changed level: 2 of 6 takers.

How to read this
