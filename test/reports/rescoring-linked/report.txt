Version A: 5 questions, 6 takers
================================

With fewer than 30 takers, these figures are rough.

Mean score  Deviation  Reached the end  Reliability (KR-20)  Standard error
       2.5        1.7                6                 0.83             0.7

Question    No.  Correct  Wrong  Skipped  Unreached  Success  Hardest  Separation  Best  Verdict
dont          4        3      3        0          0      50%        3        0.77     1  good
négation      3        4      2        0          0      67%        4        0.70     2  good
partitif      5        2      4        0          0      33%        2        0.70     2  good
articles      1        5      1        0          0      83%        5        0.50     4  good
subjonctif    6        1      5        0          0      17%        1        0.50     4  good

No wrong option was found to attract strong learners.

Version B: 5 questions, 6 takers
================================

With fewer than 30 takers, these figures are rough.

Mean score  Deviation  Reached the end  Reliability (KR-20)  Standard error
       2.5        1.7                6                 0.83             0.7

Question  No.  Correct  Wrong  Skipped  Unreached  Success  Hardest  Separation  Best  Verdict
courriel    4        3      3        0          0      50%        3        0.77     1  good
négation    2        4      2        0          0      67%        4        0.70     2  good
dont        3        2      4        0          0      33%        2        0.70     2  good
articles    1        5      1        0          0      83%        5        0.50     4  good
pronom-y    5        1      5        0          0      17%        1        0.50     4  good

No wrong option was found to attract strong learners.

Versions compared
=================

Versions  Shared  Needed  Finding
A and B        3       3  B is easier: its mean of 50% is worth 44% on A

What scores are worth on the scale of version A
===============================================

Score  From A  From B
    0     0.0    -0.3
    1     1.2     0.9
    2     2.4     2.1
    3     3.6     3.3
    4     4.8     4.5
    5     6.0     5.7

Placements
==========

Version A, by the cut scores of A, with a margin of 0.8 points:

Level     Placed  Too close
Débutant       3          0
Avancé         3          1

Taker  Score  Scaled  Level     Call
Zoé        5     6.0  Avancé    clear
Luc        4     4.8  Avancé    clear
Mia        3     3.6  Avancé    too close: Débutant or Avancé
Ali        2     2.4  Débutant  clear
Eva        1     1.2  Débutant  clear
Max        0     0.0  Débutant  clear

Version B, by the cut scores of A, with a margin of 0.8 points:

Level     Placed  Too close
Débutant       4          1
Avancé         2          0

Taker  Score  Scaled  Level     Call
Léo        5     5.7  Avancé    clear
Ana        4     4.5  Avancé    clear
Tom        3     3.3  Débutant  too close: Débutant or Avancé
Ida        2     2.1  Débutant  clear
Sam        1     0.9  Débutant  clear
Guy        0    -0.3  Débutant  clear

Too close to call: 2 of 12 placements.

Rescoring
=========

Question  Versions  Old key  Key
météo     A         A        dropped
dont      A, B      A        B

Version  Asked  Scored  Old reliability  Reliability
A            6       5            -3.00         0.83
B            5       5            -0.16         0.83

Scaled scores are still out of all the questions asked, so the cut scores stay as they are.

Taker  Version  Old score  Score  Old level  Level     Call
Luc    A                3      4  Débutant   Avancé    clear
Mia    A                3      3  Débutant   Avancé    too close: Débutant or Avancé
Tom    B                3      3  Avancé     Débutant  too close: Débutant or Avancé
Ida    B                3      2  Avancé     Débutant  clear

Changed level: 4 of 12 takers.

How to read this
