Version A: 4 questions, 6 takers
================================

With fewer than 30 takers, these figures are rough.

Empty sheets, counted as scores of 0: Max. Remove any that are from absentees.

Mean score  Deviation  Reached the end  Reliability (KR-20)  Standard error
       1.7        1.5                4                 0.83             0.6

Question   No.  Correct  Wrong  Skipped  Unreached  Success  Hardest  Separation  Best  Verdict
articles     1        4      0        1          1      67%        4        0.51     3  good
négation     3        3      1        1          1      50%        3        0.72     1  good
partitif     4        2      2        1          1      33%        2        0.72     1  good
imparfait    5        1      1        3          1      17%        1        0.51     3  good

No wrong option was found to attract strong learners.

What scores are worth on the scale of version A
===============================================

Score  From A
    0     0.0
    1     1.5
    2     3.0
    3     4.5
    4     6.0

Placements
==========

Version A, by the cut scores of A, with a margin of 0.9 points:

Level     Placed  Too close
Débutant       3          0
Avancé         3          1

Taker  Score  Scaled  Level     Call
Zoé        4     6.0  Avancé    clear
Luc        3     4.5  Avancé    clear
Mia        2     3.0  Avancé    too close: Débutant or Avancé
Ali        1     1.5  Débutant  clear
Eva        0     0.0  Débutant  clear
Max        0     0.0  Débutant  clear

Too close to call: 1 of 6 placements.

Rescoring
=========

Question    Versions  Old key  Key
subjonctif  A         A        dropped
météo       A         A        dropped

Version  Asked  Scored  Old reliability  Reliability
A            6       4             0.39         0.83

Scaled scores are still out of all the questions asked, so the cut scores stay as they are.

Taker  Version  Old score  Score  Old level  Level     Call
Ali    A                3      1  Avancé     Débutant  clear

Changed level: 1 of 6 takers.

How to read this
