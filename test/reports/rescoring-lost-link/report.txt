Version A: 4 questions, 4 takers
================================

With fewer than 30 takers, these figures are rough.

Mean score  Deviation  Reached the end  Reliability (KR-20)  Standard error
       2.8        1.1                4                 0.70             0.6

Question   No.  Correct  Wrong  Skipped  Unreached  Success  Hardest  Separation  Best  Verdict
négation     2        3      1        0          0      75%        2        0.82     1  good
partitif     4        3      1        0          0      75%        2        0.82     1  good
imparfait    5        1      3        0          0      25%        1        0.33     3  good
articles     1        4      0        0          0     100%        4           -     -  unknown

No wrong option was found to attract strong learners.

Version B: 3 questions, 3 takers
================================

With fewer than 30 takers, these figures are rough.

Mean score  Deviation  Reached the end  Reliability (KR-20)  Standard error
       2.3        0.9                3                 0.75             0.5

Question  No.  Correct  Wrong  Skipped  Unreached  Success  Hardest  Separation  Best  Verdict
négation    2        2      1        0          0      67%        1        1.00     1  good
courriel    4        2      1        0          0      67%        1        1.00     1  good
articles    1        3      0        0          0     100%        3           -     -  unknown

No wrong option was found to attract strong learners.

Versions compared
=================

Versions  Shared  Needed  Finding
A and B        2       3  not compared: too few shared questions

What scores are worth on the scale of version A
===============================================

Score  From A
    0     0.0
    1     1.3
    2     2.5
    3     3.8
    4     5.0

What scores are worth on the scale of version B
===============================================

Score  From B
    0     0.0
    1     1.3
    2     2.7
    3     4.0

Placements
==========

Version A, by the cut scores of A, with a margin of 0.7 points:

Level     Placed  Too close
Débutant       1          0
Avancé         3          0

Version B isn't placed: no version on its scale has cut scores.

Too close to call: 0 of 4 placements. Not placed: 3 takers.

Rescoring
=========

Question  Versions  Old key  Key
dont      A, B      A        dropped

Version  Asked  Scored  Old reliability  Reliability
A            5       4             0.79         0.70
B            4       3             0.76         0.75

Scaled scores are still out of all the questions asked, so the cut scores stay as they are.

Taker  Version  Old score  Score  Old level  Level       Call
Léo    B                4      3  Avancé     not placed  -
Ana    B                3      3  Avancé     not placed  -
Tom    B                1      1  Débutant   not placed  -

Changed level: 3 of 7 takers.

How to read this
