Version A: 10 questions, 3 takers
=================================

With fewer than 30 takers, these figures are rough.

Mean score  Deviation  Reached the end  Reliability (KR-20)  Standard error
       6.0        3.3                3                 0.93             0.9

Question  No.  Correct  Wrong  Skipped  Unreached  Success  Hardest  Separation  Best  Verdict
s           1        2      1        0          0      67%        5        0.82     1  good
t           2        1      2        0          0      33%        1        0.82     1  good
a           3        3      0        0          0     100%        9           -     -  unknown
b           4        2      1        0          0      67%        5        0.82     1  good
c           5        2      1        0          0      67%        5        0.82     1  good
d           6        1      2        0          0      33%        1        0.82     1  good
e           7        2      1        0          0      67%        5        0.82     1  good
f           8        1      2        0          0      33%        1        0.82     1  good
g           9        1      2        0          0      33%        1        0.82     1  good
h          10        3      0        0          0     100%        9           -     -  unknown

No wrong option was found to attract strong learners.

Version B: 4 questions, 3 takers
================================

With fewer than 30 takers, these figures are rough.

Mean score  Deviation  Reached the end  Reliability (KR-20)  Standard error
       2.0        1.4                3                 0.74             0.7

Question  No.  Correct  Wrong  Skipped  Unreached  Success  Hardest  Separation  Best  Verdict
s           1        2      1        0          0      67%        3        1.00     1  good
t           2        1      2        0          0      33%        1        0.19     3  weak
u           3        2      1        0          0      67%        3        1.00     1  good
v           4        1      2        0          0      33%        1        0.19     3  weak

No wrong option was found to attract strong learners.

Versions compared
=================

Versions  Shared  Needed  Finding
A and B        2       2  B is harder: its mean of 50% is worth 60% on A

What scores are worth on the scale of version A
===============================================

Score  From A  From B
    0     0.0     1.1
    1     1.1     3.9
    2     2.2     6.6
    3     3.3     9.4
    4     4.4    12.1
    5     5.5
    6     6.6
    7     7.7
    8     8.8
    9     9.9
   10    11.0

Placements
==========

Version A, by the cut scores of A, with a margin of 1.0 points:

Level  Placed  Too close
Un          1          0
Deux        2          0

Version B, by the cut scores of A, with a margin of 2.0 points:

Level  Placed  Too close
Un          1          0
Deux        2          0

Too close to call: 0 of 6 placements.

Rescoring
=========

Question  Versions  Old key  Key
i         A         A        dropped

Version  Asked  Scored  Old reliability  Reliability
A           11      10             0.83         0.93

Scaled scores are still out of all the questions asked, so the cut scores stay as they are.

Taker  Version  Old score  Score  Old level   Level  Call
B1     B                3      3  not placed  Deux   clear
B2     B                3      3  not placed  Deux   clear
B3     B                0      0  not placed  Un     clear

Changed level: 3 of 6 takers.

How to read this
