Version A: 6 questions, 6 takers
================================

With fewer than 30 takers, these figures are rough.

Mean score  Deviation  Reached the end  Reliability (KR-20)  Standard error
       3.0        2.3                6                 0.89             0.8

Question  No.  Correct  Wrong  Skipped  Unreached  Success  Hardest  Separation  Best  Verdict
x1          1        4      2        0          0      67%        5        0.66     5  good
x2          2        2      4        0          0      33%        1        0.88     1  good
x3          3        2      4        0          0      33%        1        0.88     1  good
y1          4        3      3        0          0      50%        3        0.79     3  good
y2          5        3      3        0          0      50%        3        0.79     3  good
y3          6        4      2        0          0      67%        5        0.28     6  fair

No wrong option was found to attract strong learners.

Version C: 6 questions, 6 takers
================================

With fewer than 30 takers, these figures are rough.

Mean score  Deviation  Reached the end  Reliability (KR-20)  Standard error
       3.3        1.7                6                 0.67             1.0

Question  No.  Correct  Wrong  Skipped  Unreached  Success  Hardest  Separation  Best  Verdict
y1          1        3      3        0          0      50%        3        0.34     5  good
y2          2        5      1        0          0      83%        6        0.81     1  good
y3          3        2      4        0          0      33%        1       -0.20     6  backwards
z1          4        4      2        0          0      67%        4        0.60     2  good
z2          5        4      2        0          0      67%        4        0.60     2  good
z3          6        2      4        0          0      33%        1        0.50     4  good

No wrong option was found to attract strong learners.

Version D: 6 questions, 6 takers
================================

With fewer than 30 takers, these figures are rough.

Mean score  Deviation  Reached the end  Reliability (KR-20)  Standard error
       3.8        1.8                6                 0.74             0.9

Question  No.  Correct  Wrong  Skipped  Unreached  Success  Hardest  Separation  Best  Verdict
x1          1        4      2        0          0      67%        3        0.56     4  good
x2          2        5      1        0          0      83%        5       -0.24     6  backwards
x3          3        5      1        0          0      83%        5        0.59     3  good
d1          4        4      2        0          0      67%        3        0.56     4  good
d2          5        2      4        0          0      33%        1        0.77     1  good
d3          6        3      3        0          0      50%        2        0.73     2  good

No wrong option was found to attract strong learners.

Version B: 6 questions, 6 takers
================================

With fewer than 30 takers, these figures are rough.

Mean score  Deviation  Reached the end  Reliability (KR-20)  Standard error
       4.2        1.8                6                 0.76             0.9

Question  No.  Correct  Wrong  Skipped  Unreached  Success  Hardest  Separation  Best  Verdict
z1          1        3      3        0          0      50%        1        0.45     5  good
z2          2        3      3        0          0      50%        1        0.73     2  good
z3          3        5      1        0          0      83%        4        0.70     3  good
b1          4        4      2        0          0      67%        3        0.77     1  good
b2          5        5      1        0          0      83%        4        0.70     3  good
b3          6        5      1        0          0      83%        4       -0.17     6  backwards

No wrong option was found to attract strong learners.

Versions compared
=================

Versions  Shared  Needed  Finding
A and C        3       3  C is easier: its mean of 56% is worth 50% on A
A and D        3       3  D is harder: its mean of 64% is worth 83% on A
C and D        0       3  not compared: too few shared questions
A and B        0       3  not compared: too few shared questions
C and B        3       3  B is easier: its mean of 69% is worth 61% on C
D and B        0       3  not compared: too few shared questions

What scores are worth on the scale of version A
===============================================

Score  From D
    0     1.2
    1     2.2
    2     3.2
    3     4.2
    4     5.2
    5     6.2
    6     7.2

What scores are worth on the scale of version C
===============================================

Score  From B
    0    -0.5
    1     0.5
    2     1.5
    3     2.5
    4     3.5
    5     4.5
    6     5.5

Placements
==========

Version A, by the cut scores of A, with a margin of 0.8 points:

Level  Placed  Too close
Un          4          1
Deux        2          0

Taker  Score  Scaled  Level  Call
A5         3     3.0  Un     too close: Un or Deux

Version C, by the cut scores of C, with a margin of 1.0 points:

Level  Placed  Too close
Un          3          2
Deux        3          1

Taker  Score  Scaled  Level  Call
C1         3     3.0  Un     too close: Un or Deux
C2         4     4.0  Deux   too close: Un or Deux
C5         3     3.0  Un     too close: Un or Deux

Version D, by the cut scores of D, with a margin of 0.9 points:

Level  Placed  Too close
Un          3          2
Deux        3          1

Taker  Score  Scaled  Level  Call
D2         4     4.0  Deux   too close: Un or Deux
D3         3     3.0  Un     too close: Un or Deux
D5         3     3.0  Un     too close: Un or Deux

Version B, by the cut scores of C, with a margin of 0.9 points:

Level  Placed  Too close
Un          2          0
Deux        4          1

Taker  Score  Scaled  Level  Call
B3         4     3.5  Deux   too close: Un or Deux

Too close to call: 8 of 24 placements.

How to read this
