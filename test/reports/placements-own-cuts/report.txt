Version A: 6 questions, 6 takers
================================

With fewer than 30 takers, these figures are rough.

Mean score  Deviation  Reached the end  Reliability (KR-20)  Standard error
       3.0        2.3                6                 0.89             0.8

Question  No.  Correct  Wrong  Skipped  Unreached  Success  Hardest  Separation  Best  Verdict
x1          1        4      2        0          0      67%        5        0.66     5  good
x2          2        2      4        0          0      33%        1        0.88     1  good
x3          3        2      4        0          0      33%        1        0.88     1  good
y1          4        3      3        0          0      50%        3        0.79     3  good
y2          5        3      3        0          0      50%        3        0.79     3  good
y3          6        4      2        0          0      67%        5        0.28     6  fair

No wrong option was found to attract strong learners.

Version C: 6 questions, 6 takers
================================

With fewer than 30 takers, these figures are rough.

Mean score  Deviation  Reached the end  Reliability (KR-20)  Standard error
       3.3        1.7                6                 0.67             1.0

Question  No.  Correct  Wrong  Skipped  Unreached  Success  Hardest  Separation  Best  Verdict
y1          1        3      3        0          0      50%        3        0.34     5  good
y2          2        5      1        0          0      83%        6        0.81     1  good
y3          3        2      4        0          0      33%        1       -0.20     6  backwards
c1          4        4      2        0          0      67%        4        0.60     2  good
c2          5        4      2        0          0      67%        4        0.60     2  good
c3          6        2      4        0          0      33%        1        0.50     4  good

No wrong option was found to attract strong learners.

Version B: 6 questions, 6 takers
================================

With fewer than 30 takers, these figures are rough.

Mean score  Deviation  Reached the end  Reliability (KR-20)  Standard error
       4.2        1.8                6                 0.76             0.9

Question  No.  Correct  Wrong  Skipped  Unreached  Success  Hardest  Separation  Best  Verdict
x1          1        3      3        0          0      50%        1        0.45     5  good
x2          2        3      3        0          0      50%        1        0.73     2  good
x3          3        5      1        0          0      83%        4        0.70     3  good
b1          4        4      2        0          0      67%        3        0.77     1  good
b2          5        5      1        0          0      83%        4        0.70     3  good
b3          6        5      1        0          0      83%        4       -0.17     6  backwards

No wrong option was found to attract strong learners.

Versions compared
=================

Versions  Shared  Needed  Finding
A and C        3       3  C is easier: its mean of 56% is worth 50% on A
A and B        3       3  B is about as hard: its mean of 69% is worth 67% on A
C and B        0       3  not compared: too few shared questions

What scores are worth on the scale of version A
===============================================

Score  From B
    0    -0.2
    1     0.8
    2     1.8
    3     2.8
    4     3.8
    5     4.8
    6     5.8

Placements
==========

Version A, by the cut scores of A, with a margin of 0.8 points:

Level  Placed  Too close
Un          4          1
Deux        2          0

Taker  Score  Scaled  Level  Call
A5         3     3.0  Un     too close: Un or Deux

Version C, by the cut scores of C, with a margin of 1.0 points:

Level  Placed  Too close
Un          3          2
Deux        3          1

Taker  Score  Scaled  Level  Call
C1         3     3.0  Un     too close: Un or Deux
C2         4     4.0  Deux   too close: Un or Deux
C5         3     3.0  Un     too close: Un or Deux

Version B, by the cut scores of A, with a margin of 0.9 points:

Level  Placed  Too close
Un          2          1
Deux        4          1

Taker  Score  Scaled  Level  Call
B2         3     2.8  Un     too close: Un or Deux
B3         4     3.8  Deux   too close: Un or Deux

Too close to call: 6 of 18 placements.

How to read this
