Version A: 16 questions, 6 takers
=================================

With fewer than 30 takers, these figures are rough.

Mean score  Deviation  Reached the end  Reliability (KR-20)  Standard error
       8.0        5.2                6                 0.95             1.1

Question  No.  Correct  Wrong  Skipped  Unreached  Success  Hardest  Separation  Best  Verdict
s1          1        5      1        0          0      83%       13        0.65     9  good
s2          2        4      2        0          0      67%        9        0.79     1  good
s3          3        2      4        0          0      33%        5        0.79     1  good
s4          4        1      5        0          0      17%        1        0.65     9  good
a1          5        5      1        0          0      83%       13        0.65     9  good
a2          6        5      1        0          0      83%       13        0.65     9  good
a3          7        5      1        0          0      83%       13        0.65     9  good
a4          8        4      2        0          0      67%        9        0.79     1  good
a5          9        4      2        0          0      67%        9        0.79     1  good
a6         10        4      2        0          0      67%        9        0.79     1  good
a7         11        2      4        0          0      33%        5        0.79     1  good
a8         12        2      4        0          0      33%        5        0.79     1  good
a9         13        2      4        0          0      33%        5        0.79     1  good
a10        14        1      5        0          0      17%        1        0.65     9  good
a11        15        1      5        0          0      17%        1        0.65     9  good
a12        16        1      5        0          0      17%        1        0.65     9  good

No wrong option was found to attract strong learners.

Version B: 16 questions, 6 takers
=================================

With fewer than 30 takers, these figures are rough.

Mean score  Deviation  Reached the end  Reliability (KR-20)  Standard error
       8.0        5.7                6                 0.96             1.1

Question  No.  Correct  Wrong  Skipped  Unreached  Success  Hardest  Separation  Best  Verdict
s1          1        4      2        0          0      67%       10        0.85     4  good
s2          2        2      4        0          0      33%        4        0.78     9  good
s3          3        1      5        0          0      17%        1        0.59    12  good
s4          4        1      5        0          0      17%        1        0.59    12  good
b1          5        5      1        0          0      83%       15        0.59    12  good
b2          6        5      1        0          0      83%       15        0.59    12  good
b3          7        4      2        0          0      67%       10        0.85     4  good
b4          8        4      2        0          0      67%       10        0.85     4  good
b5          9        4      2        0          0      67%       10        0.85     4  good
b6         10        4      2        0          0      67%       10        0.85     4  good
b7         11        3      3        0          0      50%        7        0.86     1  good
b8         12        3      3        0          0      50%        7        0.86     1  good
b9         13        3      3        0          0      50%        7        0.86     1  good
b10        14        2      4        0          0      33%        4        0.78     9  good
b11        15        2      4        0          0      33%        4        0.78     9  good
b12        16        1      5        0          0      17%        1        0.59    12  good

No wrong option was found to attract strong learners.

Version C: 16 questions, 6 takers
=================================

With fewer than 30 takers, these figures are rough.

Empty sheets, counted as scores of 0: C6. Remove any that are from absentees.

Mean score  Deviation  Reached the end  Reliability (KR-20)  Standard error
       8.0        6.5                5                 0.98             1.0

Question  No.  Correct  Wrong  Skipped  Unreached  Success  Hardest  Separation  Best  Verdict
s1          1        5      0        0          1      83%       16           -     -  unknown
s2          2        4      1        0          1      67%       12        0.69    12  good
s3          3        4      1        0          1      67%       12        0.69    12  good
s4          4        3      2        0          1      50%        7        0.89     1  good
c1          5        4      1        0          1      67%       12        0.69    12  good
c2          6        4      1        0          1      67%       12        0.69    12  good
c3          7        3      2        0          1      50%        7        0.89     1  good
c4          8        3      2        0          1      50%        7        0.89     1  good
c5          9        3      2        0          1      50%        7        0.89     1  good
c6         10        3      2        0          1      50%        7        0.89     1  good
c7         11        2      3        0          1      33%        1        0.86     6  good
c8         12        2      3        0          1      33%        1        0.86     6  good
c9         13        2      3        0          1      33%        1        0.86     6  good
c10        14        2      3        0          1      33%        1        0.86     6  good
c11        15        2      3        0          1      33%        1        0.86     6  good
c12        16        2      3        0          1      33%        1        0.86     6  good

No wrong option was found to attract strong learners.

Versions compared
=================

Versions  Shared  Needed  Finding
A and B        4       4  B is easier: its mean of 50% is worth 33% on A
A and C        4       4  C is harder: its mean of 50% is worth 67% on A
B and C        4       4  C is harder: its mean of 50% is worth 83% on B

What scores are worth on the scale of version A
===============================================

Score  From B  From C
    0    -2.7     2.7
    1    -1.7     3.7
    2    -0.7     4.7
    3     0.3     5.7
    4     1.3     6.7
    5     2.3     7.7
    6     3.3     8.7
    7     4.3     9.7
    8     5.3    10.7
    9     6.3    11.7
   10     7.3    12.7
   11     8.3    13.7
   12     9.3    14.7
   13    10.3    15.7
   14    11.3    16.7
   15    12.3    17.7
   16    13.3    18.7

Placements
==========

Version A, by the cut scores of A, with a margin of 1.1 points:

Level   Placed  Too close
Un           1          1
Deux         1          0
Trois        3          2
Quatre       1          1

Taker  Score  Scaled  Level   Call
A1        16    16.0  Quatre  too close: Trois or Quatre
A2        12    12.0  Trois   clear
A3         8     8.0  Trois   too close: Deux or Trois
A4         8     8.0  Trois   too close: Deux or Trois
A5         4     4.0  Deux    clear
A6         0     0.0  Un      too close: Un or Deux

Version B, by the cut scores of A, with a margin of 1.1 points:

Level   Placed  Too close
Un           2          0
Deux         2          1
Trois        2          0
Quatre       0          0

Taker  Score  Scaled  Level  Call
B1        16    13.3  Trois  unknown
B2        13    10.3  Trois  clear
B3        10     7.3  Deux   too close: Deux or Trois
B4         7     4.3  Deux   clear
B5         2    -0.7  Un     clear
B6         0    -2.7  Un     clear

Version C, by the cut scores of A, with a margin of 1.0 points:

Level   Placed  Too close
Un           0          0
Deux         2          0
Trois        2          1
Quatre       2          0

Taker  Score  Scaled  Level   Call
C1        16    18.7  Quatre  clear
C2        16    18.7  Quatre  clear
C3        10    12.7  Trois   clear
C4         5     7.7  Trois   too close: Deux or Trois
C5         1     3.7  Deux    clear
C6         0     2.7  Deux    unknown

Too close to call: 6 of 18 placements. Couldn't be judged: 2.

How to read this
