Version A: 24 questions, 12 takers
==================================

With fewer than 30 takers, these figures are rough.

Mean score  Deviation  Reached the end  Reliability (KR-20)  Standard error
      18.0        3.0               12                 0.79             1.4

Question  No.  Correct  Wrong  Skipped  Unreached  Success  Hardest  Separation  Best  Verdict
s1          1       12      0        0          0     100%       13           -     -  unknown
s2          2       12      0        0          0     100%       13           -     -  unknown
s3          3       12      0        0          0     100%       13           -     -  unknown
s4          4       12      0        0          0     100%       13           -     -  unknown
s5          5       10      2        0          0      83%       10        0.34     7  good
s6          6        8      4        0          0      67%        7        0.61     1  good
s7          7        4      8        0          0      33%        4        0.61     1  good
s8          8        2     10        0          0      17%        1        0.34     7  good
a1          9       12      0        0          0     100%       13           -     -  unknown
a2         10       12      0        0          0     100%       13           -     -  unknown
a3         11       12      0        0          0     100%       13           -     -  unknown
a4         12       12      0        0          0     100%       13           -     -  unknown
a5         13       10      2        0          0      83%       10        0.34     7  good
a6         14        8      4        0          0      67%        7        0.61     1  good
a7         15        4      8        0          0      33%        4        0.61     1  good
a8         16        2     10        0          0      17%        1        0.34     7  good
b1         17       12      0        0          0     100%       13           -     -  unknown
b2         18       12      0        0          0     100%       13           -     -  unknown
b3         19       12      0        0          0     100%       13           -     -  unknown
b4         20       12      0        0          0     100%       13           -     -  unknown
b5         21       10      2        0          0      83%       10        0.34     7  good
b6         22        8      4        0          0      67%        7        0.61     1  good
b7         23        4      8        0          0      33%        4        0.61     1  good
b8         24        2     10        0          0      17%        1        0.34     7  good

No wrong option was found to attract strong learners.

Version B: 24 questions, 12 takers
==================================

With fewer than 30 takers, these figures are rough.

Mean score  Deviation  Reached the end  Reliability (KR-20)  Standard error
       6.0        3.0               12                 0.79             1.4

Question  No.  Correct  Wrong  Skipped  Unreached  Success  Hardest  Separation  Best  Verdict
s1          1       10      2        0          0      83%       22        0.34     7  good
s2          2        8      4        0          0      67%       19        0.61     1  good
s3          3        4      8        0          0      33%       16        0.61     1  good
s4          4        2     10        0          0      17%       13        0.34     7  good
s5          5        0     12        0          0       0%        1           -     -  unknown
s6          6        0     12        0          0       0%        1           -     -  unknown
s7          7        0     12        0          0       0%        1           -     -  unknown
s8          8        0     12        0          0       0%        1           -     -  unknown
c1          9       10      2        0          0      83%       22        0.34     7  good
c2         10        8      4        0          0      67%       19        0.61     1  good
c3         11        4      8        0          0      33%       16        0.61     1  good
c4         12        2     10        0          0      17%       13        0.34     7  good
c5         13        0     12        0          0       0%        1           -     -  unknown
c6         14        0     12        0          0       0%        1           -     -  unknown
c7         15        0     12        0          0       0%        1           -     -  unknown
c8         16        0     12        0          0       0%        1           -     -  unknown
d1         17       10      2        0          0      83%       22        0.34     7  good
d2         18        8      4        0          0      67%       19        0.61     1  good
d3         19        4      8        0          0      33%       16        0.61     1  good
d4         20        2     10        0          0      17%       13        0.34     7  good
d5         21        0     12        0          0       0%        1           -     -  unknown
d6         22        0     12        0          0       0%        1           -     -  unknown
d7         23        0     12        0          0       0%        1           -     -  unknown
d8         24        0     12        0          0       0%        1           -     -  unknown

No wrong option was found to attract strong learners.

Versions compared
=================

Versions  Shared  Needed  Finding
A and B        8       8  B is about as hard: its mean of 25% is worth 25% on A

What scores are worth on the scale of version A
===============================================

Score  From B
    0     0.0
    1     1.0
    2     2.0
    3     3.0
    4     4.0
    5     5.0
    6     6.0
    7     7.0
    8     8.0
    9     9.0
   10    10.0
   11    11.0
   12    12.0
   13    13.0
   14    14.0
   15    15.0
   16    16.0
   17    17.0
   18    18.0
   19    19.0
   20    20.0
   21    21.0
   22    22.0
   23    23.0
   24    24.0

Placements
==========

Version A, by the cut scores of A, with a margin of 1.4 points:

Level  Placed  Too close
Un          0          0
Deux        6          6
Trois       6          0

Taker  Score  Scaled  Level  Call
A1        15    15.0  Deux   too close: Deux or Trois
A2        15    15.0  Deux   too close: Deux or Trois
A3        15    15.0  Deux   too close: Deux or Trois
A4        21    21.0  Trois  clear
A5        21    21.0  Trois  clear
A6        21    21.0  Trois  clear
A7        15    15.0  Deux   too close: Deux or Trois
A8        15    15.0  Deux   too close: Deux or Trois
A9        15    15.0  Deux   too close: Deux or Trois
A10       21    21.0  Trois  clear
A11       21    21.0  Trois  clear
A12       21    21.0  Trois  clear

Version B, by the cut scores of A, with a margin of 1.4 points:

Level  Placed  Too close
Un          6          6
Deux        6          0
Trois       0          0

Taker  Score  Scaled  Level  Call
B1         3     3.0  Un     too close: Un or Deux
B2         3     3.0  Un     too close: Un or Deux
B3         3     3.0  Un     too close: Un or Deux
B4         9     9.0  Deux   clear
B5         9     9.0  Deux   clear
B6         9     9.0  Deux   clear
B7         3     3.0  Un     too close: Un or Deux
B8         3     3.0  Un     too close: Un or Deux
B9         3     3.0  Un     too close: Un or Deux
B10        9     9.0  Deux   clear
B11        9     9.0  Deux   clear
B12        9     9.0  Deux   clear

Too close to call: 12 of 24 placements.

How to read this
