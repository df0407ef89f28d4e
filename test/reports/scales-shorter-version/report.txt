Version A: 10 questions, 10 takers
==================================

With fewer than 30 takers, these figures are rough.

Mean score  Deviation  Reached the end  Reliability (KR-20)  Standard error
       4.7        2.6               10                 0.75             1.3

Question  No.  Correct  Wrong  Skipped  Unreached  Success  Hardest  Separation  Best  Verdict
s1          1        6      4        0          0      60%        7        0.11    10  weak
s2          2        8      2        0          0      80%       10        0.28     6  fair
s3          3        2      8        0          0      20%        1        0.64     4  good
s4          4        6      4        0          0      60%        7        0.67     2  good
a1          5        4      6        0          0      40%        4        0.82     1  good
a2          6        3      7        0          0      30%        2        0.65     3  good
a3          7        6      4        0          0      60%        7        0.47     5  good
a4          8        4      6        0          0      40%        4        0.23     8  fair
a5          9        5      5        0          0      50%        6        0.16     9  weak
a6         10        3      7        0          0      30%        2        0.25     7  fair

No wrong option was found to attract strong learners.

Version B: 8 questions, 10 takers
=================================

With fewer than 30 takers, these figures are rough.

Mean score  Deviation  Reached the end  Reliability (KR-20)  Standard error
       4.4        3.0               10                 0.90             0.9

Question  No.  Correct  Wrong  Skipped  Unreached  Success  Hardest  Separation  Best  Verdict
s1          1        7      3        0          0      70%        6        0.67     5  good
s2          2        5      5        0          0      50%        3        0.92     1  good
s3          3        7      3        0          0      70%        6        0.58     6  good
s4          4        4      6        0          0      40%        1        0.70     4  good
b1          5        5      5        0          0      50%        3        0.73     3  good
b2          6        4      6        0          0      40%        1        0.89     2  good
b3          7        5      5        0          0      50%        3        0.56     7  good
b4          8        7      3        0          0      70%        6        0.49     8  good

No wrong option was found to attract strong learners.

Versions compared
=================

Versions  Shared  Needed  Finding
A and B        4       4  B is easier: its mean of 55% is worth 50% on A

What scores are worth on the scale of version A
===============================================

Score  From B
    0    -0.6
    1     0.7
    2     2.0
    3     3.2
    4     4.5
    5     5.7
    6     7.0
    7     8.2
    8     9.5

Placements
==========

Version A, by the cut scores of A, with a margin of 1.3 points:

Level  Placed  Too close
Un          6          2
Deux        4          0

Taker  Score  Scaled  Level  Call
A1         2     2.0  Un     clear
A2         6     6.0  Deux   clear
A3         3     3.0  Un     clear
A4         4     4.0  Un     too close: Un or Deux
A5         7     7.0  Deux   clear
A6         4     4.0  Un     too close: Un or Deux
A7         1     1.0  Un     clear
A8         3     3.0  Un     clear
A9         7     7.0  Deux   clear
A10       10    10.0  Deux   clear

Version B, by the cut scores of A, with a margin of 1.2 points:

Level  Placed  Too close
Un          5          0
Deux        5          1

Taker  Score  Scaled  Level  Call
B1         8     9.5  Deux   clear
B2         2     2.0  Un     clear
B3         8     9.5  Deux   clear
B4         1     0.7  Un     clear
B5         8     9.5  Deux   clear
B6         1     0.7  Un     clear
B7         1     0.7  Un     clear
B8         3     3.2  Un     clear
B9         5     5.7  Deux   too close: Un or Deux
B10        7     8.2  Deux   clear

Too close to call: 3 of 20 placements.

How to read this
