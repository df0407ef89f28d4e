Version C: 2 questions, 3 takers
================================

With fewer than 30 takers, these figures are rough.

Mean score  Deviation  Reached the end  Reliability (KR-20)  Standard error
       1.0        0.8                3                 0.67             0.5

Question  No.  Correct  Wrong  Skipped  Unreached  Success  Hardest  Separation  Best  Verdict
bc1         1        2      1        0          0      67%        2        0.50     1  good
bc2         2        1      2        0          0      33%        1        0.50     1  good

No wrong option was found to attract strong learners.

Version A: 6 questions, 3 takers
================================

With fewer than 30 takers, these figures are rough.

Mean score  Deviation  Reached the end  Reliability (KR-20)  Standard error
       3.0        2.4                3                 0.93             0.6

Question  No.  Correct  Wrong  Skipped  Unreached  Success  Hardest  Separation  Best  Verdict
ab1         1        2      1        0          0      67%        4        0.80     1  good
ab2         2        1      2        0          0      33%        1        0.80     1  good
ad1         3        2      1        0          0      67%        4        0.80     1  good
ad2         4        1      2        0          0      33%        1        0.80     1  good
ae1         5        2      1        0          0      67%        4        0.80     1  good
ae2         6        1      2        0          0      33%        1        0.80     1  good

No wrong option was found to attract strong learners.

Version B: 6 questions, 3 takers
================================

With fewer than 30 takers, these figures are rough.

Mean score  Deviation  Reached the end  Reliability (KR-20)  Standard error
       3.0        2.4                3                 0.93             0.6

Question  No.  Correct  Wrong  Skipped  Unreached  Success  Hardest  Separation  Best  Verdict
ab1         1        2      1        0          0      67%        4        0.80     1  good
ab2         2        1      2        0          0      33%        1        0.80     1  good
bc1         3        2      1        0          0      67%        4        0.80     1  good
bc2         4        1      2        0          0      33%        1        0.80     1  good
be1         5        2      1        0          0      67%        4        0.80     1  good
be2         6        1      2        0          0      33%        1        0.80     1  good

No wrong option was found to attract strong learners.

Version D: 2 questions, 3 takers
================================

With fewer than 30 takers, these figures are rough.

Mean score  Deviation  Reached the end  Reliability (KR-20)  Standard error
       1.0        0.8                3                 0.67             0.5

Question  No.  Correct  Wrong  Skipped  Unreached  Success  Hardest  Separation  Best  Verdict
ad1         1        2      1        0          0      67%        2        0.50     1  good
ad2         2        1      2        0          0      33%        1        0.50     1  good

No wrong option was found to attract strong learners.

Version E: 4 questions, 3 takers
================================

With fewer than 30 takers, these figures are rough.

Mean score  Deviation  Reached the end  Reliability (KR-20)  Standard error
       2.0        1.6                3                 0.89             0.5

Question  No.  Correct  Wrong  Skipped  Unreached  Success  Hardest  Separation  Best  Verdict
ae1         1        2      1        0          0      67%        3        0.76     1  good
ae2         2        1      2        0          0      33%        1        0.76     1  good
be1         3        2      1        0          0      67%        3        0.76     1  good
be2         4        1      2        0          0      33%        1        0.76     1  good

No wrong option was found to attract strong learners.

Versions compared
=================

Versions  Shared  Needed  Finding
C and A        0       2  not compared: too few shared questions
C and B        2       2  B is about as hard: its mean of 50% is worth 50% on C
A and B        2       2  B is about as hard: its mean of 50% is worth 50% on A
C and D        0       2  not compared: too few shared questions
A and D        2       2  D is about as hard: its mean of 50% is worth 50% on A
B and D        0       2  not compared: too few shared questions
C and E        0       2  not compared: too few shared questions
A and E        2       2  E is about as hard: its mean of 50% is worth 50% on A
B and E        2       2  E is about as hard: its mean of 50% is worth 50% on B
D and E        0       2  not compared: too few shared questions

What scores are worth on the scale of version C
===============================================

Score  From B
    0     0.0
    1     0.3
    2     0.7
    3     1.0
    4     1.3
    5     1.7
    6     2.0

What scores are worth on the scale of version A
===============================================

Score  From D
    0     0.0
    1     3.0
    2     6.0

Placements
==========

Version C, by the cut scores of C, with a margin of 0.5 points:

Level  Placed  Too close
Un          1          1
Deux        2          1

Taker  Score  Scaled  Level  Call
C2         1     1.0  Deux   too close: Un or Deux
C3         0     0.0  Un     too close: Un or Deux

Version A, by the cut scores of A, with a margin of 0.6 points:

Level  Placed  Too close
Un          1          0
Deux        2          1

Taker  Score  Scaled  Level  Call
A2         3     3.0  Deux   too close: Un or Deux

Version B, by the cut scores of C, with a margin of 0.2 points:

Level  Placed  Too close
Un          1          0
Deux        2          0

Version D, by the cut scores of A, with a margin of 1.4 points:

Level  Placed  Too close
Un          1          0
Deux        2          1

Taker  Score  Scaled  Level  Call
D2         1     3.0  Deux   too close: Un or Deux

Version E isn't placed: no version on its scale has cut scores.

Too close to call: 4 of 12 placements. Not placed: 3 takers.

How to read this
