Version A: 4 questions, 4 takers
================================

With fewer than 30 takers, these figures are rough.

Mean score  Deviation  Reached the end  Reliability (KR-20)  Standard error
       2.3        1.5                4                 0.76             0.7

Question  No.  Correct  Wrong  Skipped  Unreached  Success  Hardest  Separation  Best  Verdict
s           1        3      1        0          0      75%        4        0.77     1  good
t           2        2      2        0          0      50%        1        0.69     2  good
a           3        2      2        0          0      50%        1        0.69     2  good
b           4        2      2        0          0      50%        1        0.19     4  weak

No wrong option was found to attract strong learners.

Version B: 4 questions, 4 takers
================================

With fewer than 30 takers, these figures are rough.

Mean score  Deviation  Reached the end  Reliability (KR-20)  Standard error
       2.3        1.3                2                 0.69             0.7

Question  No.  Correct  Wrong  Skipped  Unreached  Success  Hardest  Separation  Best  Verdict
c           1        3      1        0          0      75%        3        0.26     1  fair
d           2        3      1        0          0      75%        3        0.26     1  fair
s           3        2      0        0          2      50%        2           -     -  unknown
t           4        1      1        0          2      25%        1           -     -  unknown

No wrong option was found to attract strong learners.

Version C: 4 questions, 4 takers
================================

With fewer than 30 takers, these figures are rough.

Mean score  Deviation  Reached the end  Reliability (KR-20)  Standard error
       2.0        0.7                4                -1.33             1.1

Question  No.  Correct  Wrong  Skipped  Unreached  Success  Hardest  Separation  Best  Verdict
s           1        2      2        0          0      50%        1       -0.58     3  backwards
t           2        2      2        0          0      50%        1       -0.58     3  backwards
e           3        2      2        0          0      50%        1        0.00     1  weak
f           4        2      2        0          0      50%        1        0.00     1  weak

No wrong option was found to attract strong learners.

Version D: 3 questions, 0 takers
================================

Versions compared
=================

Versions  Shared  Needed  Finding
A and B        2       2  not compared: too few shared questions were reached by 3 in 4 takers
A and C        2       2  not compared: the scores on a version, or on its shared questions, are all the same
B and C        2       2  not compared: too few shared questions were reached by 3 in 4 takers
A and D        2       2  not compared: too few takers
B and D        2       2  not compared: too few takers
C and D        2       2  not compared: too few takers

Placements
==========

To count the placements that are too close to call, give cut scores with --levels.

How to read this
