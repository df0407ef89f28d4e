Version A: 6 questions, 6 takers
================================

With fewer than 30 takers, these figures are rough.

Mean score  Deviation  Reached the end  Reliability (KR-20)  Standard error
       2.3        0.9                6                 0.08             0.9

Question  No.  Correct  Wrong  Skipped  Unreached  Success  Hardest  Separation  Best  Verdict
a           1        4      2        0          0      67%        5       -0.25     4  backwards
b           2        0      6        0          0       0%        1           -     -  unknown
c           3        5      1        0          0      83%        6        0.29     1  fair
d           4        2      4        0          0      33%        3        0.00     3  weak
e           5        0      6        0          0       0%        1           -     -  unknown
f           6        3      3        0          0      50%        4        0.24     2  fair

No wrong option was found to attract strong learners.

Placements
==========

To count the placements that are too close to call, give cut scores with --levels.

How to read this
