Version A: 5 questions, 7 takers
================================

With fewer than 30 takers, these figures are rough.

Mean score  Deviation  Reached the end  Reliability (KR-20)  Standard error
       2.6        1.3                7                 0.46             1.0

Question   No.  Correct  Wrong  Skipped  Unreached  Success  Hardest  Separation  Best  Verdict
articles     1        6      1        0          0      86%        5        0.68     1  good
négation     2        4      3        0          0      57%        4        0.62     2  good
partitif     3        3      4        0          0      43%        2        0.46     3  good
imparfait    4        2      5        0          0      29%        1        0.44     4  good
dépanneur    5        3      4        0          0      43%        2       -0.48     5  backwards

Wrong options that attract strong learners:

Question   Option  Picked by  Pull  Their score  Key  Key's score
dépanneur  D               3  0.91          3.7  AC           1.3

Placements
==========

To count the placements that are too close to call, give cut scores with --levels.

Rescoring
=========

Question   Versions  Old key  Key
dépanneur  A         A        AC

Version  Asked  Scored  Old reliability  Reliability
A            5       5             0.72         0.46

To see whose level changes, give cut scores with --levels.

How to read this
