Version A: 8 questions, 8 takers
================================

With fewer than 30 takers, these figures are rough.

Mean score  Deviation  Reached the end  Reliability (KR-20)  Standard error
       4.0        2.6                8                 0.86             1.0

Question    No.  Correct  Wrong  Skipped  Unreached  Success  Hardest  Separation  Best  Verdict
articles      1        6      2        0          0      75%        7        0.68     4  good
heure         2        6      2        0          0      75%        7        0.54     5  good
négation      3        3      5        0          0      38%        2        0.82     1  good
partitif      4        4      4        0          0      50%        5        0.42     7  good
imparfait     5        3      5        0          0      38%        2        0.82     1  good
dont          6        3      5        0          0      38%        2        0.22     8  fair
pronom-y      7        5      3        0          0      63%        6        0.82     1  good
subjonctif    8        2      6        0          0      25%        1        0.54     5  good

Right answers in the stronger and the weaker half:

Question    Stronger half  Weaker half  Gap
articles        100% of 3     33% of 3   67
heure           100% of 3     33% of 3   67
négation        100% of 3      0% of 3  100
partitif         67% of 3      0% of 3   67
imparfait       100% of 3      0% of 3  100
dont             67% of 3     33% of 3   34
pronom-y        100% of 3      0% of 3  100
subjonctif       67% of 3      0% of 3   67

No wrong option was found to attract strong learners.

Placements
==========

To count the placements that are too close to call, give cut scores with --levels.

How to read this
