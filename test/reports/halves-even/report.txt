Version A: 8 questions, 6 takers
================================

With fewer than 30 takers, these figures are rough.

Mean score  Deviation  Reached the end  Reliability (KR-20)  Standard error
       4.3        2.1                6                 0.68             1.2

Question    No.  Correct  Wrong  Skipped  Unreached  Success  Hardest  Separation  Best  Verdict
partitif      4        3      3        0          0      50%        2        0.95     1  good
imparfait     5        3      3        0          0      50%        2        0.95     1  good
pronom-y      7        3      3        0          0      50%        2        0.95     1  good
heure         2        4      2        0          0      67%        6        0.69     4  good
subjonctif    8        1      5        0          0      17%        1        0.44     5  good
articles      1        5      1        0          0      83%        8        0.35     6  good
négation      3        3      3        0          0      50%        2        0.09     7  weak
dont          6        4      2        0          0      67%        6       -0.83     8  backwards

Right answers in the stronger and the weaker half:

Question    Stronger half  Weaker half  Gap
partitif        100% of 3      0% of 3  100
imparfait       100% of 3      0% of 3  100
pronom-y        100% of 3      0% of 3  100
heure           100% of 3     33% of 3   67
subjonctif       33% of 3      0% of 3   33
articles        100% of 3     67% of 3   33
négation         67% of 3     33% of 3   34
dont             33% of 3    100% of 3  -67

No wrong option was found to attract strong learners.

Placements
==========

To count the placements that are too close to call, give cut scores with --levels.

How to read this
