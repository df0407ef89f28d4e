Version A: 8 questions, 5 takers
================================

With fewer than 30 takers, these figures are rough.

Empty sheets, counted as scores of 0: Max. Remove any that are from absentees.

Mean score  Deviation  Reached the end  Reliability (KR-20)  Standard error
       2.8        2.8                0                 0.91             0.8

Question    No.  Correct  Wrong  Skipped  Unreached  Success  Hardest  Separation  Best  Verdict
articles      1        3      1        0          1      60%        7        0.67     5  good
heure         2        2      1        1          1      40%        2        0.89     1  good
négation      3        2      1        1          1      40%        2        0.20     6  fair
partitif      4        2      1        0          2      40%        2        0.87     2  good
imparfait     5        2      0        1          2      40%        2        0.87     2  good
dont          6        2      1        0          2      40%        2        0.87     2  good
pronom-y      7        1      0        0          4      20%        1           -     -  unknown
subjonctif    8        0      0        0          5        -        -           -     -  unknown

Right answers in the stronger and the weaker half:

Question    Stronger half  Weaker half  Gap
articles        100% of 2     50% of 2   50
heure           100% of 2      0% of 2  100
négation         50% of 2     50% of 2    0
partitif        100% of 1      0% of 1  100
imparfait       100% of 1      0% of 1  100
dont            100% of 1      0% of 1  100
pronom-y                -            -    -
subjonctif              -            -    -

No wrong option was found to attract strong learners.

Placements
==========

To count the placements that are too close to call, give cut scores with --levels.

How to read this
