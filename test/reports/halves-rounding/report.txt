Version A: 6 questions, 16 takers
=================================

With fewer than 30 takers, these figures are rough.

Mean score  Deviation  Reached the end  Reliability (KR-20)  Standard error
       2.9        2.0               16                 0.81             0.9

Question   No.  Correct  Wrong  Skipped  Unreached  Success  Hardest  Separation  Best  Verdict
articles     1       12      4        0          0      75%        6        0.47     5  good
heure        2       10      6        0          0      63%        5        0.60     3  good
négation     3        8      8        0          0      50%        3        0.73     1  good
partitif     4        8      8        0          0      50%        3        0.55     4  good
imparfait    5        6     10        0          0      38%        2        0.67     2  good
dont         6        3     13        0          0      19%        1        0.42     6  good

Right answers in the stronger and the weaker half:

Question   Stronger half  Weaker half  Gap
articles       100% of 8     50% of 8   50
heure          100% of 8     25% of 8   75
négation        88% of 8     13% of 8   75
partitif        88% of 8     13% of 8   75
imparfait       75% of 8      0% of 8   75
dont            38% of 8      0% of 8   38

No wrong option was found to attract strong learners.

Placements
==========

To count the placements that are too close to call, give cut scores with --levels.

How to read this
