Version A: 4 questions, 4 takers
================================

With fewer than 30 takers, these figures are rough.

Mean score  Deviation  Reached the end  Reliability (KR-20)  Standard error
       2.5        0.9                4                 0.67             0.5

Question  No.  Correct  Wrong  Skipped  Unreached  Success  Hardest  Separation  Best  Verdict
articles    1        3      1        0          0      75%        2        1.00     1  good
négation    3        3      1        0          0      75%        2        1.00     1  good
heure       2        4      0        0          0     100%        4           -     -  unknown
partitif    4        0      4        0          0       0%        1           -     -  unknown

Right answers in the stronger and the weaker half:

Question  Stronger half  Weaker half  Gap
articles              -      0% of 1    -
négation              -      0% of 1    -
heure                 -    100% of 1    -
partitif              -      0% of 1    -

No wrong option was found to attract strong learners.

Version B: 3 questions, 2 takers
================================

With fewer than 30 takers, these figures are rough.

Mean score  Deviation  Reached the end  Reliability (KR-20)  Standard error
       2.0        0.0                2                    -               -

Question  No.  Correct  Wrong  Skipped  Unreached  Success  Hardest  Separation  Best  Verdict
jours       1        2      0        0          0     100%        2           -     -  unknown
météo       2        0      2        0          0       0%        1           -     -  unknown
pluriel     3        2      0        0          0     100%        2           -     -  unknown

Right answers in the stronger and the weaker half:

Question  Stronger half  Weaker half  Gap
jours                 -            -    -
météo                 -            -    -
pluriel               -            -    -

No wrong option was found to attract strong learners.

Version C: 2 questions, 0 takers
================================

Versions compared
=================

Versions  Shared  Needed  Finding
A and B        0       8  not compared: too few shared questions
A and C        0       8  not compared: too few shared questions
B and C        0       8  not compared: too few shared questions

Placements
==========

To count the placements that are too close to call, give cut scores with --levels.

How to read this
