Version A: 3 questions, 4 takers
================================

With fewer than 30 takers, these figures are rough.

Mean score  Deviation  Reached the end  Reliability (KR-20)  Standard error
       1.5        1.1                3                 0.60             0.7

Question   No.  Correct  Wrong  Skipped  Unreached  Success  Hardest  Separation  Best  Verdict
articles     1        2      1        1          0      50%        1        0.00     3  weak
négation     2        2      2        0          0      50%        1        0.71     2  good
imparfait    3        2      1        0          1      50%        1        0.87     1  good

No wrong option was found to attract strong learners.

Placements
==========

Version A, by the cut scores of A, with a margin of 0.7 points:

Level  Placed  Too close
Un          2          1
Deux        2          1

Taker      Score  Scaled  Level  Call
Zoé            3     3.0  Deux   clear
Luc            1     1.0  Un     too close: Un or Deux
Roy, Léa       2     2.0  Deux   too close: Un or Deux
Côté, Max      0     0.0  Un     clear

Too close to call: 2 of 4 placements.

How to read this
