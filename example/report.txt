Version A: 20 questions, 40 takers
==================================

Mean score  Deviation  Reached the end  Reliability (KR-20)  Standard error
      11.7        4.1               31                 0.82             1.7

Question          No.  Correct  Wrong  Skipped  Unreached  Success  Hardest  Separation  Best  Verdict
comparatif         11       23     16        1          0      58%       10        0.61     1  good
passé-composé      10       22     15        3          0      55%        9        0.56     2  good
négation            6       29     10        1          0      73%       13        0.54     3  good
impératif          14       18     19        3          0      45%        7        0.53     4  good
conditionnel       16       14     25        1          0      35%        4        0.52     5  good
accord-participe   18       15     19        2          4      38%        5        0.52     5  good
partitif            8       32      8        0          0      80%       14        0.51     7  good
nombres             3       34      5        1          0      85%       17        0.47     8  good
heure               5       32      7        1          0      80%       14        0.47     8  good
possessifs          7       34      4        2          0      85%       17        0.45    10  good
imparfait          17       12     25        1          2      30%        3        0.42    11  good
pronom-y           15       17     23        0          0      43%        6        0.35    12  good
qui-que            19        6     26        2          6      15%        1        0.35    12  good
subjonctif         20        6     25        0          9      15%        1        0.35    12  good
être-présent        2       35      4        1          0      88%       19        0.33    15  good
articles            4       32      7        1          0      80%       14        0.32    16  good
futur-proche       13       20     19        1          0      50%        8        0.29    17  fair
depuis-pendant     12       24     15        1          0      60%       11        0.18    18  weak
salutations         1       38      2        0          0      95%       20        0.16    19  weak
dépanneur           9       26     13        1          0      65%       12       -0.09    20  backwards

No wrong option was found to attract strong learners.

Version B: 20 questions, 36 takers
==================================

Mean score  Deviation  Reached the end  Reliability (KR-20)  Standard error
      10.8        4.8               34                 0.87             1.8

Question           No.  Correct  Wrong  Skipped  Unreached  Success  Hardest  Separation  Best  Verdict
passé-composé        7       26      9        1          0      72%       15        0.73     1  good
futur-simple        12       17     16        3          0      47%        8        0.69     2  good
futur-proche         9       22     11        3          0      61%       12        0.67     3  good
pronom-en           10       22     13        1          0      61%       12        0.64     4  good
imparfait           13       17     17        2          0      47%        8        0.62     5  good
prépositions         4       27      9        0          0      75%       17        0.60     6  good
magasiner            8       23     13        0          0      64%       14        0.59     7  good
être-présent         1       31      3        2          0      86%       19        0.58     8  good
partitif             5       26      6        4          0      72%       15        0.57     9  good
si-imparfait        16       11     20        5          0      31%        3        0.56    10  good
négation             3       29      6        1          0      81%       18        0.53    11  good
qui-que             15       14     21        1          0      39%        6        0.51    12  good
subjonctif          18       12     18        4          2      33%        4        0.49    13  good
courriel             6       19     15        2          0      53%       10        0.47    14  good
articles             2       32      4        0          0      89%       20        0.43    15  good
pronom-y            11       21     15        0          0      58%       11        0.43    15  good
gérondif            14       15     17        4          0      42%        7        0.40    17  good
plus-que-parfait    19        8     22        4          2      22%        2        0.25    18  fair
discours-indirect   20        5     29        0          2      14%        1        0.13    19  weak
dont                17       12     22        2          0      33%        4       -0.45    20  backwards

Wrong options that attract strong learners:

Question  Option  Picked by  Pull  Their score  Key  Key's score
dont      B              10  0.57         15.1  A            7.3

Version C: 20 questions, 12 takers
==================================

With fewer than 30 takers, these figures are rough.

Mean score  Deviation  Reached the end  Reliability (KR-20)  Standard error
      11.1        4.9               11                 0.87             1.8

Question         No.  Correct  Wrong  Skipped  Unreached  Success  Hardest  Separation  Best  Verdict
questions         10        6      6        0          0      50%        9        0.93     1  good
adverbes          13        5      7        0          0      42%        4        0.82     2  good
passif            16        4      7        1          0      33%        2        0.79     3  good
superlatif        15        7      5        0          0      58%       12        0.77     4  good
météo              9        6      6        0          0      50%        9        0.76     5  good
connecteurs       17        5      7        0          0      42%        4        0.74     6  good
féminin            8        6      6        0          0      50%        9        0.72     7  good
avoir-présent      5        8      4        0          0      67%       15        0.61     8  good
pluriel            7        7      4        1          0      58%       12        0.61     8  good
articles           3       10      2        0          0      83%       17        0.55    10  good
jours              2       10      1        1          0      83%       17        0.50    11  good
lequel            18        5      5        1          1      42%        4        0.39    12  good
couleurs           4       11      1        0          0      92%       20        0.33    13  good
futur-antérieur   19        3      8        0          1      25%        1        0.32    14  good
cod-coi           14        5      7        0          0      42%        4        0.31    15  good
pronominaux       12        4      6        2          0      33%        2        0.30    16  good
concession        20        5      6        0          1      42%        4        0.30    16  good
démonstratifs     11        7      4        1          0      58%       12        0.05    18  weak
être-présent       1        9      3        0          0      75%       16       -0.12    19  backwards
négation           6       10      0        2          0      83%       17       -0.16    20  backwards

No wrong option was found to attract strong learners.

Versions compared
=================

Versions  Shared  Needed  Finding
A and B       10       8  B is harder: its mean of 54% is worth 70% on A
A and C        3       8  not compared: too few shared questions
B and C        3       8  not compared: too few shared questions

What scores are worth on the scale of version A
===============================================

Score  From B
    0     3.1
    1     4.1
    2     5.1
    3     6.1
    4     7.1
    5     8.1
    6     9.1
    7    10.1
    8    11.1
    9    12.1
   10    13.1
   11    14.1
   12    15.1
   13    16.1
   14    17.1
   15    18.1
   16    19.1
   17    20.1
   18    21.1
   19    22.1
   20    23.1

Placements
==========

Version A, by the cut scores of A, with a margin of 1.7 points:

Level          Placed  Too close
Débutant            8          2
Intermédiaire      24         15
Avancé              8          3

Taker  Score  Scaled  Level          Call
E107       8     8.0  Débutant       too close: Débutant or Intermédiaire
E108       9     9.0  Intermédiaire  too close: Débutant or Intermédiaire
E110      14    14.0  Intermédiaire  too close: Intermédiaire or Avancé
E112      10    10.0  Intermédiaire  too close: Débutant or Intermédiaire
E114       9     9.0  Intermédiaire  too close: Débutant or Intermédiaire
E116      16    16.0  Avancé         too close: Intermédiaire or Avancé
E117      10    10.0  Intermédiaire  too close: Débutant or Intermédiaire
E118      10    10.0  Intermédiaire  too close: Débutant or Intermédiaire
E119      14    14.0  Intermédiaire  too close: Intermédiaire or Avancé
E121      10    10.0  Intermédiaire  too close: Débutant or Intermédiaire
E123      15    15.0  Intermédiaire  too close: Intermédiaire or Avancé
E124      10    10.0  Intermédiaire  too close: Débutant or Intermédiaire
E126       9     9.0  Intermédiaire  too close: Débutant or Intermédiaire
E127      14    14.0  Intermédiaire  too close: Intermédiaire or Avancé
E128      17    17.0  Avancé         too close: Intermédiaire or Avancé
E130      17    17.0  Avancé         too close: Intermédiaire or Avancé
E133      10    10.0  Intermédiaire  too close: Débutant or Intermédiaire
E135       8     8.0  Débutant       too close: Débutant or Intermédiaire
E137      14    14.0  Intermédiaire  too close: Intermédiaire or Avancé
E139      15    15.0  Intermédiaire  too close: Intermédiaire or Avancé

Version B, by the cut scores of A, with a margin of 1.8 points:

Level          Placed  Too close
Débutant            6          3
Intermédiaire      13         10
Avancé             17          8

Taker  Score  Scaled  Level          Call
E141      14    17.1  Avancé         too close: Intermédiaire or Avancé
E143       5     8.1  Débutant       too close: Débutant or Intermédiaire
E144      13    16.1  Avancé         too close: Intermédiaire or Avancé
E145      12    15.1  Intermédiaire  too close: Intermédiaire or Avancé
E148       6     9.1  Intermédiaire  too close: Débutant or Intermédiaire
E149      11    14.1  Intermédiaire  too close: Intermédiaire or Avancé
E150       7    10.1  Intermédiaire  too close: Débutant or Intermédiaire
E151       7    10.1  Intermédiaire  too close: Débutant or Intermédiaire
E152      13    16.1  Avancé         too close: Intermédiaire or Avancé
E153      14    17.1  Avancé         too close: Intermédiaire or Avancé
E156      13    16.1  Avancé         too close: Intermédiaire or Avancé
E158      13    16.1  Avancé         too close: Intermédiaire or Avancé
E160       5     8.1  Débutant       too close: Débutant or Intermédiaire
E161      11    14.1  Intermédiaire  too close: Intermédiaire or Avancé
E165      14    17.1  Avancé         too close: Intermédiaire or Avancé
E168       6     9.1  Intermédiaire  too close: Débutant or Intermédiaire
E169      13    16.1  Avancé         too close: Intermédiaire or Avancé
E170      11    14.1  Intermédiaire  too close: Intermédiaire or Avancé
E171       4     7.1  Débutant       too close: Débutant or Intermédiaire
E172       6     9.1  Intermédiaire  too close: Débutant or Intermédiaire
E175       6     9.1  Intermédiaire  too close: Débutant or Intermédiaire

Version C isn't placed: no version on its scale has cut scores.

Too close to call: 41 of 76 placements. Not placed: 12 takers.

How to read this
================

Reliability should be 0.80 or more for placing people, and looks better than it is if many
didn't reach the end. The standard error is how many points a score is typically off by. A dash
stands for a figure that the sheets can't give, as when everyone has the same result.

Success is the share of all takers who got the question right, so a late question looks harder
than it is if people ran out of time. Separation, from -1 to 1, is the correlation between
getting it right and the score on the other questions, among those who reached it. Hardest and
Best rank the version's questions by those two figures. A question is backwards if weaker
learners do better on it, so check its key.

Pull is the same correlation for picking a wrong option. Beside it are the mean scores, on the
other questions, of those who picked that option and of those who picked the key.

A scaled score is placed as the nearest whole one. It can lie beyond the ends of its scale,
since a harder or easier version measures further. A placement is too close to call if it's
within the margin of a border between levels, which is half a point below each cut score. The
margin doesn't cover errors in the conversion itself. Those can be large if a group was small,
or if nearly all of it got the shared questions right, or wrong.
