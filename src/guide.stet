// The guide that ends every report.
import ./page { Page }

pub fn add_guide(edit page: Page) {
  page.heading("How to read this")
  page.paragraph("""
    Reliability should be 0.80 or more for placing people, and looks better than it is if many
    didn't reach the end. The standard error is how many points a score is typically off by. A dash
    stands for a figure that the sheets can't give, as when everyone has the same result.
    """)
  page.paragraph("""
    Success is the share of all takers who got the question right, so a late question looks harder
    than it is if people ran out of time. Separation, from -1 to 1, is the correlation between
    getting it right and the score on the other questions, among those who reached it. Hardest and
    Best rank the version's questions by those two figures. A question is backwards if weaker
    learners do better on it, so check its key.
    """)
  page.paragraph("""
    Pull is the same correlation for picking a wrong option. Beside it are the mean scores, on the
    other questions, of those who picked that option and of those who picked the key.
    """)
  page.paragraph("""
    A scaled score is placed as the nearest whole one. It can lie beyond the ends of its scale,
    since a harder or easier version measures further. A placement is too close to call if it's
    within the margin of a border between levels, which is half a point below each cut score. The
    margin doesn't cover errors in the conversion itself. Those can be large if a group was small, or
    if nearly all of it got the shared questions right, or wrong.
    """)
}
