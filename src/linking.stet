// Converts scores between two versions through their shared questions. A group's lead is its mean
// share of those, minus its mean share of its whole version. A share of one version is worth that
// share of the other, plus its own group's lead, minus the other's.
import ./exam { Version }
import ./fraction { Fraction }
import ./stats { Hundredths }

const largest_imbalance: Hundredths = 0.20

pub type Minimum = Int where it >= 1, "has to be at least 1"

pub data Policy { min_shared: Minimum, min_takers: Minimum }

// The questions that both versions score, and score the same way.
spec fn scored_in_both(a: Version, b: Version) -> Int {
  a.scored.count(ours => b.scored.any(theirs => theirs == ours))
}

pub spec fn share_enough(a: Version, b: Version, policy: Policy) -> Bool {
  in_both = scored_in_both(a, b)
  in_both >= policy.min_shared and 5 * in_both >= a.scored.size and 5 * in_both >= b.scored.size
}

// The shared questions that three in four of each version's takers reached.
spec fn reached_in_both(a: Version, b: Version) -> Int {
  range_list(0, a.scored.size).count(ours => is_reached_in_both(a, b, ours))
}

spec fn is_reached_in_both(a: Version, b: Version, ours: Int) -> Bool {
  0 <= ours < a.scored.size and most_reached(a, ours) and any theirs in 0..b.scored.size {
    b.scored[theirs] == a.scored[ours] and most_reached(b, theirs)
  }
}

spec fn most_reached(version: Version, at: Int) -> Bool {
  4 * version.takers_with(:unreached, at) <= version.sheets.size
}

// Whether each group did about as well on the questions that link the two as on its whole version.
pub spec fn are_balanced(a: Version, b: Version) -> Bool {
  opaque
  ours = used_in_link(a, b)
  is_typical(a, ours) and is_typical(b, ours.map(at => counterpart(a, b, at)))
}

// The positions in a of the shared questions that most takers reached, or that haven't moved.
spec fn used_in_link(a: Version, b: Version) -> [Int] {
  range_list(0, a.scored.size).filter(ours => is_in_link(a, b, ours))
}

spec fn is_in_link(a: Version, b: Version, ours: Int) -> Bool {
  is_reached_in_both(a, b, ours)
    or (b.slots.get(counterpart(a, b, ours)) is some(theirs) and theirs == a.slots.get(ours))
}

// The position in b of one of a's questions, or -1.
spec fn counterpart(a: Version, b: Version, ours: Int) -> Int {
  question = a.scored.get(ours) else return -1
  b.scored.find_where(theirs => theirs == question) else -1
}

// Whether a group's mean percentage on some questions is within 20 points of that on them all.
spec fn is_typical(version: Version, positions: [Int]) -> Bool {
  opaque
  takers = version.sheets.size
  on_these = correct_on(version, positions).sum()
  on_all = version.sheets.sum(sheet => sheet.score)
  gap = stats.percentage(on_these, takers * positions.size)
    - stats.percentage(on_all, takers * version.scored.size)
  -20 <= gap <= 20
}

spec fn correct_on(version: Version, positions: [Int]) -> [Int] {
  version.sheets.map(sheet => positions.count(at => sheet.outcomes.get(at) == :correct))
}

spec data Lead { numerator: Int, denominator: Int }

// The leads of a's group and of b's, on the questions that link the two.
spec fn leads(a: Version, b: Version) -> (Lead, Lead) {
  ours = used_in_link(a, b)
  (lead_on(a, ours), lead_on(b, ours.map(at => counterpart(a, b, at))))
}

spec fn lead_on(version: Version, positions: [Int]) -> Lead {
  opaque
  on_these = correct_on(version, positions).sum()
  on_all = version.sheets.sum(sheet => sheet.score)
  Lead {
    numerator: on_these * version.scored.size - on_all * positions.size,
    denominator: version.sheets.size * positions.size * version.scored.size,
  }
}

pub spec fn have_same_lead(a: Version, b: Version) -> Bool {
  (ours, theirs) = leads(a, b)
  ours.numerator * theirs.denominator == theirs.numerator * ours.denominator
}

pub fn shared_count(a: Version, b: Version) -> Int {
  claim result == scored_in_both(a, b)

  a.scored.count(question => b.position_of(question) is not none)
}

pub fn shared_needed(a: Version, b: Version, policy: Policy) -> Int {
  max(policy.min_shared, max(a.scored.size, b.scored.size).ceil_div(5))
}

// A group's mean shares of the questions that a link would use, and of its whole version.
pub data Imbalance { version: Text, on_shared: Hundredths, overall: Hundredths }

pub type Refusal =
  | too_few_shared
  | too_few_takers
  | too_few_reached
  | no_spread
  | lopsided(Imbalance)

// What's added to a share of one version, to give what it's worth on the other.
pub type Link { pub readonly shift: Fraction }

pub fn Link.identity() -> Link {
  claim result.shift.numerator == 0

  Link { shift: Fraction(0) }
}

pub fn Link.convert(self, share: Fraction) -> Fraction { share.plus(@shift) }

pub type Comparison = linked(Link) | refused(Refusal)

// Each lead is measured within one group of takers, so the groups needn't be equally strong.
// If the shared questions are lopsided for both groups, the refusal names `to`.
pub fn compare(from: Version, to: Version, policy: Policy) -> Comparison {
  claim (result is :refused(:too_few_shared)) == not share_enough(from, to, policy)

  // A link needs enough takers, and only counts the shared questions that they got to.
  spec anchor_count = reached_in_both(from, to)
  claim (result is :linked(_) | :refused(:no_spread) | :refused(:lopsided(_)))
    == (min(from.sheets.size, to.sheets.size) >= policy.min_takers
      and anchor_count >= policy.min_shared
      and 5 * anchor_count >= max(from.scored.size, to.scored.size))

  claim if result is :linked(_) { are_balanced(from, to) }
  claim if result is :refused(:lopsided(_)) { not are_balanced(from, to) }

  // A link adds the lead of from's group, and takes away that of to's.
  claim if result is :linked(link) {
    (ours, theirs) = leads(from, to)
    link.shift.denominator == ours.denominator * theirs.denominator
      and link.shift.numerator
        == ours.numerator * theirs.denominator - theirs.numerator * ours.denominator
  }

  needed = shared_needed(from, to, policy)
  if shared_count(from, to) < needed { return :refused(:too_few_shared) }
  if min(from.sheets.size, to.sheets.size) < policy.min_takers { return :refused(:too_few_takers) }
  anchors = find_anchors(from, to)
  if anchors.count(anchor => anchor.is_widely_reached) < needed {
    return :refused(:too_few_reached)
  }

  from_positions = anchors.map(anchor => anchor.from)
  to_positions = anchors.map(anchor => anchor.to)
  from_shared = scores_on(from, from_positions)
  to_shared = scores_on(to, to_positions)
  if not [from.scores(), from_shared, to.scores(), to_shared].all(scores => stats.varies(scores)) {
    return :refused(:no_spread)
  }

  imbalance = find_imbalance(to, to_positions, to_shared)
    else find_imbalance(from, from_positions, from_shared)
  if imbalance is some(found) { return :refused(:lopsided(found)) }
  shift = lead(from, from_positions, from_shared).minus(lead(to, to_positions, to_shared))
  :linked(Link { shift })
}

fn lead(version: Version, positions: [Size], shared_scores: [Int]) -> Fraction {
  proved require shared_scores == correct_on(version, positions)
  claim result.numerator == lead_on(version, positions).numerator
  claim result.denominator == lead_on(version, positions).denominator

  length = version.scored.size
  Fraction(
    i128(shared_scores.sum()) * length - i128(version.scores().sum()) * positions.size,
    i128(version.sheets.size) * positions.size * length,
  )
}

// Shared questions that are much easier or harder than the rest can't stand for the whole version.
fn find_imbalance(version: Version, positions: [Size], shared_scores: [Int]) -> Imbalance? {
  proved require shared_scores == correct_on(version, positions)
  claim (result is none) == is_typical(version, positions)

  on_shared = stats.rounded_share(stats.mean_share(shared_scores, positions.size))
  overall = stats.rounded_share(stats.mean_share(version.scores(), version.scored.size))
  if (on_shared - overall).abs() <= largest_imbalance { return none }
  Imbalance { version: version.name, on_shared, overall }
}

// A shared question that the link rests on, by its position in each version.
data Anchor { from: Size, to: Size, is_widely_reached: Bool }

// Leaves out a question that few of one group reached, if the two versions ask it in different
// places. Its place could then make that group look weaker than it is.
fn find_anchors(from: Version, to: Version) -> List<Anchor> {
  claim result.count(anchor => anchor.is_widely_reached) == reached_in_both(from, to)
  claim result.size <= shared_count(from, to)
  claim every anchor in result {
    anchor.from < from.scored.size
      and anchor.to < to.scored.size
      and from.scored[anchor.from] == to.scored[anchor.to]
  }

  claim result.map(anchor => anchor.from) == used_in_link(from, to)
  claim result.map(anchor => anchor.to)
    == used_in_link(from, to).map(at => counterpart(from, to, at))

  var anchors = List<Anchor>()
  for ours, question in from.scored {
    invariant anchors.count(anchor => anchor.is_widely_reached)
      == range_list(0, ours).count(done => is_reached_in_both(from, to, done))
    invariant anchors.map(anchor => anchor.from)
      == range_list(0, ours).filter(done => is_in_link(from, to, done))
    invariant every anchor in anchors { anchor.to == counterpart(from, to, anchor.from) }
    invariant anchors.size <= from.scored[..ours].count(done => to.position_of(done) is not none)

    theirs = to.position_of(question) else continue
    is_reached = is_widely_reached(from, ours) and is_widely_reached(to, theirs)
    if is_reached or from.slots[ours] == to.slots[theirs] {
      anchors.push(Anchor { from: ours, to: theirs, is_widely_reached: is_reached })
    }
  }

  anchors
}

fn is_widely_reached(version: Version, at: Size) -> Bool {
  require at < version.scored.size
  claim result == most_reached(version, at)

  reached = version.sheets.count(sheet => sheet.outcomes[at] != :unreached)
  4 * reached >= 3 * version.sheets.size
}

fn scores_on(version: Version, positions: [Size]) -> List<Int> {
  claim result == correct_on(version, positions)

  version.sheets.map(sheet => Int(positions.count(at => sheet.outcomes[at] == :correct)))
}
