import ./samples {
  Cells, OutOfFour, any_link, generated_version, twin, version_of, version_sharing,
}

test "equally hard versions are called so, however strong their groups" (
  first: List<OutOfFour>,
  second: List<OutOfFour>,
) {
  if not stats.varies(first.map(score => Int(score)))
      or not stats.varies(second.map(score => Int(score))) {
    return
  }

  expect finding(twin("B", second), twin("A", first), any_link).starts_with("B is about as hard:")
}

test "a mean that's halfway between two percentages doesn't tell equal versions apart" {
  expect finding(twin("B", [1, 0]), twin("A", [0, 0, 1]), any_link)
    == "B is about as hard: its mean of 13% is worth 13% on A"
}

test "a version is called easier or harder by how its own questions went" {
  easy = version_of("s t u v a b", ["AAAAAA", "ABABAA", "BBBBAA"], "E")
  hard = version_of("s t u v c d", ["AAAABB", "ABABBB", "BBBBBB"], "H")
  expect finding(easy, hard, any_link) == "E is easier: its mean of 67% is worth 33% on H"
  expect finding(hard, easy, any_link) == "H is harder: its mean of 33% is worth 67% on E"
}

test "two groups with the same lead have equally hard versions, whichever mean they're judged at" {
  weak = version_of("s t a b", ["BBBB", "ABAA"], "W")
  strong = version_of("s t c d", ["ABAA", "AAAA"], "S")
  expect finding(weak, strong, any_link) == "W is about as hard: its mean of 38% is worth 38% on S"
  expect finding(strong, weak, any_link) == "S is about as hard: its mean of 88% is worth 88% on W"
}

// A version of 100 questions, of which 20 are shared. Whoever gets n of those right scores
// `floor + step * n`, so its group's lead is known without marking any sheet.
data Design { floor: Floor, step: Step, shared_scores: List<OutOfTwenty> }
  where floor + 20 * step <= 100

type Floor = Int where 0 <= it <= 40
type Step = Int where 2 <= it <= 4
type OutOfTwenty = Int where 0 <= it <= 20

fn Design.version(self, title: Str) -> Version {
  sheets = @shared_scores.map(score => {
    "A".repeat(score).pad_end(20, 'B') + "A".repeat(@floor + (@step - 1) * score).pad_end(80, 'B')
  })

  version_sharing(title, 20, 100, sheets)
}

fn Design.total(self, floor: Int, step: Int) -> Int {
  @shared_scores.sum(score => floor + step * score)
}

// The group's lead in percentage points, times its size.
fn Design.total_lead(self) -> Int { @total(0, 5) - @total(@floor, @step) }

// Returns the group's mean of `floor + step * n`, with halves rounded up.
fn Design.mean(self, floor: Int, step: Int) -> Int {
  takers = @shared_scores.size
  (2 * @total(floor, step) + takers) / (2 * takers)
}

table model_judgment(gap: Int) -> Str {
  -4..=4  => "about as hard"
  5..=100 => "harder"
  else    => "easier"
}

fn model_finding(a: Design, b: Design) -> Text {
  for (title, design) in [("A", a), ("B", b)] {
    (on_shared, overall) = (design.mean(0, 5), design.mean(design.floor, design.step))
    if (on_shared - overall).abs() > 20 {
      return "not compared: {title}'s group scored {on_shared}% on the shared questions, "
        + "but {overall}% overall"
    }
  }

  own = b.mean(b.floor, b.step)
  (in_a, in_b) = (a.shared_scores.size, b.shared_scores.size)
  worth = (in_a * (b.total(b.floor, b.step) + b.total_lead()) - in_b * a.total_lead()).mul_div(
    1,
    in_a * in_b,
    :half_up,
  ) else panic("both groups have takers")
  "B is {model_judgment(worth - own)}: its mean of {own}% is worth {worth}% on A"
}

test "the finding follows from the two groups' leads" (a: Design, b: Design) {
  if [a, b].any(design => Set.of(design.shared_scores).size < 2) { return }
  expect finding(b.version("B"), a.version("A"), any_link) == model_finding(a, b)
}

// Returns how many points harder a finding makes `from` out to be, if the two are compared.
fn printed_gap(from: Version, to: Version) -> Int? {
  text = finding(from, to, any_link)
  if text.starts_with("not compared") { return none }
  shares = text.words().filter_map(word => (try word.strip_suffix("%")).to_int())
  [own, worth] = shares else panic("a finding has two percentages")
  expect text.contains(" is {model_judgment(worth - own)}:")
  worth - own
}

test "which version comes first changes the gap between them by no more than its rounding" (
  first: List<Cells>,
  second: List<Cells>,
) {
  (a, b) = (generated_version(first, "A"), generated_version(second, "B", "x y c b a"))
  if printed_gap(a, b) is some(gap) {
    expect (gap + (try printed_gap(b, a))).abs() <= 1
  } else {
    expect printed_gap(b, a) is none
  }
}
