import ./levels { Levels }
import ./samples { Cells, generated_version, version_of }

test "any sheets give a report, with no broken figure" (first: List<Cells>, second: List<Cells>) {
  var levels_by_version = Map<Text, Levels>()
  levels_by_version["A"] = Levels { names: ["low", "middle", "high"], cuts: [1, 5] }
  text = write(
    [generated_version(first, "A"), generated_version(second, "B", "x y c b a")],
    Settings {
      order: :usefulness,
      policy: Policy { min_shared: 1, min_takers: 1 },
      criteria: Criteria { levels_by_version, margin: 1 },
      lists_everyone: true,
    },
  )
  expect not text.contains("NaN") and not text.contains("Infinity")

  // B's takers are placed exactly when it could be compared with A.
  placed = if text.contains("not compared") { first.size } else { first.size + second.size }
  expect text.lines().count(line => line.starts_with("taker ")) == placed
}

// Each of a version's own questions goes just as a shared one does, so two of these are exactly as
// hard as each other. The scores say how many of the four shared questions each taker got right.
fn twin(title: Str, scores: [SharedScore]) -> Version {
  names = List.filled_by(12, at => if at < 4 { "shared{at}" } else { "{title}{at}" })
  sheets = scores.map(score => ("A".repeat(score) + "B".repeat(4 - score)).repeat(3))
  version_of(names.join(" "), sheets.map(sheet => sheet[..]), title)
}

type SharedScore = Int where 0 <= it <= 4

const any_link = Policy { min_shared: 1, min_takers: 1 }

test "equally hard versions are called so, however strong their groups" (
  first: List<SharedScore>,
  second: List<SharedScore>,
) {
  if not stats.varies(first.map(score => Int(score)))
      or not stats.varies(second.map(score => Int(score))) {
    return
  }

  expect finding(twin("B", second), twin("A", first), any_link).starts_with("B is as hard:")
}

test "a mean that's halfway between two percentages doesn't tell equal versions apart" {
  expect finding(twin("B", [1, 0]), twin("A", [0, 0, 1]), any_link)
    == "B is as hard: its mean of 13% is worth 13% on A"
}

test "a version is called easier or harder by how its own questions went" {
  easy = version_of("s t a b", ["AAAA", "ABAA", "BBAA"], "E")
  hard = version_of("s t c d", ["AABB", "ABBB", "BBBB"], "H")
  expect finding(easy, hard, any_link) == "E is easier: its mean of 75% is worth 25% on H"
  expect finding(hard, easy, any_link) == "H is harder: its mean of 25% is worth 75% on E"
}
