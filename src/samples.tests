// Short ways to write versions in tests.
import ./exam { Mark, Question, Ruling, Rulings, Version }
import ./fraction { Fraction }
import ./levels { Cuts, Levels }
import ./linking { Policy }
import ./placement { Criteria, StandardErrors }

pub const any_link = Policy { min_shared: 1, min_takers: 1 }

// Returns a version whose questions are named by the words of `names`, and all have one key.
// A sheet has a character for each question: an option, - for a blank or * for a spoiled mark.
pub fn version_of(names: Str, sheets: [Str], title: Str = "sample", key: Str = "A") -> Version {
  questions =
    names.words().map(name => Question { name, options: "ABCD".char_list(), key: key.char_list() })
  var version = Version.new(title, questions)
  for index, sheet in sheets {
    version.add_sheet("taker {index + 1}", sheet.char_list().map(letter => mark_of(letter)))
  }

  version
}

// Returns a version of `length` questions. The first `shared` have the same names in every such
// version, and the rest are its own.
pub fn version_sharing(title: Str, shared: Int, length: Size, sheets: [Text]) -> Version {
  names =
    List.filled_by(length, slot => if slot < shared { "shared{slot}" } else { "{title}{slot}" })
  version_of(names.join(" "), sheets.map(sheet => sheet[..]), title)
}

pub type OutOfFour = Int where 0 <= it <= 4

// Returns a version that scores 12 questions. Whoever gets n of the four shared ones right scores
// 3n, so any two twins are exactly as hard. It also asks `dropped` more, which everyone got right.
pub fn twin(title: Str, shared_scores: [OutOfFour], dropped: Size = 0) -> Version {
  sheets =
    shared_scores.map(score => "A".repeat(score).pad_end(4, 'B').repeat(3) + "A".repeat(dropped))
  version = version_sharing(title, 4, 12 + dropped, sheets)
  version.rescored(dropping(version.asked[12..].map(question => question.name).join(" ")))
}

// Drops the questions that the words of `names` name.
pub fn dropping(names: Str) -> Rulings {
  Map.of(names.words().list(), name => (copy name, Ruling.drop))
}

// Each version with cut scores is given with its levels' names, between commas, and their cuts.
pub fn criteria_of(versions: [(Str, Str, Cuts)], standard_errors: StandardErrors = 1) -> Criteria {
  levels_by_version = Map.of(
    versions,
    ((version, names, cuts)) => (
      copy version,
      Levels { names: names.split(',').map(name => copy name), cuts },
    ),
  )
  Criteria { levels_by_version, standard_errors }
}

fn mark_of(letter: Char) -> Mark {
  match letter {
    '-' => :blank
    '*' => :spoiled
    else => :picked(letter)
  }
}

pub table Cell | letter: Str {
  right        | "A"
  wrong_b      | "B"
  wrong_c      | "C"
  blank        | "-"
  spoiled      | "*"
}

// A generated sheet. It's short, so that ties and runs of blanks are common.
pub type Cells = [Cell; 5]

pub fn generated_version(
  sheets: [Cells],
  title: Str = "sample",
  names: Str = "a b c d e",
) -> Version {
  texts = sheets.map(cells => cells.map(cell => cell.letter).join(""))
  version_of(names, texts.map(text => text[..]), title)
}

// What a generated rescoring does to one question.
pub table Choice | cell: Str | right_letters: Str {
  unlisted       | ""        | "A"
  same_key       | "A"       | "A"
  other_key      | "b"       | "B"
  two_keys       | "cA"      | "AC"
  dropped        | "drop"    | ""
}

// Gives each of the questions a to e its choice.
pub fn generated_rulings(choices: [Choice; 5]) -> Rulings {
  var rulings = Rulings()
  for at, name in ["a", "b", "c", "d", "e"] {
    match choices[at] {
      :unlisted => {}
      :dropped => rulings[name] = :drop
      else => rulings[name] = :accept(choices[at].right_letters.char_list())
    }
  }

  rulings
}

// For comparing a figure with a textbook formula.
pub fn as_float(figure: Fraction) -> F64 { F64(figure.numerator) / F64(figure.denominator) }
