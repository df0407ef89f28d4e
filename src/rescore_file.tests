import ./keys_file
import ./spreadsheet { Mistake }

const keys = """
  version,question,options,answer
  A,Été,ABCD,A
  A,dont,VF,V
  A,lettres,DOPR,D
  B,dont,VF,V
  B,été,ABCD,A
  """
const header = "question,accept\n"

fn read_rulings(text: Str) -> List<(Text, Ruling)> {
  parse(text, keys_file.parse(keys)).map((name, ruling) => (name, ruling))
}

test "rulings keep their order, with names as the keys spell them and options sorted" {
  expect read_rulings("Pourquoi;Accept;Question\nflou, non?;Drop;DONT\n;ca;éTÉ\n")
    == [("dont", :drop), ("Été", :accept(['A', 'C']))]
}

test "drop is the word, even where its letters are options" {
  expect read_rulings(header + "lettres,DROP\n") == [("lettres", :drop)]
  expect read_rulings(header + "lettres,prod\n") == [("lettres", :accept("DOPR".char_list()))]
}

test "a note may have several lines, even one that's a version's name" {
  expect read_rulings("question,accept,note\ndont,F,\"Wrong on\nA, and\nB\"\n")
    == [("dont", :accept(['F']))]
}

test "a ruling that would have to be guessed at is refused" {
  hint = "Write the options to accept together, as in AC, or the word drop"
  (rows, line, message) = each(
    ("", 1, "there are no questions to rescore"),
    ("ete,B\n", 2, "no version asks question ete"),
    (",B\n", 2, `the "question" cell is empty`),
    ("été,B\nÉTÉ,B\n", 3, "question ÉTÉ is listed twice"),
    ("été,\n", 2, `the "accept" cell is empty`),
    ("été\n", 2, `the "accept" cell is empty`),
    ("été,aBA\n", 2, `an option is repeated in "aBA"`),
    ("dont,VA\n", 2, "\"A\" isn't an option of question dont. {hint}"),
    ("été,*\n", 2, "\"*\" isn't an option of question Été. {hint}"),
    ("été,A C\n", 2, "\" \" isn't an option of question Été. {hint}"),
    ("été,A,C\n", 2, `"C" is in a column with no heading`),
    ("dont,drop\nété,drop\nlettres,O\n", 3, "dropping été leaves version B with no questions"),
  )
  text = (header + rows).replace(",", each(",", ";"))
  expect read_rulings(text) fails Mistake { line, message }
}

test "stray quotes can't hide a ruling, even if its cells land in spare columns" {
  message = "a quote that opens here takes in other rows. Remove any stray quotes"
  (text, line) = each(
    ("question,accept,note\ndont,F,\"\nété,drop,\"\n", 2),
    ("note,question,accept,who,when,why\n,dont,F,\"\n\",été,drop,,,\n", 2),
    ("note,question,accept,\"who,when\n\",dont,F,Ann,May\n,été,drop,Bo,June\n", 1),
  )
  expect read_rulings(text) fails Mistake { line, message }
}
