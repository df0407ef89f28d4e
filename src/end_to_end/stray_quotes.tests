// Stray quotes, in each of the files that the command reads.
import server/scenarios { run_command, write_file }
import /src/main { refusal, with_tool }

const quoted_rows = "a quote that opens here takes in other rows. Remove any stray quotes"
const quoted_separators = "a quoted cell begins and ends with a separator. Remove any stray quotes"

test "ditto marks don't give one taker another's answers" with scenarios {
  with_tool(() => {
    write_file(
      "ditto",
      "taker,team,version,1,2,3\nAnn,Ventes,A,A,B,A\nBo,\",A,A,B,C\nCy,\",A,B,A,A\n",
    )
    expect run_command("keys ditto") == refusal("ditto: line 3: {quoted_rows}")
  })
}

const three_questions = """
  version,question,options,answer
  A,articles,ABCD,B
  A,dont,VF,V
  A,imparfait,ABCD,D
  """
const two_sheets = "taker,version,1,2,3\nZoé,A,B,V,D\nLuc,A,B,F,\n"

test "ditto marks in the first column are noticed by the version that they take in" with scenarios {
  text = """
    team,taker,version,1,2,3
    Ventes,Zoé,A,B,V,D
    ",Luc,A,B,F,D
    ",Léa,A,C,F,A
    """
  with_tool(() => {
    write_file("keys.csv", three_questions)
    write_file("sheets.csv", text)
    expect run_command("keys.csv sheets.csv") == refusal("sheets.csv: line 3: {quoted_rows}")
  })
}

test "ditto marks can't push a ruling into the rescoring file's ignored columns" with scenarios {
  text = """
    note,question,accept,who,when,why
    ,dont,F,"
    ",articles,drop,,,
    """
  with_tool(() => {
    write_file("keys.csv", three_questions)
    write_file("sheets.csv", two_sheets)
    write_file("rescore.csv", text)
    expect run_command("keys.csv sheets.csv --rescore rescore.csv")
      == refusal("rescore.csv: line 2: {quoted_rows}")
  })
}

test "two ditto marks in one row don't shift its answers" with scenarios {
  text = each(
    """
      taker,version,site,team,1,2,3,note
      Zoé,A,Laval,Ventes,B,C,D,
      Luc,A,",",B,C,D,
      Eve,A,Laval,Achats,B,A,A,
      """,
    """
      taker;version;site;floor;team;1;2;3;note;teacher
      Zoé;A;Laval;1;Ventes;B;C;D;;
      Luc;A;";2;";B;C;D;;
      Eve;A;Laval;3;Achats;B;A;A;;
      """,
  )
  with_tool(() => {
    write_file("keys", "version,question,options,answer\nA,q1,ABCD,B\nA,q2,ABCD,C\nA,q3,ABCD,D\n")
    write_file("sheets.csv", text)
    write_file("levels", "version,level,from\nA,Un,0\nA,Deux,2\n")
    expect run_command("keys sheets.csv --levels levels --everyone")
      == refusal("sheets.csv: line 3: {quoted_separators}")
  })
}

// Lays out a table with its columns rotated, and with quotes that open before one cell and close
// after another. Those two are given by their line and column.
fn with_stray_quotes(text: Str, rotation: Int, opens: (Int, Int), closes: (Int, Int)) -> Text {
  var lines = List<Text>()
  for number, line in text.lines() {
    cells = line.split(',').list()
    quoted = List.filled_by(cells.size, column => {
      before = if opens == (number, column) { "\"" } else { "" }
      after = if closes == (number, column) { "\"" } else { "" }
      "{before}{cells[(column + rotation) % cells.size]}{after}"
    })

    lines.push(quoted.join(if rotation % 2 == 0 { "," } else { ";" }))
  }

  lines.join("\r\n")
}

table File | text: Str {
  keys     | "version,question,options,answer,note\nA,p,VF,V,\na,q,VF,F,x"
  sheets   | "taker,version,1,2,note\nAnn,A,V,,\nBo,a,F,,x"
  levels   | "version,level,from,room,note\nA,Un,0,12,\na,Deux,1,14,x"
  rescore  | "question,accept,who,when,note\np,F,Ann,May,\nQ,drop,Bo,June,x"
}

test "quotes that join two rows are refused, wherever they are in any file" with scenarios {
  (rotation, opens, closes) = (each(0..5), each(0..5), each(0..5))
  with_tool(() => {
    for damaged in File.all {
      for file in File.all { write_file(file.name, file.text) }
      expect run_command("keys sheets --levels levels --rescore rescore").exit_code == 0
      for (first, last) in [(0, 1), (0, 2), (1, 2)] {
        text = with_stray_quotes(damaged.text, rotation, (first, opens), (last, closes))
        write_file(damaged.name, text)
        expect run_command("keys sheets --levels levels --rescore rescore").exit_code == 1
      }
    }
  })
}
