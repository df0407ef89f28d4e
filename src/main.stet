// question-review KEYS SHEETS...
//
// Reads the files and prints the review. No other module reaches the outside world.
import cli
import io
import system
import ./exam { Rulings, Version }
import ./keys_file
import ./levels { Levels }
import ./levels_file
import ./linking { Minimum, Policy }
import ./placement { Criteria, StandardErrors }
import ./ranking { Order }
import ./report { Layout }
import ./rescore_file
import ./review { Review }
import ./sheets_file { are_read_from }
import ./spreadsheet { Mistake, Spreadsheet }

// Reviews the questions of a placement test, from its keys and answer sheets.
data Options {
  keys: cli.File,              // a CSV file with the columns version, question, options and answer
  sheets: SheetFiles,          // CSV files with the columns taker, version, 1, 2, 3 and so on
  levels: cli.File?,           // a CSV file with the columns version, level and from
  rescore: cli.File?,          // a CSV file with the columns question and accept
  everyone: Bool,              // list every placement, and not just the doubtful ones
  halves: Bool,                // show how the stronger and the weaker half did on each question
  margin: StandardErrors = 1,  // standard errors from a cut that are too close to call
  order: Order = :usefulness,  // how to list each version's questions
  min_shared: Minimum = 8,     // questions that two versions must share to be compared
  min_takers: Minimum = 10,    // takers that a version needs to be compared
}

type SheetFiles = List<cli.File> where it.size > 0

Options is cli.Cli { keys as "KEYS", sheets as "SHEETS", order as "--order" }

data BadInput { message: Text }

fn load<T: Owned>(file: cli.File, parse: fn(Str) -> T fails Mistake) -> T {
  text = io.read_text(file.path()) catch e {
    hint = if e.reason == :not_utf8 { ". Save it as \"CSV UTF-8\"" } else { "" }
    fail BadInput { message: "{e.unquoted()}{hint}" }
  }

  parse(text) catch mistake {
    fail BadInput { message: "{file.text()}: line {mistake.line}: {mistake.message}" }
  }
}

// The files that a function has parsed so far.
spec fn parsed_files() -> [Spreadsheet] { Spreadsheet.parse.calls.filter_map(call => call.result) }

fn load_sheets(edit versions: List<Version>, files: [cli.File]) {
  proved require are_read_from(versions, [])

  // The files are read in order, and each is parsed once, whole.
  claim before io.read_text(path) {
    files.get(io.read_text.calls.size) is some(file) and path == file.path()
  }

  claim before Spreadsheet.parse(text, _) {
    Spreadsheet.parse.calls.size + 1 == io.read_text.calls.size
      and last io.read_text returned contents
      and contents == text
  }

  // No sheet is dropped, counted twice or guessed at.
  claim if succeeds {
    parsed_files().size == files.size and are_read_from(versions, parsed_files())
  }

  for done, file in files {
    invariant io.read_text.calls.size == done and Spreadsheet.parse.calls.size == done
    invariant parsed_files().size == done and are_read_from(versions, parsed_files())

    spec earlier = parsed_files()
    load(file, text => sheets_file.add_sheets(edit versions, text))
    prove last Spreadsheet.parse returned latest and are_read_from(versions, earlier + [latest])
  }
}

fn report_on(options: Options) -> Text {
  // The review is of the versions as they were loaded from the user's files, and of all of them.
  claim before Review.new(versions, _, _, _) {
    any load_sheets(loaded, files) returned _ { files == options.sheets and versions == loaded }
  }

  claim before Review.new(_, _, policy, criteria) {
    policy.min_shared == options.min_shared
      and policy.min_takers == options.min_takers
      and criteria.standard_errors == options.margin
  }

  claim before report.write(shown, _) { last Review.new returned made and identical(made, shown) }

  var versions = load(options.keys, text => keys_file.parse(text))
  load_sheets(edit versions, options.sheets)
  levels_by_version = match options.levels {
    some(file) => load(file, text => levels_file.parse(text, versions))
    none => Map<Text, Levels>()
  }

  rulings = match options.rescore {
    some(file) => load(file, text => rescore_file.parse(text, versions))
    none => Rulings()
  }

  policy = Policy { min_shared: options.min_shared, min_takers: options.min_takers }
  criteria = Criteria { levels_by_version, standard_errors: options.margin }
  layout = Layout {
    order: options.order,
    lists_everyone: options.everyone,
    shows_halves: options.halves,
  }

  report.write(Review.new(versions, rulings, policy, criteria), layout)
}

fn main() -> u8 {
  options = cli.read<Options>("question-review", reject_repeats: true) catch e {
    return cli.report(e)
  }

  text = report_on(options) catch e {
    return io.report(1, "question-review: {system.unquoted_line(e.message)}")
  }

  io.with_stdout(add => add(text)) catch e {
    return io.report(3, "question-review: the report is incomplete: {e}")
  }

  0
}
