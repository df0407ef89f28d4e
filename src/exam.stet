// The versions of the test, and how their answer sheets are marked.
import unicode

// The key is the options that earn the point. Both lists are sorted.
pub data Question { name: Text, options: List<Char>, key: List<Char> }

pub fn key_text(key: [Char]) -> Text { key.map(option => "{option}").join("") }

// A name stands for the same question in every version, and no version asks one twice.
pub type Questions = List<Question>
  where every later in 0..it.size {
    every earlier in 0..later { it[earlier].name != it[later].name }
  }

// What a taker put down for one question. A spoiled mark is unreadable, or picks several options.
pub type Mark = blank | spoiled | picked(Char)

pub type Outcome = correct | wrong | skipped | unreached

// A blank was skipped if the taker marked anything after it. Otherwise they never got that far.
pub spec fn outcome_of(marks: [Mark], at: Int, key: [Char]) -> Outcome {
  match marks.get(at) else Mark.blank {
    :picked(option) => if key.has(option) { :correct } else { :wrong }
    :spoiled => :wrong
    :blank => if any later in 0..marks.size { later > at and marks[later] != :blank } {
      :skipped
    } else {
      :unreached
    }
  }
}

fn grade(marks: [Mark], questions: [Question]) -> List<Outcome> {
  require marks.size == questions.size
  claim result.size == marks.size
  claim every at in 0..marks.size { result[at] == outcome_of(marks, at, questions[at].key) }

  last_marked = marks.find_last_where(mark => mark != :blank)
  List.filled_by(marks.size, at => match marks[at] {
    :picked(option) if questions[at].key.has(option) => Outcome.correct
    :picked(_) | :spoiled => Outcome.wrong
    :blank if last_marked is some(last) and at < last => Outcome.skipped
    :blank => Outcome.unreached
  })
}

pub type Sheet {
  pub readonly taker: Text,
  pub readonly marks: List<Mark>,
  pub readonly outcomes: List<Outcome>,
  pub readonly score: Size,
}
  claim @outcomes.size == @marks.size
  claim @score == @outcomes.count(outcome => outcome == :correct)

pub spec fn is_same_name(a: Str, b: Str) -> Bool { unicode.name_key(a) == unicode.name_key(b) }

pub type Version {
  pub readonly name: Text,
  pub readonly questions: Questions,
  pub readonly sheets: List<Sheet>,
}
  claim every sheet in @sheets { sheet.marks.size == @questions.size }
  // Nobody has two sheets, however their name is capitalized.
  claim every later in 0..@sheets.size {
    every earlier in 0..later {
      not is_same_name(@sheets[earlier].taker, @sheets[later].taker)
    }
  }

  // Every sheet is marked by this version's key.
  claim every sheet in @sheets {
    every at in 0..@questions.size {
      sheet.outcomes[at] == outcome_of(sheet.marks, at, @questions[at].key)
    }
  }

pub fn Version.new(name: Str, take questions: Questions) -> Version {
  Version { name, questions, sheets: [] }
}

pub fn Version.add_sheet(edit self, taker: Str, marks: [Mark]) {
  require marks.size == @questions.size
  proved require every sheet in @sheets { not is_same_name(sheet.taker, taker) }
  claim @sheets.size == old @sheets.size + 1 and @sheets[..old @sheets.size] == old @sheets
  claim @name == old @name and @questions == old @questions
  claim @sheets.last() is some(sheet) and sheet.taker == taker and sheet.marks == marks

  outcomes = grade(marks, @questions)
  score = outcomes.count(outcome => outcome == :correct)
  @sheets.push(Sheet { taker, marks, outcomes, score })
}

pub fn Version.position_of(self, name: Str) -> Size? {
  @questions.find_where(question => question.name == name)
}

pub fn Version.scores(self) -> List<Int> { @sheets.map(sheet => Int(sheet.score)) }

// The number of takers who had an outcome on the question at a position.
pub spec fn Version.takers_with(self, outcome: Outcome, at: Int) -> Int {
  @sheets.count(sheet => sheet.outcomes.get(at) == outcome)
}

// How one taker did on one question, and on the rest of the test. Questions are judged from these
// alone, so that no judgment can see a score that includes the question.
pub data Response { mark: Mark, outcome: Outcome, rest_score: Int }

// The number of correct answers before and after a position.
pub spec fn correct_elsewhere(outcomes: [Outcome], at: Int) -> Int {
  if not (0 <= at < outcomes.size) { return 0 }
  outcomes[..at].count(outcome => outcome == :correct)
    + outcomes[at + 1..].count(outcome => outcome == :correct)
}

// The sheets of those who got as far as the question at a position.
pub spec fn Version.sheets_reaching(self, at: Int) -> [Sheet] {
  @sheets.filter(sheet => sheet.outcomes.get(at) != :unreached)
}

// Their scores, with that question left out.
pub spec fn rest_scores(sheets: [Sheet], at: Int) -> [Int] {
  sheets.map(sheet => correct_elsewhere(sheet.outcomes, at))
}

// Whether there's one response for each sheet, made from that sheet.
pub spec fn are_responses(responses: [Response], sheets: [Sheet], at: Int) -> Bool {
  responses.size == sheets.size and every taker, sheet in sheets {
    responses[taker].mark == sheet.marks.get(at)
      and responses[taker].outcome == sheet.outcomes.get(at)
      and responses[taker].rest_score == correct_elsewhere(sheet.outcomes, at)
  }
}

fn Sheet.response(self, at: Size) -> Response {
  require at < @marks.size
  claim result.mark == @marks[at] and result.outcome == @outcomes[at]
  claim result.rest_score == correct_elsewhere(@outcomes, at)

  outcome = @outcomes[at]
  rest_score = if outcome == :correct { @score - 1 } else { @score }
  Response { mark: @marks[at], outcome, rest_score }
}

// Returns every taker's response to the question at a position.
pub fn Version.responses(self, at: Size) -> List<Response> {
  require at < @questions.size
  claim result.size == @sheets.size
  claim every taker, sheet in @sheets {
    result[taker].mark == sheet.marks[at]
      and result[taker].outcome == outcome_of(sheet.marks, at, @questions[at].key)
      and result[taker].rest_score == correct_elsewhere(sheet.outcomes, at)
  }

  @sheets.map(sheet => sheet.response(at))
}

// A question's separation and pulls use only these: the responses of those who got to it.
pub fn Version.reached_responses(self, at: Size) -> List<Response> {
  require at < @questions.size
  claim are_responses(result, @sheets_reaching(at), at)

  var seen = List<Response>()
  for done, sheet in @sheets {
    invariant are_responses(
      seen,
      @sheets[..done].filter(earlier => earlier.outcomes.get(at) != :unreached),
      at,
    )

    if sheet.outcomes[at] != :unreached { seen.push(sheet.response(at)) }
  }

  seen
}

// A question can't vouch for itself: two takers who differ on it alone look equally strong to it.
pub proof fn own_answer_is_ignored(a: Sheet, b: Sheet, at: Size) {
  require at < a.outcomes.size and a.outcomes.size == b.outcomes.size
  require every other in 0..a.outcomes.size {
    other == at or a.outcomes[other] == b.outcomes[other]
  }

  claim a.response(at).rest_score == b.response(at).rest_score
}
