// The versions of the test, and how their answer sheets are marked.
import unicode

// The key is the options that earn the point. Both lists are sorted.
pub data Question { name: Text, options: List<Char>, key: List<Char> }

pub fn key_text(key: [Char]) -> Text { key.map(option => "{option}").join("") }

// A name stands for the same question in every version, and no version asks one twice.
pub type Questions = List<Question>
  where every later in 0..it.size {
    every earlier in 0..later { it[earlier].name != it[later].name }
  }

// What the teacher has decided about a bad question: which options earn its point, or that it has
// none.
pub type Ruling = accept(List<Char>) | drop

// By the question's name as the keys spell it, in the order they were given.
pub type Rulings = Map<Text, Ruling>

// Returns none if the question is dropped.
fn Question.rescored(self, rulings: Rulings) -> Question? {
  match rulings.get(@name) {
    none => self
    some(:accept(key)) => Question { ..self, key }
    some(:drop) => none
  }
}

// What a taker put down for one question. A spoiled mark is unreadable, or picks several options.
pub type Mark = blank | spoiled | picked(Char)

pub type Outcome = correct | wrong | skipped | unreached

// A blank was skipped if the taker marked anything after it. Otherwise they never got that far.
pub spec fn outcome_of(marks: [Mark], slot: Int, key: [Char]) -> Outcome {
  match marks.get(slot) else Mark.blank {
    :picked(option) => if key.has(option) { :correct } else { :wrong }
    :spoiled => :wrong
    :blank => if any later in 0..marks.size { later > slot and marks[later] != :blank } {
      :skipped
    } else {
      :unreached
    }
  }
}

fn grade(marks: [Mark], scored: [Question], slots: [Size]) -> List<Outcome> {
  require slots.size == scored.size
  claim result.size == scored.size
  claim every at, question in scored { result[at] == outcome_of(marks, slots[at], question.key) }

  last_marked = marks.find_last_where(mark => mark != :blank)
  List.filled_by(scored.size, at => match marks[slots[at]] {
    :picked(option) if scored[at].key.has(option) => Outcome.correct
    :picked(_) | :spoiled => Outcome.wrong
    :blank if last_marked is some(last) and slots[at] < last => Outcome.skipped
    :blank => Outcome.unreached
  })
}

pub type Sheet {
  pub readonly taker: Text,
  pub readonly marks: List<Mark>,        // One for each question that's asked.
  pub readonly outcomes: List<Outcome>,  // One for each question that's scored.
  pub readonly score: Size,
}
  claim @score == @outcomes.count(outcome => outcome == :correct)

fn Sheet.new(taker: Str, marks: [Mark], take outcomes: List<Outcome>) -> Sheet {
  score = outcomes.count(outcome => outcome == :correct)
  Sheet { taker, marks, outcomes, score }
}

pub spec fn is_same_name(a: Str, b: Str) -> Bool { unicode.name_key(a) == unicode.name_key(b) }

// A question has two indexes, which differ once an earlier one is dropped:
// - Its slot is its place on the paper, in `asked` and in a sheet's marks.
// - Its position, always called `at`, is its place in `scored` and in a sheet's outcomes.
pub type Version {
  pub readonly name: Text,
  // Every question on the paper, as the keys give it.
  pub readonly asked: Questions,
  // The questions that are scored, with the keys that they're scored by.
  pub readonly scored: Questions,
  // The slot of each scored question.
  pub readonly slots: List<Size>,
  // Shared with any rescored copy that marks them the same way.
  pub readonly sheets: Frozen<List<Sheet>>,
}
  claim @slots.size == @scored.size
  claim every at, question in @scored {
    @slots[at] < @asked.size and @asked[@slots[at]].name == question.name
  }

  claim every sheet in @sheets {
    sheet.marks.size == @asked.size and sheet.outcomes.size == @scored.size
  }

  // Nobody has two sheets, however their name is capitalized.
  claim every later in 0..@sheets.size {
    every earlier in 0..later {
      not is_same_name(@sheets[earlier].taker, @sheets[later].taker)
    }
  }

  // Every sheet is marked by this version's key.
  claim every sheet in @sheets {
    every at in 0..@scored.size {
      sheet.outcomes[at] == outcome_of(sheet.marks, @slots[at], @scored[at].key)
    }
  }

pub fn Version.new(name: Str, take asked: Questions) -> Version {
  claim result.asked == asked and result.scored == asked

  slots = List.filled_by(asked.size, slot => Size(slot))
  Version { name, asked, scored: asked, slots, sheets: Frozen.of(List<Sheet>()) }
}

pub fn Version.add_sheet(edit self, taker: Str, marks: [Mark]) {
  require marks.size == @asked.size
  proved require every sheet in @sheets { not is_same_name(sheet.taker, taker) }
  claim @sheets.size == old @sheets.size + 1 and @sheets[..old @sheets.size] == old @sheets
  claim @name == old @name and @asked == old @asked and @scored == old @scored
  claim @sheets.last() is some(sheet) and sheet.taker == taker and sheet.marks == marks

  sheet = Sheet.new(taker, marks, grade(marks, @scored, @slots))
  @sheets.edit_value(sheets => sheets.push(sheet))
}

// The slots of the questions that aren't dropped, among the first `count`.
spec fn kept_among(asked: [Question], count: Int, rulings: Rulings) -> [Int] {
  range_list(0, count)
    .filter(slot => asked.get(slot) is some(question) and rulings.get(question.name) != Ruling.drop)
}

spec fn is_ruled(scored: Question, asked: Question, rulings: Rulings) -> Bool {
  scored.name == asked.name
    and scored.options == asked.options
    and scored.key == if rulings.get(asked.name) is some(:accept(key)) { key } else { asked.key }
}

// Returns this version with the same sheets, marked as the rulings say.
pub fn Version.rescored(self, rulings: Rulings) -> Version {
  claim result.name == @name and result.asked == @asked and result.sheets.size == @sheets.size
  claim every taker, sheet in @sheets {
    result.sheets[taker].taker == sheet.taker and result.sheets[taker].marks == sheet.marks
  }

  // Just the questions that aren't dropped are scored, each by its new key or else its old one.
  claim result.slots == kept_among(@asked, @asked.size, rulings)
  claim every at, question in result.scored {
    is_ruled(question, @asked[result.slots[at]], rulings)
  }

  // With no rulings, a version that's scored as it's asked stays just as it is.
  claim if rulings.is_empty() and @scored == @asked { result == self }

  // Rescoring never changes who skipped a question or didn't reach it.
  claim every at, question in result.scored {
    every old_at, old_question in @scored {
      if old_question.name == question.name {
        every taker, sheet in @sheets {
          (was, now) = (sheet.outcomes[old_at], result.sheets[taker].outcomes[at])
          (was == :skipped) == (now == :skipped) and (was == :unreached) == (now == :unreached)
        }
      }
    }
  }

  var scored = List<Question>(), slots = List<Size>()
  for slot, question in @asked {
    invariant slots == kept_among(@asked, slot, rulings) and scored.size == slots.size
    invariant every at, ruled in scored {
      slots[at] < slot and is_ruled(ruled, @asked[slots[at]], rulings)
    }

    invariant every later in 0..slots.size {
      every earlier in 0..later { slots[earlier] < slots[later] }
    }

    ruled = question.rescored(rulings) else continue
    scored.push(ruled)
    slots.push(slot)
  }

  // Marking is the slow part, and most versions have no rulings.
  if scored == @scored and slots == @slots { return self }
  sheets =
    @sheets.map(sheet => Sheet.new(sheet.taker, sheet.marks, grade(sheet.marks, scored, slots)))
  Version {
    name: @name,
    asked: @asked,
    scored: Questions(scored),
    slots,
    sheets: Frozen.of(sheets),
  }
}

pub fn Version.has_dropped(self) -> Bool { @scored.size != @asked.size }

// Finds a question only if this version scores it, and by the same key.
pub fn Version.position_of(self, wanted: Question) -> Size? {
  @scored.find_where(question => question == wanted)
}

pub fn Version.scores(self) -> List<Int> { @sheets.map(sheet => Int(sheet.score)) }

// The number of takers who had an outcome on the question at a position.
pub spec fn Version.takers_with(self, outcome: Outcome, at: Int) -> Int {
  @sheets.count(sheet => sheet.outcomes.get(at) == outcome)
}

// What a sheet has for the question at a position.
pub spec fn Version.mark_on(self, sheet: Sheet, at: Int) -> Mark? {
  sheet.marks.get(try @slots.get(at))
}

// How one taker did on one question, and on the rest of the test. Questions are judged from these
// alone, so that no judgment can see a score that includes the question.
pub data Response { mark: Mark, outcome: Outcome, rest_score: Int }

// The number of correct answers before and after a position.
pub spec fn correct_elsewhere(outcomes: [Outcome], at: Int) -> Int {
  if not (0 <= at < outcomes.size) { return 0 }
  outcomes[..at].count(outcome => outcome == :correct)
    + outcomes[at + 1..].count(outcome => outcome == :correct)
}

// The sheets of those who got as far as the question at a position.
pub spec fn Version.sheets_reaching(self, at: Int) -> [Sheet] {
  @sheets.filter(sheet => sheet.outcomes.get(at) != :unreached)
}

// Their scores, with that question left out.
pub spec fn rest_scores(sheets: [Sheet], at: Int) -> [Int] {
  sheets.map(sheet => correct_elsewhere(sheet.outcomes, at))
}

// Whether there's one response for each sheet, made from that sheet.
pub spec fn Version.are_responses(self, responses: [Response], sheets: [Sheet], at: Int) -> Bool {
  responses.size == sheets.size and every taker, sheet in sheets {
    responses[taker].mark == @mark_on(sheet, at)
      and responses[taker].outcome == sheet.outcomes.get(at)
      and responses[taker].rest_score == correct_elsewhere(sheet.outcomes, at)
  }
}

fn Sheet.response(self, at: Size, slot: Size) -> Response {
  require at < @outcomes.size and slot < @marks.size
  claim result.mark == @marks[slot] and result.outcome == @outcomes[at]
  claim result.rest_score == correct_elsewhere(@outcomes, at)

  outcome = @outcomes[at]
  rest_score = if outcome == :correct { @score - 1 } else { @score }
  Response { mark: @marks[slot], outcome, rest_score }
}

// Returns every taker's response to the question at a position.
pub fn Version.responses(self, at: Size) -> List<Response> {
  require at < @scored.size
  claim result.size == @sheets.size
  claim every taker, sheet in @sheets {
    result[taker].mark == @mark_on(sheet, at)
      and result[taker].outcome == outcome_of(sheet.marks, @slots[at], @scored[at].key)
      and result[taker].rest_score == correct_elsewhere(sheet.outcomes, at)
  }

  @sheets.map(sheet => sheet.response(at, @slots[at]))
}

// A question's separation and pulls use only these: the responses of those who got to it.
pub fn Version.reached_responses(self, at: Size) -> List<Response> {
  require at < @scored.size
  claim @are_responses(result, @sheets_reaching(at), at)

  var seen = List<Response>()
  for done, sheet in @sheets {
    invariant @are_responses(
      seen,
      @sheets[..done].filter(earlier => earlier.outcomes.get(at) != :unreached),
      at,
    )

    if sheet.outcomes[at] != :unreached { seen.push(sheet.response(at, @slots[at])) }
  }

  seen
}

// Choosing among responses gives the same counts and scores as making that choice among their
// sheets.
pub proof fn filters_line_up(
  version: Version,
  responses: [Response],
  sheets: [Sheet],
  at: Int,
  keeps_response: fn(Response) -> Bool,
  keeps_sheet: fn(Sheet) -> Bool,
) {
  require version.are_responses(responses, sheets, at)
  require every taker, sheet in sheets { keeps_response(responses[taker]) == keeps_sheet(sheet) }

  spec kept_responses = responses.filter(keeps_response)
  spec kept_sheets = sheets.filter(keeps_sheet)
  claim kept_responses.size == kept_sheets.size
  claim kept_responses.map(response => response.rest_score) == rest_scores(kept_sheets, at)
  claim kept_responses.count(response => response.outcome == :correct)
    == kept_sheets.count(sheet => sheet.outcomes.get(at) == :correct)

  if sheets.size > 0 {
    filters_line_up(
      version,
      responses[..sheets.size - 1],
      sheets[..sheets.size - 1],
      at,
      keeps_response,
      keeps_sheet,
    )
  }
}

// A question can't vouch for itself: two takers who differ on it alone look equally strong to it.
pub proof fn own_answer_is_ignored(a: Sheet, b: Sheet, at: Size, slot: Size) {
  require at < a.outcomes.size and a.outcomes.size == b.outcomes.size
  require slot < a.marks.size and slot < b.marks.size
  require every other in 0..a.outcomes.size {
    other == at or a.outcomes[other] == b.outcomes[other]
  }

  claim a.response(at, slot).rest_score == b.response(at, slot).rest_score
}
