// Counts how the takers did on one question.
import ./exam { Outcome, Response, Version }

pub data Tally { correct: Int, wrong: Int, skipped: Int, unreached: Int }

pub spec fn Tally.is_of(self, version: Version, at: Int) -> Bool {
  @correct == version.takers_with(:correct, at)
    and @wrong == version.takers_with(:wrong, at)
    and @skipped == version.takers_with(:skipped, at)
    and @unreached == version.takers_with(:unreached, at)
}

pub fn Tally.of(responses: [Response]) -> Tally {
  claim result.correct == responses.count(response => response.outcome == :correct)
  claim result.wrong == responses.count(response => response.outcome == :wrong)
  claim result.skipped == responses.count(response => response.outcome == :skipped)
  claim result.unreached == responses.count(response => response.outcome == :unreached)

  // Nobody is left out or counted twice.
  claim result.correct + result.wrong + result.skipped + result.unreached == responses.size

  var tally = Tally { correct: 0, wrong: 0, skipped: 0, unreached: 0 }
  for response in responses {
    match response.outcome {
      :correct => tally.correct += 1
      :wrong => tally.wrong += 1
      :skipped => tally.skipped += 1
      :unreached => tally.unreached += 1
    }
  }

  tally
}
