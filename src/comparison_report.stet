// Lays out how each pair of versions compares.
import ./exam { Version }
import ./judgment { judge }
import ./linking { Policy, Refusal }
import ./page { Page, percent }
import ./stats

pub fn add_comparisons(edit page: Page, versions: [Version], policy: Policy) {
  if versions.size < 2 { return }

  var rows = List<List<Text>>()
  for index, later in versions {
    for earlier in versions[..index] {
      rows.push([
        "{earlier.name} and {later.name}",
        "{linking.shared_count(later, earlier)}",
        "{linking.shared_needed(later, earlier, policy)}",
        finding(later, earlier, policy),
      ])
    }
  }

  page.heading("Versions compared")
  page.columns(["<Versions", "Shared", "Needed", "<Finding"], rows)
}

// A version is judged at its group's mean. That's a percentage, since the two may differ in length.
fn finding(from: Version, to: Version, policy: Policy) -> Text {
  link = match linking.compare(from, to, policy) {
    :linked(link) => link
    :refused(refusal) => return "not compared: {reason(refusal)}"
  }

  mean = stats.mean_share(from.scores(), from.scored.size)
  (own, worth) = (stats.rounded_share(mean), stats.rounded_share(link.convert(mean)))
  "{from.name} is {judge(own, worth).words}: "
    + "its mean of {percent(own)} is worth {percent(worth)} on {to.name}"
}

fn reason(refusal: Refusal) -> Text {
  match refusal {
    :too_few_shared => "too few shared questions"
    :too_few_takers => "too few takers"
    :too_few_reached => "too few shared questions were reached by 3 in 4 takers"
    :no_spread => "the scores on a version, or on its shared questions, are all the same"
    :lopsided(found) => "{found.version}'s group scored {percent(found.on_shared)} "
      + "on the shared questions, but {percent(found.overall)} overall"
  }
}
