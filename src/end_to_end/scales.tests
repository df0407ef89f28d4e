// Compares the scales with a plain model's, on generated families of versions.
import server/scenarios { run_command, write_file }
import /src/main { small_test_options, with_tool }

// Five versions, V0 to V4: which have cut scores, and which of their ten pairs can be linked.
data Family { has_cuts: [Bool; 5], links: [Bool; 10] }

fn pair_number(a: Int, b: Int) -> Int { max(a, b) * (max(a, b) - 1) / 2 + min(a, b) }

fn Family.can_link(self, a: Int, b: Int) -> Bool { a != b and @links[pair_number(a, b)] }

// Each pair that can be linked shares two questions, and each version has a best and a worst taker.
fn Family.write_files(self) {
  var questions = "version,question,options,answer\n", levels = "version,level,from\n"
  var rows = "taker,version,1,2,3,4,5,6,7,8,9\n"
  for version in 0..5 {
    var names: List<Text> = ["own{version}"]
    for other in 0..5 {
      pair = pair_number(version, other)
      if @can_link(version, other) { names.append(["s{pair}", "t{pair}"]) }
    }

    for name in names { questions.add("V{version},{name},AB,A\n") }
    for mark in ["A", "B"] {
      rows.add("{mark},V{version}{",{mark}".repeat(names.size)}\n")
    }

    if @has_cuts[version] { levels.add("V{version},Un,0\n") }
  }

  write_file("keys", questions)
  write_file("sheets", rows)
  write_file("levels", levels)
}

// Returns each scale as a list of its versions, with the base first.
fn Family.model_scales(self) -> List<List<Int>> {
  all = List.filled_by(5, version => Int(version))
  with_cuts = all.filter(version => @has_cuts[version])
  var scales: List<List<Int>> = with_cuts.map(version => [version])
  for version in all.filter(version => not @has_cuts[version]) {
    match scales.find_where(scale => scale.all(member => @can_link(version, member))) {
      some(at) => scales[at].push(version)
      none => scales.push([version])
    }
  }

  for version in with_cuts {
    own = scales.find([version]) else continue
    at = scales[..own].find_where(scale => scale.all(member => @can_link(version, member)))
      else continue
    scales[at].push(version)
    _ = scales.remove(own)
  }

  scales
}

test "a version with cut scores only takes a place on a scale that no other needs" (family: Family)
    with scenarios {
  if not family.has_cuts.has(true) { return }
  with_tool(() => {
    family.write_files()
    stdout = run_command("keys sheets --levels levels {small_test_options}").stdout
    scales = family.model_scales()
    for scale in scales {
      for version in scale {
        cuts_from = if family.has_cuts[version] { version } else { scale[0] }
        expect stdout.contains(
          if family.has_cuts[cuts_from] {
            "Version V{version}, by the cut scores of V{cuts_from},"
          } else {
            "Version V{version} isn't placed"
          }
        )
      }

      table = stdout.cut_text("on the scale of version V{scale[0]}\n").1
      columns = scale[1..].sorted_by(version => (not family.has_cuts[version], version))
      titles = "Score{columns.map(version => "  From V{version}").join("")}"
      expect table.map(text => text.lines()[2]) == if columns.is_empty() { none } else { titles }
    }

    expect stdout.count("What scores are worth") == scales.count(scale => scale.size > 1)
  })
}
