import ./samples { version_of }
import ./spreadsheet { Mistake }

fn read_levels(rows: Str) -> Map<Text, Levels> {
  parse("version,level,from\n" + rows, [version_of("a b c", [])])
}

test "each level after the first gives a cut" {
  expect read_levels("sample,Débutant,0\nSAMPLE,Moyen,1\nsample,Avancé,3\n").get("sample")
    == Levels { names: ["Débutant", "Moyen", "Avancé"], cuts: [1, 3] }
}

test "levels that leave a score with no level, or with two, are refused" {
  (rows, line, message) = each(
    ("", 1, "there are no levels"),
    ("other,x,0\n", 2, "there's no key for version other"),
    ("sample,x,1\n", 2, "the first level of version sample should be from 0"),
    ("sample,x,0\nsample,y,4\n", 3, `"4" isn't a whole score from 0 to 3`),
    ("sample,x,0\nsample,y,50%\n", 3, `"50%" isn't a whole score from 0 to 3`),
    ("sample,x,0\nsample,y,0\n", 3, "level y should begin above the one before it"),
    ("sample,x,0\nsample,y,2\nsample,z,2\n", 4, "level z should begin above the one before it"),
    ("sample,x,0\nsample,X,2\n", 3, "level X is listed twice"),
  )
  expect read_levels(rows) fails Mistake { line, message }
}

test "each version gets its own levels, under its name as the keys spell it" {
  versions = [version_of("a b", [], "Short"), version_of("a b c", [], "Long")]
  levels = parse("version,level,from\nLONG,x,0\nshort,y,0\nlong,z,3\nSHORT,z,1\n", versions)
  expect levels.get("Long") == Levels { names: ["x", "z"], cuts: [3] }
  expect levels.get("Short") == Levels { names: ["y", "z"], cuts: [1] }
}
