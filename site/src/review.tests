import ./helpers { corrected_sample, even_crossing }
import ./sample
import ./numbers
import ./spots

fn levels(text: Str) -> List<Text> {
  of(text, :metres).marks.map(mark => "{mark.line} {mark.finding.level().name}")
}

test "the sample's mistakes are found, and nothing else" {
  expect levels(sample.notes) == ["6 red", "21 red", "9 red", "13 amber", "14 red", "15 amber"]
  expect of(sample.notes, :metres).verdict == :stay
}

test "the sample is cleared by doing what the page says" {
  expect spots.across(of(corrected_sample(), :metres).discharge) == [4500, 5000]
  finished = corrected_sample() + "\n4.5 0.75 0.88 extra\n5.0 0.74 0.87 extra"
  expect of(finished, :metres).verdict == :clear
}

test "a strip is amber above 10% and red above 15%" {
  expect of(even_crossing(), :metres).verdict == :clear
  amber = even_crossing().replace("\n5 0.5 0.4", "\n5 0.5 0.635")
  expect levels(amber) == ["6 amber"] and of(amber, :metres).verdict == :look_again
  expect levels(even_crossing().replace("\n5 0.5 0.4", "\n5 0.5 0.64")) == ["6 red"]
}

test "checked settles a doubt on its own line, but not an overload or a backward distance" {
  expect levels(sample.notes.replace("\n", " checked\n"))
    == ["6 red", "21 red", "13 amber", "14 red", "15 amber"]
  expect levels(sample.notes.replace("0.47", "0.47 checked")).has("9 red")
}

test "notes with no downstream flow are never cleared" {
  expect of(each("", "\n\n", "Alder Creek\n# dry"), :metres).verdict == :no_readings
  expect of(each("1 0.5 0.4", "0 0 0\n1 0.5 0\n2 0 0"), :metres).verdict == :no_flow
  expect of(even_crossing().replace("0.4", "-0.4"), :metres).verdict == :no_flow
}

test "any numbers can be reviewed, and no spot has been measured already" (
  rows: List<(numbers.Milli, numbers.Milli, numbers.Milli)>,
  units: Units,
) {
  text = rows.map(((a, b, c)) => [a, b.abs(), c].map(it => numbers.show(it)).join(" ")).join("\n")
  found = of(text, units)
  expect found.discharge.portions.size == rows.size
  places = spots.across(found.discharge)
  expect places == places.sorted() and Set.of(places).size == places.size
  for spot in places { expect not rows.any(row => row.0 == spot) }
}

test "any text can be reviewed" (text: Text) {
  expect of(text, :metres).marks.all(mark => 1 <= mark.line <= text.lines().size)
}

test "an extra reading is compared with its neighbours on the tape, and not on the page" {
  expect levels(even_crossing() + "\n5.5 0.05 0.4 extra").has("13 red")
}

test "an eddy can be overloaded too" {
  // This takes 0.25 from 1.8, which is 16% of what's left.
  expect levels(even_crossing().replace("10 0.5 0.4", "10 0.5 -0.5")).has("11 red")
}

test "two slipped depths beside a bank keep her in the river" {
  finished = corrected_sample() + "\n4.5 0.75 0.88 extra\n5.0 0.74 0.87 extra"
  expect levels(finished.replace("0.14", "1.4").replace("0.23", "1.9")) == ["4 red", "5 red"]
}
