// Readings at one distance split its strip between them, which mustn't hide anything.
import test_tabs { css }
import ./helpers { drawn_repeats, lamps, open_with, outcome, plain_crossing }
import ./numbers
import ./review

test "a checked copy of an overloaded line leaves both marked" with test_tabs {
  (velocity, shown, level) = each(
    ("1.0", "6.000 m³/s, Look again before you go", "amber"),
    ("1.5", "6.400 m³/s, Keep your waders on", "red"),
  )
  tab = open_with(plain_crossing(at_6: "6 0.8 {velocity}\n6 0.8 {velocity} checked"))
  expect outcome(tab) == shown
  expect lamps(tab) == ["7 {level}", "8 {level}"]
  expect tab.texts(css(".tag")) == ["Too much flow", "Too much flow"]
  expect tab.texts(css(".spots li")) == ["5.50 m", "6.50 m"]
}

test "measuring beside a repeated distance settles it" with test_tabs {
  notes = plain_crossing(at_6: "6 0.8 1.0\n6 0.8 1.0 checked")
  tab = open_with("{notes}\n5.5 0.8 0.5 extra\n6.5 0.8 0.5 extra")
  expect outcome(tab) == "5.800 m³/s, Waders off"
}

test "each line has the worse of its own colour and the sum's, and the sum in its advice"
    with test_tabs {
  // Of 5.000 at the other distances and 0.800 here, these carry 1.000 and −0.200.
  notes = plain_crossing(at_6: "6 0.8 2.5 checked\n6 0.8 -0.5 checked")
  tab = open_with(notes.replace("\n14 0.8 0.5", "\n14 0.8 0.25"))
  expect lamps(tab) == ["8 amber", "7 red"]
  together = "13.8% of the discharge rests on the readings at this distance."
  expect tab.texts(css(".more .remedy")) == [
    "17.2% of the discharge rests on this reading. {together} Measure at 5.50 m and 6.50 m.",
    "{together} Measure at 5.50 m and 6.50 m.",
  ]
}

test "a repeated distance gets one place, in its wider gap, if that's enough" with test_tabs {
  // These carry 0.384 and 0.256 of 5.840, which are shown as 6.6% and 4.4%.
  tab = open_with(plain_crossing(at_6: "6.2 0.8 0.8\n6.2 0.8 0.8 checked"))
  expect tab.texts(css(".spots li")) == ["5.50 m"]
  advice = "11.0% of the discharge rests on the readings at this distance. Measure at 5.50 m."
  expect tab.texts(css(".more .remedy")) == [advice, advice]
}

test "nobody is sent to measure on a pier, though it's the wider gap" with test_tabs {
  pier = "6 0.8 1.6\n6 0 0 checked\n8 0 0\n8 0.8 0.5 checked"
  tab = open_with(plain_crossing().replace("6 0.8 0.5\n7 0.8 0.5\n8 0.8 0.5", pier))
  expect lamps(tab) == ["7 amber"] and tab.texts(css(".spots li")) == ["5.50 m"]
}

test "a pier's face gets no place if its wet side has no room" with test_tabs {
  tab = open_with("0 0 0\n0.019 1 1\n0.019 0 0 checked\n1 0 0")
  expect lamps(tab) == ["2 red"] and tab.count(css(".spots li")) == 0
}

test "a repeat settles a distance only if both of its gaps are under 0.02" {
  (gap, verdict) = each((19, review.Verdict.clear), (20, review.Verdict.look_again))
  water = List.filled_by(14, i => "{numbers.show(19 * i + if i > 5 { gap } else { 19 })} 0.8 0.5")
  notes = "0 0 0\n{water.join("\n")}\n0.285 0 0"
  repeated = notes.replace("0.114 0.8 0.5", "0.114 0.8 1\n0.114 0.8 1 checked")
  expect review.of(repeated, :metres).verdict == verdict
}

test "the marks for too much flow agree with a plain model" (seed: u32, counts_down: Bool) {
  found = review.of(drawn_repeats(seed, counts_down), :metres)
  all = found.discharge.portions
  for portion in all {
    here = portion.strip.reading
    distances = all.map(it => it.strip.reading.distance)
    before = distances.filter(it => it < here.distance).max() else here.distance
    after = distances.filter(it => it > here.distance).min() else here.distance
    has_room = here.distance - before >= 20 or after - here.distance >= 20
    sum = all.filter(it => it.strip.reading.distance == here.distance).sum(it => it.share)
    is_summed = has_room and here.depth * here.velocity != 0
    worst = max(portion.share.abs(), if is_summed { sum.abs() } else { 0 })
    expected = if worst > 150 { "red" } else if worst > 100 { "amber" } else { "" }

    own = found.marks.filter(it => it.line == here.line and it.finding is :overloaded(_))
    expect own.map(it => it.finding.level().name).join(" ") == expected
  }
}

test "with no room and over a fifth of the flow, a repeat stays overloaded" with test_tabs {
  repeated = "0 0 0\n0.019 1 1\n0.019 1 1 checked\n0.038 0 0"
  tab = open_with(repeated)
  expect lamps(tab) == ["2 red", "3 red"] and tab.has_text(css(".more"), "so repeat it")

  tab.type("Gauging notes", repeated.replace("checked", "checked\n0.019 1 1 checked"))
  expect tab.texts(css(".queries strong")) == ["Adds nothing"]
}
