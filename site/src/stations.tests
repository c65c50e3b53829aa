// "Station" may be the distance along the tape, or only the vertical's number.
import random
import test_tabs { css, open_tab }
import ./helpers { marked, numbered, open_with, outcome, pick, plain_rows, write }
import ./numbers
import ./review

test "a Station with no unit is refused if an unused column could be the distance" with test_tabs {
  tab = open_tab("/")
  for names in [
    "Station;Distance from bank (m);Depth (m);Velocity (m/s)",
    "Station #;Dist.;Depth;Vel",
    "No;Station;Depth;V",
  ] {
    write(tab, "{names}\n{numbered(plain_rows(stride: 0.5))}")
    expect outcome(tab) == "–.––– m³/s, Incomplete: 17 lines unreadable, Keep your waders on"
    expect marked(tab, "red").size == 17 and tab.texts(css("mark")) == ["Station"]
    expect tab.texts(css(".queries .remedy"))[0]
      == "“Station” may be the distance, or only the vertical’s number. Name the distance’s column Tape. No row is counted until then."
  }
}

test "a Station is accepted beside a Tape, with a unit, or with nothing unused" with test_tabs {
  tab = open_tab("/")
  for sheet in [
    "Station;Tape;Depth;V\n{numbered(plain_rows(stride: 0.5))}",
    "No;Station (m);Depth;V\n{numbered(plain_rows(stride: 0.5))}",
    "Station;Depth;V;Remarks;;\n{plain_rows(stride: 0.5)}",
  ] {
    write(tab, sheet)
    expect (sheet, outcome(tab)) == (sheet, "2.800 m³/s, Waders off")
  }
}

test "a Station in feet beside an unused column only needs Feet" with test_tabs {
  tab = open_with("Station (ft);Depth;V;Time\n{plain_rows()}")
  expect outcome(tab) == "–.––– m³/s, Incomplete: 17 lines unreadable, Keep your waders on"
  expect tab.texts(css(".queries .remedy"))[0]
    == "The unit in “Station (ft)” disagrees with the page’s. Choose Feet. No row is counted until then."

  tab.click("Feet")
  expect outcome(tab) == "5.600 ft³/s, Waders off"
    and tab.texts(css(".unused")) == ["Not used: Time"]
}

test "whatever stands beside Station, the river is measured rightly or not at all" (
  seed: u32,
  has_tape: Bool,
  has_misnamed_tape: Bool,
  has_other: Bool,
) {
  var rng = random.new(seed)
  counting = List.filled_by(16, i => "{i + 1}")
  taped = List.filled_by(16, i => numbers.show(i * 500))
  wet = List.filled_by(16, i => Text(if i == 0 or i == 15 { "0" } else { "0.8" }))
  blank = List.filled(16, Text(""))

  // Station numbers the verticals if the distances are somewhere else. Only distances have a unit.
  is_numbering = has_tape or has_misnamed_tape
  has_unit = not is_numbering and rng.below(2) == 0
  station = pick(
    if has_unit { ["Station (m)", "station[M]"] } else { ["Station", " STATION #", `"Sta tion"`] },
    rng.below(256),
  )
  var all: List<List<Text>> = [
    [station] + (if is_numbering { counting } else { taped }),
    ["Depth"] + wet,
    ["V"] + wet.map(depth => depth.replace("8", "5")),
  ]

  if has_tape {
    all.push([pick(["Tape", "Dist (m)", "Chainage"], rng.below(256))] + taped)
  }

  if has_misnamed_tape {
    all.push([pick(["Dist.", "x", "Tape m", "距離"], rng.below(256))] + taped)
  }

  if has_other {
    all.push([pick(["No", "Time", "Vertical #"], rng.below(256))] + counting)
  }

  for name in ["", "-", "Remarks"] {
    if rng.below(2) == 0 { all.push([Text(name)] + blank) }
  }

  rng.shuffle(edit all)
  separator = pick([";", ",", "\t"], rng.below(256))
  sheet = List.filled_by(17, i => all.map(column => column[i]).join(separator)).join("\n")
  found = review.of(sheet, :metres)
  if has_tape or has_unit or not (has_misnamed_tape or has_other) {
    expect found.verdict == :clear and found.discharge.show(found.discharge.total) == "2.800"
  } else {
    expect found.verdict == :stay and found.lines.all(line => line.is_unreadable())
  }
}
