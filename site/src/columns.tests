import random
import test_tabs { css, open_tab }
import ./helpers {
  clear, marked, numbered, open_with, outcome, pick, plain_rows, plain_sheet, write,
}
import ./numbers
import ./review

fn header(line: Str) -> Header { header_of(line) else panic("it isn't a header") }

fn roles(line: Str) -> Text {
  header(line).columns.map(it => it.role?.label else "-").join(" ")
}

fn fault(line: Str, units: Units = :metres) -> Text {
  match header(line).fault(units) else return "none" {
    :unclosed_quote(word) => "unclosed {word.text}"
    :no_velocity => "no velocity"
    :doubled(role, first, second) => "{role.label} in {first.text} and {second.text}"
    :unknown_unit(_, name) => "unknown {name.text}"
    :doubtful_station(name) => "doubtful {name.text}"
    :mixed_units(metric, in_feet) => "mixed {metric.text} and {in_feet.text}"
    :other_units(needed, name) => "{needed.name} for {name.text}"
  }
}

test "each name is known, whatever its case and spaces" {
  distance = each("Tape", "DISTANCE", " dist ", "Chain age", "Station", `"Tape" # from the left`)
  velocity = each("V0.6", "v 0,6", "Velocity", "VEL", "v", "Speed")
  remark = each("Remarks", "notes", "Comments (any)")
  expect roles("{remark};V0,8;{velocity};No;v\u{a0}0.2;De pth;{distance}")
    == "remark V0.8 V0.6 - V0.2 depth distance"
}

test "a header names both a distance and a depth, in cells of their own" {
  line = each(
    "tape depth velocity",
    "Tape;V",
    "Depth;V",
    "Tape length;Depth;V",
    "Tape;Depth cm;V",
    "Tape;Depth (cm];V",
    "Tape;Depth);V",
    "Tape;# Depth;V",
    "# No;Tape;Depth;V",
  )
  expect header_of(line) is none
}

test "the separator is the tab, else the semicolon, else the comma" {
  expect header("a;b,c\tTape\tDepth").separator == :tab
  expect header("Tape;Depth;V0,6").separator == :semicolon
  expect roles(`Tape,Depth,"V0,2",V0,8`) == "distance depth V0.2 - - remark"
  expect header_of(each("Tape;Depth;V\tx", "Tape,Depth,V;x")) is none
}

test "a station is the distance only if nothing else is" {
  expect roles("Station;Depth;Dist;V") == "- depth distance V0.6 remark"
  expect fault("Station (in);Station;Depth;Dist;V") == "none"
  expect fault("Station;Station;Depth;V") == "distance in Station and Station"
}

test "a doubt about the station is settled before the choice of units" {
  expect fault("Station;Dist.;Depth (ft);V") == "doubtful Station"
}

test "a remark with no name is the cell after the last name" {
  expect roles(each("Tape;Depth;V;No", "Tape;Depth;V;No;")) == "distance depth V0.6 - remark"
  expect roles(";Tape;;Depth;V;;") == "- distance - depth V0.6 remark -"
}

test "a unit follows its name in either kind of brackets" {
  symbols = header("Tape (M);Depth[ cm ];V0.2 (cm / s);V0.6;V0.8 [m/s];No (m)").columns
    .map(it => it.unit()?.symbol else "-")
  expect symbols.join(" ") == "m cm cm/s - m/s - -"
}

test "a header's fault says what's wrong" {
  expect fault("Tape;Depth;Flow") == "no velocity"
  expect fault(`Tape;Depth;V;"Remarks`) == `unclosed "Remarks`
  expect fault("Tape;Depth;V;V0.6") == "V0.6 in V and V0.6"
  expect fault("Tape;Depth;V;Notes;Comments") == "remark in Notes and Comments"
  expect fault("Tape (ft);Depth (in);V") == "unknown Depth (in)"
  expect fault("Tape (m/s);Depth;V") == "unknown Tape (m/s)"
  expect fault("Tape;Depth;V (m)") == "unknown V (m)"
}

test "the units of the used number columns have to agree with the page's" {
  expect fault("Tape;Depth;V [ft/s]") == "feet for V [ft/s]"
  expect fault("Tape;Depth (cm);V", units: :feet) == "metres for Depth (cm)"
  expect fault("Tape (ft);Depth (cm);V", units: each(Units.metres, Units.feet))
    == "mixed Depth (cm) and Tape (ft)"
  expect fault("Tape (m);Depth (cm);V0.2;Width (ft);Notes (in)") == "none"
  expect fault("Tape (ft);Depth;V (ft/s)", units: :feet) == "none"
}

test "the page shows how it took each column, and names the unused ones" with test_tabs {
  tab = open_tab("/")
  expect tab.count(css(".column-key")) == 0
  write(tab, plain_sheet())
  expect tab.texts(css(".column-key li")) == [
    "Tape → distance in m", "Depth → depth in m", "V0.2 → V0.2 in m/s", "V0.6 → V0.6 in m/s",
    "V0.8 → V0.8 in m/s", "Remarks → remark", "Not used: No",
  ]

  // It does so for a header that has a fault too.
  tab.click("Feet")
  write(tab, `Speed [cm/s];Station;;Depth (in);"Rod ""A""";Dist`)
  expect tab.texts(css(".column-key li")) == [
    "Speed [cm/s] → V0.6 in cm/s", "Depth (in) → depth in an unknown unit", "Dist → distance in ft",
    "Column 7 → remark", `Not used: Station, Column 3, Rod "A"`,
  ]
}

const none_counted = "Incomplete: 17 lines unreadable"

test "a sheet in feet is unreadable until Feet is chosen" with test_tabs {
  tab = open_tab("/")
  write(tab, plain_sheet().replace("Tape;Depth", "Tape (ft);Depth (ft)"))
  expect marked(tab, "red").size == 17 and tab.texts(css(".caveat")) == [none_counted]
  expect tab.texts(css("mark")) == ["Tape (ft)"]
  expect tab.texts(css(".queries .remedy"))[..2] == [
    "The unit in “Tape (ft)” disagrees with the page’s. Choose Feet. No row is counted until then.",
    "The header has to be put right first. The line isn’t counted.",
  ]

  tab.click("Feet")
  expect outcome(tab) == "5.600 ft³/s, Waders off"
}

test "any other fault in the header makes every line unreadable, under either choice"
    with test_tabs {
  tab = open_tab("/")
  for (name, written, advice) in [
    ("Depth", "Depth (in)", "The unit in “Depth (in)” is unknown. Use one of m, cm, ft."),
    ("No", "Distance", "“Distance” and “Tape” are two columns for the distance."),
    ("V0.2;V0.6;V0.8", "A;B;C", "The header has no velocity column."),
    (
      "Tape;Depth",
      "Tape (ft);Depth (cm)",
      "“Depth (cm)” needs Metres, but “Tape (ft)” needs Feet.",
    ),
    ("Remarks", `"Remarks`, `The quote at “"Remarks” is never closed.`),
  ] {
    write(tab, plain_sheet().replace(name, written) + "\n\n;-;;\n#17;16;0")
    for choice in ["Feet", "Metres"] {
      tab.click(choice)
      expect marked(tab, "red").size == 17 and tab.texts(css(".caveat")) == [none_counted]
      expect tab.texts(css(".queries .remedy"))[0].starts_with(advice)
    }
  }
}

test "millimetres are unknown in a header, and an unused column's unit is no matter"
    with test_tabs {
  tab = open_with("Tape (mm);Depth;V\n{plain_rows()}")
  expect marked(tab, "red").size == 17 and tab.texts(css(".caveat")) == [none_counted]
  expect tab.texts(css(".queries .remedy"))[0].starts_with("The unit in “Tape (mm)” is unknown.")

  write(tab, "Tape;Depth;V;Width (ft)\n{plain_rows()}")
  expect outcome(tab) == clear and tab.texts(css(".unused")) == ["Not used: Width (ft)"]
}

// "Station" may be the distance along the tape, or only the vertical's number.
test "a Station with no unit is refused if an unused column could be the distance" with test_tabs {
  tab = open_tab("/")
  for names in [
    "Station;Distance from bank (m);Depth (m);Velocity (m/s)",
    "Station #;Dist.;Depth;Vel",
    "No;Station;Depth;V",
  ] {
    write(tab, "{names}\n{numbered(plain_rows(stride: 0.5))}")
    expect outcome(tab) == "–.––– m³/s, Incomplete: 17 lines unreadable, Keep your waders on"
    expect marked(tab, "red").size == 17 and tab.texts(css("mark")) == ["Station"]
    expect tab.texts(css(".queries .remedy"))[0]
      == "“Station” may be the distance, or only the vertical’s number. Name the distance’s column Tape. No row is counted until then."
  }
}

test "a Station is accepted beside a Tape, with a unit, or with nothing unused" with test_tabs {
  tab = open_tab("/")
  for sheet in [
    "Station;Tape;Depth;V\n{numbered(plain_rows(stride: 0.5))}",
    "No;Station (m);Depth;V\n{numbered(plain_rows(stride: 0.5))}",
    "Station;Depth;V;Remarks;;\n{plain_rows(stride: 0.5)}",
  ] {
    write(tab, sheet)
    expect (sheet, outcome(tab)) == (sheet, "2.800 m³/s, Waders off")
  }
}

test "a Station in feet beside an unused column only needs Feet" with test_tabs {
  tab = open_with("Station (ft);Depth;V;Time\n{plain_rows()}")
  expect outcome(tab) == "–.––– m³/s, Incomplete: 17 lines unreadable, Keep your waders on"
  expect tab.texts(css(".queries .remedy"))[0]
    == "The unit in “Station (ft)” disagrees with the page’s. Choose Feet. No row is counted until then."

  tab.click("Feet")
  expect outcome(tab) == "5.600 ft³/s, Waders off"
    and tab.texts(css(".unused")) == ["Not used: Time"]
}

test "whatever stands beside Station, the river is measured rightly or not at all" (
  seed: u32,
  has_tape: Bool,
  has_misnamed_tape: Bool,
  has_other: Bool,
) {
  var rng = random.new(seed)
  counting = List.filled_by(16, i => "{i + 1}")
  taped = List.filled_by(16, i => numbers.show(i * 500))
  wet = List.filled_by(16, i => Text(if i == 0 or i == 15 { "0" } else { "0.8" }))
  blank = List.filled(16, Text(""))

  // Station numbers the verticals if the distances are somewhere else. Only distances have a unit.
  is_numbering = has_tape or has_misnamed_tape
  has_unit = not is_numbering and rng.below(2) == 0
  station = pick(
    if has_unit { ["Station (m)", "station[M]"] } else { ["Station", " STATION #", `"Sta tion"`] },
    rng.below(256),
  )
  var all: List<List<Text>> = [
    [station] + (if is_numbering { counting } else { taped }),
    ["Depth"] + wet,
    ["V"] + wet.map(depth => depth.replace("8", "5")),
  ]

  if has_tape {
    all.push([pick(["Tape", "Dist (m)", "Chainage"], rng.below(256))] + taped)
  }

  if has_misnamed_tape {
    all.push([pick(["Dist.", "x", "Tape m", "距離"], rng.below(256))] + taped)
  }

  if has_other {
    all.push([pick(["No", "Time", "Vertical #"], rng.below(256))] + counting)
  }

  for name in ["", "-", "Remarks"] {
    if rng.below(2) == 0 { all.push([Text(name)] + blank) }
  }

  rng.shuffle(edit all)
  separator = pick([";", ",", "\t"], rng.below(256))
  sheet = List.filled_by(17, i => all.map(column => column[i]).join(separator)).join("\n")
  found = review.of(sheet, :metres)
  if has_tape or has_unit or not (has_misnamed_tape or has_other) {
    expect found.verdict == :clear and found.discharge.show(found.discharge.total) == "2.800"
  } else {
    expect found.verdict == :stay and found.lines.all(line => line.is_unreadable())
  }
}
