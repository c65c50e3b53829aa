// What the page shows for a field sheet.
import test_tabs { css, open_tab }
import ./helpers {
  clear, marked, one_left_out, open_with, outcome, plain_crossing, plain_rows, plain_sheet, write,
}
import ./sample

with test_tabs

fn reversed(sheet: Str) -> Text {
  sheet.lines().map(line => line.split_text(";").reversed().join(";")).join("\n")
}

test "a sheet is read by its names, whatever its separator and the order of its columns" {
  tab = open_tab("/")
  plain = plain_sheet()
  for sheet in [
    plain,
    plain.replace(";", "\t"),
    plain.replace(";", ","),
    reversed(plain),
    reversed(plain).replace(";", "\t"),
    plain.replace("No", "Station"),
    plain.replace("Tape", "Station (m)"),
    "Mill Brook\n{plain}",
    "{plain}\n;;;;;;",
  ] {
    write(tab, sheet)
    expect (sheet, outcome(tab)) == (sheet, clear)
  }
}

test "a row's velocities are averaged, and the tag gives their mean" {
  tab = open_tab("/")
  for (line, total, mean) in [
    ("7;6;0.8;0.7;;0.5;", "5.680", "0.60"),
    ("7;6;0.8;0.8;0.7;0.4;", "5.720", "0.65"),
    ("7;6;0.8;0.503;0.5;0.499;", "5.601", "0.501"),
  ] {
    write(tab, plain_sheet(line_8: line))
    expect outcome(tab) == "{total} m³/s, Waders off"
    expect tab.texts(css(".tag")) == ["Header", "Mean {mean}"]
  }
}

test "three velocities that differ are amber in their own cells, until they're checked" {
  tab = open_tab("/")
  write(tab, plain_sheet(line_8: "7;6;0.8;0.8;0.5;0.2;"))
  expect outcome(tab) == "5.600 m³/s, Counts doubtful lines as written, Look again before you go"
  expect marked(tab, "amber") == ["8"] and tab.texts(css(".tag")) == ["Header", "Velocities differ"]
  expect tab.texts(css("mark[data-level=amber]")) == ["0.8", "0.5", "0.2"]
  expect tab.texts(css(".queries .remedy")) == [
    "Its three velocities, 0.80 m/s, 0.50 m/s and 0.20 m/s, are far apart. Did one slip, or is the bed weedy?",
  ]

  for line in ["7;6;0.8;0.8;0.5;0.2;checked", "7;6;0.8 checked;0.8;0.5;0.2;"] {
    write(tab, plain_sheet(line_8: line))
    expect outcome(tab) == clear and tab.texts(css(".tag")) == ["Header", "Vouched for"]
  }
}

test "an unreadable row has its cell coloured, and its advice says why" {
  tab = open_tab("/")
  for (line, cell, advice) in [
    ("7;6;0.8;0.7;;;", "", "There’s no V0.8."),
    ("7;6;0.8;0.7;0.5;;", "", "There’s no V0.8."),
    ("7;6;0.8;-;0.5;0.4;", "-", "There’s no V0.2."),
    ("7;6;0.8;;;;", "", "There’s no velocity."),
    ("7;6;;0.7;0.6;0.5;", "", "There’s no depth."),
    ("7;6;0.8;0.7;O.6;0.5;", "O.6", "Can’t read “O.6” as a velocity. It has a letter O in it."),
    ("7;6;0.8;0.7;0.6/0.4;0.5;", "0.6/0.4", "A pair such as “0.6/0.4” goes in V0.6"),
    ("7;6;0.8;;0.5;;0.4", "0.4", "“0.4” is one number too many."),
    ("7;6;0.8;;0.5;;rock 7 0.8 0.9", "7 0.8 0.9", "“7 0.8 0.9” looks like another reading."),
    ("7;6;0.8;;0.5;;rock;8", "8", "“8” is beyond the last column."),
    (`7;6;0.8;;0.5;;"rock`, `"rock`, `The quote at “"rock” is never closed.`),
  ] {
    write(tab, plain_sheet(line_8: line))
    expect outcome(tab) == one_left_out and marked(tab, "red") == ["8"]
    expect tab.texts(css("mark")) == [cell] and tab.texts(css(".queries strong")) == ["Unreadable"]
    expect tab.has_text(css(".queries .remedy"), advice)
  }

  write(tab, plain_sheet(line_8: "6 0.8 0.5"))
  expect outcome(tab) == one_left_out and marked(tab, "red") == ["8"]
  expect tab.has_text(css(".queries .remedy"), "It has no semicolon")
}

test "a row may have spaces, dashes, decimal commas, a pair, a # and quotes, or stop short" {
  tab = open_tab("/")
  for line in [
    "7; 6; 0,8; -; 0,5; -;",
    "7;6;0.8;;0.5",
    "7;6;0.8;;0.6/0.4;;",
    "7 # again;6;0.8;;0.5;;",
    `"7";"6";"0,8";;"0,5";;"rock; weed"`,
  ] {
    write(tab, plain_sheet(line_8: line))
    expect (line, outcome(tab)) == (line, clear)
  }
}

test "centimetres become metres, and a slip is coloured in its cell" {
  tab = open_tab("/")
  sheet = plain_sheet()
    .replace("Depth", "Depth (cm)")
    .replace("V0.6", "v 0,6 [cm/s]")
    .replace("0.8;;0.5", "80;;50")
  write(tab, sheet)
  expect outcome(tab) == clear

  write(tab, sheet.replace("7;6;80", "7;6;8"))
  expect outcome(tab) == "5.240 m³/s, Counts doubtful lines as written, Keep your waders on"
  expect tab.texts(css("mark[data-level=red]")) == ["8"] and marked(tab, "red") == ["8"]
  expect tab.texts(css(".tag")) == ["Header", "Slipped decimal?"]
}

const none_counted = "Incomplete: 17 lines unreadable"

test "a sheet in feet is unreadable until Feet is chosen" {
  tab = open_tab("/")
  write(tab, plain_sheet().replace("Tape;Depth", "Tape (ft);Depth (ft)"))
  expect marked(tab, "red").size == 17 and tab.texts(css(".caveat")) == [none_counted]
  expect tab.texts(css("mark")) == ["Tape (ft)"]
  expect tab.texts(css(".queries .remedy"))[..2] == [
    "The unit in “Tape (ft)” disagrees with the page’s. Choose Feet. No row is counted until then.",
    "The header has to be put right first. The line isn’t counted.",
  ]

  tab.click("Feet")
  expect outcome(tab) == "5.600 ft³/s, Waders off"
}

test "any other fault in the header makes every line unreadable, under either choice" {
  tab = open_tab("/")
  for (name, written, advice) in [
    ("Depth", "Depth (in)", "The unit in “Depth (in)” is unknown. Use one of m, cm, ft."),
    ("No", "Distance", "“Distance” and “Tape” are two columns for the distance."),
    ("V0.2;V0.6;V0.8", "A;B;C", "The header has no velocity column."),
    (
      "Tape;Depth",
      "Tape (ft);Depth (cm)",
      "“Depth (cm)” needs Metres, but “Tape (ft)” needs Feet.",
    ),
    ("Remarks", `"Remarks`, `The quote at “"Remarks” is never closed.`),
  ] {
    write(tab, plain_sheet().replace(name, written) + "\n\n;-;;\n#17;16;0")
    for choice in ["Feet", "Metres"] {
      tab.click(choice)
      expect marked(tab, "red").size == 17 and tab.texts(css(".caveat")) == [none_counted]
      expect tab.texts(css(".queries .remedy"))[0].starts_with(advice)
    }
  }
}

test "millimetres are unknown in a header, and an unused column's unit is no matter" {
  tab = open_with("Tape (mm);Depth;V\n{plain_rows()}")
  expect marked(tab, "red").size == 17 and tab.texts(css(".caveat")) == [none_counted]
  expect tab.texts(css(".queries .remedy"))[0].starts_with("The unit in “Tape (mm)” is unknown.")

  write(tab, "Tape;Depth;V;Width (ft)\n{plain_rows()}")
  expect outcome(tab) == clear and tab.texts(css(".unused")) == ["Not used: Width (ft)"]
}

test "an empty cell keeps its place between tabs, and a line with no separator is no header" {
  tab = open_tab("/")
  rows = plain_crossing(separator: ",").replace("0,0,0", "0,0,0,LEW").replace("15,0,0", "15,0")
  sheet = "Tape,Depth,Velocity\n{rows}"
  write(tab, sheet)
  expect outcome(tab) == clear
  write(tab, sheet.replace(",", "\t"))
  expect outcome(tab) == clear

  write(tab, sheet.replace("\n6,0.8,0.5", "\n6,,0.6,0.4").replace(",", "\t"))
  expect outcome(tab) == one_left_out and tab.texts(css(".queries .place")) == ["Line 8"]
  expect tab.texts(css(".queries .remedy")) == ["There’s no depth. The line isn’t counted."]

  write(tab, sample.notes)
  expect tab.texts(css(".tag"))[..2] == ["Heading", "Heading"]
  expect tab.texts(css(".total")) == ["1.889 m³/s"]
}

test "an item puts the caret in the cell that's empty" {
  tab = open_tab("/")
  write(tab, plain_sheet(line_8: "7;6;;;0.5;;").replace(";", "\t"))
  tab.click(css(".queries .place"))
  for key in ["0", ".", "8"] { tab.press(key) }
  expect tab.value("Gauging notes") == plain_sheet().replace(";", "\t")
}

test "extra readings settle an overloaded row, as rows or as plain lines" {
  tab = open_tab("/")
  sheet = plain_sheet(line_8: "7;6;0.8;;1.0;;")
  write(tab, sheet)
  expect outcome(tab) == "6.000 m³/s, Look again before you go" and marked(tab, "amber") == ["8"]
  expect tab.texts(css(".tag")) == ["Header", "Too much flow"]

  write(tab, "{sheet}\n5.5 0.8 0.5 extra\n17;6.5;0.8;;0.5;;extra")
  expect outcome(tab) == "5.800 m³/s, Waders off"
}

test "a plain line under a header is in the page's units, and has to say extra" {
  tab = open_tab("/")
  sheet = plain_sheet().replace("Depth", "Depth (cm)").replace("0.8", "80").replace(";", "\t")
  write(tab, "{sheet}\n5.5 0.8 0.75 checked extra")
  expect outcome(tab) == "5.700 m³/s, Waders off"

  write(tab, "{sheet}\n5.5 0.8 0.5 no extra\n5.5 O.8 0.5 extra")
  expect tab.texts(css(".queries .remedy")) == [
    "It has no tab, so it can’t be cut into the header’s columns. To add a reading without one, write its distance, depth and velocity in metres, and then “extra”. The line isn’t counted.",
    "Can’t read “O.8” as a depth. It has a letter O in it. The line isn’t counted.",
  ]
}

test "the page shows how it took each column, and names the unused ones" {
  tab = open_tab("/")
  expect tab.count(css(".column-key")) == 0
  write(tab, plain_sheet())
  expect tab.texts(css(".column-key li")) == [
    "Tape → distance in m", "Depth → depth in m", "V0.2 → V0.2 in m/s", "V0.6 → V0.6 in m/s",
    "V0.8 → V0.8 in m/s", "Remarks → remark", "Not used: No",
  ]

  // It does so for a header that has a fault too.
  tab.click("Feet")
  write(tab, `Speed [cm/s];Station;;Depth (in);"Rod ""A""";Dist`)
  expect tab.texts(css(".column-key li")) == [
    "Speed [cm/s] → V0.6 in cm/s", "Depth (in) → depth in an unknown unit", "Dist → distance in ft",
    "Column 7 → remark", `Not used: Station, Column 3, Rod "A"`,
  ]
}
