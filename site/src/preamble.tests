// Units that are named above the first reading.
import test_tabs { css, open_tab }
import ./helpers {
  clear, lamps, marked, one_left_out, open_with, outcome, pick, plain_crossing, plain_rows, write,
}
import ./plain_lines
import ./review
import ./sheet

const use_brackets = "Put it in brackets after its column’s name, in a header of one line"
const if_a_title = "If the line is only a title, start it with #."

test "a unit that the page would ignore makes its line unreadable" with test_tabs {
  tab = open_tab("/")
  for (top, line, unit) in [
    ("Tape cm;Depth;V", "1", "cm"),
    ("TAPE (CM) DEPTH (M) V (M/S)", "1", "CM"),
    ("Tape;Depth;V\n(cm);(m);(m/s)", "2", "cm"),
    ("\"Tape\n(cm)\";\"Depth\n(m)\";\"V\n(m/s)\"", "2", "cm"),
  ] {
    write(tab, "{top}\n{plain_rows(stride: 100.0)}")
    expect outcome(tab) == "560.00 m³/s, Incomplete: 1 line unreadable, Keep your waders on"
    expect marked(tab, "red") == [line] and tab.texts(css("mark")) == [unit]
  }

  write(tab, "Tape (cm);Depth;V\n{plain_rows(stride: 100.0)}")
  expect outcome(tab) == clear
}

test "the advice names the unit, and offers # only for a title" with test_tabs {
  tab = open_tab("/")
  for (top, offer) in [
    ("Mill Brook, tape in cm", " {if_a_title}"),
    ("Mill Brook, tape in cm\nTape;Depth;V", " {if_a_title}"),
    ("Tape;Depth;V\n(cm);(m);(m/s)", ""),
    ("Tape;Depth;V\ntape in cm", ""),
    ("LEW 0 O (cm)", ""),
  ] {
    write(tab, "{top}\n{plain_rows(stride: 100.0)}")
    expect tab.texts(css(".queries .remedy"))
      == ["The unit “cm” isn’t the page’s, and is ignored here. {use_brackets}.{offer}"]
  }
}

test "the other units are offered, and settle it" with test_tabs {
  (top, wrong, right, total) = each(
    ("Tape (ft);Water depth (ft);V (ft/s)", "Metres", "Feet", "5.600 ft³/s"),
    ("Tape m;Depth m;V m/s", "Feet", "Metres", "5.600 m³/s"),
  )
  tab = open_tab("/")
  write(tab, "{top}\n{plain_rows()}")
  tab.click(wrong)
  expect marked(tab, "red") == ["1"] and tab.is_visible("Incomplete: 1 line unreadable")
  expect tab.has_text(css(".queries .remedy"), "{use_brackets}, or choose {right}. {if_a_title}")
  tab.click(right)
  expect outcome(tab) == "{total}, Waders off"
}

test "the other units aren't offered if some line would still disagree" with test_tabs {
  tab = open_tab("/")
  for top in [
    "Tape ft;Depth m;V",
    "Tape ft;Depth mm;V",
    "Tape in ft\nDepths in m",
    "Tape in ft\nTape;Depth (m);V",
  ] {
    write(tab, "{top}\n{plain_rows()}")
    expect marked(tab, "red") == ["1"]
    expect tab.has_text(css(".queries .remedy"), "{use_brackets}. {if_a_title}")
  }
}

test "a measurement, an abbreviation and a dropped line name no unit" with test_tabs {
  tab = open_tab("/")
  for top in [
    "Stage 42 cm",
    "Mill Brook, 20 ft below the bridge",
    "Ft. Collins",
    "Mill Brook 10 a.m.",
    "# depths in cm",
  ] {
    write(tab, "{top}\n{plain_rows()}")
    tab.click("Feet")
    expect (top, outcome(tab)) == (top, "5.600 ft³/s, Waders off")
    tab.click("Metres")
    expect (top, outcome(tab)) == (top, clear)
  }
}

test "fps isn't refused above the readings, though mm/s is" with test_tabs {
  tab = open_with("Speeds in fps\n{plain_crossing()}")
  expect outcome(tab) == clear

  for (top, advice) in [
    ("Speeds in mm/s", "The unit “mm/s” isn’t the page’s"),
    ("edge 0.6 fps 0.3 fps", "“edge” isn’t a distance."),
  ] {
    write(tab, "{top}\n{plain_crossing()}")
    expect outcome(tab) == one_left_out and lamps(tab) == ["1 red"]
    expect tab.texts(css(".queries .remedy"))[0].starts_with(advice)
  }
}

test "a row of units under the header is unreadable, whether or not they're the page's"
    with test_tabs {
  tab = open_with("Tape;Depth;V\nm;m;m/s\n{plain_rows()}")
  expect outcome(tab) == one_left_out and lamps(tab) == ["2 red"]
  expect tab.texts(css(".queries .remedy"))
    == ["“m” isn’t a distance. If this is a remark, start it with #. The line isn’t counted."]

  tab.click("Feet")
  expect lamps(tab) == ["2 red"]
  expect tab.texts(css(".queries .remedy"))
    == ["The unit “m” isn’t the page’s, and is ignored here. {use_brackets}, or choose Metres."]
}

// The test below builds its line from these, so it knows the units in it without reading it.
table Token        | text: Str | is_number: Bool | is_unit: Bool | own_to: Units? {
  metre            | "m"       | false           | true          | :metres
  metre_speed      | "M/S"     | false           | true          | :metres
  foot             | "Ft"      | false           | true          | :feet
  foot_speed       | "ft/s"    | false           | true          | :feet
  centimetre       | "cm"      | false           | true          | none
  centimetre_speed | "CM/s"    | false           | true          | none
  millimetre       | "MM"      | false           | true          | none
  millimetre_speed | "mm/s"    | false           | true          | none
  whole            | "42"      | true            | false         | none
  decimal          | "−0.42"   | true            | false         | none
  decimal_comma    | "0,42"    | true            | false         | none
  large            | "12500"   | true            | false         | none
  name             | "stage"   | false           | false         | none
  velocity         | "V0,6"    | false           | false         | none
  hash             | "#"       | false           | false         | none
  fort             | "Ft."     | false           | false         | none
  morning          | "a.m."    | false           | false         | none
  tight            | "42cm"    | false           | false         | none
  flow             | "m³/s"    | false           | false         | none
}

const touching: List<Text> = [
  " ",
  "\t",
  "\u{a0}",
  ";",
  ",",
  "|",
  `"`,
  "'",
  "“",
  "”",
  "(",
  ")",
  "[",
  "]",
  "\{",
  "}",
  "<",
  ">",
]

type Phrase = List<(Token, u8)> where it.size <= 5

test "a line above the first reading is refused just when it names some other unit" (
  phrase: Phrase,
  units: Units,
) {
  var line = "Brook", follows_number = false, disagrees = false
  for (token, choice) in phrase {
    line.add(pick(touching, choice) + token.text)
    if token.is_unit and token.own_to != units and not follows_number { disagrees = true }
    follows_number = token.is_number
  }

  (above, below) =
    each(("", ""), ("Mill Brook\n0.6 O\n", ""), ("", "\nTape;Depth;V"), ("Tape;Depth;V\n\n", ""))
  text = "{above}{line}{below}\n{plain_rows()}"
  found = review.of(text, units)
  if disagrees {
    expect found.lines[above.lines().size].is_unreadable() and found.verdict == :stay
  } else {
    expect found.lines == sheet.apply_header(plain_lines.read(text), units)
  }

  // It's no matter once the line is dropped, or in a remark from the first reading down.
  expect review.of("# {line}\n{plain_rows()}", units).verdict == :clear
  expect review.of(plain_rows().replace(";0\n", ";0;LEW # {line}\n"), units).verdict == :clear
}
