// "Station" may be the distance along the tape, or only the vertical's number.
import test_tabs { css, open_tab }
import ./helpers { marked, outcome, write }
import ./numbers

// The plain crossing at half its width, which carries 2.800.
fn rows(is_numbered: Bool = true) -> Text {
  List
    .filled_by(16, i => {
      number = if is_numbered { "{i + 1};" } else { "" }
      "{number}{numbers.show(i * 500)};{if i == 0 or i == 15 { "0;0" } else { "0.8;0.5" }}"
    })
    .join("\n")
}

test "a Station with no unit is refused if an unused column could be the distance" with test_tabs {
  tab = open_tab("/")
  for names in [
    "Station;Distance from bank (m);Depth (m);Velocity (m/s)",
    "Station #;Dist.;Depth;Vel",
    "No;Station;Depth;V",
  ] {
    write(tab, "{names}\n{rows()}")
    expect outcome(tab) == "–.––– m³/s, Incomplete: 17 lines unreadable, Keep your waders on"
    expect marked(tab, "red").size == 17 and tab.texts(css("mark")) == ["Station"]
    expect tab.texts(css(".queries .remedy"))[0]
      == "“Station” may be the distance, or only the vertical’s number. Name the distance’s column Tape. No row is counted until then."
  }
}

test "a Station is accepted beside a Tape, with a unit, or with nothing unused" with test_tabs {
  tab = open_tab("/")
  for sheet in [
    "Station;Tape;Depth;V\n{rows()}",
    "No;Station (m);Depth;V\n{rows()}",
    "Station;Depth;V;Remarks;;\n{rows(is_numbered: false)}",
  ] {
    write(tab, sheet)
    expect (sheet, outcome(tab)) == (sheet, "2.800 m³/s, Waders off")
  }
}
