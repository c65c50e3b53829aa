import test_tabs { BrowserTab, css }
import ./sample

// The sample with its three slips of the pen put right.
pub fn corrected_sample() -> Text {
  sample.notes.replace("0.3O", "0.30").replace("0.052", "0.52").replace("6.4 ", "7.4 ")
}

// Ten strips that each carry 0.2, and so exactly a tenth of the flow. The one at n is on line
// n + 1.
pub fn even_crossing() -> Text {
  "0 0 0\n{List.filled_by(10, i => "{i + 1} 0.5 0.4\n").join("")}11 0 0"
}

// Fourteen strips that each carry 0.4. The one at n is on line n + 1, so `at_6` starts on line 7.
pub fn plain_crossing(at_6: Str = "6 0.8 0.5") -> Text {
  water = List.filled_by(14, i => if i == 5 { Text(at_6) } else { "{i + 1} 0.8 0.5" })
  "0 0 0\n{water.join("\n")}\n15 0 0"
}

// The plain crossing as a field sheet of 17 lines. The reading at 6 is on line 8.
pub fn plain_sheet(line_8: Str = "7;6;0.8;;0.5;;") -> Text {
  water = List.filled_by(14, i => if i == 5 { Text(line_8) } else { "{i + 2};{i + 1};0.8;;0.5;;" })
  "No;Tape;Depth;V0.2;V0.6;V0.8;Remarks\n1;0;0;;;;LEW\n{water.join("\n")}\n16;15;0;;;;REW"
}

pub fn write(tab: BrowserTab, notes: Str) {
  tab.type("Gauging notes", "")
  tab.paste("Gauging notes", notes)
  expect tab.value("Gauging notes") == notes
}

// The discharge, any caveat, and the verdict.
pub fn outcome(tab: BrowserTab) -> Text {
  (tab.texts(css(".discharge p")) + tab.texts(css(".verdict strong"))).join(", ")
}

pub fn marked(tab: BrowserTab, level: Str) -> List<Text> {
  tab.texts(css(".margin [data-level={level}] .gutter"))
}

pub const clear = "5.600 m³/s, Waders off"
pub const one_left_out = "5.600 m³/s, Incomplete: 1 line unreadable, Keep your waders on"
