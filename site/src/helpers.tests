// What the tests share: crossings to start from, and ways to read back how they were taken.
import random
import test_tabs { BrowserTab, css, open_tab }
import ./lines { Line }
import ./numbers
import ./plain_lines
import ./readings { Reading }
import ./sample

// The sample with its three slips of the pen put right.
pub fn corrected_sample() -> Text {
  sample.notes.replace("0.3O", "0.30").replace("0.052", "0.52").replace("6.4 ", "7.4 ")
}

// Ten strips that each carry 0.2, and so exactly a tenth of the flow. The one at n is on line
// n + 1.
pub fn even_crossing() -> Text {
  "0 0 0\n{List.filled_by(10, i => "{i + 1} 0.5 0.4\n").join("")}11 0 0"
}

// Fourteen strips that each carry 0.4, between two banks. The nth is on line n + 1, so `at_6` takes
// the place of line 7. `wet` is the others' depth and velocity, and `stride` is the gap between
// them.
pub fn plain_crossing(
  at_6: Str? = none,
  wet: Str = "0.8 0.5",
  stride: F64 = 1.0,
  separator: Str = " ",
) -> Text {
  var lines = List.filled_by(16, i => {
    "{F64(i) * stride} {if i is 0 | 15 { "0 0" } else { wet }}".replace(" ", separator)
  })

  if at_6 is some(line) { lines[6] = line }
  lines.join("\n")
}

// The plain crossing's wet lines, for a river of some other shape.
pub fn water(first: Int, last: Int) -> Text {
  List.filled_by(last - first + 1, i => "{first + i} 0.8 0.5\n").join("")
}

pub fn mill_brook(at_6: Str? = none) -> Text { "Mill Brook\n{plain_crossing(at_6)}" }

// The plain crossing with semicolons, to go under a header.
pub fn plain_rows(at_6: Str? = none, stride: F64 = 1.0) -> Text {
  plain_crossing(at_6, stride: stride, separator: ";")
}

// The rows with a first cell that counts them, from 1.
pub fn numbered(rows: Str) -> Text {
  all = rows.lines()
  List.filled_by(all.size, i => "{i + 1};{all[i]}").join("\n")
}

// The plain crossing as a field sheet of 17 lines. The reading at 6 is on line 8.
pub fn plain_sheet(line_8: Str = "7;6;0.8;;0.5;;") -> Text {
  wet = List.filled_by(14, i => if i == 5 { Text(line_8) } else { "{i + 2};{i + 1};0.8;;0.5;;" })
  "No;Tape;Depth;V0.2;V0.6;V0.8;Remarks\n1;0;0;;;;LEW\n{wet.join("\n")}\n16;15;0;;;;REW"
}

// Every line is checked, and many share a distance.
pub fn drawn_repeats(seed: u32, counts_down: Bool) -> Text {
  var rng = random.new(seed), lines: List<Text> = ["0 0 0 checked"], distance = 0
  for _ in 0..rng.below(30) {
    distance += [0, 0, 19, 20, 500, 500, 1000][rng.below(7)]
    flow = ["0 0", "0.8 0", "0.8 -0.9", "0.8 0.5", "0.8 0.5", "0.8 0.9"][rng.below(6)]
    lines.push("{numbers.show(distance)} {flow} checked")
  }

  (if counts_down { lines.reversed() } else { lines }).join("\n")
}

pub fn pick(from: [Text], choice: Int) -> Text { from[choice % from.size] }

// The distance, depth and velocity of a plain line, if it's counted.
pub fn counted(line: Str) -> (Int, Int, Int)? {
  reading = try plain_lines.read(line)[0].reading()
  (reading.distance, reading.depth, reading.velocity)
}

pub fn reading_of(line: Str) -> Reading {
  plain_lines.read(line)[0].reading() else panic("it wasn't read")
}

// How each line was taken. For an unreadable one that's why, with any word that's blamed.
pub fn kinds(lines: [Line]) -> List<Text> {
  lines.map(line => match line.content {
    :blank => "blank"
    :comment => "comment"
    :heading => "heading"
    :header(_) => "header"
    :reading(_) => "reading"
    :unreadable(:missing(field)) => "no {field.name}"
    :unreadable(:not_a_number(field, word)) => "{field.name} {word.text}"
    :unreadable(:negative_depth(word)) => "negative {word.text}"
    :unreadable(:another_reading(word)) => "another {word.text}"
    :unreadable(:surplus(word)) => "surplus {word.text}"
    :unreadable(:spreadsheet_error(word)) => "error {word.text}"
    :unreadable(:ignored_unit(word, _, _)) => "unit {word.text}"
    :unreadable(:empty_cell(role, _)) => "empty {role.label}"
    :unreadable(:misplaced_pair(word)) => "misplaced {word.text}"
    :unreadable(:no_column(word)) => "no column for {word.text}"
    :unreadable(:unclosed_quote(word)) => "unclosed {word.text}"
    :unreadable(:no_separator(separator)) => "no {separator.name}"
    :unreadable(:bad_header(_, _)) => "bad header"
    :unreadable(:under_bad_header) => "under bad header"
  })
}

pub fn open_with(text: Str) -> BrowserTab {
  tab = open_tab("/")
  tab.type("Gauging notes", text)
  expect tab.value("Gauging notes") == text
  tab
}

// Pastes the notes in place of whatever is there.
pub fn write(tab: BrowserTab, text: Str) {
  tab.type("Gauging notes", "")
  tab.paste("Gauging notes", text)
  expect tab.value("Gauging notes") == text
}

// The discharge, any caveat, and the verdict.
pub fn outcome(tab: BrowserTab) -> Text {
  (tab.texts(css(".discharge p")) + tab.texts(css(".verdict strong"))).join(", ")
}

// The numbers of the lines that are marked in one colour.
pub fn marked(tab: BrowserTab, level: Str) -> List<Text> {
  tab.texts(css(".margin [data-level={level}] .gutter"))
}

// Each marked line with its colour, as "8 amber", with the red ones last.
pub fn lamps(tab: BrowserTab) -> List<Text> {
  ["amber", "red"].flat_map(level => marked(tab, level).map(line => "{line} {level}"))
}

pub const clear = "5.600 m³/s, Waders off"
pub const one_left_out = "5.600 m³/s, Incomplete: 1 line unreadable, Keep your waders on"
