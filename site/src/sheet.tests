import random
import test_tabs { css, open_tab }
import ./cells { Separator }
import ./helpers {
  clear, kinds, marked, one_left_out, outcome, pick, plain_crossing, plain_sheet, write,
}
import ./margin
import ./notes
import ./numbers
import ./review
import ./sample

test "the header is the first line that could be one, above any reading" {
  expect kinds(
    notes.read("Mill Brook\n0.6 O\n# Depth;Tape;V\nTape;Depth;V\n0;0\nTape;Depth;V", :metres)
  ) == ["heading", "depth O", "comment", "header", "reading", "distance Tape"]
  expect kinds(notes.read("0 0 0\nTape;Depth;V\n1 0.8 0.5", :metres))
    == ["reading", "distance Tape", "reading"]
  expect kinds(notes.read("0,0,0,tape,depth,v\n1 0.8 0.5", :metres)) == ["reading", "reading"]
}

test "a header may start with a digit, or a byte order mark" {
  text = each("2nd pass;Tape;Depth;V\n1;0;0", "\u{feff}Tape;Depth;V\n0;0")
  expect kinds(notes.read(text, :metres)) == ["header", "reading"]
}

test "below a header, only empty rows and dropped lines are passed over" {
  text = "Tape\tDepth\tV\n\n \t-\t\"\"\n #1\t1\t1\n\t# rain\n\t#1\t1\nm\tm\tm/s\nrain\nextra\n\t\""
  expect kinds(notes.read(text, :metres)) == [
    "header", "blank", "blank", "comment", "comment", "empty distance", "distance m", "no tab",
    "no tab", "unclosed \"",
  ]
  expect kinds(notes.read("No\tTape\tDepth\tV\n\t1\t1\t1\nNo\t1\t1\t1", :metres))
    == ["header", "reading", "reading"]
  expect kinds(notes.read("No\tNotes\tTape\tDepth\tV\n\t# weed\t1\t1\t1", :metres))
    == ["header", "reading"]
}

test "under a header that has a fault, an extra line is unreadable too" {
  expect kinds(notes.read("Tape;Depth\n0;0\n;\n#\n1 0.8 0.5 extra", :metres))
    == ["bad header", "under bad header", "blank", "comment", "under bad header"]
}

// These are in thousandths, and are what was measured. The model knows nothing of cells.
data Vertical { distance: Int, depth: Int, speeds: [Int?; 3], remark: Text }

fn drawn_river(edit rng: random.Rng) -> List<Vertical> {
  var river = List<Vertical>(), distance = 0
  for _ in 0..rng.below(14) {
    distance += [0, 19, 500, 731, 1000, -300][rng.below(6)]
    depth = if rng.below(4) == 0 { 0 } else { 1 + rng.below(2200) }
    (a, b, c) = (rng.below(1200) - 200, rng.below(1200) - 200, rng.below(1200) - 200)
    speeds: [Int?; 3] = match rng.below(4) {
      0 if depth == 0 => [none, none, none]
      1 => [a, none, c]
      2 => [a, b, c]
      else => [none, b, none]
    }

    remark = ["", "", "LEW", "checked", "extra", "rock, weed; 2 m up"][rng.below(6)]
    river.push(Vertical { distance, depth, speeds, remark })
  }

  river
}

fn as_plain_line(it: Vertical) -> Text {
  velocity = match (it.speeds[0], it.speeds[1], it.speeds[2]) {
    (some(a), some(b), some(c)) => {
      sum = a + b + b + c
      numbers.show(if sum < 0 { -((2 - sum) / 4) } else { (sum + 2) / 4 })
    }
    (some(a), none, some(c)) => "{numbers.show(a)}/{numbers.show(c)}"
    else => numbers.show(it.speeds[1] else 0)
  }

  "{numbers.show(it.distance)} {numbers.show(it.depth)} {velocity} {it.remark}"
}

fn as_sheet(river: [Vertical], separator: Separator, units: Units, edit rng: random.Rng) -> Text {
  var table_of_cells = List.filled(river.size + 1, List<Text>())
  var order = [0, 1, 2, 3, 4, 5, 6]
  rng.shuffle(edit order)
  for column in order {
    unit = if units == :feet { ["", "ft"][rng.below(2)] } else { ["", "m", "cm"][rng.below(3)] }
    name = ["Tape", "Depth", "V0.2", "V0.6", "V0.8", "Notes", "No"][column]
    brackets = if column < 2 { " ({unit})" } else { "[{unit}/s]" }
    table_of_cells[0].push(if unit == "" { Text(name) } else { name + brackets })
    for i, it in river {
      number = [some(it.distance), it.depth, it.speeds[0], it.speeds[1], it.speeds[2]].get(column)
      table_of_cells[i + 1].push(match number {
        some(some(value)) => numbers.fixed(value, if unit == "cm" { 1 } else { 3 })
          .replace(".", [".", ","][rng.below(2)])
        some(none) => ["", "-"][rng.below(2)]
        none => if name == "No" { "{i + 1}" } else { it.remark }
      })
    }
  }

  table_of_cells
    .map(
      row => row
        .map(cell => if cell.has(separator.byte) { "\"{cell}\"" } else { " {cell}" })
        .join("{Char(separator.byte)}")
    )
    .join("\n")
}

test "in any order of columns, a sheet has the discharge, shares and marks of its plain lines" (
  seed: u32,
  separator: Separator,
  units: Units,
) {
  var rng = random.new(seed)
  river = drawn_river(edit rng)
  sheet = review.of(as_sheet(river, separator, units, edit rng), units)
  plain = review.of("Mill Brook\n" + river.map(as_plain_line).join("\n"), units)
  expect not sheet.discharge.is_incomplete and sheet.discharge.portions.size == river.size
  expect shown(sheet) == shown(plain)

  // A plain line can't hold three velocities, so only a row can be doubted for them.
  three = river.map(it => it.speeds.filter_map(speed => speed?.abs()))
  expect sheet.marks.filter(it => it.finding is not :uneven([_, _, _])) == plain.marks
  for i, speeds in three {
    if speeds.size < 3 { continue }
    differ = speeds.any(fast => fast > 0 and speeds.any(slow => fast >= 4 * slow))
    expect sheet.marks.any(it => it.line == i + 2 and it.finding is :uneven(_))
      == (differ and river[i].remark != "checked")
  }
}

fn shown(found: review.Review) -> List<Text> {
  measured = found.discharge
  measured.portions.map(it => "{it.strip.reading.line} {measured.show(it.flow)} {it.share}")
    + [measured.show(measured.total)]
}

test "each doubt colours its own cells, wherever they are" {
  sheet = "V0.8;Depth;No;V0.2;Tape\n;0;1;;0\n0.4;0.8;2;0.6;1\n0.4;0.8;3;0.6;2\n-0.4;0.08;4;-0.6;3\n0.4;0.8;5;0.6;4\n0.4;0.8;6;0.6;4.0\n;0;7;;5"
  coloured = margin.annotate(review.of(sheet, :metres))
    .map(line => line.pieces().filter(it => it.level is not none).map(it => it.text).join(" "))
  expect coloured == ["", "", "", "", "-0.4 0.08 -0.6", "", "4.0", ""]
}

const slips: List<Text> = [
  ";",
  "\t",
  ",",
  `"`,
  "#",
  "-",
  "/",
  " ",
  "\n",
  "石",
  "(cm)",
  " extra",
  "0",
]

test "however a sheet is mistyped, its lines come back whole, and none goes unmarked" (
  typos: List<(u16, u8)>,
  units: Units,
) {
  var text = plain_sheet(line_8: `7;"6";0,8 checked;0.8;0.5;0.2;"rock; weed"`)
  for (place, choice) in typos {
    start = Text(text.first_bytes(Int(place) % text.size))
    text = start + pick(slips, choice) + text[start.size..]
  }

  all = margin.annotate(review.of(text, units))
  expect all.map(line => line.pieces().map(piece => piece.text).join(""))
    == text.lines().map(line => Text(line))
  for it in all {
    expect text.starts_with(it.text_before_caret(text))
    if it.line.is_unreadable() { expect it.level() == :red }
  }
}

// What the page shows for a sheet.
fn reversed(sheet: Str) -> Text {
  sheet.lines().map(line => line.split_text(";").reversed().join(";")).join("\n")
}

test "a sheet is read by its names, whatever its separator and the order of its columns"
    with test_tabs {
  tab = open_tab("/")
  plain = plain_sheet()
  for sheet in [
    plain,
    plain.replace(";", "\t"),
    plain.replace(";", ","),
    reversed(plain),
    reversed(plain).replace(";", "\t"),
    plain.replace("No", "Station"),
    plain.replace("Tape", "Station (m)"),
    "Mill Brook\n{plain}",
    "{plain}\n;;;;;;",
  ] {
    write(tab, sheet)
    expect (sheet, outcome(tab)) == (sheet, clear)
  }
}

test "an empty cell keeps its place between tabs, and a line with no separator is no header"
    with test_tabs {
  tab = open_tab("/")
  rows = plain_crossing(separator: ",").replace("0,0,0", "0,0,0,LEW").replace("15,0,0", "15,0")
  sheet = "Tape,Depth,Velocity\n{rows}"
  write(tab, sheet)
  expect outcome(tab) == clear
  write(tab, sheet.replace(",", "\t"))
  expect outcome(tab) == clear

  write(tab, sheet.replace("\n6,0.8,0.5", "\n6,,0.6,0.4").replace(",", "\t"))
  expect outcome(tab) == one_left_out and tab.texts(css(".queries .place")) == ["Line 8"]
  expect tab.texts(css(".queries .remedy")) == ["There’s no depth. The line isn’t counted."]

  write(tab, sample.notes)
  expect tab.texts(css(".tag"))[..2] == ["Heading", "Heading"]
  expect tab.texts(css(".total")) == ["1.889 m³/s"]
}

test "extra readings settle an overloaded row, as rows or as plain lines" with test_tabs {
  tab = open_tab("/")
  sheet = plain_sheet(line_8: "7;6;0.8;;1.0;;")
  write(tab, sheet)
  expect outcome(tab) == "6.000 m³/s, Look again before you go" and marked(tab, "amber") == ["8"]
  expect tab.texts(css(".tag")) == ["Header", "Too much flow"]

  write(tab, "{sheet}\n5.5 0.8 0.5 extra\n17;6.5;0.8;;0.5;;extra")
  expect outcome(tab) == "5.800 m³/s, Waders off"
}

test "a plain line under a header is in the page's units, and has to say extra" with test_tabs {
  tab = open_tab("/")
  sheet = plain_sheet().replace("Depth", "Depth (cm)").replace("0.8", "80").replace(";", "\t")
  write(tab, "{sheet}\n5.5 0.8 0.75 checked extra")
  expect outcome(tab) == "5.700 m³/s, Waders off"

  write(tab, "{sheet}\n5.5 0.8 0.5 no extra\n5.5 O.8 0.5 extra")
  expect tab.texts(css(".queries .remedy")) == [
    "It has no tab, so it can’t be cut into the header’s columns. To add a reading without one, write its distance, depth and velocity in metres, and then “extra”. The line isn’t counted.",
    "Can’t read “O.8” as a depth. It has a letter O in it. The line isn’t counted.",
  ]
}
