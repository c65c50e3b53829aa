import test_tabs { css }
import ./helpers {
  clear, drawn_repeats, even_crossing, lamps, marked, open_with, outcome, plain_crossing, water,
}
import ./marks { Finding }
import ./plain_lines
import ./review

fn readings(text: Str) -> List<Reading> {
  plain_lines.read(text).filter_map(line => line.reading())
}

fn at(distances: [Int]) -> List<Reading> { readings(distances.map(it => "{it} 1 1").join("\n")) }

fn mark(line: Int, finding: Finding) -> Mark { Mark { line, finding } }

test "a tape may count up or down" {
  expect check_order(at([1, 2, 3, 4])) == [] and check_order(at([4, 3, 2, 1])) == []
  expect check_order([]) == []
}

test "a distance that runs backward is marked, whichever way the tape counts" {
  expect check_order(at([1, 3, 5, 2, 9])) == [mark(4, :runs_backward(5000))]
  expect check_order(at([9, 7, 5, 8, 1])) == [mark(4, :runs_backward(5000))]
}

test "of two lines that could be to blame, the one that goes back is marked" {
  expect check_order(at([1, 2, 4, 3, 5])) == [mark(4, :runs_backward(4000))]
}

test "one wild distance doesn't condemn the lines after it" {
  expect check_order(at([1, 2, 30, 4, 5])) == [mark(3, :jumps_ahead)]
  expect check_order(at([10, 2, 3, 4, 5])) == [mark(1, :jumps_ahead)]
}

test "an extra reading may be out of order" {
  expect check_order(readings("1 1 1\n3 1 1\n5 1 1\n2 1 1 extra")) == []
}

test "the unmarked lines are in order, and no longer choice is" (picks: [u8; 7]) {
  distances = picks.map(pick => Int(pick % 5))
  marked = check_order(at(distances)).map(it => it.line - 1)
  expect is_in_order(keep(distances, i => not marked.has(i)))
  for choice in 0..128 {
    kept = keep(distances, i => ((choice >> i) & 1) == 1)
    expect not is_in_order(kept) or kept.size <= 7 - marked.size
  }
}

fn keep(values: [Int], is_kept: fn(Int) -> Bool) -> List<Int> {
  var kept = List<Int>()
  for i, value in values {
    if is_kept(i) { kept.push(value) }
  }

  kept
}

fn is_in_order(values: [Int]) -> Bool {
  values == values.sorted() or values.reversed() == values.sorted()
}

test "a repeated distance points to its first line" {
  expect check_spacing(strips.cut(at([1, 2, 2, 3]))) == [mark(3, :repeated(2))]
  expect check_spacing(strips.cut(at([3, 2, 2, 1]))) == [mark(3, :repeated(2))]
  expect check_order(at([1, 2, 2, 3])) == []
}

test "a gap is marked when it's over four times the usual one, unless it's dry land" {
  expect check_spacing(strips.cut(at([1, 2, 3, 7]))) == []
  expect check_spacing(strips.cut(at([1, 2, 3, 8]))) == [mark(4, :wide_gap(5000, 1000))]
  expect check_spacing(strips.cut(at([1, 11, 12, 13]))) == [mark(1, :wide_gap(10_000, 1000))]
  expect check_spacing(strips.cut(readings("1 1 1\n2 0 0\n20 0 0\n21 1 1"))) == []
}

test "each end has to be dry or still" {
  expect check_edges(strips.cut(at([1, 2, 3]))) == [mark(1, :open_edge), mark(3, :open_edge)]
  expect check_edges(strips.cut(readings("1 0 0\n2 1 1\n3 0.4 0"))) == []
}

// A crossing isn't finished until it has the water's edge at both ends.
test "notes that stop in mid-river need an edge, even if their last line is checked"
    with test_tabs {
  unfinished = plain_crossing().replace("\n15 0 0", " checked")
  tab = open_with(unfinished)
  expect outcome(tab) == "5.400 m³/s, Counts doubtful lines as written, Look again before you go"
  expect marked(tab, "amber") == ["15"]
  expect tab.texts(css(".tag")) == ["No water’s edge"]

  tab.type("Gauging notes", "{unfinished}\n15 0 0")
  expect outcome(tab) == clear

  tab.type("Gauging notes", "{unfinished}\n14 0 0")
  expect tab.texts(css(".tag")) == ["Vouched for", "Repeated distance"]
  tab.type("Gauging notes", "{unfinished}\n14 0 0 checked")
  expect outcome(tab) == "5.400 m³/s, Waders off"
}

test "an eddy at the end needs an edge too, and the page doesn't offer checked for it"
    with test_tabs {
  tab = open_with(even_crossing().replace("11 0 0", "11 0.5 0\n12 0.2 -0.01"))
  expect tab.texts(css(".queries [data-level=amber] strong")) == ["No water’s edge"]
  expect tab.count(css("mark")) == 0 and tab.count(css(".queries .footnote")) == 0
}

test "a wall at the start is cleared by doing what the advice says" with test_tabs {
  unfinished = plain_crossing().replace("0 0 0\n1 0.8 0.5", "1 0.8 0.5 checked")
  tab = open_with(unfinished)
  expect tab.texts(css(".queries .place")) == ["Line 1, at 1.00 m"]
  expect tab.texts(css(".queries .remedy")) == [
    "The water is still moving here, and no flow beyond it is counted. Add a line for the edge. At a wall, that’s a dry line at the same distance, with “checked” on the second of the two.",
  ]

  tab.type("Gauging notes", "1 0 0\n{unfinished}")
  expect outcome(tab) == "5.400 m³/s, Waders off"
}

test "a reading at a pier's face has to be in its place before she can leave" with test_tabs {
  // The pier stands from 10 to 13, and each of the two channels carries 3.8.
  near = "0 0 0\n{water(1, 9)}"
  far = "10 0 0 checked\n13 0 0\n13 0.8 0.5 checked\n{water(14, 22)}23 0 0\n"
  tab = open_with("{near}{far}10 0.8 0.5 extra checked")
  expect tab.texts(css(".verdict strong")) == ["Keep your waders on"]
  expect tab.texts(css(".queries .place")) == ["Line 24, at 10.00 m"]
  expect tab.texts(css(".queries strong")) == ["Which side?"] and tab.texts(css("mark")) == ["10"]

  tab.type("Gauging notes", "{near}10 0.8 0.5\n{far}")
  expect outcome(tab) == "7.600 m³/s, Waders off"
}

test "the two faces of a pier can be vouched for" with test_tabs {
  pier = "6 0 0 checked\n7 0 0 checked\n7 0.8 0.5 checked"
  tab = open_with(plain_crossing().replace("\n7 0.8 0.5", "\n{pier}"))
  expect outcome(tab) == "5.200 m³/s, Waders off"
}

test "the middle one of three readings at a distance is red until it's dropped" with test_tabs {
  notes = plain_crossing(at_6: "6 0.8 0.5\n6 0.8 0.8 checked\n6 0.8 0.5 checked")
  tab = open_with(notes)
  expect outcome(tab) == "5.600 m³/s, Counts doubtful lines as written, Keep your waders on"
  expect lamps(tab) == ["8 red"]
  expect tab.texts(css(".queries .remedy")) == [
    "It stands between two other readings at this distance, so its strip has no width and it adds nothing. Drop one of these lines by starting it with #.",
  ]

  tab.type("Gauging notes", notes.replace("6 0.8 0.8", "#6 0.8 0.8"))
  expect outcome(tab) == clear
}

test "a reading adds nothing just when it has flow between two others at its distance" (
  seed: u32,
  counts_down: Bool,
) {
  found = review.of(drawn_repeats(seed, counts_down), :metres)
  along = found.discharge.portions.map(it => it.strip.reading)
  for i, here in along {
    is_between = along[..i].any(it => it.distance == here.distance)
      and along[i + 1..].any(it => it.distance == here.distance)
    expect found.marks.any(it => it.line == here.line and it.finding == :no_width)
      == (is_between and here.depth * here.velocity != 0)
  }
}
