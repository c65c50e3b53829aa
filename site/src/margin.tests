import ./sample

fn annotated(text: Str) -> List<AnnotatedLine> { annotate(review.of(text, :metres)) }

test "bars share one scale, and an eddy's points the other way" {
  bars = annotated("0 0 0\n1 1 0.6\n# rock\n2 1 0.3\n3 1 -0.2\n4 0 0").map(it => it.bar)
  expect bars[1] == Bar { left: 25.0, width: 75.0 } and bars[3] == Bar { left: 25.0, width: 37.5 }
  expect bars[4] == Bar { left: 0.0, width: 25.0 }
  expect bars[0] is none and bars[2] is none
}

test "bars start from zero, even when no strip is still" {
  expect annotated("0 1 0.2\n2 1 0.8").filter_map(it => it.bar)
    == [Bar { left: 0.0, width: 25.0 }, Bar { left: 0.0, width: 100.0 }]
  expect annotated("0 1 -0.2\n2 1 -0.8").filter_map(it => it.bar)
    == [Bar { left: 75.0, width: 25.0 }, Bar { left: 0.0, width: 100.0 }]
}

test "however the sample is mistyped, a line's pieces spell it" (typos: List<(u16, Text)>) {
  var text = Text(sample.notes)
  for (place, typed) in typos {
    start = Text(text.first_bytes(Int(place) % text.size))
    text = start + typed + text[start.size..]
  }

  spelled = annotated(text).map(it => it.pieces().map(piece => piece.text).join(""))
  expect spelled == text.lines().map(line => Text(line))
}

test "whatever the notes hold, the text before a line's caret is how they start" (typed: Text) {
  text = each("", "\u{feff}") + typed + "1 1 0.5x\n" + typed
  for it in annotated(text) {
    before = it.text_before_caret(text)
    expect text.starts_with(before) and before.bytes.count(byte => byte == '\n') == it.number - 1
  }
}

fn spacing_of(text: Str) -> Int? {
  column_spacing(review.of(text.replace("→", "\t"), :metres).lines)
}

test "a tabbed sheet's columns are one wider than its longest name or cell" {
  expect spacing_of("Tape→Depth→V\n6→0.8→0.5") == 6
  expect spacing_of("Distance (m)→Depth→V\n6→0.8→0.5") == 13
  expect spacing_of("Tape→Depth→V→Notes\n6→0.8→0.62 / 0.48→weed") == 12
  expect spacing_of("Tape→Depth→V\n6→  spoiled→0.5") == 10
  expect spacing_of("Distance (ft)→Depth→V") == 14
}

test "a name is measured as it's drawn, and not in bytes" {
  expect spacing_of("Température→Tape→Depth→V") == 12 and spacing_of("測線番号→Tape→Depth→V") == 9
}

test "a heading, a comment and a row's last cell don't widen the columns" {
  long = "by the old alder, ten paces down"
  expect spacing_of("{long}→ford\nTape→Depth→V→Notes\n# {long}→x\n6→0.8→0.5→{long}→→\n{long}") == 6
}

test "the last name only widens the columns if a row goes on past it" {
  expect spacing_of("Tape→Depth→Velocity (m/s)\n6→0.8→0.5→") == 6
  expect spacing_of("Tape→Depth→Velocity (m/s)\n6→0.8→0.5→weed") == 15
}

test "other notes keep the usual tab stops" {
  expect spacing_of(each("", "6→0.8→0.62 / 0.48→weed", "Distance (m);Depth;V\n6;→0.8;0.5")) is none
}
