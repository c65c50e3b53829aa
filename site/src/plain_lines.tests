import test_tabs { BrowserTab, css }
import ./helpers {
  clear, kinds, marked, one_left_out, open_with, outcome, plain_crossing, reading_of,
}

test "a reading may be laid out in any of the usual ways" {
  reading = reading_of(
    each(
      "1.5 0.42 -0.3",
      "  1.5\t.42\t-.3  ",
      "1.5,0.42,-0.3",
      "1.5, 0.42, -0.3,",
      "1,5 0,42 -0,3",
      "1,5;0,42;-0,3",
      "1,5, 0,42, -0,3",
      "| 1.5 | 0.42 | -0.3 |",
      "1.5\u{a0}0.42\u{a0}−0.3",
      "LEW: 1.5 0.42 -0.3",
      "1.5,0.42,-0.3,rock 2 m upstream",
      "1.5 0.42 -0.3# 40 s",
      "1.5 0.42 -0.3 10:42",
    )
  )
  expect (reading.distance, reading.depth, reading.velocity) == (1500, 420, -300)
}

test "two velocities with a slash between them are averaged" {
  reading = reading_of(each("3 0.9 0.62/0.47", "3 0,9 0,62/0,47", "3,0.9,0.62/0.47"))
  expect reading.velocity == 545 and reading.averaged == [620, 470]
  expect reading_of("3 0.9 0.62").averaged.is_empty()
}

test "a mean's fourth decimal is rounded as a written one is" {
  expect reading_of("3 0.9 0.621/0.47").velocity == 546
  expect reading_of("3 0.9 -0.621/-0.47").velocity == -546
}

test "a line that can't be read says why" {
  expect kinds(
    read("1.5\n1.5 0.4\nO.5 0.4 0.3\n1.5 ? 0.3\n1.5 0.4 0.3O\n1.5 -0.4 0.3\n1.5 0. 4 0.3")
  )
    == [
      "no depth", "no velocity", "distance O.5", "depth ?", "velocity 0.3O", "negative -0.4",
      "surplus 0.3",
    ]
}

test "a mistyped number isn't taken for a shorter one and a remark" {
  expect kinds(read("1,5 0,4 0,3O\n1.5 0.4 0 .3O\n1.5 0.4 0.6/"))
    == ["velocity 0,3O", "surplus .3O", "velocity 0.6/"]
}

test "a slash pairs nothing across a separator, or before the velocity" {
  expect kinds(
    read("6 0.8 0.6 ; / 0.4\n6 0.8 0.6 / | 0.4\n6 0.8 0.6, /0.4 rock\n6 0.8 / 0.4\n6 / 0.8 0.4")
  )
    == [
      "velocity 0.6 ; / 0.4",
      "velocity 0.6 / | 0.4",
      "velocity 0.6, /0.4",
      "velocity /",
      "depth /",
    ]
  expect kinds(read("6,0.8,1 / 2,3")) == ["surplus 3"]
}

test "a field's span is where it was written" {
  text = "LEW\u{a0}1.5,0.42  −0.3 rock"
  expect reading_of(text).spans.map(((field, span)) => "{field.name} {text[span.start..span.end]}")
    == ["distance 1.5", "depth 0.42", "velocity −0.3"]
}

// The tests below draw whole lines, to try everything that can come between a velocity and the
// next number. Speeds are under ten, since "0,10:10,00" is a velocity of 0 and a time of day.
type Speed = Milli where -10_000 < it < 10_000

table Layout   | start: Str      | point: Str {
  spaced       | "6 0.8 "        | "."
  labelled     | "LEW\t6\t0.8\t" | "."
  commas       | "6,0.8,"        | "."
  european     | "6 0,8 "        | ","
  european_csv | "6;0,8;"        | ","
}

fn Layout.write(self, speed: Speed) -> Text { numbers.show(speed).replace(".", @point) }

type Picks = List<u8> where it.size <= 3

fn picked(picks: Picks, from: Str) -> Text {
  chars = from.char_list()
  picks.map(pick => "{chars[Int(pick) % chars.size]}").join("")
}

const spaces = " \t\u{a0}\u{2009}"
const punctuation = `&-\:;,.|+*=~_!?@$%^'"()[]{}<>–—−±×÷·…→“”`

test "two velocities are averaged, whatever spaces their slash has" (
  layout: Layout,
  upper: Speed,
  lower: Speed,
  before: Picks,
  after: Picks,
) {
  slash = "{picked(before, spaces)}/{picked(after, spaces)}"
  pair = layout.write(upper) + slash + layout.write(lower)
  remark = each("", " checked", ", extra", " - 10:42", " rock / weed 2 m up", " / rock", "# 1 / 2")
  text = layout.start + pair + remark
  reading = reading_of(text)
  expect reading.averaged == [upper, lower] and (2 * reading.velocity - upper - lower).abs() <= 1
  expect text[reading.spans[2].1.start..reading.spans[2].1.end] == pair
  expect (reading.is_checked, reading.is_extra) == (remark == " checked", remark == ", extra")
}

test "no punctuation hides a number after the velocity" (
  layout: Layout,
  speed: Speed,
  next: Speed,
  more: Picks,
) {
  one = layout.write(speed)
  velocity = each(one, "{one}/{one}", "{one} / {one}")
  for mark in punctuation.chars {
    for (before, after) in [(" ", " "), (" ", ""), ("", " "), ("", "")] {
      between = "{before}{mark}{picked(more, spaces + "/" + punctuation)}{after}"
      text = layout.start + velocity + between + layout.write(next)
      expect read(text)[0].is_unreadable()
    }
  }
}

test "a slash after the velocity needs just one number after it" (
  layout: Layout,
  speed: Speed,
  before: Picks,
  after: Picks,
) {
  one = layout.write(speed)
  slash = "{picked(before, spaces)}/{picked(after, spaces)}"
  rest = each("", "O{one}", "rock", "checked", "10:42", "# {one}", "- {one}", "{one}{slash}{one}")
  expect read(layout.start + one + slash + rest)[0].is_unreadable()
}

// What the page shows for two velocities on a line.
fn flows_on(tab: BrowserTab, lines: [Int]) -> List<Text> {
  lines.flat_map(line => tab.texts(css("#line-{line} .strip-flow")))
}

test "two velocities are averaged, with spaces on either side of the slash" with test_tabs {
  pair = each("0.6 / 0.4", "0.6 /0.4", "0.6/ 0.4", "0,6 / 0,4")
  tab = open_with(plain_crossing(wet: "0.8 {pair}"))
  expect outcome(tab) == clear
  expect tab.texts(css(".tag")) == List.filled(14, Text("Mean 0.50"))
  expect tab.texts(css(".strip-flow"))[1..15] == List.filled(14, Text("0.400"))
}

test "a doubt about the mean is marked over both velocities, and can be vouched for"
    with test_tabs {
  tab = open_with(plain_crossing(at_6: "6 0.8 0.1 / -0.3"))
  expect flows_on(tab, [7]) == ["−0.080"]
  expect outcome(tab) == "5.120 m³/s, Counts doubtful lines as written, Look again before you go"
  expect tab.texts(css("mark[data-level=amber]")) == ["0.1 / -0.3"]
  expect tab.texts(css(".tag")) == ["Stray minus?"]

  tab.type("Gauging notes", plain_crossing(at_6: "6 0.8 0.1 / -0.3 checked"))
  expect flows_on(tab, [7]) == ["−0.080"] and outcome(tab) == "5.120 m³/s, Waders off"
}

test "an extra reading may have two velocities" with test_tabs {
  tab = open_with(plain_crossing() + "\n6.5 0.8 0.9 / 0.5 extra")
  expect flows_on(tab, [17, 7, 8]) == ["0.280", "0.300", "0.300"]
  expect outcome(tab) == "5.680 m³/s, Waders off"
}

test "a slash with no second velocity, or a number too many, makes the line unreadable"
    with test_tabs {
  (velocity, blamed) = each(
    ("0.6 /", "0.6 /"),
    ("0.6 / O.4", "0.6 / O.4"),
    ("0.6 / 0.5 / 0.4", "0.4"),
    ("0.6 / 0.4 0.3", "0.3"),
    ("0.6 & 0.4", "0.4"),
    ("0.6 - 0.4", "0.4"),
    ("0.6 \\ 0.4", "0.4"),
  )
  tab = open_with(plain_crossing(at_6: "6 0.8 {velocity}"))
  expect outcome(tab) == one_left_out
  expect marked(tab, "red") == ["7"]
  expect tab.texts(css(".tag")) == ["Too much flow", "Unreadable", "Too much flow"]
  expect tab.texts(css("mark")) == [blamed]
  expect flows_on(tab, [6, 7, 8]) == ["0.600", "0.600"]
  expect tab.has_text(css(".queries"), "Write two velocities as 0.62/0.48")
}

test "the advice fits what was written" with test_tabs {
  tab = open_with("1 1 0.6 / O.4\n2 1 0.6&0.4\n3 1 0.6 & 0.4\n4 1 0.6m\n5 1/2 0.5")
  how = "Write two velocities as 0.62/0.48, and start a remark with #."
  expect tab.texts(css(".queries .remedy")) == [
    "Can’t read “0.6 / O.4” as a velocity. It has a letter O in it. {how} The line isn’t counted.",
    "Can’t read “0.6&0.4” as a velocity. {how} The line isn’t counted.",
    "“0.4” is one number too many. {how} The line isn’t counted.",
    "Can’t read “0.6m” as a velocity. The line isn’t counted.",
    "Can’t read “1/2” as a depth. The line isn’t counted.",
  ]
}
