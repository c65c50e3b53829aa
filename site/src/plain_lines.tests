import ./helpers { kinds, reading_of }

test "a reading may be laid out in any of the usual ways" {
  reading = reading_of(
    each(
      "1.5 0.42 -0.3",
      "  1.5\t.42\t-.3  ",
      "1.5,0.42,-0.3",
      "1.5, 0.42, -0.3,",
      "1,5 0,42 -0,3",
      "1,5;0,42;-0,3",
      "1,5, 0,42, -0,3",
      "| 1.5 | 0.42 | -0.3 |",
      "1.5\u{a0}0.42\u{a0}−0.3",
      "LEW: 1.5 0.42 -0.3",
      "1.5,0.42,-0.3,rock 2 m upstream",
      "1.5 0.42 -0.3# 40 s",
      "1.5 0.42 -0.3 10:42",
    )
  )
  expect (reading.distance, reading.depth, reading.velocity) == (1500, 420, -300)
}

test "a comma separates whole numbers in a line that starts that way, or has a decimal point" {
  reading = reading_of(each("6,1,0", "6,1,0,rock", "LEW,6,1,0", "LEW 6,1,0", "6.0 1 0,rock"))
  expect (reading.distance, reading.depth, reading.velocity) == (6000, 1000, 0)
}

test "two velocities with a slash between them are averaged" {
  reading = reading_of(each("3 0.9 0.62/0.47", "3 0,9 0,62/0,47", "3,0.9,0.62/0.47"))
  expect reading.velocity == 545 and reading.averaged == [620, 470]
  expect reading_of("3 0.9 0.62").averaged.is_empty()
}

test "a mean's fourth decimal is rounded as a written one is" {
  expect reading_of("3 0.9 0.621/0.47").velocity == 546
  expect reading_of("3 0.9 -0.621/-0.47").velocity == -546
}

test "a line that can't be read says why" {
  expect kinds(
    read("1.5\n1.5 0.4\nO.5 0.4 0.3\n1.5 ? 0.3\n1.5 0.4 0.3O\n1.5 -0.4 0.3\n1.5 0. 4 0.3")
  )
    == [
      "no depth", "no velocity", "distance O.5", "depth ?", "velocity 0.3O", "negative -0.4",
      "surplus 0.3",
    ]
}

test "a mistyped number isn't taken for a shorter one and a remark" {
  expect kinds(read("1,5 0,4 0,3O\n1.5 0.4 0 .3O\n1.5 0.4 0.6/"))
    == ["velocity 0,3O", "surplus .3O", "velocity 0.6/"]
}

test "a slash pairs nothing across a separator, or before the velocity" {
  expect kinds(
    read("6 0.8 0.6 ; / 0.4\n6 0.8 0.6 / | 0.4\n6 0.8 0.6, /0.4 rock\n6 0.8 / 0.4\n6 / 0.8 0.4")
  )
    == [
      "velocity 0.6 ; / 0.4",
      "velocity 0.6 / | 0.4",
      "velocity 0.6, /0.4",
      "velocity /",
      "depth /",
    ]
  expect kinds(read("6,0.8,1 / 2,3")) == ["surplus 3"]
}

test "a field's span is where it was written" {
  text = "LEW\u{a0}1.5,0.42  −0.3 rock"
  expect reading_of(text).spans.map(((field, span)) => "{field.name} {text[span.start..span.end]}")
    == ["distance 1.5", "depth 0.42", "velocity −0.3"]
}

test "every word is where it says that it is" (line: Text) {
  for word in words.of(line) + (words.joined_at_slash(line) else []) {
    expect line.slice(word.start, word.span().end) == word.text
  }
}

// The tests below draw whole lines, to try everything that can come between a velocity and the
// next number. Speeds are under ten, since "0,10:10,00" is a velocity of 0 and a time of day.
type Speed = Milli where -10_000 < it < 10_000

table Layout   | start: Str      | point: Str {
  spaced       | "6 0.8 "        | "."
  labelled     | "LEW\t6\t0.8\t" | "."
  commas       | "6,0.8,"        | "."
  european     | "6 0,8 "        | ","
  european_csv | "6;0,8;"        | ","
}

fn Layout.write(self, speed: Speed) -> Text { numbers.show(speed).replace(".", @point) }

type Picks = List<u8> where it.size <= 3

fn picked(picks: Picks, from: Str) -> Text {
  chars = from.char_list()
  picks.map(pick => "{chars[Int(pick) % chars.size]}").join("")
}

const spaces = " \t\u{a0}\u{2009}"
const punctuation = `&-\:;,.|+*=~_!?@$%^'"()[]{}<>–—−±×÷·…→“”`

test "two velocities are averaged, whatever spaces their slash has" (
  layout: Layout,
  upper: Speed,
  lower: Speed,
  before: Picks,
  after: Picks,
) {
  slash = "{picked(before, spaces)}/{picked(after, spaces)}"
  pair = layout.write(upper) + slash + layout.write(lower)
  remark = each("", " checked", ", extra", " - 10:42", " rock / weed 2 m up", " / rock", "# 1 / 2")
  text = layout.start + pair + remark
  reading = reading_of(text)
  expect reading.averaged == [upper, lower] and (2 * reading.velocity - upper - lower).abs() <= 1
  expect text[reading.spans[2].1.start..reading.spans[2].1.end] == pair
  expect (reading.is_checked, reading.is_extra) == (remark == " checked", remark == ", extra")
}

test "no punctuation hides a number after the velocity" (
  layout: Layout,
  speed: Speed,
  next: Speed,
  more: Picks,
) {
  one = layout.write(speed)
  velocity = each(one, "{one}/{one}", "{one} / {one}")
  for mark in punctuation.chars {
    for (before, after) in [(" ", " "), (" ", ""), ("", " "), ("", "")] {
      between = "{before}{mark}{picked(more, spaces + "/" + punctuation)}{after}"
      text = layout.start + velocity + between + layout.write(next)
      expect read(text)[0].is_unreadable()
    }
  }
}

test "a slash after the velocity needs just one number after it" (
  layout: Layout,
  speed: Speed,
  before: Picks,
  after: Picks,
) {
  one = layout.write(speed)
  slash = "{picked(before, spaces)}/{picked(after, spaces)}"
  rest = each("", "O{one}", "rock", "checked", "10:42", "# {one}", "- {one}", "{one}{slash}{one}")
  expect read(layout.start + one + slash + rest)[0].is_unreadable()
}
