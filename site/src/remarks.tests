import test_tabs { css, open_tab }
import ./helpers {
  clear, counted, kinds, marked, one_left_out, open_with, outcome, pick, plain_crossing, reading_of,
  write,
}
import ./notes
import ./plain_lines

test "keywords count only straight after the numbers" {
  both = reading_of("1 2 3 Extra, checked by Ana")
  expect both.is_checked and both.is_extra
  neither = reading_of(each("1 2 3", "1 2 3 not checked", "1 2 3 needs extra", "1 2 3 # checked"))
  expect not neither.is_checked and not neither.is_extra
}

test "a colon doesn't make a number a time of day" {
  after = each(":0.4", "0.4:", "0.4: rock", "0.4:0.3", "0.4@10:42", "1:2", "1:250", "25:00", "9:60")
  expect plain_lines.read("6 0.8 0.6 {after}")[0].is_unreadable()
  expect kinds(plain_lines.read("6 0,8 0,6-10:42")) == ["velocity 0,6-10:42"]
}

test "a fourth number may be mistyped, or in other numerals" {
  word = each("O.4", "0.4O", "0.4m/s", "12000", "½", "\u{ff14}")
  expect kinds(plain_lines.read("6 0.8 0.6 {each("", "& ")}{word}")) == ["surplus {word}"]
}

test "one letter before a time is a fourth number with a comma between, but not with a point" {
  expect kinds(plain_lines.read("0,0,0,L,10:42\n0 0 0 :O,4\n0 0 0 L.10:42\n0 0 0 :O.4"))
    == ["surplus L,10:42", "surplus :O,4", "reading", "reading"]
}

test "a time or a remark may follow the velocity, even after punctuation" {
  after = each(
    "",
    "0:00",
    "24:00",
    "(9:59am)",
    "10:42:15",
    "10:42-10:45",
    "10:42 40 s",
    "2027-01-08T10:42",
    "stage:0.42",
    "(rock) 2 m up",
    "rock / 2 m up",
    "石 2 m",
  )
  reading = reading_of("6 0.8 0.5 {each("", "-", "- ", "— ", "* * ")}{after}")
  expect reading.velocity == 500 and reading.averaged.is_empty()
}

test "a time or a remark after the velocity isn't counted" with test_tabs {
  after = each("rock 2 m upstream", "- rock 2 m upstream", "10:42", "- 10:42", "# 0.6 / 0.2")
  tab = open_with(plain_crossing(at_6: "6 0.8 0.5 {after}"))
  expect tab.texts(css("#line-7 .strip-flow")) == ["0.400"]
  expect outcome(tab) == clear
}

test "a second velocity with a letter before its decimal comma makes the line unreadable"
    with test_tabs {
  tab = open_tab("/")
  sheet = "Tape;Depth;V\n" + plain_crossing(at_6: "6 0.8 0,6 l,4").replace(" ", ";")
  for (text, blamed) in [
    (plain_crossing(at_6: "6 0.8 0,6 O,4").replace(".", ","), "O,4"),
    (plain_crossing(at_6: "6 0.8 0,6 -O,4").replace(".", ","), "-O,4"),
    (plain_crossing(at_6: "6 0.8 0,6 / 0,4 / O,4").replace(".", ","), "O,4"),
    (sheet.replace(".", ","), "l,4"),
  ] {
    write(tab, text)
    expect outcome(tab) == one_left_out and tab.texts(css("mark")) == [blamed]
  }
}

test "a longer word before a comma is still a remark" with test_tabs {
  tab = open_with(
    each(
      plain_crossing(at_6: "6 0.8 0,5 rock,2 m up").replace(".", ","),
      plain_crossing(at_6: "6 0.8 0,5 # O,4").replace(".", ","),
      plain_crossing().replace("0 0 0", "0,0,0,LEW,10:42"),
    )
  )
  expect outcome(tab) == clear
}

fn is_counted(text: Str) -> Bool {
  notes.read(text, :metres).last()?.content is some(:reading(_))
}

test "a number after the velocity is refused with either mark, whichever letter it starts with" (
  decimals: u8,
  is_latin: Bool,
  choice: u8,
) {
  letters = (if is_latin { "OolISBZx" } else { "ОоЗΟø石é" }).char_list()
  letter = letters[Int(choice) % letters.size]
  start = each(
    "6 0.8 0.6 ",
    "LEW\t6\t0.8\t0.6/0.4\t",
    "6; 0.8; 0.6 / 0.4; ",
    "6, 0.8, 0.6, ",
    "Tape;Depth;V\n6;0.8;0.6;",
    "Tape\tDepth\tV\tNotes\n6\t0.8\t0.6\t",
  )
  for before in ["", "-", "(", "& ", "* −"] {
    for mark in [".", ","] {
      for after in ["", ")", "/0.3", " checked", " # rock"] {
        mistyped = "{start}{before}{letter}.{decimals}{after}".replace(".", mark)
        expect (mistyped, is_counted(mistyped)) == (mistyped, false)
      }

      // It's a remark if there's a space after the mark, or no digit, or a word before it.
      for prose in ["{letter}. {decimals}", "{letter}.x", "{letter}{letter}.10:42"] {
        remark = "{start}{before}{prose}".replace(".", mark)
        expect (remark, is_counted(remark)) == (remark, true)
      }
    }
  }
}

// Where a line break is lost, the next reading ends up in a remark.
test "three numbers in a remark are a reading only if they're written as one may be" {
  for inside in ["7 -0.8 0.9", "7,1,0", "7 0,8 0,6/ 0,4", "8 1 2027"] {
    expect kinds(plain_lines.read("6 1 0,6 / 0,4 rock {inside} eddy")) == ["another {inside}"]
  }

  for remark in ["7;;0.8;0.9", "7 0.8/0.9 1", "7 / 0.8 0.9", "7 0.8 0.9m", "12000 0.8 0.9"] {
    expect kinds(plain_lines.read("6 0.8 0.5 rock {remark}")) == ["reading"]
  }
}

test "a reading inside a remark makes its line unreadable" with test_tabs {
  (line, blamed) = each(
    ("6 0.8 0.5 rock 7 0.8 0.9", "7 0.8 0.9"),
    ("6 0.8 0.5 rock 7 0.8 0.6/0.4", "7 0.8 0.6/0.4"),
    ("6; 0,8; 0,5; big rock 7; 0,8; -0,1 eddy", "7; 0,8; -0,1"),
    ("6 0.8 0.5 7 0.8 0.9", "7 0.8 0.9"),
  )
  tab = open_with(plain_crossing(at_6: line))
  expect outcome(tab) == one_left_out
  expect marked(tab, "red") == ["7"]
  expect tab.texts(css("mark")) == [blamed]
  expect tab.texts(css(".queries .remedy")) == [
    "“{blamed}” looks like another reading. Break the line before it, or start the remark with #. The line isn’t counted.",
  ]
}

test "other numbers in a remark, and anything after a #, are left alone" with test_tabs {
  remark = each(
    "rock # 7 0.8 0.9",
    "rock 7 0.8 # 0.9",
    "rocks 2 m and 3 m up, 1 m across",
    "and 0.4",
    "m/s 0.4",
  )
  tab = open_with(plain_crossing(at_6: "6 0.8 0.5 {remark}"))
  expect outcome(tab) == clear
}

const gaps: List<Text> = [" ", "\t", "\u{a0}", ",", ", ", ";", " | "]
const numerals: List<Text> = ["7", "0", "0.8", ".8", "0,8", "-0.1", "−0,1", "+12"]
const slashes: List<Text> = ["/", " / ", "/ ", " /"]

// Three numbers, written and separated in any mix of ways. Not all of those can be read.
fn drawn_line(choices: [u8; 8]) -> Text {
  gap = pick(gaps, choices[0])
  second = if choices[1] % 2 == 0 {
    pick(slashes, choices[2]) + pick(numerals, choices[3])
  } else {
    ""
  }

  choices[4..7].map(choice => pick(numerals, choice)).join(gap)
    + second
    + pick(["", "{gap}eddy", "{gap}checked", " at 2 m/s"], choices[7])
}

test "however two readings are written, they're unreadable once their line break is lost" (
  first: [u8; 8],
  second: [u8; 8],
) {
  (one, other) = (drawn_line(first), drawn_line(second))
  if counted(one) is none or counted(other) is none { return }
  for remark in ["", " rock", " big rock,", " 10:42", " rock / weed 2 m up"] {
    for lost in [" ", "\t", ";", "\u{2028}", "\u{2029}", "\u{85}", "\u{b}", "\u{c}"] {
      line = one + remark + lost + other
      expect (line, counted(line)) == (line, none)
      expect counted("{one}{remark} #{lost}{other}") == counted(one)
    }
  }
}

test "a remark with no more than two numbers in a row changes nothing" (
  first: [u8; 8],
  runs: List<(u8, u8, u8)>,
) {
  one = drawn_line(first)
  var line = "{one} rock"
  for (a, b, c) in runs {
    prose = pick(["m", "and", "m/s", "10:42", "-", "2nd", "8/1/2027", "12000"], c)
    line.add(" {pick(numerals, a)}{pick([" ", ", ", ";"], c / 8)}{pick(numerals, b)} {prose}")
  }

  expect (line, counted(line)) == (line, counted(one))
}
