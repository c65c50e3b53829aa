// Where a line break is lost, the next reading ends up in a remark.
import test_tabs { css }
import ./helpers { clear, counted, marked, one_left_out, open_with, outcome, pick, plain_crossing }

test "a reading inside a remark makes its line unreadable" with test_tabs {
  (line, blamed) = each(
    ("6 0.8 0.5 rock 7 0.8 0.9", "7 0.8 0.9"),
    ("6 0.8 0.5 rock 7 0.8 0.6/0.4", "7 0.8 0.6/0.4"),
    ("6; 0,8; 0,5; big rock 7; 0,8; -0,1 eddy", "7; 0,8; -0,1"),
    ("6 0.8 0.5 7 0.8 0.9", "7 0.8 0.9"),
  )
  tab = open_with(plain_crossing(at_6: line))
  expect outcome(tab) == one_left_out
  expect marked(tab, "red") == ["7"]
  expect tab.texts(css("mark")) == [blamed]
  expect tab.texts(css(".queries .remedy")) == [
    "“{blamed}” looks like another reading. Break the line before it, or start the remark with #. The line isn’t counted.",
  ]
}

test "other numbers in a remark, and anything after a #, are left alone" with test_tabs {
  remark = each(
    "rock # 7 0.8 0.9",
    "rock 7 0.8 # 0.9",
    "rocks 2 m and 3 m up, 1 m across",
    "and 0.4",
    "m/s 0.4",
  )
  tab = open_with(plain_crossing(at_6: "6 0.8 0.5 {remark}"))
  expect outcome(tab) == clear
}

const gaps: List<Text> = [" ", "\t", "\u{a0}", ",", ", ", ";", " | "]
const figures: List<Text> = ["7", "0", "0.8", ".8", "0,8", "-0.1", "−0,1", "+12"]
const slashes: List<Text> = ["/", " / ", "/ ", " /"]

// Three numbers, written and separated in any mix of ways. Not all of those can be read.
fn drawn_line(choices: [u8; 8]) -> Text {
  gap = pick(gaps, choices[0])
  second = if choices[1] % 2 == 0 {
    pick(slashes, choices[2]) + pick(figures, choices[3])
  } else {
    ""
  }

  choices[4..7].map(choice => pick(figures, choice)).join(gap)
    + second
    + pick(["", "{gap}eddy", "{gap}checked", " at 2 m/s"], choices[7])
}

test "however two readings are written, they're unreadable once their line break is lost" (
  first: [u8; 8],
  second: [u8; 8],
) {
  (one, other) = (drawn_line(first), drawn_line(second))
  if counted(one) is none or counted(other) is none { return }
  for remark in ["", " rock", " big rock,", " 10:42", " rock / weed 2 m up"] {
    for lost in [" ", "\t", ";", "\u{2028}", "\u{2029}", "\u{85}", "\u{b}", "\u{c}"] {
      line = one + remark + lost + other
      expect (line, counted(line)) == (line, none)
      expect counted("{one}{remark} #{lost}{other}") == counted(one)
    }
  }
}

test "a remark with no more than two numbers in a row changes nothing" (
  first: [u8; 8],
  runs: List<(u8, u8, u8)>,
) {
  one = drawn_line(first)
  var line = "{one} rock"
  for (a, b, c) in runs {
    prose = pick(["m", "and", "m/s", "10:42", "-", "2nd", "8/1/2027", "12000"], c)
    line.add(" {pick(figures, a)}{pick([" ", ", ", ";"], c / 8)}{pick(figures, b)} {prose}")
  }

  expect (line, counted(line)) == (line, counted(one))
}
