import random
import test_tabs { css, open_tab }
import ./cells { Separator }
import ./helpers {
  clear, marked, numbered, one_left_out, open_with, outcome, plain_crossing, plain_rows,
  plain_sheet, write,
}
import ./lines { Line }
import ./review
import ./wording

test "an error in place of a measurement makes its line unreadable" with test_tabs {
  tab = open_tab("/")
  for (text, line, error) in [
    (plain_crossing(at_6: "#REF! 0.8 0.7"), "7", "#REF!"),
    ("Tape;Depth;V\n" + plain_rows(at_6: "#REF!;0.8;0.7"), "8", "#REF!"),
    ("Tape;Depth;V\n" + plain_rows(at_6: "#N/A;0.8;0.7"), "8", "#N/A"),
    ("Tape;Depth;V\n" + plain_rows(at_6: ";#NUM!;"), "8", "#NUM!"),
    (plain_sheet(line_8: "7;6;0.8;#VALUE!;0.5;#VALUE!"), "8", "#VALUE!"),
    (plain_sheet(line_8: "#REF! 0.8 0.7 extra"), "8", "#REF!"),
  ] {
    write(tab, text)
    expect outcome(tab) == one_left_out and marked(tab, "red") == [line]
    expect tab.texts(css("mark")) == [error]
    expect tab.texts(css(".queries .remedy")) == [
      "“{error}” is a spreadsheet’s error. Put the number in its place. The line isn’t counted.",
    ]
  }
}

test "a row with an error can still be dropped, and any other # drops its line" with test_tabs {
  tab = open_tab("/")
  for line in ["# #REF!;0.8;0.7", "##REF!;0.8;0.7", "#REF;0.8;0.7", "#n/a;0.8;0.7", "# N/A"] {
    for text in ["Tape;Depth;V\n" + plain_rows(at_6: line), plain_crossing(at_6: line)] {
      write(tab, text)
      expect (line, outcome(tab)) == (line, "5.600 m³/s, Look again before you go")
    }
  }
}

test "an error is no matter where no number is needed" with test_tabs {
  tab = open_tab("/")
  write(
    tab,
    "Tape;Depth;V\n"
      + plain_rows(at_6: "6;0.8;0.5;#N/A").replace("\n0;0;0", "\n0;0;#DIV/0!")
      + "\n;;#DIV/0!",
  )
  expect outcome(tab) == clear

  write(tab, "No;Tape;Depth;V\n" + numbered(plain_rows()).replace("7;6;0.8;0.5", "#REF!;6;0.8;0.7"))
  expect outcome(tab) == "5.760 m³/s, Waders off"

  write(tab, plain_sheet().replace("No", "#REF!"))
  expect outcome(tab) == clear
}

test "an error after a number only hides the rest of its line or cell" with test_tabs {
  tab = open_with(plain_crossing(at_6: "6 #REF! 0.5"))
  expect outcome(tab) == one_left_out and marked(tab, "red") == ["7"]
  expect tab.texts(css(".queries .remedy")) == ["There’s no depth. The line isn’t counted."]

  for text in [
    plain_crossing(at_6: "6 0.8 0.5 #REF!"),
    "Tape;Depth;V\n" + plain_rows(at_6: "6;0.8;0.5 #N/A"),
    "Tape;Depth;V\n" + plain_rows().replace("0;0;0", "0;0 checked;#DIV/0!"),
  ] {
    write(tab, text)
    expect (text, outcome(tab)) == (text, clear)
  }
}

test "an error is blamed before an unclosed quote, and that before a spoiled number"
    with test_tabs {
  tab = open_tab("/")
  for (row, advice) in [
    (`O;0.8;#N/A;"rock`, "“#N/A” is a spreadsheet’s error."),
    (`O;0.8;0.5;"rock`, `The quote at “"rock” is never closed.`),
    ("6;O.8;#N/A", "“#N/A” is a spreadsheet’s error."),
    // A row that's dry, or otherwise blank, needs no velocity.
    (`O;0;#N/A;"rock`, `The quote at “"rock” is never closed.`),
    (`;;#N/A;"rock`, `The quote at “"rock” is never closed.`),
  ] {
    write(tab, "Tape;Depth;V\n" + plain_rows(at_6: row))
    expect outcome(tab) == one_left_out
      and tab.texts(css(".queries .remedy"))[0].starts_with(advice)
  }
}

// This list is the tests' own, so that a slip in the code's can't change it too.
const errors: List<Text> = ["#REF!", "#VALUE!", "#DIV/0!", "#N/A", "#NUM!", "#NAME?", "#NULL!"]

fn drawn_error(edit rng: random.Rng) -> Text {
  error = errors[rng.below(errors.size)]
  [error, " {error} ", "\"{error}\"", "{error} # why"][rng.below(4)]
}

fn last_line(text: Str) -> Line { review.of(text, :metres).lines.last() else panic("no lines") }

fn blames_an_error(line: Line) -> Bool {
  line.content is :unreadable(problem)
    and wording.advice(:unreadable(problem), :metres).contains("is a spreadsheet’s error")
}

fn taken_as(line: Line) -> Text {
  it = line.reading() else return if line.is_unreadable() { "unreadable" } else { "passed over" }
  "{it.distance} {it.depth} {it.velocity}"
}

type Cell = error | empty | zero | number

test "an error in a row is blamed if a number is needed there, and is otherwise an empty cell" (
  seed: u32,
  drawn: [Cell; 7],
  separator: Separator,
) {
  var rng = random.new(seed), order = [0, 1, 2, 3, 4, 5, 6]
  rng.shuffle(edit order)
  var names = List<Text>(), written = List<Text>(), emptied = List<Text>()
  for column in order {
    names.push(["Tape", "Depth", "V0.2", "V0.6", "V0.8", "Notes", "No"][column])
    text = match drawn[column] {
      :error | :empty => ""
      :zero => if column == 5 { "LEW" } else { "0.0" }
      :number => if column == 5 { "weed" } else { "0.8" }
    }

    emptied.push(text)
    written.push(if drawn[column] == :error { drawn_error(edit rng) } else { Text(text) })
  }

  between = "{Char(separator.byte)}"
  (header, row) = (names.join(between), written.join(between))
  needs_velocity = drawn[1] != :zero and drawn.any(cell => cell is :zero | :number)
  if drawn[..2].has(:error) or (needs_velocity and drawn[2..5].has(:error)) {
    expect blames_an_error(last_line("{header}\n{row}"))
  } else {
    expect taken_as(last_line("{header}\n{row}"))
      == taken_as(last_line("{header}\n{emptied.join(between)}"))
  }

  expect last_line("{header}\n# {row}").content is :comment
}

test "a plain line that starts with an error is blamed for it, wherever it is" (seed: u32) {
  var rng = random.new(seed)
  above = each("", "Mill Brook\n", "0 0 0\n", "Tape;Depth;V\n", "No;Tape;Depth;V\n1;0;0\n")
  (start, gap) = each(("", " "), ("  ", "\t"), ("", ","), (",", ","), ("| ", " | "))
  line =
    start + drawn_error(edit rng) + ["", "{gap}0.8{gap}0.7", "{gap}1{gap}1{gap}extra"][rng.below(3)]
  expect blames_an_error(last_line(above + line))
  expect last_line("{above}# {line}").content is :comment
}
