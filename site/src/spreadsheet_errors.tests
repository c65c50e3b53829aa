// A spreadsheet's errors start with "#", as a remark does.
import test_tabs { css, open_tab }
import ./helpers { clear, marked, one_left_out, outcome, plain_crossing, plain_sheet, write }

fn short_sheet(at_6: Str) -> Text {
  "Tape;Depth;V\n" + plain_crossing(at_6: "@").replace(" ", ";").replace("@", at_6)
}

test "an error in place of a measurement makes its line unreadable" with test_tabs {
  tab = open_tab("/")
  for (text, line, error) in [
    (plain_crossing(at_6: "#REF! 0.8 0.7"), "7", "#REF!"),
    (short_sheet(at_6: "#REF!;0.8;0.7"), "8", "#REF!"),
    (short_sheet(at_6: "#N/A;0.8;0.7"), "8", "#N/A"),
    (short_sheet(at_6: ";#NUM!;"), "8", "#NUM!"),
    (plain_sheet(line_8: "7;6;0.8;#VALUE!;0.5;#VALUE!"), "8", "#VALUE!"),
    (plain_sheet(line_8: "#REF! 0.8 0.7 extra"), "8", "#REF!"),
  ] {
    write(tab, text)
    expect outcome(tab) == one_left_out and marked(tab, "red") == [line]
    expect tab.texts(css("mark")) == [error]
    expect tab.texts(css(".queries .remedy")) == [
      "“{error}” is a spreadsheet’s error. Put the number in its place. The line isn’t counted.",
    ]
  }
}

test "a row with an error can still be dropped, and any other # drops its line" with test_tabs {
  tab = open_tab("/")
  for line in ["# #REF!;0.8;0.7", "##REF!;0.8;0.7", "#REF;0.8;0.7", "#n/a;0.8;0.7", "# N/A"] {
    for text in [short_sheet(at_6: line), plain_crossing(at_6: line)] {
      write(tab, text)
      expect (line, tab.texts(css(".discharge p"))) == (line, ["5.600 m³/s"])
    }
  }
}

test "an error is no matter where no number is needed" with test_tabs {
  tab = open_tab("/")
  write(
    tab,
    short_sheet(at_6: "6;0.8;0.5;#N/A").replace("\n0;0;0", "\n0;0;#DIV/0!") + "\n;;#DIV/0!",
  )
  expect outcome(tab) == clear

  water = List.filled_by(14, i => "{i + 2};{i + 1};0.8;0.5\n").join("")
  write(tab, "No;Tape;Depth;V\n1;0;0;0\n{water}16;15;0;0".replace("7;6;0.8;0.5", "#REF!;6;0.8;0.7"))
  expect outcome(tab) == "5.760 m³/s, Waders off"

  write(tab, plain_sheet().replace("No", "#REF!"))
  expect outcome(tab) == clear
}
