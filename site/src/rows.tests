import test_tabs { css, open_tab }
import ./helpers { clear, marked, one_left_out, outcome, pick, plain_sheet, write }
import ./plain_lines

const plain_header = "No;Tape;Depth;V0.2;V0.6;V0.8;Remarks"

fn row(line: Str, names: Str = plain_header) -> Reading fails Problem {
  header = columns.header_of(names) else panic("it isn't a header")
  read(cells.cut(line, header.separator), header, 1)
}

fn measured(reading: Reading) -> (Int, Int, Int) {
  (reading.distance, reading.depth, reading.velocity)
}

test "the velocity is V0.6, the mean of V0.2 and V0.8, or a weighted mean of all three" {
  expect measured(row("7;6;0.8;;0.5")) == (6000, 800, 500) and row("7;6;0.8;;0.5").averaged == []
  expect row("7;6;0.8;;0.6 / 0.3").velocity == 450
    and row("7;6;0.8;;0.6/0.3").averaged == [600, 300]
  expect row("7;6;0.8;0.7;-;0.4").velocity == 550 and row("7;6;0.8;0.7;;0.4").averaged == [700, 400]
  expect row("7;6;0.8;0.8;0.7;0.4").velocity == 650
  expect row("7;6;0.8;0.8;0.7;0.4").averaged == [800, 700, 400]
}

test "a mean is rounded to three decimals, with halves away from zero" {
  (sign, one) = each(("", 1), ("-", -1))
  for (upper, mean) in [("0.501", 500), ("0.502", 501), ("0.503", 501), ("0.498", 500)] {
    expect row("7;6;0.8;{sign}{upper};{sign}0.5;{sign}0.5").velocity == one * mean
  }

  expect row("7;6;0.8;{sign}0.501;;{sign}0.5").velocity == one * 501
  expect row("7;6;0.8;{sign}9999.999;{sign}9999.999;{sign}9999.999").velocity == one * 9_999_999
}

test "a dry row needs no velocity, but half of a mix is unreadable at any depth" {
  expect measured(row(each("1;6;0", "1;6;0.0;-;;-;LEW"))) == (6000, 0, 0)
  expect row("1;6;0.001;;;") fails :empty_cell(:middle, some(_))
  depth = each("0", "0.8")
  middle = each("", "0.5")
  expect row("7;6;{depth};0.7;{middle};") fails :empty_cell(:lower, some(_))
  expect row("7;6;{depth};;{middle};0.7") fails :empty_cell(:upper, some(_))
  expect row("6;{depth};0.7", names: "Tape;Depth;V0.2") fails :empty_cell(:lower, none)
}

test "a pair is only for V0.6 by itself" {
  velocities = each("0.7;0.6/0.4;0.5", "0.7;0.6/0.4;", ";0.6/0.4;0.5", "0.6/0.4;;0.5", ";;0.6/0.4")
  expect row("7;6;0.8;{velocities}") fails :misplaced_pair(Word { text: "0.6/0.4", .. })
  expect row("7;6;0.6/0.4;;0.5") fails :not_a_number(:depth, _)
}

test "a spoiled number makes the row unreadable, in whichever column" {
  spoiled = each("O.5", "0.5 0.4", "0.5 rock", "0.5m", "--", "?", "0.5/", "10000", `"0.5"5`)
  for at in 1..6 {
    var written: List<Text> = ["7", "6", "0.8", "0.7", "0.6", "0.5"]
    written[at] = spoiled
    expect row(written.join(";")) fails :not_a_number(_, _)
  }

  expect row("7;6;-0.8;;0.5") fails :negative_depth(_)
  expect row("7;-;0.8;;0.5") fails :empty_cell(:distance, _)
  expect row("7;6") fails :empty_cell(:depth, none)
}

test "a row sees its own errors, without help from its caller" {
  expect row("7;6;0.8;#N/A;0.5") fails :spreadsheet_error(Word { text: "#N/A", .. })
  expect row("7;#REF!;0") fails :spreadsheet_error(Word { text: "#REF!", .. })
  expect measured(row("#REF!;6;0;#N/A;;;#N/A;#N/A")) == (6000, 0, 0)
}

test "centimetres become metres, and are rounded only once" {
  names = "Tape (cm);Depth (cm);V (cm/s)"
  expect measured(row("12000;80,05;-12.3496", names: names)) == (120_000, 801, -123)
  expect row("600;8;62/47.1", names: names).averaged == [620, 471]
  expect row("1000000;8;50", names: names) fails :not_a_number(:distance, _)
  expect row("6;0.8;70;0.5", names: "Tape;Depth;V0.2 (cm/s);V0.8").velocity == 600
}

test "only empty cells may stand beyond the header and the remark" {
  expect row("7;6;0.8;;0.5;;rock;;-;# 8") succeeds
  expect row("7;6;0.8;;0.5;;;;weed") fails :no_column(Word { text: "weed", .. })
  expect row("6;0.8;0.5;checked", names: "Tape;Depth;V").is_checked
  expect row("6;0.8;0.5;rock;8", names: "Tape;Depth;V") fails :no_column(_)
}

test "an unused cell may hold anything, and says nothing" {
  reading = row("{each("", "O.4", "1 2 3", "checked", "extra")};6;0.8;;0.5")
  expect measured(reading) == (6000, 800, 500) and not reading.is_checked and not reading.is_extra
}

const remark_words: List<Text> = [
  "rock", "checked", "Extra,", "not", "7", "0,8", "O.4", "0.6/0.4", "7,1,0", "10:42", "stage:0.42",
  "-", "&", "#", "2nd", "石",
]

test "a remark has the same rules as on a plain line" (picks: List<u8>) {
  remark = picks.map(choice => pick(remark_words, choice)).join(" ")
  line = "7;6;0.8;;0.5;;{remark}"
  if plain_lines.read("6 0.8 0.5 {remark}")[0].reading() is some(plain) {
    expect (row(line).is_checked, row(line).is_extra) == (plain.is_checked, plain.is_extra)
  } else {
    expect row(line) fails :surplus(_) | :another_reading(_)
  }
}

test "keywords count after the number in any used cell, and leave the number as it is" {
  (said, is_checked, is_extra) = each(
    (" checked", true, false),
    ("\u{a0}EXTRA", false, true),
    (", extra, Checked # by Ana", true, true),
    (" # checked", false, false),
  )
  for at in 1..6 {
    var written: List<Text> = ["7", "6", "0,8", `"0.7"`, "0.6", "0.5", "rock"]
    written[at] += said
    reading = row(written.join(";"))
    expect measured(reading) == (6000, 800, 600)
    expect (reading.is_checked, reading.is_extra) == (is_checked, is_extra)
  }

  both = row("7;6;0.8;;0.6 / 0.4 extra;;checked")
  expect both.averaged == [600, 400] and both.is_checked and both.is_extra
}

test "a keyword hides no other word or number in its cell, and needs a number before it" {
  cell = each(
    "checked",
    "- checked",
    "0.7checked",
    "0.7 checked 0.4",
    "0.7 0.4 extra",
    "0.7 not checked",
    "checked 0.7",
  )
  expect row("7;6;0.8;{cell};0.5;0.5") fails :not_a_number(:velocity, _)
}

// What the page shows for a row.
test "a row's velocities are averaged, and the tag gives their mean" with test_tabs {
  tab = open_tab("/")
  for (line, total, mean) in [
    ("7;6;0.8;0.7;;0.5;", "5.680", "0.60"),
    ("7;6;0.8;0.8;0.7;0.4;", "5.720", "0.65"),
    ("7;6;0.8;0.503;0.5;0.499;", "5.601", "0.501"),
  ] {
    write(tab, plain_sheet(line_8: line))
    expect outcome(tab) == "{total} m³/s, Waders off"
    expect tab.texts(css(".tag")) == ["Header", "Mean {mean}"]
  }
}

test "an unreadable row has its cell coloured, and its advice says why" with test_tabs {
  tab = open_tab("/")
  for (line, cell, advice) in [
    ("7;6;0.8;0.7;;;", "", "There’s no V0.8."),
    ("7;6;0.8;0.7;0.5;;", "", "There’s no V0.8."),
    ("7;6;0.8;-;0.5;0.4;", "-", "There’s no V0.2."),
    ("7;6;0.8;;;;", "", "There’s no velocity."),
    ("7;6;;0.7;0.6;0.5;", "", "There’s no depth."),
    ("7;6;0.8;0.7;O.6;0.5;", "O.6", "Can’t read “O.6” as a velocity. It has a letter O in it."),
    ("7;6;0.8;0.7;0.6/0.4;0.5;", "0.6/0.4", "A pair such as “0.6/0.4” goes in V0.6"),
    ("7;6;0.8;;0.5;;0.4", "0.4", "“0.4” is one number too many."),
    ("7;6;0.8;;0.5;;rock 7 0.8 0.9", "7 0.8 0.9", "“7 0.8 0.9” looks like another reading."),
    ("7;6;0.8;;0.5;;rock;8", "8", "“8” is beyond the last column."),
    (`7;6;0.8;;0.5;;"rock`, `"rock`, `The quote at “"rock” is never closed.`),
  ] {
    write(tab, plain_sheet(line_8: line))
    expect outcome(tab) == one_left_out and marked(tab, "red") == ["8"]
    expect tab.texts(css("mark")) == [cell] and tab.texts(css(".queries strong")) == ["Unreadable"]
    expect tab.has_text(css(".queries .remedy"), advice)
  }

  write(tab, plain_sheet(line_8: "6 0.8 0.5"))
  expect outcome(tab) == one_left_out and marked(tab, "red") == ["8"]
  expect tab.has_text(css(".queries .remedy"), "It has no semicolon")
}

test "a row may have spaces, dashes, decimal commas, a pair, a # and quotes, or stop short"
    with test_tabs {
  tab = open_tab("/")
  for line in [
    "7; 6; 0,8; -; 0,5; -;",
    "7;6;0.8;;0.5",
    "7;6;0.8;;0.6/0.4;;",
    "7 # again;6;0.8;;0.5;;",
    `"7";"6";"0,8";;"0,5";;"rock; weed"`,
  ] {
    write(tab, plain_sheet(line_8: line))
    expect (line, outcome(tab)) == (line, clear)
  }
}

test "centimetres become metres, and a slip is coloured in its cell" with test_tabs {
  tab = open_tab("/")
  sheet = plain_sheet()
    .replace("Depth", "Depth (cm)")
    .replace("V0.6", "v 0,6 [cm/s]")
    .replace("0.8;;0.5", "80;;50")
  write(tab, sheet)
  expect outcome(tab) == clear

  write(tab, sheet.replace("7;6;80", "7;6;8"))
  expect outcome(tab) == "5.240 m³/s, Counts doubtful lines as written, Keep your waders on"
  expect tab.texts(css("mark[data-level=red]")) == ["8"] and marked(tab, "red") == ["8"]
  expect tab.texts(css(".tag")) == ["Header", "Slipped decimal?"]
}
