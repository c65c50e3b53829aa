import test_tabs { css, open_tab }
import ./helpers { corrected_sample, even_crossing, open_with, outcome, plain_sheet, write }
import ./sample

with test_tabs

test "each of the sample's slips is explained" {
  tab = open_tab("/")
  expect tab.texts(css(".queries .place")) == ["Line 6", "Line 9, at 3.00 m", "Line 21, at 6.40 m"]
  expect tab.texts(css(".queries .remedy")) == [
    "Can’t read “0.3O” as a velocity. It has a letter O in it. The line isn’t counted.",
    "The depth is far from its neighbours’. Was it 0.52 m? If you can’t be sure, measure it again.",
    "The tape had already reached 7.00 m. If you took this one afterward, write “extra” after its numbers.",
  ]
}

test "measuring where the page says gets the waders off" {
  tab = open_with(corrected_sample())
  expect tab.count(css(".queries")) == 0
  expect tab.texts(css(".spots li")) == ["4.50 m", "5.00 m"]
  expect tab.texts(css(".more .remedy")) == [
    "14.0% of the discharge rests on this reading. Measure at 4.50 m.",
    "17.1% of the discharge rests on this reading. Measure at 4.50 m and 5.00 m.",
    "10.1% of the discharge rests on this reading. Measure at 5.00 m.",
  ]

  tab.type("Gauging notes", corrected_sample() + "\n4.5 0.75 0.88 extra\n5.0 0.74 0.87 extra")
  expect tab.count(css(".more")) == 0 and outcome(tab) == "2.020 m³/s, Waders off"
}

test "an item puts the caret after the doubtful number, and changes nothing" {
  tab = open_tab("/")
  tab.click(css(".place", text: "Line 6"))
  expect tab.is_focused("Gauging notes") and tab.value("Gauging notes") == sample.notes
  tab.press("backspace")
  tab.press("0")
  expect tab.value("Gauging notes") == sample.notes.replace("0.3O", "0.30")
}

test "a # drops a repeated reading or a remark, as the advice says" {
  tab = open_with(even_crossing().replace("\n3 ", "\n2 0.5 0.4\nweed here\n3 "))
  expect tab.texts(css(".queries .remedy")) == [
    "Line 3 has this distance too. To drop one of them, start it with #.",
    "“weed” isn’t a distance. If this is a remark, start it with #. The line isn’t counted.",
  ]

  tab.type("Gauging notes", even_crossing().replace("\n3 ", "\n#2 0.5 0.4\n# weed here\n3 "))
  expect tab.is_visible("Waders off")
}

test "a line with several doubts has an item for each, and is counted once" {
  tab = open_with(even_crossing().replace("11 0 0", "17 0.5 4.2"))
  expect tab.texts(css(".queries strong")) == ["Wide gap", "Slipped decimal?", "No water’s edge"]
  expect tab.has_text(css(".queries"), "a gap of 7.00\u{a0}m, where 1.00\u{a0}m is usual")
  expect tab.has_text(css(".queries"), "Was it 0.42\u{a0}m/s?")
  expect tab.texts(css("mark")) == ["17", "4.2"] and tab.is_visible("Wide gap +3")
  expect tab.texts(css(".verdict p")) == ["1 line to check, and 1 strip carrying too much flow."]
}

test "each amber doubt about a number names itself, colours its own number, and can be vouched for" {
  (line, written, title, doubted) = each(
    ("11 0 0", "11 0 0\n11.0 0 0", "Repeated distance", "11.0"),
    ("11 0 0", "11 0.5 0\n16 0 0", "Wide gap", "16"),
    ("11 0 0", "11 0.0 0.1", "No depth?", "0.0"),
    ("5 0.5 0.4", "5 0.5 4.0", "Slipped decimal?", "4.0"),
    ("5 0.5 0.4", "4.5 0.5 1\n5 0.5 3.1", "Too fast to wade", "3.1"),
    ("5 0.5 0.4", "4.5 1 0.4\n5 2.1 0.4", "Too deep to wade", "2.1"),
    ("5 0.5 0.4", "5 0.5 -0.4", "Stray minus?", "-0.4"),
    ("5 0.5 0.4", "5 0.5 0.00", "No current?", "0.00"),
  )
  tab = open_with(even_crossing().replace(line, written))
  expect tab.texts(css(".queries [data-level=amber] strong")) == [title]
  expect tab.texts(css("mark[data-level=amber]")).join(" ") == doubted
  tab.type("Gauging notes", even_crossing().replace(line, "{written} checked"))
  expect tab.count(css(".queries")) == 0
}

test "an overloaded eddy gets the same advice as a strip that runs downstream" {
  tab = open_with("0 0 0\n1 1 0.6\n2 1 -0.2\n3 0 0")
  expect tab.texts(css(".spots li")) == ["0.50 m", "1.50 m", "2.50 m"]
  expect tab.texts(css(".more .remedy")) == [
    "150.0% of the discharge rests on this reading. Measure at 0.50 m and 1.50 m.",
    "50.0% of the discharge rests on this reading. Measure at 1.50 m and 2.50 m.",
  ]
}

test "an overloaded strip with no room beside it is to be repeated" {
  tab = open_with("0 0 0\n0.019 1 1\n0.038 0 0")
  expect tab.count(css(".spots li")) == 0
  expect tab.texts(css(".more .remedy")) == [
    "100.0% of the discharge rests on this reading. There’s no room for another beside it, so repeat it.",
  ]
}

test "the caret finds its number in notes that start with a byte order mark" {
  tab = open_tab("/")
  tab.paste("Gauging notes", "\u{feff}1 1 0.5x\n2 0 0")
  tab.click(css(".place", text: "Line 1"))
  tab.press("backspace")
  expect tab.value("Gauging notes") == "\u{feff}1 1 0.5\n2 0 0"
}

test "an item puts the caret in the cell that's empty" {
  tab = open_tab("/")
  write(tab, plain_sheet(line_8: "7;6;;;0.5;;").replace(";", "\t"))
  tab.click(css(".queries .place"))
  for key in ["0", ".", "8"] { tab.press(key) }
  expect tab.value("Gauging notes") == plain_sheet().replace(";", "\t")
}
