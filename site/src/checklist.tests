import test_tabs { css, open_tab }
import ./helpers { corrected_sample, even_crossing }
import ./sample

with test_tabs

test "each of the sample's slips is explained" {
  tab = open_tab("/")
  expect tab.texts(css(".queries .place")) == ["Line 6", "Line 9, at 3.00 m", "Line 21, at 6.40 m"]
  expect tab.texts(css(".queries .remedy")) == [
    "Can’t read “0.3O” as a velocity. It has a letter O in it. The line isn’t counted.",
    "The depth is far from its neighbours’. Was it 0.52 m? If you can’t be sure, measure it again.",
    "The tape had already reached 7.00 m. If you took this one afterward, write “extra” after its numbers.",
  ]
}

test "measuring where the page says gets the waders off" {
  tab = open_tab("/")
  tab.type("Gauging notes", corrected_sample())
  expect tab.count(css(".queries")) == 0
  expect tab.texts(css(".spots li")) == ["4.50 m", "5.00 m"]
  expect tab.texts(css(".more .remedy")) == [
    "14.0% of the discharge rests on this reading. Measure at 4.50 m.",
    "17.1% of the discharge rests on this reading. Measure at 4.50 m and 5.00 m.",
    "10.1% of the discharge rests on this reading. Measure at 5.00 m.",
  ]

  tab.type("Gauging notes", corrected_sample() + "\n4.5 0.75 0.88 extra\n5.0 0.74 0.87 extra")
  expect tab.count(css(".more")) == 0 and tab.is_visible("Waders off")
  expect tab.texts(css(".discharge p")) == ["2.020 m³/s"]
}

test "an item puts the caret after the doubtful number, and changes nothing" {
  tab = open_tab("/")
  tab.click(css(".place", text: "Line 6"))
  expect tab.is_focused("Gauging notes") and tab.value("Gauging notes") == sample.notes
  tab.press("backspace")
  tab.press("0")
  expect tab.value("Gauging notes") == sample.notes.replace("0.3O", "0.30")
}

test "a # drops a repeated reading or a remark, as the advice says" {
  tab = open_tab("/")
  tab.type("Gauging notes", even_crossing().replace("\n3 ", "\n2 0.5 0.4\nweed here\n3 "))
  expect tab.texts(css(".queries .remedy")) == [
    "Line 3 has this distance too. To drop one of them, start it with #.",
    "“weed” isn’t a distance. If this is a remark, start it with #. The line isn’t counted.",
  ]

  tab.type("Gauging notes", even_crossing().replace("\n3 ", "\n#2 0.5 0.4\n# weed here\n3 "))
  expect tab.is_visible("Waders off")
}

test "a line with several doubts has an item for each, and is counted once" {
  tab = open_tab("/")
  tab.type("Gauging notes", even_crossing().replace("11 0 0", "17 0.5 4.2"))
  expect tab.texts(css(".queries strong")) == ["Wide gap", "Slipped decimal?", "No water’s edge"]
  expect tab.has_text(css(".queries"), "a gap of 7.00\u{a0}m, where 1.00\u{a0}m is usual")
  expect tab.has_text(css(".queries"), "Was it 0.42\u{a0}m/s?")
  expect tab.texts(css("mark")) == ["17", "4.2"] and tab.is_visible("Wide gap +3")
  expect tab.texts(css(".verdict p")) == ["1 line to check, and 1 strip carrying too much flow."]
}
