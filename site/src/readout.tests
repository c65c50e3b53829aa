import test_tabs { css, open_tab }
import ./helpers { corrected_sample, even_crossing, open_with, outcome }

with test_tabs

// The figures here were worked out separately, in exact fractions.
test "the sample's total is incomplete until its unreadable line is mended" {
  tab = open_tab("/")
  expect outcome(tab) == "1.889 m³/s, Incomplete: 1 line unreadable, Keep your waders on"
  expect tab.is_visible("Sum of strips (incomplete)")
  expect tab.texts(css(".verdict p")) == ["3 lines to check, and 3 strips carrying too much flow."]

  tab.type("Gauging notes", corrected_sample())
  expect outcome(tab) == "2.019 m³/s, Keep your waders on" and tab.is_visible("Sum of strips")
  expect tab.texts(css(".dimensions dt")) == ["Readings", "Width", "Area", "Mean velocity"]
  expect tab.texts(css(".dimensions dd")) == ["22", "8.10 m", "3.624 m²", "0.557 m/s"]
  expect tab.texts(css(".verdict p")) == ["3 strips carrying too much flow."]
}

test "a doubt holds the verdict back until its line is vouched for" {
  tab = open_with(even_crossing().replace("11 0 0", "11 0 0.1"))
  expect tab.texts(css(".verdict p")) == ["1 line to check."]
  expect outcome(tab) == "2.000 m³/s, Counts doubtful lines as written, Look again before you go"

  tab.type("Gauging notes", even_crossing().replace("11 0 0", "11 0 0.1 checked"))
  expect tab.is_visible("Waders off") and tab.is_visible("Vouched for")
}

test "with no readings there's no total, and with one there's no flow" {
  tab = open_with("")
  expect outcome(tab) == "–.––– m³/s, No readings yet"
  tab.type("Gauging notes", "1 2\n3 4")
  expect outcome(tab) == "–.––– m³/s, Incomplete: 2 lines unreadable, Keep your waders on"
  tab.type("Gauging notes", "1 0.5 0.4")
  expect tab.texts(css(".verdict *"))
    == ["No downstream flow", "One reading has no width. Add the rest."]
}

test "a spoiled first reading makes the total incomplete, and a heading doesn't" {
  tab = open_with("Alder Creek, 8 Jan 2027\n" + even_crossing())
  expect outcome(tab) == "2.000 m³/s, Waders off" and tab.texts(css(".tag")) == ["Heading"]
  tab.type("Gauging notes", "? 0.4 0.3O\n" + even_crossing())
  expect outcome(tab) == "2.000 m³/s, Incomplete: 1 line unreadable, Keep your waders on"
  expect tab.texts(css(".tag")) == ["Unreadable"]
}

test "a first reading with little left of it makes the total incomplete too" {
  tab = open_tab("/")
  for spoiled in ["? ? 0.3", "edge 0.6m 0m", "- - 0.3", "l.O 0.l4 0.09", "０.６ ０ ０"] {
    tab.type("Gauging notes", "{spoiled}\n{even_crossing()}")
    expect outcome(tab) == "2.000 m³/s, Incomplete: 1 line unreadable, Keep your waders on"
    expect tab.texts(css(".tag")) == ["Unreadable"]
  }
}
