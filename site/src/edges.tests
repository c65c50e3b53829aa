// A crossing isn't finished until it has the water's edge at both ends.
import test_tabs { css }
import ./helpers { clear, even_crossing, marked, open_with, outcome, plain_crossing }

with test_tabs

test "notes that stop in mid-river need an edge, even if their last line is checked" {
  unfinished = plain_crossing().replace("\n15 0 0", " checked")
  tab = open_with(unfinished)
  expect outcome(tab) == "5.400 m³/s, Counts doubtful lines as written, Look again before you go"
  expect marked(tab, "amber") == ["15"]
  expect tab.texts(css(".tag")) == ["No water’s edge"]

  tab.type("Gauging notes", "{unfinished}\n15 0 0")
  expect outcome(tab) == clear

  tab.type("Gauging notes", "{unfinished}\n14 0 0")
  expect tab.texts(css(".tag")) == ["Vouched for", "Repeated distance"]
  tab.type("Gauging notes", "{unfinished}\n14 0 0 checked")
  expect outcome(tab) == "5.400 m³/s, Waders off"
}

test "an eddy at the end needs an edge too, and the page doesn't offer checked for it" {
  tab = open_with(even_crossing().replace("11 0 0", "11 0.5 0\n12 0.2 -0.01"))
  expect tab.texts(css(".queries [data-level=amber] strong")) == ["No water’s edge"]
  expect tab.count(css("mark")) == 0 and tab.count(css(".queries .footnote")) == 0
}

test "a wall at the start is cleared by doing what the advice says" {
  unfinished = plain_crossing().replace("0 0 0\n1 0.8 0.5", "1 0.8 0.5 checked")
  tab = open_with(unfinished)
  expect tab.texts(css(".queries .place")) == ["Line 1, at 1.00 m"]
  expect tab.texts(css(".queries .remedy")) == [
    "The water is still moving here, and no flow beyond it is counted. Add a line for the edge. At a wall, that’s a dry line at the same distance, with “checked” on the second of the two.",
  ]

  tab.type("Gauging notes", "1 0 0\n{unfinished}")
  expect outcome(tab) == "5.400 m³/s, Waders off"
}
