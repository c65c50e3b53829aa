import test_tabs { css, open_tab }
import ./guide

with test_tabs

test "every example of how to write notes can be read" {
  tab = open_tab("/")
  tab.type("Gauging notes", tab.texts(css(".reference dt code")).join("\n"))
  expect tab.count(css(".share")) == 6 and tab.is_visible("Sum of strips")
}

test "the example of a sheet can be read" {
  tab = open_tab("/")
  expect tab.texts(css(".reference pre")) == [guide.sheet.replace("\n", " ")]
  tab.paste("Gauging notes", guide.sheet)
  expect tab.texts(css(".unused")) == ["Not used: No"]

  // These are 0.4 × 0.24 × 0.29, 0.4 × 0.8 × 0.55 and 0.2 × 0.92 × 0.623.
  expect tab.texts(css(".strip-flow")) == ["0.0000", "0.0279", "0.1760", "0.1146"]
}

test "the thresholds are given as the page's own, in the chosen units" {
  tab = open_tab("/")
  tab.click("Thresholds")
  expect tab.has_text(css(".reference"), "this page’s own rules of thumb")
  expect tab.is_visible("Amber when one strip has over 10.0% of the discharge, and red over 15.0%.")
  tab.click("Feet")
  expect tab.has_text(css(".reference"), "Amber over 6.50\u{a0}ft deep, or over 10.00 ft/s.")
}

test "the thresholds cover one distance, two velocities, remarks and the edges" {
  tab = open_tab("/")
  tab.click("Thresholds")
  rule = each(
    "all the readings at one distance, added together, unless both gaps beside it are under 0.02",
    "a reading with flow between two others at its distance",
    "at least 4 times the other, ignoring signs, unless both are zero",
    "Of three, the largest and the smallest are compared",
    "Three numbers in a row, before any #, make the line unreadable",
    "moving at either end, even if its line is checked",
  )
  expect tab.has_text(css(".reference"), rule)
}

test "the arithmetic has each strip in the tape's order" {
  tab = open_tab("/")
  tab.click("Arithmetic")
  tab.type("Gauging notes", "4.001 0.8 1\n2 0.5 0.5/0.3\n1 0.2 -0.1")
  expect tab.texts(css("tbody td")).chunks(6).map(row => row.join(" ")) == [
    "3 1.00 0.50 0.20 −0.10 −0.010",
    "2 2.00 1.5005 0.50 0.40 0.300",
    "1 4.001 1.0005 0.80 1.00 0.801",
  ]

  tab.type("Gauging notes", "")
  expect tab.is_visible("There are no strips yet.")
}
