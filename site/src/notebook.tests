import test_tabs { css, open_tab }
import ./helpers { marked, open_with }
import ./sample

with test_tabs

test "the sample comes back line for line, with its mistakes marked" {
  tab = open_tab("/")
  expect tab.value("Gauging notes") == sample.notes and tab.count(css(".written")) == 24
  expect tab.texts(css("mark[data-level=red]")) == ["0.3O", "0.052", "6.4"]
  expect marked(tab, "red") == ["6", "9", "14", "21"]
  expect marked(tab, "amber") == ["13", "15"]
  expect tab.texts(css(".tag[data-level=red]"))
    == ["Unreadable", "Slipped decimal?", "Too much flow", "Runs backward"]
}

test "each line has its own flow and share, and they add up with the eddy subtracting" {
  tab = open_tab("/")

  // The tape counts down. The widths are 2.5, 1.5 and 1.
  tab.type("Gauging notes", "7 0 0\n4 0.8 0.5\n\n2 0.5 0.5/0.3\n1 0.25 -0.2\n0 0 0")
  expect tab.texts(css(".strip-flow")) == ["0.000", "1.000", "0.300", "−0.050", "0.000"]
  expect tab.texts(css(".share")) == ["0.0%", "80.0%", "24.0%", "−4.0%", "0.0%"]
  expect tab.texts(css("#line-4 .share")) == ["24.0%"]
  expect tab.texts(css(".sum .figures span")) == ["1.250", "100.0%"]
}

test "bars are drawn to scale, and an eddy's runs the other way" {
  tab = open_with("0 0 0\n1 1 0.6\n2 1 -0.2\n3 0 0")
  expect tab.attribute(css("#line-2 .bar"), "style") == "left: 25%; width: 75%;"
  expect tab.attribute(css("#line-3 .bar.upstream"), "style") == "left: 0%; width: 25%;"
}

test "flows that cancel have no shares" {
  tab = open_with("0 1 1\n1 1 -1")
  expect tab.texts(css(".share")) == ["–", "–"]
  expect tab.texts(css(".sum .figures span")) == ["0.000", "–"]
}

test "a river that runs upstream on the whole still has shares" {
  tab = open_with("0 1 -0.6\n2 1 0.2")
  expect tab.texts(css(".share")) == ["150.0%", "−50.0%"]
  expect tab.texts(css(".sum .figures span")) == ["−0.4000", "100.0%"]
}

test "mending a line takes its mark away" {
  tab = open_with(sample.notes.replace("0.052", "0.52"))
  expect tab.texts(css("mark")) == ["0.3O", "6.4"]
}

test "untidy notes are left exactly as they came" {
  untidy = "\n  LEW\t0,5\t0\t0   \n\n2;0.40;.3 <b>rock</b> 🐟\n1 ??? \n\n"
  tab = open_with(untidy)
  expect tab.value("Gauging notes") == untidy
  expect tab.texts(css(".written"))[3] == "2;0.40;.3 <b>rock</b> 🐟"
}

test "a line with two velocities shows their mean" {
  tab = open_with(sample.notes.replace("0.47", "0.55/0.41"))
  expect tab.is_visible("Mean 0.48")
}
