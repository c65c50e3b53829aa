import test_tabs { BrowserTab, css, open_tab }
import ./helpers { open_with }

with test_tabs

fn attributes(tab: BrowserTab, selector: Str, names: [Str]) -> Text {
  names.map(name => tab.attribute(css(selector), name) else "none").join(" ")
}

// This crossing is 11 m wide and 1.2 m deep, so a metre is 40 units across and 100 down.
const crossing = "2 0 0\n5 1.2 0.5\n7 0.6 -0.05\n13 0 0"

test "the bed and the strips are drawn to scale" {
  tab = open_with(crossing)
  expect attributes(tab, ".ground", ["d"]).contains("L20 56 L140 176 L220 116 L460 56")
  expect attributes(tab, ".water:nth-of-type(2)", ["x", "width", "height", "fill-opacity"])
    == "80 100 120 0.8"
  expect attributes(tab, ".water.upstream", ["x", "width", "height"]) == "180 160 60"
  expect attributes(tab, ".rod[data-level=red] circle", ["cx", "cy"]) == "140 176"
  expect tab.texts(css(".caption")) == ["deepest 1.20 m"]
}

test "the tape's numbers and the places to measure are where they belong" {
  tab = open_with(crossing)
  expect tab.texts(css(".tick")) == ["2", "4", "6", "8", "10", "12"]
  expect tab.attribute(css(".tick text", text: "4"), "x") == "100"
  expect tab.texts(css(".pin text")) == ["3.50", "6.00"]
  expect tab.attribute(css(".pin text", text: "6.00"), "x") == "180"
}

test "nothing is drawn without both a width and a depth" {
  tab = open_tab("/")
  expect tab.is_visible("Cross-section")
  for text in ["", "1 1 1", "1 1 1\n1 2 1", "0 0 0\n5 0 0"] {
    tab.type("Gauging notes", text)
    expect not tab.is_visible("Cross-section")
  }
}

test "pointing at a line, a strip or an item lights the same reading everywhere" {
  tab = open_with("# Alder Creek\n" + crossing.replace("-0.05", "-0.2"))
  tab.hover(
    each(css("#line-4 .share"), css(".water.upstream"), css(".place", text: "Line 4, at 7.00 m"))
  )
  expect tab.texts(css(".pointed .gutter")) == ["4"]
  expect attributes(tab, ".water.pointed", ["x"]) == "180"
  tab.hover(css("h1"))
  expect tab.count(css(".pointed")) == 0
}

test "clicking a strip puts the caret on its line" {
  tab = open_with(crossing)
  tab.click(css(".water.upstream"))
  tab.press("5")
  expect tab.value("Gauging notes") == crossing.replace("-0.05", "-0.055")
}
