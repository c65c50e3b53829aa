// A crossing isn't finished until it has the water's edge at both ends.
import test_tabs { css, open_tab }
import ./helpers { plain_crossing }

with test_tabs

test "notes that stop in mid-river need an edge, even if their last line is checked" {
  unfinished = plain_crossing().replace("\n15 0 0", " checked")
  tab = open_tab("/")
  tab.type("Gauging notes", unfinished)
  expect tab.texts(css(".verdict strong")) == ["Look again before you go"]
  expect tab.texts(css(".total")) == ["5.400 m³/s"]
  expect tab.texts(css(".margin [data-level=amber] .gutter")) == ["15"]
  expect tab.texts(css(".tag")) == ["No water’s edge"]

  tab.type("Gauging notes", "{unfinished}\n15 0 0")
  expect tab.texts(css(".discharge p")) == ["5.600 m³/s"] and tab.is_visible("Waders off")

  tab.type("Gauging notes", "{unfinished}\n14 0 0")
  expect tab.texts(css(".tag")) == ["Vouched for", "Repeated distance"]
  tab.type("Gauging notes", "{unfinished}\n14 0 0 checked")
  expect tab.texts(css(".discharge p")) == ["5.400 m³/s"] and tab.is_visible("Waders off")
}
