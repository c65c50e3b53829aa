// Readings at one distance split its strip between them, which mustn't hide anything.
import test_tabs { BrowserTab, css, open_tab }
import ./helpers { plain_crossing }

fn open_with(notes: Str) -> BrowserTab {
  tab = open_tab("/")
  tab.type("Gauging notes", notes)
  tab
}

fn marked(tab: BrowserTab) -> List<Text> {
  ["amber", "red"].flat_map(level => {
    tab.texts(css(".margin [data-level={level}] .gutter")).map(line => "{line} {level}")
  })
}

test "a checked copy of an overloaded line leaves both marked" with test_tabs {
  (velocity, total, level) = each(("1.0", "6.000", "amber"), ("1.5", "6.400", "red"))
  tab = open_with(plain_crossing(at_6: "6 0.8 {velocity}\n6 0.8 {velocity} checked"))
  expect not tab.is_visible("Waders off")
  expect tab.texts(css(".discharge p")) == ["{total} m³/s"]
  expect marked(tab) == ["7 {level}", "8 {level}"]
  expect tab.texts(css(".tag")) == ["Too much flow", "Too much flow"]
  expect tab.texts(css(".spots li")) == ["5.50 m", "6.50 m"]
}

test "measuring beside a repeated distance settles it" with test_tabs {
  notes = plain_crossing(at_6: "6 0.8 1.0\n6 0.8 1.0 checked")
  tab = open_with("{notes}\n5.5 0.8 0.5 extra\n6.5 0.8 0.5 extra")
  expect tab.texts(css(".discharge p")) == ["5.800 m³/s"] and tab.is_visible("Waders off")
}

test "the two faces of a pier can be vouched for" with test_tabs {
  pier = "6 0 0 checked\n7 0 0 checked\n7 0.8 0.5 checked"
  tab = open_with(plain_crossing().replace("\n7 0.8 0.5", "\n{pier}"))
  expect tab.texts(css(".discharge p")) == ["5.200 m³/s"] and tab.is_visible("Waders off")
}
