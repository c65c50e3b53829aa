// Where water meets a wall or a pier, two readings share a distance, and their order decides which
// of them gets the strip.
import test_tabs { css, open_tab }

fn water(first: Int, last: Int) -> Text {
  List.filled_by(last - first + 1, i => "{first + i} 0.8 0.5\n").join("")
}

test "a reading at a pier's face has to be in its place before she can leave" with test_tabs {
  // The pier stands from 10 to 13, and each of the two channels carries 3.8.
  near = "0 0 0\n{water(1, 9)}"
  far = "10 0 0 checked\n13 0 0\n13 0.8 0.5 checked\n{water(14, 22)}23 0 0\n"
  tab = open_tab("/")
  tab.type("Gauging notes", "{near}{far}10 0.8 0.5 extra checked")
  expect tab.texts(css(".verdict strong")) == ["Keep your waders on"]
  expect tab.texts(css(".queries .place")) == ["Line 24, at 10.00 m"]

  tab.type("Gauging notes", "{near}10 0.8 0.5\n{far}")
  expect tab.texts(css(".discharge p")) == ["7.600 m³/s"] and tab.is_visible("Waders off")
}

test "still water at a wall, added afterward, doesn't take the strip beside it" with test_tabs {
  tab = open_tab("/")
  tab.type("Gauging notes", "0 0.8 0.5 checked\n{water(1, 14)}15 0 0\n0 0.8 0 extra checked")
  expect tab.texts(css(".discharge p")) == ["5.800 m³/s"] and tab.is_visible("Waders off")
}
