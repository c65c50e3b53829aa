// Where a line break is lost, the next reading ends up in a remark.
import test_tabs { css, open_tab }
import ./helpers { plain_crossing }

test "a reading inside a remark makes its line unreadable" with test_tabs {
  (line, marked) = each(
    ("6 0.8 0.5 rock 7 0.8 0.9", "7 0.8 0.9"),
    ("6 0.8 0.5 rock 7 0.8 0.6/0.4", "7 0.8 0.6/0.4"),
    ("6; 0,8; 0,5; big rock 7; 0,8; -0,1 eddy", "7; 0,8; -0,1"),
    ("6 0.8 0.5 7 0.8 0.9", "7 0.8 0.9"),
  )
  tab = open_tab("/")
  tab.type("Gauging notes", plain_crossing(at_6: line))
  expect tab.texts(css(".discharge p")) == ["5.600 m³/s", "Incomplete: 1 line unreadable"]
  expect tab.texts(css(".margin [data-level=red] .gutter")) == ["7"]
  expect tab.texts(css("mark")) == [marked] and tab.is_visible("Keep your waders on")
  expect tab.texts(css(".queries .remedy")) == [
    "“{marked}” looks like another reading. Break the line before it, or start the remark with #. The line isn’t counted.",
  ]
}

test "other numbers in a remark, and anything after a #, are left alone" with test_tabs {
  remark = each(
    "rock # 7 0.8 0.9",
    "rock 7 0.8 # 0.9",
    "rocks 2 m and 3 m up, 1 m across",
    "and 0.4",
    "m/s 0.4",
  )
  tab = open_tab("/")
  tab.type("Gauging notes", plain_crossing(at_6: "6 0.8 0.5 {remark}"))
  expect tab.texts(css(".discharge p")) == ["5.600 m³/s"] and tab.is_visible("Waders off")
}
