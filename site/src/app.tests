import test_tabs { css, open_tab }

import ./helpers { plain_sheet }
import ./sample

with test_tabs

test "the page fits its window, and each margin row is level with its line" {
  set_time_limit(120s)
  tab = open_tab("/")
  tab.type("Gauging notes", "# {"a long remark ".repeat(20)}\n\n{sample.notes}")
  for width in [320, 390, 800, 1280] {
    tab.resize(width, 800)
    expect not tab.overflows_horizontally(css("html"))
    expect not tab.overflows_horizontally("Gauging notes")
    tops = tab.bounding_boxes(css(".line")).map(box => box.y)
    expect tops.size == 26 and tops == tab.bounding_boxes(css(".margin li")).map(box => box.y)
  }

  // The long remark doesn't push the other lines' tags out of sight.
  (tag, visible) =
    (tab.bounding_box(css(".tag", text: "Unreadable")), tab.bounding_box(css(".scroller")))
  expect tag.x + tag.width <= visible.x + visible.width
}

test "seven short columns and their tags fit a window 1280 wide" {
  set_time_limit(120s)
  tab = open_tab("/")
  tab.resize(1280, 800)
  plain = plain_sheet(line_8: "7;6;0.8;;0.5;;\n8;6;0.08;0.8;0.5;0.2;boulder")
  with_units = plain.replace("Depth", "Depth (cm)").replace("V0.6", "v 0,6 [cm/s]")
  for sheet in [plain, with_units, plain.replace(";", "\t"), with_units.replace(";", "\t")] {
    tab.type("Gauging notes", "")
    tab.paste("Gauging notes", sheet)
    expect tab.texts(css(".tag")).any(tag => tag.starts_with("Repeated distance +"))
    expect not tab.overflows_horizontally(css(".scroller"))
    expect not tab.overflows_horizontally(css("html"))
    tops = tab.bounding_boxes(css(".line")).map(box => box.y)
    expect tops.size == 18 and tops == tab.bounding_boxes(css(".margin li")).map(box => box.y)
  }

  tab.resize(320, 800)
  expect not tab.overflows_horizontally(css("html"))
}

test "random use doesn't break the page" {
  set_time_limit(120s)
  open_tab("/").run_random_steps(60)
}
