import test_tabs { css, open_tab }

import ./helpers { open_with, plain_sheet }
import ./sample

with test_tabs

test "the page fits its window, and each margin row is level with its line" {
  set_time_limit(120s)
  tab = open_with("# {"a long remark ".repeat(20)}\n\n{sample.notes}")
  for width in [320, 390, 800, 1280] {
    tab.resize(width, 800)
    expect not tab.overflows_horizontally(css("html"))
    expect not tab.overflows_horizontally("Gauging notes")
    tops = tab.bounding_boxes(css(".line")).map(box => box.y)
    expect tops.size == 26 and tops == tab.bounding_boxes(css(".margin li")).map(box => box.y)
  }

  // The long remark doesn't push the other lines' tags out of sight.
  (tag, visible) =
    (tab.bounding_box(css(".tag", text: "Unreadable")), tab.bounding_box(css(".scroller")))
  expect tag.x + tag.width <= visible.x + visible.width
}

test "seven short columns and their tags fit a window 1280 wide" {
  set_time_limit(120s)
  tab = open_tab("/")
  tab.resize(1280, 800)
  plain = plain_sheet(line_8: "7;6;0.8;;0.5;;\n8;6;0.08;0.8;0.5;0.2;boulder")
  with_units = plain.replace("Depth", "Depth (cm)").replace("V0.6", "v 0,6 [cm/s]")
  long_and_tabbed = with_units.replace(";", "\t")  // Its names need wider columns, so it scrolls.
  for sheet in [plain, with_units, plain.replace(";", "\t"), long_and_tabbed] {
    tab.type("Gauging notes", "")
    tab.paste("Gauging notes", sheet)
    expect tab.texts(css(".tag")).any(tag => tag.starts_with("Repeated distance +"))
    expect tab.overflows_horizontally(css(".scroller")) == (sheet == long_and_tabbed)
    expect not tab.overflows_horizontally(css("html"))
    tops = tab.bounding_boxes(css(".line")).map(box => box.y)
    expect tops.size == 18 and tops == tab.bounding_boxes(css(".margin li")).map(box => box.y)
  }

  tab.resize(320, 800)
  expect not tab.overflows_horizontally(css("html"))
}

const long_names =
  "Vertical\tDistance (m)\tDepth (m)\tV0.2\tV0.6\tV0.8\tRemarks\n7\t6\t0.8\t0.7\t0.6\t0.5\tweed"

test "in a tabbed sheet, each cell starts below the first letter of its name" {
  set_time_limit(120s)
  tab = open_tab("/")

  // A heading as long as each line's last cell shows where that starts. A name that reached into
  // the next column would push it along. Seven letters are enough for that on a phone.
  for sheet in [long_names, "Station\tDepth\tV\tRemarks\n6\t0.8\t0.5\tweed"] {
    tab.type("Gauging notes", "Remarks\nweed\n{sheet}")
    for width in [390, 1280] {
      tab.resize(width, 800)
      widths = tab.bounding_boxes(css(".written")).map(box => box.width)
      expect ((widths[2] - widths[0]) - (widths[3] - widths[1])).abs() < 0.5
      expect not tab.overflows_horizontally(css("html"))
      expect not tab.overflows_horizontally("Gauging notes")
    }
  }
}

test "under long names, a click on a cell puts the caret in that cell" {
  set_time_limit(120s)
  tab = open_tab("/")
  tab.resize(1280, 800)
  tab.type("Gauging notes", long_names.replace("\t0.6", "\t.6x"))
  (cell, field) = (tab.bounding_box(css("mark")), tab.bounding_box("Gauging notes"))
  tab.point_at("Gauging notes", cell.x - field.x + 1.0, cell.y - field.y + cell.height / 2.0)
  tab.pointer_down()
  tab.pointer_up()
  tab.press("0")
  expect tab.value("Gauging notes") == long_names.replace("\t0.6", "\t0.6x")
}

test "random use doesn't break the page" {
  set_time_limit(120s)
  open_tab("/").run_random_steps(60)
}
