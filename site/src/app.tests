import test_tabs { css, open_tab }
import ./helpers { lamps, open_with, outcome, plain_sheet, write }
import ./sample

with test_tabs

const readme: Str = embed "../../README.md"

// The text of README.md's nth block of code, counting from 1.
fn example(n: Int) -> Text { Text(readme.split_text("```")[2 * n - 1].trim()) }

test "the README's first example does what it says, and its changes end at Waders off" {
  tab = open_tab("/")
  tab.paste("Gauging notes", example(1))
  expect outcome(tab) == "2.230 m³/s, Counts doubtful lines as written, Keep your waders on"
  expect lamps(tab) == ["8 amber", "9 amber", "6 red"]
  expect tab.texts(css(".tag")) == ["Heading", "Slipped decimal?", "Too much flow", "Too much flow"]
  expect tab.has_text(css(".queries"), "Was it 0.55\u{a0}m?")
  expect tab.texts(css(".more .remedy")).map(it => it.ends_with("Measure at 7.00 m."))
    == [true, true]

  (slip, depth, line) = ("0.055", "0.55", "7 0.55 0.40 extra")
  write(tab, "{example(1).replace(slip, depth)}\n{line}")
  expect outcome(tab) == "2.432 m³/s, Waders off"
  tab.click("Copy result")
  expect (tab.copied() else "").words()
    .list()
    .join(" ")
    .starts_with(example(3).words().list().join(" "))

  for said in [
    "**Keep your waders on**, gives a discharge of 2.230 m³/s",
    "Line 6 is red",
    "Line 8 is amber",
    "Line 9 is amber",
    "Change `{slip}` to `{depth}`",
    "Add `{line}`",
    "**Waders off**, with a discharge of 2.432 m³/s",
  ] {
    expect (said, readme.contains(said)) == (said, true)
  }
}

test "the page fits its window, and each margin row is level with its line" {
  set_time_limit(120s)
  tab = open_with("# {"a long remark ".repeat(20)}\n\n{sample.notes}")
  for width in [320, 390, 800, 1280] {
    tab.resize(width, 800)
    expect not tab.overflows_horizontally(css("html"))
    expect not tab.overflows_horizontally("Gauging notes")
    tops = tab.bounding_boxes(css(".line")).map(box => box.y)
    expect tops.size == 26 and tops == tab.bounding_boxes(css(".margin li")).map(box => box.y)
  }

  // The long remark doesn't push the other lines' tags out of sight.
  (tag, visible) =
    (tab.bounding_box(css(".tag", text: "Unreadable")), tab.bounding_box(css(".scroller")))
  expect tag.x + tag.width <= visible.x + visible.width
}

test "seven short columns and their tags fit a window 1280 wide" {
  set_time_limit(120s)
  tab = open_tab("/")
  tab.resize(1280, 800)
  plain = plain_sheet(line_8: "7;6;0.8;;0.5;;\n8;6;0.08;0.8;0.5;0.2;boulder")
  with_units = plain.replace("Depth", "Depth (cm)").replace("V0.6", "v 0,6 [cm/s]")
  long_and_tabbed = with_units.replace(";", "\t")  // Its names need wider columns, so it scrolls.
  for sheet in [plain, with_units, plain.replace(";", "\t"), long_and_tabbed] {
    tab.type("Gauging notes", "")
    tab.paste("Gauging notes", sheet)
    expect tab.texts(css(".tag")).any(tag => tag.starts_with("Repeated distance +"))
    expect tab.overflows_horizontally(css(".scroller")) == (sheet == long_and_tabbed)
    expect not tab.overflows_horizontally(css("html"))
    tops = tab.bounding_boxes(css(".line")).map(box => box.y)
    expect tops.size == 18 and tops == tab.bounding_boxes(css(".margin li")).map(box => box.y)
  }

  tab.resize(320, 800)
  expect not tab.overflows_horizontally(css("html"))
}

const long_names =
  "Vertical\tDistance (m)\tDepth (m)\tV0.2\tV0.6\tV0.8\tRemarks\n7\t6\t0.8\t0.7\t0.6\t0.5\tweed"

test "in a tabbed sheet, each cell starts below the first letter of its name" {
  set_time_limit(120s)
  tab = open_tab("/")

  // A heading as long as each line's last cell shows where that starts. A name that reached into
  // the next column would push it along. Seven letters are enough for that on a phone.
  for sheet in [long_names, "Station\tDepth\tV\tRemarks\n6\t0.8\t0.5\tweed"] {
    tab.type("Gauging notes", "Remarks\nweed\n{sheet}")
    for width in [390, 1280] {
      tab.resize(width, 800)
      widths = tab.bounding_boxes(css(".written")).map(box => box.width)
      expect ((widths[2] - widths[0]) - (widths[3] - widths[1])).abs() < 0.5
      expect not tab.overflows_horizontally(css("html"))
      expect not tab.overflows_horizontally("Gauging notes")
    }
  }
}

test "under long names, a click on a cell puts the caret in that cell" {
  set_time_limit(120s)
  tab = open_tab("/")
  tab.resize(1280, 800)
  tab.type("Gauging notes", long_names.replace("\t0.6", "\t.6x"))
  (cell, field) = (tab.bounding_box(css("mark")), tab.bounding_box("Gauging notes"))
  tab.point_at("Gauging notes", cell.x - field.x + 1.0, cell.y - field.y + cell.height / 2.0)
  tab.pointer_down()
  tab.pointer_up()
  tab.press("0")
  expect tab.value("Gauging notes") == long_names.replace("\t0.6", "\t0.6x")
}

test "random use doesn't break the page" {
  set_time_limit(120s)
  open_tab("/").run_random_steps(60)
}
