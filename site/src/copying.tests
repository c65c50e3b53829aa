// The Copy result button. What the copy holds is tested in report.tests.
import test_tabs { BrowserTab, css, open_blank_tab, open_tab, wait }
import ./helpers { mill_brook, open_with }
import ./review

with test_tabs

fn press_copy(tab: BrowserTab) -> List<Text> {
  tab.click("Copy result")
  (tab.copied() else "").replace("\t", "→").lines().map(line => Text(line))
}

fn message(tab: BrowserTab) -> Text { tab.texts(css(".copying [role=status]")).join("") }

test "a press copies the result and says so, and the page keeps its own figure" {
  tab = open_with(mill_brook())
  expect message(tab) == "" and tab.copied() is none
  lines = press_copy(tab)
  expect lines.size == 23 and lines[..3] == ["Mill Brook", "Waders off", "Discharge→5.60→m³/s"]
  expect tab.copied() == report.of(review.of(mill_brook(), :metres))
  expect message(tab) == "Copied" and tab.texts(css(".total")) == ["5.600 m³/s"]
}

test "a line that's refused for its unit isn't copied as the heading" {
  expect press_copy(open_with("Depths in cm\n{mill_brook()}"))[..3]
    == ["Mill Brook", "Keep your waders on", "Discharge→5.60→m³/s→Incomplete: 1 line unreadable"]
}

test "copying leaves the notes, what's saved and all else on the page as they were" {
  set_time_limit(120s)
  tab = open_with(mill_brook(at_6: each("6 0.08 0.5", "6 O.8 0.5", "6 0.8 -1.004")))
  tab.click("Feet")
  before = (tab.value("Gauging notes"), tab.stored(:unsent, "crossing"), tab.screen())
  marks = tab.texts(css("[data-level]"))
  expect before.1 is not none and not marks.is_empty()

  tab.click("Copy result")
  expect message(tab) == "Copied" and tab.texts(css("[data-level]")) == marks
  expect before
    == (
      tab.value("Gauging notes"),
      tab.stored(:unsent, "crossing"),
      tab.screen().replace("Copied\n", ""),
    )
}

test "Copied goes when the notes change, and the next copy is of the new ones" {
  tab = open_with(mill_brook())
  tab.click("Copy result")
  wait(1h)
  expect message(tab) == "Copied"

  tab.type("Gauging notes", mill_brook(at_6: "6 0.8 1.0"))
  expect message(tab) == ""
  lines = press_copy(tab)
  expect lines[1..3] == ["Look again before you go", "Discharge→6.00→m³/s"]
  expect lines[13] == "6.00→1.00→0.80→1.00→0.80" and message(tab) == "Copied"
}

test "Copied goes when the units change, and doesn't come back with the old ones" {
  tab = open_with(mill_brook())
  tab.click("Copy result")
  tab.click("Metres")
  expect message(tab) == "Copied"
  tab.click("Feet")
  expect message(tab) == ""
  tab.click("Metres")
  expect message(tab) == ""

  tab.click("Feet")
  expect press_copy(tab)[2..4] == ["Discharge→5.60→ft³/s", "Width→15.00→ft"]
}

test "Copied goes when another tab changes the notes" {
  tab = open_with(mill_brook())
  tab.click("Copy result")
  open_tab("/").type("Gauging notes", mill_brook(at_6: "6 0.8 1.0"))
  expect message(tab) == "" and press_copy(tab)[2] == "Discharge→6.00→m³/s"
}

test "the copy is of the notes on the page, even if they couldn't be saved" {
  tab = open_with(mill_brook())
  tab.set_storage_full(true)
  tab.type("Gauging notes", mill_brook(at_6: "6 0.8 1.0 faster by the rock"))
  expect press_copy(tab)[2] == "Discharge→6.00→m³/s"
}

test "with no readings the button is disabled" {
  tab = open_tab("/")
  tab.click("Copy result")
  tab.click("New crossing")
  expect tab.is_disabled("Copy result") and message(tab) == ""
  for notes in ["Mill Brook", "Mill Brook\n1 O.8 0.5", "Tape;Depth;V"] {
    tab.type("Gauging notes", notes)
    expect tab.is_disabled("Copy result")
  }

  tab.type("Gauging notes", "0 0 0")
  expect tab.is_enabled("Copy result")
}

test "on a phone the button is by the discharge, on the first screen, and takes a tap" {
  set_time_limit(120s)
  tab = open_blank_tab()
  tab.add_touch_screen()
  tab.resize(390, 700)
  tab.visit("/")
  (button, total) = (tab.bounding_box("Copy result"), tab.bounding_box(css(".total")))
  expect button.x >= 0.0 and button.x + button.width <= 390.0 and button.height >= 44.0
  expect total.y < button.y < total.y + 120.0 and button.y + button.height <= 700.0

  tab.tap("Copy result")
  expect message(tab) == "Copied" and not tab.overflows_horizontally(css("html"))
}

// It refuses a result in feet.
type FussyCopier {}

FussyCopier is Copier {
  fn put(self, text: Str) -> Copier.put {
    if text.contains("ft") { :refused } else { :copied }
  }
}

test "a refusal is said in place of Copied" with Copier = FussyCopier {} {
  tab = open_with(mill_brook())
  tab.click("Feet")
  tab.click("Copy result")
  expect message(tab) == "The browser refused to copy" and not tab.screen().contains("Copied")

  tab.click("Metres")
  expect message(tab) == ""
  tab.click("Copy result")
  expect message(tab) == "Copied"
}
