import random
import test_tabs { css, open_tab }
import ./helpers { even_crossing, open_with, outcome }
import ./sample

with test_tabs

test "a new crossing starts empty, and ready for a paste" {
  tab = open_tab("/")
  tab.click("New crossing")
  expect tab.value("Gauging notes") == "" and tab.is_focused("Gauging notes")
  tab.paste("Gauging notes", even_crossing())
  expect tab.value("Gauging notes") == even_crossing() and tab.is_visible("Waders off")
}

test "notes that are pasted onto the sample replace it, but a later paste only adds" {
  tab = open_tab("/")
  expect tab.is_visible("Sample: paste yours over it")
  tab.paste("Gauging notes", even_crossing())
  expect tab.value("Gauging notes") == even_crossing()
  expect not tab.is_visible("Sample: paste yours over it")
  tab.paste("Gauging notes", "\n# rain\n# wind")
  expect tab.value("Gauging notes") == even_crossing() + "\n# rain\n# wind"
}

test "her own notes aren't discarded without asking" {
  (button, replacement) = each(("New crossing", ""), ("Sample", sample.notes))
  tab = open_with(even_crossing())
  tab.click(button)
  tab.click("Keep them")
  tab.click(button)
  tab.press("escape")
  expect tab.value("Gauging notes") == even_crossing()
  tab.click(button)
  tab.click("Discard")
  expect tab.value("Gauging notes") == replacement
}

test "feet change the labels and the wading limit, and not the notes" {
  deep = even_crossing().replace("0.5", "2.5")
  tab = open_with(deep)
  expect tab.count(css(".tag", text: "Too deep to wade")) == 10
  tab.click("Feet")
  expect outcome(tab) == "10.00 ft³/s, Waders off"
  expect tab.texts(css(".dimensions dd")) == ["12", "11.00 ft", "25.00 ft²", "0.40 ft/s"]
  expect tab.value("Gauging notes") == deep

  tab.click("Sample")
  tab.click("Discard")
  expect tab.texts(css(".total")) == ["1.889 m³/s"]
}

test "the notes and their units outlast a reload, and are the same in another tab" {
  notes = each("", " 0\t0 0 \n\n1 oops\n")
  (tab, other) = (open_tab("/"), open_tab("/"))
  tab.type("Gauging notes", notes)
  other.click("Feet")
  tab.reload()
  expect tab.value("Gauging notes") == notes and other.value("Gauging notes") == notes
  expect tab.attribute("Feet", "aria-pressed") == "true"
}

test "notes open from the text that every version of the page has saved" {
  (name, button) = each(("metres", "Metres"), ("feet", "Feet"))
  saved = "\{\"text\":\"0 0 0\\n1 1 1\",\"units\":\"{name}\"}"
  tab = open_tab("/")
  tab.store(:unsent, "crossing", saved)
  tab.reload()
  expect tab.value("Gauging notes") == "0 0 0\n1 1 1"
    and tab.attribute(button, "aria-pressed") == "true"

  tab.type("Gauging notes", "2 0 0")
  expect tab.stored(:unsent, "crossing") == saved.replace(`0 0 0\n1 1 1`, "2 0 0")
}

test "the page still checks notes that it has no room to save" {
  tab = open_tab("/")
  tab.set_storage_full(true)
  tab.type("Gauging notes", even_crossing())
  tab.click("Feet")
  expect tab.value("Gauging notes") == even_crossing() and tab.is_visible("Waders off")
}

test "a paste with other line endings has the same lines, and the caret finds them" {
  tab = open_tab("/")
  tab.paste("Gauging notes", ["0 0 0", "1 1 1", "2 1 1x", "3 0 0"].join(each("\r\n", "\r")))
  tab.click(css(".place", text: "Line 3"))
  tab.press("backspace")
  expect tab.value("Gauging notes") == "0 0 0\n1 1 1\n2 1 1\n3 0 0"
}

test "a paste outside the notes starts a crossing, but never replaces hers" {
  tab = open_tab("/")
  if each(true, false) { tab.click("New crossing") }
  tab.paste("Metres", even_crossing())
  tab.paste("Metres", "1 1 1\n2 2 2")
  expect tab.value("Gauging notes") == even_crossing()
}

test "one pasted line is added to the sample, and doesn't replace it" {
  tab = open_tab("/")
  tab.paste("Gauging notes", " checked")
  expect tab.value("Gauging notes") == sample.notes + " checked"
}

type Action =
  | type_notes
  | paste_outside
  | choose(Units)
  | reload
  | clear(agrees: Bool)
  | show_sample(agrees: Bool)

const actions: List<Action> = [
  :type_notes, :paste_outside, :choose(:feet), :choose(:metres), :reload, :clear(true),
  :clear(false), :show_sample(true), :show_sample(false),
]

test "two tabs that take turns change the notes only as she asks" {
  set_time_limit(120s)
  var rng = random.new(each(1, 2, 3, 4)), turns = actions + actions
  rng.shuffle(edit turns)
  tabs = [open_tab("/"), open_tab("/")]
  var notes = Text(sample.notes)
  for turn, action in turns {
    tab = tabs[rng.below(2)]
    untidy = "\n  LEW\t{turn}\t0\t0 \n\n12;0,40;.3 <b>rock</b> 🐟\n ??? \n"
    are_hers = notes != sample.notes and notes != ""
    match action {
      :type_notes => {
        tab.type("Gauging notes", untidy)
        notes = untidy
      }
      :paste_outside => {
        tab.paste("Metres", untidy)
        if not are_hers { notes = untidy }
      }
      :choose(units) => tab.click(units.label)
      :reload => tab.reload()
      :clear(agrees) => {
        tab.click("New crossing")
        if are_hers {
          tab.click(if agrees { "Discard" } else { "Keep them" })
        }

        if agrees or not are_hers { notes = "" }
      }
      :show_sample(agrees) => if notes != sample.notes {
        tab.click("Sample")
        if are_hers {
          tab.click(if agrees { "Discard" } else { "Keep them" })
        }

        if agrees or not are_hers { notes = sample.notes }
      }
    }

    for either in tabs { expect either.value("Gauging notes") == notes }
  }
}
