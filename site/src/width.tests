// The crossing's width is that of its water.
import test_tabs { css, open_tab }
import ./helpers { clear, lamps, open_with, outcome, plain_crossing, write }

test "the tape's pins on the banks add nothing to the width, or to the copy's" with test_tabs {
  tab = open_tab("/")
  write(tab, "-2 0 0 pin\n{plain_crossing()}\n18 0 0 pin")
  expect outcome(tab) == clear
  expect tab.texts(css(".dimensions dd")) == ["18", "15.00 m", "11.20 m²", "0.50 m/s"]
  tab.click("Copy result")
  expect (tab.copied() else "").replace("\t", "→").split_text("\n")[2..7] == [
    "Width→15.00→m",
    "Area→11.20→m²",
    "Mean velocity→0.50→m/s",
    "Tape→Width→Depth→Velocity→Flow",
    "-2.00→1.00→0.00→0.00→0.00",
  ]
}

test "nor does a pier" with test_tabs {
  tab = open_tab("/")
  pier = "6 0 0 checked\n7 0 0 checked\n7 0.8 0.5 checked"
  write(tab, plain_crossing().replace("7 0.8 0.5", pier))
  expect outcome(tab) == "5.200 m³/s, Waders off"
  expect tab.texts(css(".dimensions dd")) == ["18", "14.00 m", "10.40 m²", "0.50 m/s"]
}

test "a gravel bar leaves out the gaps between its readings, but not those beside it"
    with test_tabs {
  bar = plain_crossing().replace("6 0.8 0.5\n7 0.8 0.5\n8 0.8 0.5", "6 0 0\n7 0 0\n8 0 0")
  tab = open_with(bar)
  expect outcome(tab) == "4.400 m³/s, Waders off"
  expect tab.texts(css(".dimensions dd")) == ["16", "13.00 m", "8.80 m²", "0.50 m/s"]
}

test "a gap with one wet end counts in full, and overloads the reading there" with test_tabs {
  tab = open_with(plain_crossing().replace("15 0 0", "18 0 0"))
  expect outcome(tab) == "6.200 m³/s, Keep your waders on" and lamps(tab) == ["15 red"]
  expect tab.texts(css(".dimensions dd"))[1] == "18.00 m"
  expect tab.texts(css(".remedy"))
    == ["16.1% of the discharge rests on this reading. Measure at 16.00 m."]
}
