// The crossing's width is that of its water.
import test_tabs { css, open_tab }
import ./helpers { clear, outcome, plain_crossing, write }

test "the tape's pins on the banks add nothing to the width, or to the copy's" with test_tabs {
  tab = open_tab("/")
  write(tab, "-2 0 0 pin\n{plain_crossing()}\n18 0 0 pin")
  expect outcome(tab) == clear
  expect tab.texts(css(".dimensions dd")) == ["18", "15.00 m", "11.20 m²", "0.50 m/s"]
  tab.click("Copy result")
  expect (tab.copied() else "").replace("\t", "→").split_text("\n")[2..7] == [
    "Width→15.00→m",
    "Area→11.20→m²",
    "Mean velocity→0.50→m/s",
    "Tape→Width→Depth→Velocity→Flow",
    "-2.00→1.00→0.00→0.00→0.00",
  ]
}

test "nor does a pier" with test_tabs {
  tab = open_tab("/")
  pier = "6 0 0 checked\n7 0 0 checked\n7 0.8 0.5 checked"
  write(tab, plain_crossing().replace("7 0.8 0.5", pier))
  expect outcome(tab) == "5.200 m³/s, Waders off"
  expect tab.texts(css(".dimensions dd")) == ["18", "14.00 m", "10.40 m²", "0.50 m/s"]
}
