import test_tabs { css, open_tab }
import ./helpers { clear, lamps, open_with, outcome, plain_crossing, write }
import ./plain_lines

fn measure(text: Str) -> Discharge { of(plain_lines.read(text)) }

fn flows(found: Discharge) -> List<Text> { found.portions.map(portion => found.show(portion.flow)) }

test "each strip reaches halfway to its neighbours, and the end strips only inward" {
  // The widths are 0.5, 1.5, 2.5 and 1.5.
  found = measure("1 0.2 0.1\n2 0.5 0.4\n4 0.8 0.5\n7 0.3 0.2")
  expect flows(found) == ["0.010", "0.300", "1.000", "0.090"]
  expect found.show(found.total) == "1.400" and not found.is_incomplete
  expect found.portions.map(portion => portion.share) == [7, 215, 714, 64]
}

test "an eddy subtracts" {
  found = measure("0 0 0\n1 1 1.25\n2 1 -0.25\n3 0 0")
  expect flows(found) == ["0.000", "1.250", "−0.250", "0.000"] and found.total == 1000
  expect found.portions.map(portion => portion.share) == [0, 1250, -250, 0]
}

test "the order of the lines makes no difference" {
  found = measure(
    each("7 0.3 0.2\n4 0.8 0.5\n2 0.5 0.4\n1 0.2 0.1", "1 0.2 0.1\n4 0.8 0.5\n2 0.5 0.4\n7 0.3 0.2")
  )
  expect flows(found) == ["0.010", "0.300", "1.000", "0.090"]
}

test "the wet reading at a sheer bank gets the strip, whichever way the tape counts" {
  lines: List<Text> = ["0 0 0", "0 1 0.5", "2 1 1", "4 1 0.25", "4 0 0"]
  found = measure(each(lines, lines.reversed()).join("\n"))
  expect flows(found) == ["0.000", "0.500", "2.000", "0.250", "0.000"]
}

test "the wet reading at a sheer bank keeps its strip when the edge is added afterward" {
  lines: List<Text> = ["0 1 0.5", "2 1 1", "4 1 0.25"]
  found = measure(each(lines, lines.reversed()).join("\n") + "\n0 0 0 extra\n4 0 0 extra")
  expect flows(found) == ["0.000", "0.500", "2.000", "0.250", "0.000"]
}

test "an extra reading at either end doesn't turn the tape round" {
  // A pier stands from 2 to 3, so the readings at its faces have to stay in their order.
  lines: List<Text> = ["1 1 1", "2 1 0.5", "2 0 0", "3 0 0", "3 1 0.25", "5 1 1"]
  edges = each("\n0 0 0 extra\n6 0 0 extra", "\n6 0 0 extra\n0 0 0 extra")
  found = measure(each(lines, lines.reversed()).join("\n") + edges)
  expect flows(found) == ["0.000", "1.000", "0.250", "0.000", "0.000", "0.250", "1.500", "0.000"]
}

test "an unreadable line is left out, and the total is incomplete" {
  found = measure("0 0 0\n1 1 1\n2 1 oops\n3 0 0")
  expect found.show(found.total) == "1.500" and found.is_incomplete
}

test "flows that cancel, one reading and no readings all have no shares" {
  found = measure(each("0 1 1\n1 1 -1", "3 1 1", ""))
  expect found.total == 0 and not found.has_shares()
}

test "a smaller stream is shown to more decimals" {
  expect flows(measure("0 1 1\n20 0 0"))[0] == "10.00"
  expect flows(measure("0 1 1\n0.2 0 0"))[0] == "0.1000"
  expect flows(measure("0 0.05 0.03\n0.2 0 0"))[0] == "0.00015"
}

test "the largest numbers don't overflow, even when they nearly cancel" {
  expect measure("-9999 9999 9999\n9999 9999 9999").total == 199_940_005_999_800
  found = measure("-9999 9999 9999\n0 0.001 0.001\n9999 9999 -9999")
  expect found.total == 1 and found.portions.sum(portion => portion.share) == 1000
}

test "the total agrees with a plain sum in floating point" (steps: List<(u8, u8, i8)>) {
  var text = "", tape = 0.0, last_rate: F64? = none, expected = 0.0
  for (stride, depth, velocity) in steps {
    gap = (F64(stride) + 1.0) / 100.0
    tape += gap
    (metres, speed) = (F64(depth) / 100.0, F64(velocity) / 100.0)
    text.add("{tape.to_fixed(2)} {metres.to_fixed(2)} {speed.to_fixed(2)}\n")

    // Summed by gaps and not by strips, the method is the trapezoid rule.
    if last_rate is some(rate) { expected += gap * (rate + metres * speed) / 2.0 }
    last_rate = metres * speed
  }

  found = measure(text)
  expect (F64(found.total) - expected * F64(10.pow(found.precision.places))).abs() < 0.500001
}

// The discharge on the page and in a report, for one strip that's 1 wide.
fn both_totals(depth_and_velocity: Str) -> (Text, Text) {
  shown = measure("0 0 0\n1 {depth_and_velocity}\n2 0 0")
  reported = shown.to_three_figures()
  (shown.show(shown.total), reported.show(reported.total))
}

test "a report has three figures, whole units from 100 up, and no more decimals than the page" {
  expect both_totals("1 1234.4") == ("1234.40", "1234")
  expect both_totals("1 123.44") == ("123.44", "123")
  expect both_totals("1 12.344") == ("12.34", "12.3")
  expect both_totals("1 1.234") == ("1.234", "1.23")
  expect both_totals("0.1 1.234") == ("0.1234", "0.123")
  expect both_totals("0.01 1.234") == ("0.01234", "0.0123")
  expect both_totals("0.001 1.234") == ("0.00123", "0.00123")
  expect both_totals("0.001 0.123") == ("0.00012", "0.00012")
  expect both_totals("1 0") == ("0.00", "0.00")
}

test "an eddy that takes most of the flow doesn't give a report more decimals than the page" {
  reported = measure("0 0 0\n1 1 6\n2 1 -5.877\n3 0 0").to_three_figures()
  expect reported.show(reported.total) == "0.12"
}

test "a discharge that rounds up to a power of ten still has three figures" {
  expect both_totals("1 9.994").1 == "9.99" and both_totals("1 9.995").1 == "10.0"
  expect both_totals("1 99.949").1 == "99.9" and both_totals("1 99.95").1 == "100"
  expect both_totals("0.1 0.999").1 == "0.0999" and both_totals("0.05 1.999").1 == "0.100"
}

test "a report is rounded from the exact sum, and not from the page's figure" {
  expect both_totals("0.2 28.023") == ("5.605", "5.60")
}

test "halves go up in a report, as they do on the page" {
  expect both_totals("0.5 2.469").0 == "1.235" and both_totals("0.5 -2.469").0 == "−1.234"
  expect both_totals("1 1.225").1 == "1.23" and both_totals("1 -1.225").1 == "−1.22"
  expect both_totals("1 -9.995").1 == "−9.99" and both_totals("1 -9.996").1 == "−10.0"
}

test "a report's flows add up to its discharge, though each alone would round down" {
  reported = measure("0 0 0\n1 1 0.403\n2 1 0.404\n3 1 0.403\n4 0 0").to_three_figures()
  expect flows(reported) == ["0.00", "0.40", "0.41", "0.40", "0.00"]
  expect reported.show(reported.total) == "1.21"
}

// The crossing's width is that of its water.
test "the tape's pins on the banks add nothing to the width, or to the copy's" with test_tabs {
  tab = open_tab("/")
  write(tab, "-2 0 0 pin\n{plain_crossing()}\n18 0 0 pin")
  expect outcome(tab) == clear
  expect tab.texts(css(".dimensions dd")) == ["18", "15.00 m", "11.20 m²", "0.50 m/s"]
  tab.click("Copy result")
  expect (tab.copied() else "").replace("\t", "→").split_text("\n")[2..7] == [
    "Width→15.00→m",
    "Area→11.20→m²",
    "Mean velocity→0.50→m/s",
    "Tape→Width→Depth→Velocity→Flow",
    "-2.00→1.00→0.00→0.00→0.00",
  ]
}

test "nor does a pier" with test_tabs {
  tab = open_tab("/")
  pier = "6 0 0 checked\n7 0 0 checked\n7 0.8 0.5 checked"
  write(tab, plain_crossing().replace("7 0.8 0.5", pier))
  expect outcome(tab) == "5.200 m³/s, Waders off"
  expect tab.texts(css(".dimensions dd")) == ["18", "14.00 m", "10.40 m²", "0.50 m/s"]
}

test "a gravel bar leaves out the gaps between its readings, but not those beside it"
    with test_tabs {
  bar = plain_crossing().replace("6 0.8 0.5\n7 0.8 0.5\n8 0.8 0.5", "6 0 0\n7 0 0\n8 0 0")
  tab = open_with(bar)
  expect outcome(tab) == "4.400 m³/s, Waders off"
  expect tab.texts(css(".dimensions dd")) == ["16", "13.00 m", "8.80 m²", "0.50 m/s"]
}

test "a gap with one wet end counts in full, and overloads the reading there" with test_tabs {
  tab = open_with(plain_crossing().replace("15 0 0", "18 0 0"))
  expect outcome(tab) == "6.200 m³/s, Keep your waders on" and lamps(tab) == ["15 red"]
  expect tab.texts(css(".dimensions dd"))[1] == "18.00 m"
  expect tab.texts(css(".remedy"))
    == ["16.1% of the discharge rests on this reading. Measure at 16.00 m."]
}
