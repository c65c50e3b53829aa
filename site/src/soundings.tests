import test_tabs { css, open_tab }
import ./helpers { clear, marked, open_with, outcome, plain_crossing, plain_sheet, write }
import ./numbers { Milli }
import ./plain_lines

// Checks a crossing that has these depths and velocities, a metre apart.
fn found(depths: Str, velocities: Str = "", units: Units = :metres) -> List<(Int, Finding)> {
  speeds = velocities.words().list()
  var text = ""
  for i, depth in depths.words().list() {
    text.add("{i} {depth} {speeds.get(i) else if depth == "0" { "0" } else { "0.3" }}\n")
  }

  check(plain_lines.read(text).filter_map(line => line.reading()), units)
    .map(it => (it.line, it.finding))
}

test "an ordinary bed has nothing to doubt" {
  expect found(each("", "0 0", "0 .02 .3 .5 .3 .02 0", "0 .1 .3 .9 .3 .1 0", "0 .9 .8 .5 .2 .1 0"))
    == []
}

test "a depth that's ten times too large or too small is marked, and its neighbours aren't" {
  expect found("0 .4 4.5 .5 .4 0") == [(3, :slipped(:depth, 450))]
  expect found("0 .5 .05 .5 0") == [(3, :slipped(:depth, 500))]
  expect found("0 1.2 .25 .4 .5 .4 0") == [(2, :slipped(:depth, 120))]
}

test "two slips are both found, together or with a good line between them" {
  expect found("0 .3 .4 4.5 5.2 .5 .4 0")
    == [(4, :slipped(:depth, 450)), (5, :slipped(:depth, 520))]
  expect found("0 .3 4 .45 5 .5 .4 0") == [(3, :slipped(:depth, 400)), (5, :slipped(:depth, 500))]
}

test "a slip starts at four times" {
  expect found("0 .4 1.59 .4 0") == [] and found("0 .4 .101 .4 0") == []
  expect found("0 .4 1.6 .4 0").size == 1 and found("0 .4 .1 .4 0").size == 1
}

test "a slip is also over one and a half times the usual size, or under half of it" {
  expect found(".1 .6 .1 0 .4 .4 .4") == [] and found(".8 .8 .2 .8 .8 0 .4 .4 .4 .4") == []
  expect found(".1 .601 .1 0 .4 .4 .4") == [(2, :slipped(:depth, 60))]
  expect found(".8 .8 .199 .8 .8 0 .4 .4 .4 .4") == [(3, :slipped(:depth, 1990))]
}

test "by a bank, either of two depths could be the slip, so both are marked" {
  expect found("0 .46 .03 .3 .3 .3 0") == [(2, :slipped(:depth, 46)), (3, :slipped(:depth, 300))]
  expect found("0 1.2 .1 .4 .5 .4 0") == [(2, :slipped(:depth, 120)), (3, :slipped(:depth, 1000))]
}

test "two depths by a bank are blamed only if their neighbour is in line with the next" {
  expect found("0 .6 .6 .075 .3 .3 .3 0") == [(4, :slipped(:depth, 750))]
  expect found("0 1.2 1.5 .2 .3 .3 .3 0")
    == [(2, :slipped(:depth, 120)), (3, :slipped(:depth, 150))]
}

test "what can be waded depends on the units" {
  expect found("0 2 2.1 0") == [(3, :beyond_wading(:depth))]
  expect found("0 1 1 0", velocities: "0 3 3.1 0") == [(3, :beyond_wading(:velocity))]
  expect found("0 2 2.1 0", velocities: "0 3 3.1 0", units: :feet) == []
}

test "a velocity can slip too" {
  expect found("1 1 1 1", velocities: ".3 4.1 .4 .3") == [(2, :slipped(:velocity, 410))]
  expect found("1 1 1 1", velocities: ".3 .041 .4 .3") == [(2, :slipped(:velocity, 410))]
}

test "an eddy by the bank is left alone, but not one odd reading in the current" {
  expect found("1 1 1 1 1 0", velocities: ".5 .3 .01 -.1 -.05 0") == []
  expect found("1 1 1", velocities: ".4 -.4 .4") == [(2, :lone_upstream)]
  expect found("1 1 1", velocities: ".4 0 .4") == [(2, :lone_still)]
}

test "a gravel bar is fine, unless it has a velocity" {
  expect found(".3 0 .3") == []
  expect found(".3 0 .3", velocities: ".2 .2 .2") == [(2, :dry_but_moving)]
}

test "of three velocities, the largest is compared with the smallest, ignoring signs" {
  (averaged, differ) = each(
    ([800, 500, 200], true),
    ([500, -800, 200], true),
    ([300, 0, 300], true),
    ([799, 500, 200], false),
    ([-500, 500, 400], false),
    ([0, 0, 0], false),
  )
  reading = Reading {
    line: 1,
    distance: 0,
    depth: 800,
    velocity: 500,
    averaged: averaged.map(it => Milli(it)),
  }

  expect check([reading], :metres).map(it => it.finding)
    == if differ { [Finding.uneven(reading.averaged)] } else { [] }
}

test "a slip in one of two velocities is amber, and is counted as written" with test_tabs {
  tab = open_with(plain_crossing(at_6: "6 0.8 0.62/0.05"))
  expect outcome(tab) == "5.468 m³/s, Counts doubtful lines as written, Look again before you go"
  expect marked(tab, "amber") == ["7"]
  expect tab.texts(css("mark[data-level=amber]")) == ["0.62/0.05"]
  expect tab.texts(css(".queries .remedy")) == [
    "Its two velocities, 0.62 m/s and 0.05 m/s, are far apart. Did one slip, or is the bed weedy?",
  ]

  tab.type("Gauging notes", plain_crossing(at_6: "6 0.8 0.62/0.05 checked"))
  expect outcome(tab) == "5.468 m³/s, Waders off"
}

test "two velocities are doubted at four times, whatever their order and signs" with test_tabs {
  pair = each("0.8/0.2", "0.2 / 0.8", "1/0", "1.2/-0.2")
  tab = open_with(plain_crossing(at_6: "6 0.8 {pair}"))
  expect marked(tab, "amber") == ["7"]
  expect outcome(tab) == "5.600 m³/s, Counts doubtful lines as written, Look again before you go"
}

test "two velocities aren't doubted at under four times, or when both are zero" with test_tabs {
  tab = open_with(
    each(plain_crossing(at_6: "6 0.8 0.79/0.21"), plain_crossing().replace("0 0 0", "0 0 0/0"))
  )
  expect outcome(tab) == clear
}

test "three velocities that differ are amber in their own cells, until they're checked"
    with test_tabs {
  tab = open_tab("/")
  write(tab, plain_sheet(line_8: "7;6;0.8;0.8;0.5;0.2;"))
  expect outcome(tab) == "5.600 m³/s, Counts doubtful lines as written, Look again before you go"
  expect marked(tab, "amber") == ["8"] and tab.texts(css(".tag")) == ["Header", "Velocities differ"]
  expect tab.texts(css("mark[data-level=amber]")) == ["0.8", "0.5", "0.2"]
  expect tab.texts(css(".queries .remedy")) == [
    "Its three velocities, 0.80 m/s, 0.50 m/s and 0.20 m/s, are far apart. Did one slip, or is the bed weedy?",
  ]

  for line in ["7;6;0.8;0.8;0.5;0.2;checked", "7;6;0.8 checked;0.8;0.5;0.2;"] {
    write(tab, plain_sheet(line_8: line))
    expect outcome(tab) == clear and tab.texts(css(".tag")) == ["Header", "Vouched for"]
  }
}
