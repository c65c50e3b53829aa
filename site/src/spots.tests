import ./readings { Reading }
import ./strips { Strip }

fn spots_for(before: Milli, distance: Milli, after: Milli, share: Int) -> List<Milli> {
  reading = Reading { line: 1, distance, depth: 500, velocity: 500 }
  beside(Portion { strip: Strip { reading, before, after }, flow: 0, share })
}

test "a strip is overloaded only above ten percent, upstream or down" {
  expect spots_for(1000, 2000, 3000, each(100, -100, 0)) == []
  expect spots_for(1000, 2000, 3000, each(101, -101)) == [2500]
}

test "one reading goes in the wider gap" {
  expect spots_for(1000, 2000, 2400, 120) == [1500]
  expect spots_for(1600, 2000, 3000, 120) == [2500]
}

test "a strip gets two if one would leave it overloaded" {
  // One reading leaves three quarters of an evenly spaced strip.
  expect spots_for(1000, 2000, 3000, 133) == [2500]
  expect spots_for(1000, 2000, 3000, 134) == [1500, 2500]
}

test "nothing is suggested beyond the ends, or where a rod won't fit" {
  expect spots_for(2000, 2000, 3000, 500) == [2500]
  expect spots_for(1990, 2000, 2019, 500) == []
}

test "a spot is a mark that's easy to find on a tape" {
  expect between(4000, 7700) == 6000 and between(4000, 5100) == 4500
  expect between(4000, 4400) == 4200 and between(4000, 4300) == 4150
  expect between(4000, 4020) == 4010 and between(-700, -100) == -400
}
