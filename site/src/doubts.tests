// Compares the review's doubts with a plain model of the page's thresholds, which calls none of
// the checks. The tape's order and overloaded strips are left out, since those are proved.
import random
import ./helpers { plain_crossing }
import ./marks { Finding }
import ./numbers
import ./review
import ./units { Units }

// These are in thousandths. With a spread, two velocities are written, that far to either side.
data Vertical {
  distance: Int,
  depth: Int,
  velocity: Int,
  spread: Int? = none,
  is_checked: Bool = false,
}

fn notes_for(river: [Vertical]) -> Text {
  river
    .map(it => {
      velocity = match it.spread {
        some(spread) => "{numbers.show(it.velocity + spread)}/{numbers.show(it.velocity - spread)}"
        none => numbers.show(it.velocity)
      }

      line = "{numbers.show(it.distance)} {numbers.show(it.depth)} {velocity}"
      if it.is_checked { "{line} checked" } else { line }
    })
    .join("\n")
}

// The doubts about each vertical, when the river is waded from one bank or the other.
fn doubts(river: [Vertical], units: Units, counts_down: Bool) -> List<List<Finding>> {
  waded = if counts_down { river.reversed() } else { river.list() }
  queries = review.of(notes_for(waded), units).queries()
  by_line =
    List.filled_by(river.size, i => queries.filter(it => it.line == i + 1).map(it => it.finding))
  if counts_down { by_line.reversed() } else { by_line }
}

fn model(river: [Vertical], i: Int, units: Units) -> List<Finding> {
  here = river[i]
  (deepest, fastest) = if units == :feet { (6500, 10_000) } else { (2000, 3000) }
  var found = List<Finding>()

  // A wide gap is blamed on its far side, apart from the first.
  gaps = List.filled_by(river.size - 1, at => river[at + 1].distance - river[at].distance)
  for at, gap in gaps {
    blamed = if at == 0 { 0 } else { at + 1 }
    if blamed == i and gap > 4 * usual(gaps) and river[at].depth + river[at + 1].depth > 0 {
      found.push(:wide_gap(gap, usual(gaps)))
    }
  }

  if meant(river.map(it => it.depth), i) is some(depth) {
    found.push(:slipped(:depth, depth))
  } else if here.depth > deepest {
    found.push(:beyond_wading(:depth))
  }

  if meant(river.map(it => it.velocity), i) is some(velocity) {
    found.push(:slipped(:velocity, velocity))
  } else if here.velocity > fastest or here.velocity < -fastest {
    found.push(:beyond_wading(:velocity))
  }

  if here.spread is some(spread) {
    (one, other) = (here.velocity + spread, here.velocity - spread)
    is_uneven = one.abs() >= 4 * other.abs() or other.abs() >= 4 * one.abs()
    if is_uneven and (one, other) != (0, 0) { found.push(:uneven([one, other])) }
  }

  if here.depth == 0 {
    if here.velocity != 0 { found.push(:dry_but_moving) }
  } else if i == 0 or i == river.size - 1 {
    // A lone reading isn't a crossing yet, and the verdict says so.
    if here.velocity != 0 and river.size > 1 { found.push(:open_edge) }
  } else if min(river[i - 1].velocity, river[i + 1].velocity) > 0 {
    if here.velocity < 0 { found.push(:lone_upstream) }
    if here.velocity == 0 { found.push(:lone_still) }
  }

  found.filter(it => not here.is_checked or it == :open_edge)
}

// The median of the sizes that aren't zero.
fn usual(values: [Int]) -> Int {
  sizes = values.map(it => it.abs()).filter(it => it > 0)
  sizes.filter(size => 2 * sizes.count(it => it <= size) >= sizes.size).min() else 0
}

fn meant(values: [Int], i: Int) -> Int? {
  for (first, last) in [(i, i), (i - 1, i), (i, i + 1)] {
    if first < 0 or last == values.size { continue }
    (left, right) = (values.get(first - 1) else 0, values.get(last + 1) else 0)
    (one, other) = (values[first].abs(), values[last].abs())
    (low, high) = (min(one, other), max(one, other))

    (far_left, far_right) = (values.get(first - 2) else 0, values.get(last + 2) else 0)
    has_witnesses = if first == last {
      left != 0 or right != 0
    } else {
      left * right != 0 or far_left.abs() < 4 * left.abs() or far_right.abs() < 4 * right.abs()
    }

    if has_witnesses and low >= 4 * max(left.abs(), right.abs()) and 2 * low > 3 * usual(values) {
      return values[i] / 10
    }

    stretch = [left, values[first], values[last], right]
    runs_one_way = stretch.all(it => it > 0) or stretch.all(it => it < 0)
    if runs_one_way and 4 * high <= min(left.abs(), right.abs()) and 2 * high < usual(values) {
      return values[i] * 10
    }
  }

  none
}

// These sit on the thresholds, and just to either side of them.
const strides = [500, 500, 500, 400, 2000, 2001]

const spreads = [0, 59, 60, -60, 100, 240, -239, 1000]

const magnitudes = [
  0, 0, 0, 40, 99, 100, 101, 200, 400, 400, 600, 601, 1599, 1600, 2000, 2001, 3000, 3001, 6500,
  6501, 10_000, 10_001,
]

test "the doubts agree with a plain model" (seed: u32, units: Units, counts_down: Bool) {
  var rng = random.new(seed)
  for size in 0..10 {
    var river = List<Vertical>(), distance = -1000
    for _ in 0..size {
      distance += strides[rng.below(strides.size)]
      river.push(Vertical {
        distance,
        depth: magnitudes[rng.below(magnitudes.size)],
        velocity: magnitudes[rng.below(magnitudes.size)] * (if rng.below(3) == 0 { -1 } else { 1 }),
        spread: spreads.get(rng.below(2 * spreads.size)),
        is_checked: rng.below(8) == 0,
      })
    }

    expect doubts(river, units, counts_down) == List.filled_by(size, i => model(river, i, units))
  }
}

test "on any believable bed, a slipped decimal is marked with the depth that was meant" (
  bumps: [u8; 8],
  counts_down: Bool,
) {
  depths: List<Int> = [0] + bumps.map(bump => 300 + 10 * (Int(bump) % 40)) + [0]
  river = List.filled_by(10, i => Vertical {
    distance: 500 * i,
    depth: depths[i],
    velocity: min(depths[i], 300),
  })

  expect doubts(river, :metres, counts_down).all(found => found.is_empty())

  for i in 1..9 {
    // Beside a bank, a tenth of the depth is believable too.
    slips: List<Int> = if i is 1 | 8 { [depths[i] * 10] } else { [depths[i] * 10, depths[i] / 10] }
    for depth in slips {
      var miswritten = copy river, expected = List.filled(10, List<Finding>())
      miswritten[i].depth = depth
      expected[i].push(:slipped(:depth, depths[i]))

      // A reading by the bank has no other neighbour, so it may be the one that's too large.
      if depth < depths[i] and i is 2 | 7 {
        by_bank = if i == 2 { 1 } else { 8 }
        expected[by_bank] = model(miswritten, by_bank, :metres)
      }

      expect doubts(miswritten, :metres, counts_down) == expected
    }
  }
}

test "on any believable bed, two depths in a row that are ten times too large are both marked" (
  bumps: [u8; 8],
  counts_down: Bool,
) {
  // The stream is shallow, so that the wading limit catches none of them.
  depths: List<Int> = [0] + bumps.map(bump => 100 + Int(bump) % 100) + [0]
  for first in 1..8 {
    var river = List<Vertical>(), expected = List.filled(10, List<Finding>())
    for i, depth in depths {
      has_slipped = i == first or i == first + 1
      written = if has_slipped { depth * 10 } else { depth }
      river.push(Vertical { distance: 500 * i, depth: written, velocity: min(depth, 100) })
      if has_slipped { expected[i].push(:slipped(:depth, depth)) }
    }

    expect doubts(river, :metres, counts_down) == expected
  }
}

test "in any believable vertical, a slipped decimal in either velocity is marked" (
  surface: u8,
  drop: u8,
) {
  // The water by the bed has at least half the speed of that above it.
  upper = 400 + 10 * (Int(surface) % 30)
  lower = upper - 10 * (Int(drop) % (upper / 20))
  expect lines_queried(upper, lower, "") == []
  for (first, second) in [
    (upper * 10, lower),
    (upper / 10, lower),
    (upper, lower * 10),
    (upper, lower / 10),
  ] {
    expect lines_queried(first, second, "") == [7]
    expect lines_queried(first, second, "checked") == []
  }
}

fn lines_queried(upper: Int, lower: Int, remark: Str) -> List<Int> {
  text = plain_crossing(at_6: "6 0.8 {numbers.show(upper)}/{numbers.show(lower)} {remark}")
  queries = review.of(text, :metres).queries()
  List.filled_by(16, i => i + 1).filter(line => queries.any(mark => mark.line == line))
}
