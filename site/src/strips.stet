// The mid-section method. Each reading stands for the strip of river that reaches halfway to the
// reading on either side of it.
import ./numbers { Milli }
import ./readings { Reading }

// `before` and `after` are the distances of the readings on either side. The first and last strips
// have their own distance there, since nothing is known about the river beyond them.
pub data Strip { reading: Reading, before: Milli, after: Milli }
  where before <= reading.distance <= after

// Twice the width is always a whole number of thousandths.
pub fn Strip.double_width(self) -> Int { @after - @before }

pub fn Strip.wider_gap(self) -> Int { max(@reading.distance - @before, @after - @reading.distance) }

// How many of an exact flow's units make one cubic metre, or foot, a second.
pub const flow_scale = 2_000_000_000

pub fn Strip.exact_flow(self) -> i128 {
  claim result == true_flow(self)

  i128(@double_width()) * @reading.depth * @reading.velocity
}

// The claims have their own formula and scale, so that a slip in the code's can't change them too.
// A strip is half as wide as the gaps beside it, and each of its three sizes is in thousandths.
pub const true_flow_scale = 2 * 1000 * 1000 * 1000

pub spec fn true_flow(strip: Strip) -> Int {
  here = strip.reading.distance
  ((here - strip.before) + (strip.after - here)) * strip.reading.depth * strip.reading.velocity
}

// Strips are cut in the tape's order, so a line that's out of order can't make a negative width.
pub fn cut(readings: [Reading]) -> List<Strip> {
  claim is_permutation(result.map(strip => strip.reading), readings)
  claim tiles(result)
  claim has_banks_outermost(result.map(strip => strip.reading))

  along = in_tape_order(readings)
  var strips = List<Strip>()
  for i, reading in along {
    invariant strips.size == i and strips.map(strip => strip.reading) == along[..i]
    invariant every j in 0..i {
      strips[j].reading == along[j]
        and strips[j].before == along[max(j - 1, 0)].distance
        and strips[j].after == along[min(j + 1, along.size - 1)].distance
    }

    before = along[max(i - 1, 0)].distance
    after = along[min(i + 1, along.size - 1)].distance
    strips.push(Strip { reading, before, after })
  }

  strips
}

// At a sheer bank or a pier, a dry reading and a wet one share a distance. If they changed places,
// the dry one would get the strip. So they stay in the order that they were waded in, except that
// at either end a dry or still one goes outside, since an edge is often added afterward.
fn in_tape_order(readings: [Reading]) -> List<Reading> {
  claim is_permutation(result, readings)
  claim every i in 1..result.size { result[i - 1].distance <= result[i].distance }
  claim has_banks_outermost(result)

  first = readings.first_where(reading => not reading.is_extra)?.distance else 0
  last = readings.last_where(reading => not reading.is_extra)?.distance else 0
  from_zero = if first > last { readings.reversed() } else { readings.list() }

  distances = readings.map(reading => reading.distance)
  (near_end, far_end) = (distances.min() else 0, distances.max() else 0)
  from_zero.sorted_by(reading => (reading.distance, outward(reading, near_end, far_end)))
}

fn outward(reading: Reading, near_end: Milli, far_end: Milli) -> Int {
  steps = if reading.depth == 0 { 2 } else if reading.velocity == 0 { 1 } else { 0 }
  if reading.distance == near_end { return -steps }
  if reading.distance == far_end { steps } else { 0 }
}

// Of two readings at one end of the tape, the outer one has no width. That's never water if the
// other is dry, and never carries flow if the other carries none.
pub spec fn has_banks_outermost(along: [Reading]) -> Bool {
  if along.size == 0 { return true }
  (near, far) = (along[0], along[along.size - 1])
  near.distance == far.distance or every reading in along {
    (reading.distance != near.distance or may_stand_outside(near, reading))
      and (reading.distance != far.distance or may_stand_outside(far, reading))
  }
}

spec fn may_stand_outside(outer: Reading, inner: Reading) -> Bool {
  (outer.depth == 0 or inner.depth > 0) and (is_slack(outer) or not is_slack(inner))
}

pub spec fn is_slack(reading: Reading) -> Bool { reading.depth == 0 or reading.velocity == 0 }

// The strips cover the tape from the first reading to the last, with no gap and no overlap.
pub spec fn tiles(strips: [Strip]) -> Bool {
  every i in 0..strips.size {
    strips[i].before == strips[max(i - 1, 0)].reading.distance
      and strips[i].after == strips[min(i + 1, strips.size - 1)].reading.distance
  }
}
