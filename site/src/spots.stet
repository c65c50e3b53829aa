// Finds where another reading would narrow the strips that carry too much of the flow.
import ./discharge { Discharge, Portion }
import ./limits { narrowest_gap }
import ./numbers { Milli }
import ./overloads { Overload, at, has_room, is_overloaded, is_pooled, load }
import ./strips { Strip, is_slack }

// Every strip's spots, in the tape's order. Two strips can share the spot between them.
pub fn across(measured: Discharge) -> List<Milli> {
  // No overloaded strip or distance is left out, and nobody is sent where there's no need to go.
  spec all = measured.portions
  claim every portion in all { is_relieved(portion, result, all) }
  claim every spot in result { is_needed(spot, all) }

  // It has each place that the advice on a strip names.
  claim if overloads.of(measured) returns listed {
    every overload in listed {
      if relieving(overload) returns own {
        every spot in own { result.has(spot) }
      }
    }
  }

  // Nobody is sent to one place twice, or to a place that's been measured.
  claim is_rising(result)
  claim every portion in all { not result.has(portion.strip.reading.distance) }

  prove every j in 0..all.size {
    every i in 0..j {
      all[i].strip.after <= all[j].strip.reading.distance
        and all[i].strip.reading.distance <= all[j].strip.before
    }
  }

  var found = List<Milli>()
  overloaded = overloads.of(measured)
  for done, overload in overloaded {
    invariant every it in overloaded[..done] { is_relieved(it.portion, found, all) }

    own = relieving(overload)
    proof meets_the_need(own, overload, all)
    found.append(own)
  }

  prove every portion in all { is_relieved(portion, found, all) }
  in_order(found)
}

// The spots for a reading's own strip, and for its pool.
pub fn relieving(overload: Overload) -> List<Milli> {
  claim fits(result, overload)

  in_order(beside(overload.portion) + (overload.pool.map(beside) else []))
}

fn in_order(spots: [Milli]) -> List<Milli> {
  claim is_rising(result)
  claim every spot in spots { result.has(spot) }
  claim every spot in result { spots.has(spot) }

  var found = spots.sorted()
  found.dedup()
  found
}

// One spot in the strip's wider gap, or one on each side if that wouldn't narrow it enough.
fn beside(portion: Portion) -> List<Milli> {
  spec here = portion.strip.reading.distance
  claim (result.size > 0) == needs_a_spot(portion)
  claim every spot in result { narrows(spot, portion.strip) }
  claim every spot in result {
    splits(spot, portion.strip.before, here) or splits(spot, here, portion.strip.after)
  }

  claim is_rising(result)

  if not is_overloaded(portion) { return [] }
  strip = portion.strip
  distance = strip.reading.distance
  (gap_before, gap_after) = (distance - strip.before, strip.after - distance)
  both = needs_two(portion)

  var found = List<Milli>()
  if gap_before >= narrowest_gap and (both or gap_before > gap_after) {
    found.push(between(strip.before, distance))
  }

  if gap_after >= narrowest_gap and (both or gap_after >= gap_before) {
    found.push(between(distance, strip.after))
  }

  found
}

// A reading in the middle of a gap takes over half of what the strip had on that side.
fn needs_two(portion: Portion) -> Bool {
  span = i128(portion.strip.double_width())
  (2 * span - portion.strip.wider_gap()) * portion.share.abs() > 2 * span * limits.amber_share
}

// The roundest mark on the tape that's within a tenth of the gap from its middle.
fn between(near: Milli, far: Milli) -> Milli {
  proved require far - near >= narrowest_gap
  claim near < result < far

  // It's a whole hundredth, and in a narrow gap that's the nearest one to the middle.
  claim result % 10 == 0 and 5 * (2 * result - near - far).abs() <= max(far - near, 50)

  for step in [1000, 500, 100, 50] {
    mark = (near + far + step).floor_div(2 * step) * step
    if 5 * (2 * mark - near - far).abs() <= far - near { return mark }
  }

  (near + far + 10).floor_div(20) * 10
}

// It's over 10.0%, and there's a gap of 0.02 or more beside it.
pub spec fn needs_a_spot(portion: Portion) -> Bool {
  portion.share.abs() > 100 and has_room(portion.strip)
}

// It's strictly inside one of the strip's gaps, and that gap is 0.02 or more.
pub spec fn narrows(spot: Milli, strip: Strip) -> Bool {
  here = strip.reading.distance
  (strip.before < spot < here and here - strip.before >= 20)
    or (here < spot < strip.after and strip.after - here >= 20)
}

// An overloaded strip has a spot of its own, and an overloaded distance has one in its flow.
spec fn is_relieved(portion: Portion, spots: [Milli], all: [Portion]) -> Bool {
  together = at(portion.strip.reading.distance, all)
  (not needs_a_spot(portion) or any spot in spots { narrows(spot, portion.strip) })
    and if is_pooled(portion, together) and has_room(portion.strip) {
      any spot in spots { narrows_flow(spot, together) }
    }
}

spec fn narrows_flow(spot: Milli, together: [Portion]) -> Bool {
  any it in together { not is_slack(it.strip.reading) and narrows(spot, it.strip) }
}

spec fn is_needed(spot: Milli, all: [Portion]) -> Bool {
  any portion in all {
    load(portion, all).abs() > 100 and narrows(spot, portion.strip)
  }
}

// The spots narrow the reading's strip and its pool, where those need it, and nothing else.
spec fn fits(spots: [Milli], overload: Overload) -> Bool {
  (own, pool) = (overload.portion, overload.pool else overload.portion)
  (not needs_a_spot(own) or any spot in spots { narrows(spot, own.strip) })
    and (not needs_a_spot(pool) or any spot in spots { narrows(spot, pool.strip) })
    and every spot in spots { narrows(spot, own.strip) or narrows(spot, pool.strip) }
}

proof fn meets_the_need(spots: [Milli], overload: Overload, all: [Portion]) {
  require all.has(overload.portion) and load(overload.portion, all).abs() > 100
  require overloads.is_judged(overload, all) and fits(spots, overload)
  claim is_relieved(overload.portion, spots, all)
  claim every spot in spots { is_needed(spot, all) }

  together = at(overload.portion.strip.reading.distance, all)
  if overload.pool is some(pool) {
    prove every spot in spots { narrows(spot, pool.strip) == narrows_flow(spot, together) }
    prove if has_room(overload.portion.strip) { needs_a_spot(pool) }
  }
}

pub spec fn is_rising(spots: [Milli]) -> Bool {
  every i in 1..spots.size { spots[i - 1] < spots[i] }
}

// A gap has one spot, whichever of its two strips asks for it.
spec fn splits(spot: Milli, near: Milli, far: Milli) -> Bool {
  far - near >= narrowest_gap and spot == between(near, far)
}
