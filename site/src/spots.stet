// Finds the strips that carry too much of the flow, and where another reading would narrow them.
import ./discharge { Discharge, Portion }
import ./limits
import ./numbers { Milli }
import ./strips { Strip }

// Nobody can stand a wading rod between two readings that are closer than this.
pub const narrowest_gap = 20

// An eddy counts by its size, since an error in it moves the total just as far.
pub fn is_overloaded(portion: Portion) -> Bool { portion.share.abs() > limits.amber_share }

// Every strip's spots, in the tape's order. Two strips can share the spot between them.
pub fn across(measured: Discharge) -> List<Milli> {
  // No overloaded strip is left out, and nobody is sent where there's no need to go.
  claim every portion in measured.portions {
    if needs_a_spot(portion) {
      any spot in result { narrows(spot, portion.strip) }
    }
  }

  claim every spot in result {
    any portion in measured.portions { needs_a_spot(portion) and narrows(spot, portion.strip) }
  }

  // It has each place that the advice on a strip names.
  claim every portion in measured.portions {
    if beside(portion) returns own {
      every spot in own { result.has(spot) }
    }
  }

  // Nobody is sent to one place twice, or to a place that's been measured.
  claim is_rising(result)
  claim every portion in measured.portions { not result.has(portion.strip.reading.distance) }

  portions = measured.portions
  prove every j in 0..portions.size {
    every i in 0..j {
      portions[i].strip.after <= portions[j].strip.reading.distance
        and portions[i].strip.reading.distance <= portions[j].strip.before
    }
  }

  var found = List<Milli>()
  for done, portion in portions {
    // Only the last spot can be in the gap before this strip, so only that one can come up again.
    invariant is_rising(found)
    invariant if found.last() is some(last) {
      done > 0
        and (last < portions[done - 1].strip.reading.distance
          or splits(
            last,
            portions[done - 1].strip.reading.distance,
            portions[done - 1].strip.after,
          ))
    }

    invariant every earlier in portions[..done] {
      if needs_a_spot(earlier) {
        any spot in found { narrows(spot, earlier.strip) }
      }
    }

    add_new(edit found, beside(portion))
  }

  found
}

fn add_new(edit found: List<Milli>, more: [Milli]) {
  proved require is_rising(found) and is_rising(more)
  proved require if found.last() is some(last) {
    every spot in more { last <= spot }
  }

  claim is_rising(found)
  claim every spot in found { (old found).has(spot) or more.has(spot) }
  claim every spot in old found { found.has(spot) }
  claim every spot in more { found.has(spot) }
  claim found.last() == if more.is_empty() { (old found).last() } else { more.last() }

  for spot in more {
    if found.last() != spot { found.push(spot) }
  }
}

// One spot in the strip's wider gap, or one on each side if that wouldn't narrow it enough.
pub fn beside(portion: Portion) -> List<Milli> {
  spec here = portion.strip.reading.distance
  claim (result.size > 0) == needs_a_spot(portion)
  claim every spot in result { narrows(spot, portion.strip) }
  claim every spot in result {
    splits(spot, portion.strip.before, here) or splits(spot, here, portion.strip.after)
  }

  claim is_rising(result)

  if not is_overloaded(portion) { return [] }
  strip = portion.strip
  distance = strip.reading.distance
  (gap_before, gap_after) = (distance - strip.before, strip.after - distance)
  both = needs_two(portion, max(gap_before, gap_after))

  var found = List<Milli>()
  if gap_before >= narrowest_gap and (both or gap_before > gap_after) {
    found.push(between(strip.before, distance))
  }

  if gap_after >= narrowest_gap and (both or gap_after >= gap_before) {
    found.push(between(distance, strip.after))
  }

  found
}

// A reading in the middle of a gap takes over half of what the strip had on that side.
fn needs_two(portion: Portion, wider_gap: Int) -> Bool {
  span = i128(portion.strip.double_width())
  (2 * span - wider_gap) * portion.share.abs() > 2 * span * limits.amber_share
}

// The roundest mark on the tape that's within a tenth of the gap from its middle.
fn between(near: Milli, far: Milli) -> Milli {
  proved require far - near >= narrowest_gap
  claim near < result < far

  // It's a whole hundredth, and in a narrow gap that's the nearest one to the middle.
  claim result % 10 == 0 and 5 * (2 * result - near - far).abs() <= max(far - near, 50)

  for step in [1000, 500, 100, 50] {
    mark = (near + far + step).floor_div(2 * step) * step
    if 5 * (2 * mark - near - far).abs() <= far - near { return mark }
  }

  (near + far + 10).floor_div(20) * 10
}

// It's over 10.0%, and there's a gap of 0.02 or more beside it.
pub spec fn needs_a_spot(portion: Portion) -> Bool {
  portion.share.abs() > 100 and has_room(portion.strip)
}

pub spec fn has_room(strip: Strip) -> Bool {
  max(strip.reading.distance - strip.before, strip.after - strip.reading.distance) >= 20
}

// The shown shares of all the readings at a distance, added together.
pub spec fn share_at(distance: Milli, portions: [Portion]) -> Int {
  portions.filter(it => it.strip.reading.distance == distance).sum(it => it.share)
}

pub spec fn narrows(spot: Milli, strip: Strip) -> Bool {
  strip.before < spot < strip.after and spot != strip.reading.distance
}

pub spec fn is_rising(spots: [Milli]) -> Bool {
  every i in 1..spots.size { spots[i - 1] < spots[i] }
}

// A gap has one spot, whichever of its two strips asks for it.
spec fn splits(spot: Milli, near: Milli, far: Milli) -> Bool {
  far - near >= narrowest_gap and spot == between(near, far)
}
