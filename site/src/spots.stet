// Finds the strips that carry too much of the flow, and where another reading would narrow them.
import ./discharge { Portion }
import ./limits
import ./numbers { Milli }

// Nobody can stand a wading rod between two readings that are closer than this.
pub const narrowest_gap = 20

// An eddy counts by its size, since an error in it moves the total just as far.
pub fn is_overloaded(portion: Portion) -> Bool { portion.share.abs() > limits.amber_share }

// One spot in the strip's wider gap, or one on each side if that wouldn't narrow it enough.
pub fn beside(portion: Portion) -> List<Milli> {
  spec here = portion.strip.reading.distance
  spec has_room = max(here - portion.strip.before, portion.strip.after - here) >= narrowest_gap
  claim (result.size > 0) == (portion.share.abs() > 100 and has_room)
  claim every spot in result {
    portion.strip.before < spot < portion.strip.after and spot != here
  }

  if not is_overloaded(portion) { return [] }
  strip = portion.strip
  distance = strip.reading.distance
  (gap_before, gap_after) = (distance - strip.before, strip.after - distance)
  both = needs_two(portion, max(gap_before, gap_after))

  var found = List<Milli>()
  if gap_before >= narrowest_gap and (both or gap_before > gap_after) {
    found.push(between(strip.before, distance))
  }

  if gap_after >= narrowest_gap and (both or gap_after >= gap_before) {
    found.push(between(distance, strip.after))
  }

  found
}

// A reading in the middle of a gap takes over half of what the strip had on that side.
fn needs_two(portion: Portion, wider_gap: Int) -> Bool {
  span = i128(portion.strip.double_width())
  (2 * span - wider_gap) * portion.share.abs() > 2 * span * limits.amber_share
}

// The roundest mark on the tape that's within a tenth of the gap from its middle.
fn between(near: Milli, far: Milli) -> Milli {
  proved require far - near >= narrowest_gap
  claim near < result < far

  for step in [1000, 500, 100, 50] {
    mark = (near + far + step).floor_div(2 * step) * step
    if 5 * (2 * mark - near - far).abs() <= far - near { return mark }
  }

  (near + far + 10).floor_div(20) * 10
}
