// Checks each depth and velocity against those beside it along the tape.
import ./limits
import ./marks { Finding, Mark }
import ./numbers
import ./readings { Field, Reading }
import ./units { Units }

// `along` has to be in the tape's order.
pub fn check(along: [Reading], units: Units) -> List<Mark> {
  // The claims in doubts.stet rely on this check adding no other kind of mark.
  claim every mark in result { mark.finding.field() is some(:depth | :velocity) }

  depths = check_field(:depth, along.map(reading => Int(reading.depth)), limits.deepest(units))
  velocities =
    check_field(:velocity, along.map(reading => Int(reading.velocity)), limits.fastest(units))
  var found = List<Mark>()
  for i, reading in along {
    for doubt in [depths[i], velocities[i], check_vertical(reading), check_current(along, i)] {
      if doubt is some(finding) { found.push(Mark { line: reading.line, finding }) }
    }
  }

  found
}

fn check_field(field: Field, values: [Int], wading_limit: Int) -> List<Finding?> {
  usual = numbers.usual_size(values) else 0
  List.filled_by(values.size, i => {
    if likely_value(values, i, usual) is some(likely) {
      return some(Finding.slipped(field, likely))
    }

    if values[i].abs() > wading_limit { some(Finding.beyond_wading(field)) } else { none }
  })
}

// What was probably meant, if this value's decimal point seems to have slipped. A hand that slips
// once often does it again on the next line, so two values in a row can stand out together.
fn likely_value(values: [Int], i: Int, usual: Int) -> Int? {
  for (start, end) in [(i, i + 1), (i - 1, i + 1), (i, i + 2)] {
    if start < 0 or end > values.size { continue }
    flanks = [values.get(start - 1), values.get(end)].filter_map(it => it).filter(it => it != 0)
    run = values[start..end]
    if flanks.is_empty() { continue }
    if flanks.size < run.size
        and not is_backed(values, start - 1, -1)
        and not is_backed(values, end, 1) {
      continue
    }

    if run.all(value => is_spike(value, flanks, usual)) { return values[i] / 10 }
    if run.all(value => is_notch(value, flanks, usual)) { return values[i] * 10 }
  }

  none
}

// One reading can outvote two only if it isn't out of line with the next one beyond it.
fn is_backed(values: [Int], at: Int, step: Int) -> Bool {
  (flank, beyond) = (values.get(at) else 0, values.get(at + step) else 0)
  limits.slip_ratio * flank.abs() > beyond.abs()
}

// The comparison with the usual value stops a good reading from looking large beside a bad one.
fn is_spike(value: Int, flanks: [Int], usual: Int) -> Bool {
  flanks.all(flank => value.abs() >= limits.slip_ratio * flank.abs())
    and 2 * value.abs() > 3 * usual
}

// Small values are natural beside a bank, and where the current turns into an eddy.
fn is_notch(value: Int, flanks: [Int], usual: Int) -> Bool {
  flanks.size == 2
    and flanks.all(flank => flank * value > 0 and flank.abs() >= limits.slip_ratio * value.abs())
    and 2 * value.abs() < usual
}

// A slip in one velocity may move the mean too little to stand out from its neighbours.
fn check_vertical(reading: Reading) -> Finding? {
  speeds = reading.averaged.map(velocity => velocity.abs())
  (slowest, fastest) = (try speeds.min(), try speeds.max())
  if fastest > 0 and fastest >= limits.pair_ratio * slowest {
    :uneven(reading.averaged)
  } else {
    none
  }
}

fn check_current(along: [Reading], i: Int) -> Finding? {
  reading = along[i]
  if reading.depth == 0 {
    return if reading.velocity == 0 { none } else { :dry_but_moving }
  }

  (before, after) = (try along.get(i - 1), try along.get(i + 1))
  if reading.velocity > 0 or before.velocity <= 0 or after.velocity <= 0 { return none }
  if reading.velocity < 0 { :lone_upstream } else { :lone_still }
}
