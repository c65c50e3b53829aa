// Checks the distances along the tape.
import ./limits
import ./marks { Mark }
import ./notes { Reading }
import ./numbers
import ./strips { Strip }

// Marks the fewest lines that leave the rest in order, so that one wild distance doesn't condemn
// all those after it. The tape may count up or down, since a crossing can start from either bank.
pub fn check_order(readings: [Reading]) -> List<Mark> {
  crossing = readings.filter(reading => not reading.is_extra)
  counting_up = out_of_order(crossing, 1)
  counting_down = out_of_order(crossing, -1)
  if counting_down.size < counting_up.size { counting_down } else { counting_up }
}

fn out_of_order(readings: [Reading], direction: Int) -> List<Mark> {
  runs = longest_rises(readings.map(reading => reading.distance * direction))
  var found = List<Mark>(), to_keep = runs.max() else 0, last_kept: numbers.Milli? = none
  for i, reading in readings {
    if last_kept is some(last) and (reading.distance - last) * direction < 0 {
      found.push(Mark { line: reading.line, finding: :runs_backward(last) })
    } else if runs[i] < to_keep {
      found.push(Mark { line: reading.line, finding: :jumps_ahead })
    } else {
      last_kept = reading.distance
      to_keep -= 1
    }
  }

  found
}

// For each value, the most values that can be picked from there on without ever going down.
fn longest_rises(values: [Int]) -> List<Int> {
  // best_starts[n] is the highest value so far from which n + 1 can be picked.
  var best_starts = List<Int>(), lengths = List.filled(values.size, 0)
  for i, value in reverse values {
    followers = best_starts.partition_point(start => start >= value)
    if followers == best_starts.size {
      best_starts.push(value)
    } else {
      best_starts[followers] = value
    }

    lengths[i] = followers + 1
  }

  lengths
}

pub fn check_spacing(strips: [Strip]) -> List<Mark> {
  usual = numbers.usual_size(strips.map(strip => strip.after - strip.reading.distance))
  var found = List<Mark>()
  for i in 1..strips.size {
    (near, far) = (strips[i - 1].reading, strips[i].reading)
    gap = far.distance - near.distance
    is_dry = near.depth == 0 and far.depth == 0
    if gap == 0 {
      found.push(Mark {
        line: max(near.line, far.line),
        finding: :repeated(min(near.line, far.line)),
      })
    } else if usual is some(spacing) and gap > limits.gap_ratio * spacing and not is_dry {
      // A wide first gap leaves the first reading on its own, so that's the likelier mistake.
      line = if i == 1 { near.line } else { far.line }
      found.push(Mark { line, finding: :wide_gap(gap, spacing) })
    }
  }

  found
}

// If water is still moving at the first or last reading, some of the river wasn't measured.
pub fn check_edges(strips: [Strip]) -> List<Mark> {
  if strips.size < 2 { return [] }
  [strips[0].reading, strips[strips.size - 1].reading]
    .filter(end => end.depth > 0 and end.velocity != 0)
    .map(end => Mark { line: end.line, finding: :open_edge })
}
