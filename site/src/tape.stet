// Checks the distances along the tape.
import ./limits
import ./marks { Mark }
import ./numbers
import ./readings { Reading }
import ./strips { Strip, is_slack }

// Marks the fewest lines that leave the rest in order, so that one wild distance doesn't condemn
// all those after it. The tape may count up or down, since a crossing can start from either bank.
pub fn check_order(readings: [Reading]) -> List<Mark> {
  claim result.is_empty() == is_in_order(waded(readings))
  claim catches_all(result, waded(readings), 1) or catches_all(result, waded(readings), -1)
  claim every mark in result {
    is_about_order(mark) and any reading in waded(readings) { reading.line == mark.line }
  }

  // No other choice of readings to keep would mark fewer.
  claim every picks: List<Int> {
    if keeps_order(picks, waded(readings), 1) or keeps_order(picks, waded(readings), -1) {
      result.size <= waded(readings).size - picks.size
    }
  }

  crossing = readings.filter(reading => not reading.is_extra)
  counting_up = out_of_order(crossing, 1)
  counting_down = out_of_order(crossing, -1)
  if counting_down.size < counting_up.size { counting_down } else { counting_up }
}

pub spec fn waded(readings: [Reading]) -> [Reading] {
  readings.filter(reading => not reading.is_extra)
}

pub spec fn is_about_order(mark: Mark) -> Bool { mark.finding is :runs_backward(_) | :jumps_ahead }

pub spec fn is_in_order(readings: [Reading]) -> Bool {
  counts_one_way(readings, 1) or counts_one_way(readings, -1)
}

spec fn counts_one_way(readings: [Reading], direction: Int) -> Bool {
  every i in 1..readings.size {
    not goes_back(readings[i - 1].distance, readings[i].distance, direction)
  }
}

// Of any two readings that are the wrong way round, at least one is marked.
pub spec fn catches_all(found: [Mark], readings: [Reading], direction: Int) -> Bool {
  every later in 0..readings.size {
    every earlier in 0..later {
      if goes_back(readings[earlier].distance, readings[later].distance, direction) {
        is_marked(readings[earlier], found) or is_marked(readings[later], found)
      }
    }
  }
}

// `picks` are the positions of some of the readings, and those are in order.
spec fn keeps_order(picks: [Int], readings: [Reading], direction: Int) -> Bool {
  (every pick in picks { 0 <= pick < readings.size }) and every i in 1..picks.size {
    picks[i - 1] < picks[i]
      and not goes_back(readings[picks[i - 1]].distance, readings[picks[i]].distance, direction)
  }
}

spec fn goes_back(from: Int, to: Int, direction: Int) -> Bool {
  if direction > 0 { to < from } else { to > from }
}

spec fn is_marked(reading: Reading, found: [Mark]) -> Bool {
  any mark in found { mark.line == reading.line and is_about_order(mark) }
}

fn out_of_order(readings: [Reading], direction: Int) -> List<Mark> {
  proved require direction == 1 or direction == -1
  claim result.is_empty() == counts_one_way(readings, direction)
  claim catches_all(result, readings, direction)
  claim every mark in result {
    is_about_order(mark) and any reading in readings { reading.line == mark.line }
  }

  claim every picks: List<Int> {
    if keeps_order(picks, readings, direction) { result.size <= readings.size - picks.size }
  }

  runs = longest_rises(readings.map(reading => reading.distance * direction))
  var found = List<Mark>(), to_keep = runs.max() else 0, last_kept: numbers.Milli? = none
  spec longest = to_keep
  prove every picks: List<Int> {
    if keeps_order(picks, readings, direction) { picks.size <= longest }
  } by {
    picks_fit_their_run(picks, readings, direction, runs, 0)
  }

  for i, reading in readings {
    // Each reading is kept or marked, and the rest of a longest run can still be reached.
    invariant found.size + longest - to_keep == i
    invariant to_keep <= 0 or any next in i..readings.size {
      runs[next] >= to_keep
        and if last_kept is some(kept) { not goes_back(kept, readings[next].distance, direction) }
    }

    // The readings that were kept are in order, and end at `last_kept`.
    invariant every later in 0..i {
      every earlier in 0..later {
        if goes_back(readings[earlier].distance, readings[later].distance, direction) {
          is_marked(readings[earlier], found) or is_marked(readings[later], found)
        }
      }
    }

    invariant every earlier in 0..i {
      is_marked(readings[earlier], found)
        or (last_kept is some(kept) and not goes_back(readings[earlier].distance, kept, direction))
    }

    invariant if counts_one_way(readings, direction) {
      found.is_empty()
        and to_keep == readings.size - i
        and last_kept == readings.get(i - 1)?.distance
    }

    if last_kept is some(last) and (reading.distance - last) * direction < 0 {
      found.push(Mark { line: reading.line, finding: :runs_backward(last) })
    } else if runs[i] < to_keep {
      found.push(Mark { line: reading.line, finding: :jumps_ahead })
    } else {
      last_kept = reading.distance
      to_keep -= 1
    }
  }

  found
}

// No readings in order outnumber the run that starts at the first of them.
proof fn picks_fit_their_run(
  picks: [Int],
  readings: [Reading],
  direction: Int,
  runs: [Int],
  from: Int,
) {
  require keeps_order(picks, readings, direction) and runs.size == readings.size and from >= 0
  require every run in runs { run >= 1 }
  require every later in 0..runs.size {
    every earlier in 0..later {
      goes_back(readings[earlier].distance, readings[later].distance, direction)
        or runs[earlier] > runs[later]
    }
  }

  decreases picks.size - from
  claim if from < picks.size { picks.size - from <= runs[picks[from]] }

  if from + 1 < picks.size {
    picks_fit_their_run(picks, readings, direction, runs, from + 1)
  }
}

// For each value, the most values that can be picked from there on without ever going down.
fn longest_rises(values: [Int]) -> List<Int> {
  spec never_falls = every i in 1..values.size { values[i - 1] <= values[i] }
  claim result.size == values.size
  claim are_longest_rises(result, values, 0)
  claim if never_falls {
    every i in 0..values.size { result[i] == values.size - i }
  }

  // best_starts[n] is the highest value so far from which n + 1 can be picked.
  var best_starts = List<Int>(), lengths = List.filled(values.size, 0)
  for i, value in reverse values {
    // The lengths from here to the end are settled.
    invariant lengths.size == values.size and are_longest_rises(lengths, values, i)
    invariant every n in 0..best_starts.size {
      every m in 0..n { best_starts[m] >= best_starts[n] }
    }

    invariant every j in i..values.size {
      1 <= lengths[j] <= best_starts.size and values[j] <= best_starts[lengths[j] - 1]
    }

    invariant every n in 0..best_starts.size {
      any j in i..values.size { lengths[j] == n + 1 and values[j] == best_starts[n] }
    }

    followers = best_starts.partition_point(start => start >= value)
    if followers == best_starts.size {
      best_starts.push(value)
    } else {
      best_starts[followers] = value
    }

    lengths[i] = followers + 1
  }

  lengths
}

// Each length is one more than the longest that could follow it.
spec fn are_longest_rises(lengths: [Int], values: [Int], from: Int) -> Bool {
  require lengths.size == values.size and from >= 0

  every i in from..values.size {
    lengths[i] >= 1
      and (every next in i + 1..values.size {
        values[next] < values[i] or lengths[next] < lengths[i]
      })
      and (lengths[i] == 1 or any next in i + 1..values.size {
        values[next] >= values[i] and lengths[next] == lengths[i] - 1
      })
  }
}

// At a pier's face, only the order of the lines says which side the flow is on, and an extra
// reading has no place in that order.
pub fn check_faces(strips: [Strip]) -> List<Mark> {
  claim every mark in result { mark.finding == :unknown_side }
  claim every strip in strips {
    if has_unknown_side(strip, strips) {
      result.has(Mark { line: strip.reading.line, finding: :unknown_side })
    }
  }

  if strips.is_empty() { return [] }
  (near_end, far_end) = (strips[0].reading.distance, strips[strips.size - 1].reading.distance)
  along = strips.map(strip => strip.reading)
  measured = Set.of(along.map(it => (it.distance, it.has_flow())))
  along
    .filter(it => it.is_extra and near_end < it.distance < far_end)
    .filter(it => measured.has((it.distance, not it.has_flow())))
    .map(it => Mark { line: it.line, finding: :unknown_side })
}

// A reading that was taken afterward shares a distance in mid-river with another, and just one of
// them carries flow. Nothing in the notes says which side of that distance the flow is on.
pub spec fn has_unknown_side(strip: Strip, all: [Strip]) -> Bool {
  here = strip.reading
  here.is_extra
    and all.size > 0
    and all[0].reading.distance < here.distance < all[all.size - 1].reading.distance
    and any other in all {
      other.reading.distance == here.distance and is_slack(other.reading) != is_slack(here)
    }
}

// Of the readings at one distance, only the first and the last have any width.
pub fn check_widths(strips: [Strip]) -> List<Mark> {
  claim every mark in result { mark.finding == :no_width }
  claim every i in 1..strips.size - 1 {
    if not is_slack(strips[i].reading) and strips[i].before == strips[i].after {
      result.has(Mark { line: strips[i].reading.line, finding: :no_width })
    }
  }

  if strips.size < 3 { return [] }
  strips[1..strips.size - 1]
    .filter(strip => strip.reading.has_flow() and strip.double_width() == 0)
    .map(strip => Mark { line: strip.reading.line, finding: :no_width })
}

pub fn check_spacing(strips: [Strip]) -> List<Mark> {
  // The claims in doubts.stet rely on this check adding no other kind of mark.
  claim every mark in result { mark.finding is :repeated(_) | :wide_gap(_, _) }

  usual = numbers.usual_size(strips.map(strip => strip.after - strip.reading.distance))
  var found = List<Mark>()
  for i in 1..strips.size {
    (near, far) = (strips[i - 1].reading, strips[i].reading)
    gap = far.distance - near.distance
    is_dry = near.depth == 0 and far.depth == 0
    if gap == 0 {
      found.push(Mark {
        line: max(near.line, far.line),
        finding: :repeated(min(near.line, far.line)),
      })
    } else if usual is some(spacing) and gap > limits.gap_ratio * spacing and not is_dry {
      // A wide first gap leaves the first reading on its own, so that's the likelier mistake.
      line = if i == 1 { near.line } else { far.line }
      found.push(Mark { line, finding: :wide_gap(gap, spacing) })
    }
  }

  found
}

// If water is still moving at the first or last reading, some of the river wasn't measured.
pub fn check_edges(strips: [Strip]) -> List<Mark> {
  if strips.size < 2 { return [] }
  [strips[0].reading, strips[strips.size - 1].reading]
    .filter(end => end.has_flow())
    .map(end => Mark { line: end.line, finding: :open_edge })
}
