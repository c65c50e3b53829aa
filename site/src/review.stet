// Puts the checks together, and answers the question: can the waders come off?
import ./columns
import ./discharge { Discharge, Portion }
import ./lines { Line, has_a_reading }
import ./marks { Mark }
import ./notes
import ./overloads { Overload, load }
import ./preamble
import ./soundings
import ./strips { is_slack, true_flow }
import ./tape
import ./units { Units }

pub type Verdict = no_readings | no_flow | stay | look_again | clear

pub type Review {
  pub readonly units: Units,
  pub readonly lines: List<Line>,
  pub readonly discharge: Discharge,
  pub readonly marks: List<Mark>,
  pub readonly verdict: Verdict,
}

pub fn of(text: Str, units: Units) -> Review {
  claim result.lines.map(line => line.text) == text.lines()
  claim identical(result.lines, notes.read(text, units))
  claim identical(result.discharge, discharge.of(result.lines))

  // An unreadable line is marked, and the total is incomplete just when there is one.
  claim every line in result.lines {
    if line.content is :unreadable(problem) {
      result.marks.has(Mark { line: line.number, finding: :unreadable(problem) })
    }
  }

  claim result.discharge.is_incomplete
    == any line in result.lines { line.content is :unreadable(_) }

  // A strip that's shown with over 10.0% of the flow is marked, even if its line says "checked". So
  // is each one with flow at a distance that's over 10.0%, with the worse of the two shares.
  spec portions = result.discharge.portions
  claim every portion in portions {
    if load(portion, portions).abs() > 100 {
      any mark in result.marks { is_overload_of(mark, portion, portions) }
    }
  }

  // No other strip is.
  claim every mark in result.marks {
    if mark.finding is :overloaded(share) {
      share.abs() > 100 and any portion in portions { is_overload_of(mark, portion, portions) }
    }
  }

  // A distance that runs backward is marked, even if its line says "checked", and keeps her in the
  // river. A tape that's in order gets no such mark.
  spec waded = tape.waded(result.lines.filter_map(line => line.reading()))
  claim tape.catches_all(result.marks, waded, 1) or tape.catches_all(result.marks, waded, -1)
  claim tape.is_in_order(waded) == every mark in result.marks { not tape.is_about_order(mark) }
  claim tape.is_in_order(waded) or result.verdict == :stay

  // Nobody is sent home with a figure in the page's units when a line above the readings names
  // some others, unless that's the header, which is obeyed, or she has dropped it.
  claim if result.verdict == :clear {
    every i, line in result.lines {
      has_a_reading(result.lines[..i + 1])
        or line.content is :header(_) | :comment
        or not preamble.names_another_unit(line.text, units)
    }
  }

  // Nor with distances that may only be the numbers of her verticals.
  claim every line in result.lines {
    if line.header() is some(header) and columns.guesses_at_station(header) {
      result.verdict == :stay
    }
  }

  // Nobody is sent home with a strip that may have been laid over a pier.
  spec cut = result.discharge.portions.map(portion => portion.strip)
  claim every strip in cut {
    if tape.has_unknown_side(strip, cut) { result.verdict != :clear }
  }

  // Whatever the lines say, nobody is sent home while there's flow at either end of the tape.
  claim if result.verdict == :clear {
    cut.size > 0 and is_slack(cut[0].reading) and is_slack(cut[cut.size - 1].reading)
  }

  // Nor while a reading's flow is lost in a strip that has no width.
  claim if result.verdict == :clear {
    every strip in cut { is_slack(strip.reading) or strip.before < strip.after }
  }

  // Nobody is sent home with a mark on the page, or with a total that's incomplete or isn't a flow.
  claim (result.verdict == :clear) == (result.marks.is_empty() and result.discharge.total > 0)
  claim if result.discharge.is_incomplete { result.verdict == :stay }

  // However the shares are rounded, nobody is sent home with 10.1% of the river on one reading.
  claim if result.verdict == :clear {
    every portion in result.discharge.portions {
      1000 * true_flow(portion.strip).abs() < 101 * discharge.net_flow(result.discharge.portions)
    }
  }

  // Nor with over 10.0% shown at one distance that has room beside it, on however many lines.
  claim if result.verdict == :clear { overloads.is_spread_out(portions) }

  lines = notes.read(text, units)
  measured = discharge.of(lines)
  prove if measured.total > 0 { discharge.net_flow(measured.portions) > 0 }
  found = lines.filter_map(unreadable_mark)
    + doubts(lines, measured, units)
    + overloads.of(measured).map(overload_mark)
  Review { units, lines, discharge: measured, marks: found, verdict: verdict_on(found, measured) }
}

fn unreadable_mark(line: Line) -> Mark? {
  :unreadable(problem) = line.content else return none
  Mark { line: line.number, finding: :unreadable(problem) }
}

pub fn overload_mark(overload: Overload) -> Mark {
  Mark { line: overload.portion.strip.reading.line, finding: :overloaded(overload.share()) }
}

spec fn is_overload_of(mark: Mark, portion: Portion, all: [Portion]) -> Bool {
  mark.line == portion.strip.reading.line
    and mark.finding is :overloaded(share)
    and share == load(portion, all)
}

// What looks wrong in the readings, apart from what the hydrographer has vouched for.
fn doubts(lines: [Line], measured: Discharge, units: Units) -> List<Mark> {
  spec waded = tape.waded(lines.filter_map(line => line.reading()))
  claim tape.catches_all(result, waded, 1) or tape.catches_all(result, waded, -1)
  claim tape.is_in_order(waded) == every mark in result { not tape.is_about_order(mark) }
  claim every mark in result { mark.finding is not (:unreadable(_) | :overloaded(_)) }
  spec cut = measured.portions.map(portion => portion.strip)
  claim every strip in cut {
    if tape.has_unknown_side(strip, cut) {
      result.has(Mark { line: strip.reading.line, finding: :unknown_side })
    }
  }

  claim if result.is_empty() and cut.size > 1 {
    is_slack(cut[0].reading) and is_slack(cut[cut.size - 1].reading)
  }

  claim if result.is_empty() and cut.size > 1 {
    every strip in cut { is_slack(strip.reading) or strip.before < strip.after }
  }

  as_written = lines.filter_map(line => line.reading())
  strips = measured.portions.map(portion => portion.strip)
  checked = Set.of(as_written.filter(reading => reading.is_checked).map(reading => reading.line))

  var found = tape.check_order(as_written)
  found.append(tape.check_faces(strips))
  found.append(tape.check_widths(strips))
  found.append(tape.check_spacing(strips))
  found.append(soundings.check(strips.map(strip => strip.reading), units))
  found.append(tape.check_edges(strips))
  found.filter(mark => not (checked.has(mark.line) and mark.finding.can_be_vouched_for()))
}

fn verdict_on(found: [Mark], measured: Discharge) -> Verdict {
  if found.any(mark => mark.finding.level() == :red) { return :stay }
  if measured.total <= 0 {
    return if measured.portions.is_empty() { :no_readings } else { :no_flow }
  }

  if found.is_empty() { :clear } else { :look_again }
}

// The marks that question what was written, in the order of their lines.
pub fn Review.queries(self) -> List<Mark> {
  claim every mark in @marks { result.has(mark) == (mark.finding is not :overloaded(_)) }

  @marks.filter(mark => mark.finding is not :overloaded(_)).sorted_by(mark => mark.line)
}

// The page says where to measure only if there are some of these.
pub fn Review.overloaded(self) -> List<Overload> {
  spec all = @discharge.portions
  claim result.map(it => it.portion) == all.filter(it => load(it, all).abs() > 100)

  overloads.of(@discharge)
}
