// Puts the checks together, and answers the question: can the waders come off?
import ./discharge { Discharge, Portion }
import ./doubts
import ./hazards
import ./lines { Line }
import ./marks { Mark }
import ./notes
import ./overloads { Overload, load }
import ./tape
import ./units { Units }

pub type Verdict = no_readings | no_flow | stay | look_again | clear

pub type Review {
  pub readonly units: Units,
  pub readonly lines: List<Line>,
  pub readonly discharge: Discharge,
  pub readonly marks: List<Mark>,
  pub readonly verdict: Verdict,
}

pub fn of(text: Str, units: Units) -> Review {
  // The lines are hers, and the figures are theirs.
  claim result.lines.map(line => line.text) == text.lines()
  claim identical(result.lines, notes.read(text, units))
  claim identical(result.discharge, discharge.of(result.lines))
  claim result.discharge.is_incomplete == hazards.has_unreadable_line(result.lines)

  // These marks are given whatever is "checked".
  spec portions = result.discharge.portions
  claim marks_unreadable_lines(result.marks, result.lines)
  claim marks_just_the_overloads(result.marks, portions)
  claim marks_backward_distances(result.marks, result.lines)

  // It's Waders off just when there's no mark, and the river flows downstream.
  spec is_clear = result.verdict == :clear
  claim is_clear == (result.marks.is_empty() and result.discharge.total > 0)

  // So it's never Waders off over any of these.
  claim if is_clear { not hazards.has_unreadable_line(result.lines) }
  claim if is_clear { not hazards.runs_backward(result.lines) }
  claim if is_clear { not hazards.guesses_at_station(result.lines) }
  claim if is_clear { not hazards.ignores_a_unit(result.lines, units) }
  claim if is_clear { not hazards.lacks_an_edge(portions) }
  claim if is_clear { not hazards.may_cover_a_pier(portions) }
  claim if is_clear { not hazards.loses_a_flow(portions) }
  claim if is_clear { not hazards.rests_on_one_reading(portions) }
  claim if is_clear { not hazards.rests_on_one_distance(portions) }

  // The first three are worse than a second look: they make it "Keep your waders on".
  claim result.verdict == :stay
    or not (hazards.has_unreadable_line(result.lines)
      or hazards.runs_backward(result.lines)
      or hazards.guesses_at_station(result.lines))

  lines = notes.read(text, units)
  measured = discharge.of(lines)
  prove if measured.total > 0 { discharge.net_flow(measured.portions) > 0 }
  found = lines.filter_map(unreadable_mark)
    + doubts.of(lines, measured, units)
    + overloads.of(measured).map(overload_mark)
  Review { units, lines, discharge: measured, marks: found, verdict: verdict_on(found, measured) }
}

fn unreadable_mark(line: Line) -> Mark? {
  :unreadable(problem) = line.content else return none
  Mark { line: line.number, finding: :unreadable(problem) }
}

pub fn overload_mark(overload: Overload) -> Mark {
  Mark { line: overload.portion.strip.reading.line, finding: :overloaded(overload.share()) }
}

fn verdict_on(found: [Mark], measured: Discharge) -> Verdict {
  if found.any(mark => mark.finding.level() == :red) { return :stay }
  if measured.total <= 0 {
    return if measured.portions.is_empty() { :no_readings } else { :no_flow }
  }

  if found.is_empty() { :clear } else { :look_again }
}

// The marks that question what was written, in the order of their lines.
pub fn Review.queries(self) -> List<Mark> {
  claim every mark in @marks { result.has(mark) == (mark.finding is not :overloaded(_)) }

  @marks.filter(mark => mark.finding is not :overloaded(_)).sorted_by(mark => mark.line)
}

// The page says where to measure only if there are some of these.
pub fn Review.overloaded(self) -> List<Overload> {
  spec all = @discharge.portions
  claim result.map(it => it.portion) == all.filter(it => load(it, all).abs() > 100)

  overloads.of(@discharge)
}

spec fn marks_unreadable_lines(found: [Mark], lines: [Line]) -> Bool {
  every line in lines {
    if line.content is :unreadable(problem) {
      found.has(Mark { line: line.number, finding: :unreadable(problem) })
    }
  }
}

// A strip that's shown with over 10.0% of the flow is marked. So is each one with flow at a
// distance that's over 10.0%, with the worse of the two shares. No other strip is.
spec fn marks_just_the_overloads(found: [Mark], all: [Portion]) -> Bool {
  (every portion in all {
    if load(portion, all).abs() > 100 {
      any mark in found { is_overload_of(mark, portion, all) }
    }
  })
    and every mark in found {
      if mark.finding is :overloaded(share) {
        share.abs() > 100 and any portion in all { is_overload_of(mark, portion, all) }
      }
    }
}

spec fn is_overload_of(mark: Mark, portion: Portion, all: [Portion]) -> Bool {
  mark.line == portion.strip.reading.line
    and mark.finding is :overloaded(share)
    and share == load(portion, all)
}

// Of two distances that are the wrong way round, one is marked. A tape in order gets no such mark.
spec fn marks_backward_distances(found: [Mark], lines: [Line]) -> Bool {
  waded = tape.waded(lines.filter_map(line => line.reading()))
  (tape.catches_all(found, waded, 1) or tape.catches_all(found, waded, -1))
    and tape.is_in_order(waded) == every mark in found { not tape.is_about_order(mark) }
}
