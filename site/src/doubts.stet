// What looks wrong in the readings, apart from what the hydrographer has vouched for.
import ./discharge { Discharge, strips_of }
import ./lines { Line }
import ./marks { Mark }
import ./soundings
import ./strips { is_slack }
import ./tape
import ./units { Units }

pub fn of(lines: [Line], measured: Discharge, units: Units) -> List<Mark> {
  spec waded = tape.waded(lines.filter_map(line => line.reading()))
  claim tape.catches_all(result, waded, 1) or tape.catches_all(result, waded, -1)
  claim tape.is_in_order(waded) == every mark in result { not tape.is_about_order(mark) }
  claim every mark in result { mark.finding is not (:unreadable(_) | :overloaded(_)) }
  spec cut = strips_of(measured.portions)
  claim every strip in cut {
    if tape.has_unknown_side(strip, cut) {
      result.has(Mark { line: strip.reading.line, finding: :unknown_side })
    }
  }

  claim if result.is_empty() and cut.size > 1 {
    is_slack(cut[0].reading) and is_slack(cut[cut.size - 1].reading)
  }

  claim if result.is_empty() and cut.size > 1 {
    every strip in cut { is_slack(strip.reading) or strip.before < strip.after }
  }

  as_written = lines.filter_map(line => line.reading())
  strips = measured.strips()
  checked = Set.of(as_written.filter(reading => reading.is_checked).map(reading => reading.line))

  var found = tape.check_order(as_written)
  found.append(tape.check_faces(strips))
  found.append(tape.check_widths(strips))
  found.append(tape.check_spacing(strips))
  found.append(soundings.check(strips.map(strip => strip.reading), units))
  found.append(tape.check_edges(strips))
  found.filter(mark => not (checked.has(mark.line) and mark.finding.can_be_vouched_for()))
}
