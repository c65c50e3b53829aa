// What nobody may be sent home with, whatever is "checked". review.of claims that it never says
// Waders off over one of these. They're put without the marks that guard against them, and never
// run.
import ./columns
import ./discharge { Portion, net_flow, strips_of }
import ./lines { Line, has_a_reading }
import ./overloads
import ./preamble
import ./strips { is_slack, true_flow }
import ./tape
import ./units { Units }

pub spec fn has_unreadable_line(lines: [Line]) -> Bool {
  any line in lines { line.content is :unreadable(_) }
}

// Leaving out the extra lines, the tape counts neither only up nor only down.
pub spec fn runs_backward(lines: [Line]) -> Bool {
  not tape.is_in_order(tape.waded(lines.filter_map(line => line.reading())))
}

// The distances may only be the numbers of her verticals.
pub spec fn guesses_at_station(lines: [Line]) -> Bool {
  any line in lines {
    line.header() is some(header) and columns.guesses_at_station(header)
  }
}

// A line above the readings names other units than the page's. It isn't the header, which is
// obeyed, and she hasn't dropped it.
pub spec fn ignores_a_unit(lines: [Line], units: Units) -> Bool {
  any i, line in lines {
    not has_a_reading(lines[..i + 1])
      and line.content is not (:header(_) | :comment)
      and preamble.names_another_unit(line.text, units)
  }
}

// There's flow at one end of the tape, or there are no readings.
pub spec fn lacks_an_edge(portions: [Portion]) -> Bool {
  cut = strips_of(portions)
  cut.size == 0 or not is_slack(cut[0].reading) or not is_slack(cut[cut.size - 1].reading)
}

// Nothing says which side of a pier's face an extra reading's strip is on.
pub spec fn may_cover_a_pier(portions: [Portion]) -> Bool {
  cut = strips_of(portions)
  any strip in cut { tape.has_unknown_side(strip, cut) }
}

// A reading has flow, but its strip has no width.
pub spec fn loses_a_flow(portions: [Portion]) -> Bool {
  any strip in strips_of(portions) { not is_slack(strip.reading) and strip.before >= strip.after }
}

// One strip has 10.1% of the river or more, however the shares are rounded.
pub spec fn rests_on_one_reading(portions: [Portion]) -> Bool {
  any portion in portions {
    1000 * true_flow(portion.strip).abs() >= 101 * net_flow(portions)
  }
}

// Over 10.0% is shown at one distance that has room beside it, on however many lines.
pub spec fn rests_on_one_distance(portions: [Portion]) -> Bool {
  not overloads.is_spread_out(portions)
}
