// The figures that the page shows: the discharge, and each strip's flow and share.
import ./notes { Line }
import ./numbers
import ./rounding
import ./strips { Strip, flow_scale }

// `flow` counts the last decimal place that's shown, and `share` is in tenths of a percent.
pub data Portion { strip: Strip, flow: Int, share: Int }

// `unit` is the exact flow that the last decimal place stands for.
pub table Precision | places: Int | unit: Int {
  river             | 2           | flow_scale / 100
  stream            | 3           | flow_scale / 1000
  brook             | 4           | flow_scale / 10_000
  trickle           | 5           | flow_scale / 100_000
}

pub type Discharge {
  pub readonly portions: List<Portion>,  // These are in order along the tape.
  pub readonly total: Int,
  pub readonly precision: Precision,
  pub readonly is_incomplete: Bool,
}
  // The strips add up to the discharge as they're shown, and their shares to 100.0%.
  claim @portions.sum(portion => portion.flow) == @total
  claim @total == 0 or @portions.sum(portion => portion.share) == 1000
  // Upstream flow never adds to the discharge, and downstream flow never takes from it.
  claim every portion in @portions {
    if portion.strip.reading.velocity <= 0 { portion.flow <= 0 }
  }
  claim every portion in @portions {
    if portion.strip.reading.velocity >= 0 { portion.flow >= 0 }
  }

pub fn of(lines: [Line]) -> Discharge {
  claim result.is_incomplete == any line in lines { line.content is :unreadable(_) }

  // Each readable line has one strip, and there are no others.
  claim is_permutation(
    strips_of(result).map(strip => strip.reading),
    lines.filter_map(line => line.reading()),
  )
  claim strips.tiles(strips_of(result))

  // The total is the exact one, correctly rounded, and each flow is off by less than its last
  // digit.
  claim 2 * (exact_total(result) - result.total * result.precision.unit).abs()
    <= result.precision.unit
  claim every portion in result.portions {
    -result.precision.unit
      < portion.strip.exact_flow() - portion.flow * result.precision.unit
      < result.precision.unit
  }

  cut = strips.cut(lines.filter_map(line => line.reading()))
  exact = cut.map(strip => strip.exact_flow())
  precision = precision_for(exact)
  flows = rounding.divide(exact, precision.unit)
  total = flows.sum()
  shares = if total == 0 { List.filled(cut.size, 0) } else { shares_of(exact) }

  var portions = List<Portion>()
  for i, strip in cut {
    portions.push(Portion { strip, flow: flows[i], share: shares[i] })
  }

  Discharge { portions, total, precision, is_incomplete: lines.any(line => line.is_unreadable()) }
}

spec fn strips_of(discharge: Discharge) -> [Strip] {
  discharge.portions.map(portion => portion.strip)
}

spec fn exact_total(discharge: Discharge) -> Int {
  strips_of(discharge).map(strip => strip.exact_flow()).sum()
}

// Nothing has a share of a discharge of zero.
pub fn Discharge.has_shares(self) -> Bool { @total != 0 }

pub fn Discharge.show(self, flow: Int) -> Text { numbers.fixed(flow, @precision.places) }

// A smaller stream gets more decimals, so that its strips don't all round to nothing.
fn precision_for(exact: [i128]) -> Precision {
  moving = exact.map(flow => flow.abs()).sum()
  if moving == 0 or moving >= 10 * flow_scale { return :river }
  if moving >= flow_scale { return :stream }
  if moving >= flow_scale / 10 { :brook } else { :trickle }
}

fn shares_of(exact: [i128]) -> List<Int> {
  require exact.sum() != 0
  claim result.size == exact.size and result.sum() == 1000

  net = exact.sum()
  if net > 0 {
    rounding.divide(exact.map(flow => flow * 1000), net)
  } else {
    rounding.divide(exact.map(flow => flow * -1000), -net)
  }
}

// These are in thousandths. They're for a sanity check, and the discharge doesn't depend on them.
pub data Channel { width: Int, area: Int, mean_velocity: Int }

// There's no channel until the readings enclose some water.
pub fn Discharge.channel(self) -> Channel? {
  cut = @portions.map(portion => portion.strip)
  double_area = cut.map(strip => i128(strip.double_width()) * strip.reading.depth).sum()
  flow = cut.map(strip => strip.exact_flow()).sum()
  Channel {
    width: cut.sum(strip => strip.double_width()) / 2,
    area: Int(try double_area.div_round(2000, :half_up)),
    mean_velocity: Int(try flow.div_round(double_area, :half_up)),
  }
}
