// The figures that the page shows: the discharge, and each strip's flow and share.
import ./lines { Line }
import ./numbers
import ./readings { Reading }
import ./rounding
import ./strips { Strip, flow_scale, true_flow }

// `flow` counts the last decimal place that's shown, and `share` is in tenths of a percent.
pub data Portion { strip: Strip, flow: Int, share: Int }

// `unit` is the exact flow that the last decimal place stands for. Only a report uses the first
// two.
pub table Precision   | places: Int | unit: Int {
  whole               | 0           | flow_scale
  tenths              | 1           | flow_scale / 10
  hundredths          | 2           | flow_scale / 100
  thousandths         | 3           | flow_scale / 1000
  ten_thousandths     | 4           | flow_scale / 10_000
  hundred_thousandths | 5           | flow_scale / 100_000
}

claim every precision: Precision {
  precision.unit * 10.power(precision.places) == strips.true_flow_scale
}

pub type Discharge {
  pub readonly portions: List<Portion>,  // These are in order along the tape.
  pub readonly total: Int,
  pub readonly precision: Precision,
  pub readonly is_incomplete: Bool,
}
  claim strips.tiles(strips_of(@portions))
  // The strips add up to the discharge as they're shown, and their shares to 100.0%.
  claim @portions.sum(portion => portion.flow) == @total
  claim @total == 0 or @portions.sum(portion => portion.share) == 1000
  // A flow is width times depth times velocity, and is off by less than its last digit. The total
  // is their exact sum, rounded with halves going up, so an eddy subtracts all that it carries.
  claim every portion in @portions {
    (true_flow(portion.strip) - portion.flow * @precision.unit).abs() < @precision.unit
  }
  claim -@precision.unit <= 2 * (net_flow(@portions) - @total * @precision.unit) < @precision.unit
  // A share is the strip's part of that exact sum, and is off by less than 0.1%.
  claim every portion in @portions {
    if @total == 0 {
      portion.share == 0
    } else {
      is_share(portion.share, true_flow(portion.strip), net_flow(@portions))
    }
  }
  claim every portion in @portions {
    if strips.is_slack(portion.strip.reading) { portion.share == 0 }
  }
  // Upstream flow never adds to the discharge, and downstream flow never takes from it.
  claim every portion in @portions {
    if portion.strip.reading.velocity <= 0 { portion.flow <= 0 }
  }
  claim every portion in @portions {
    if portion.strip.reading.velocity >= 0 { portion.flow >= 0 }
  }

pub fn of(lines: [Line]) -> Discharge {
  claim result.is_incomplete == any line in lines { line.content is :unreadable(_) }

  // Each readable line has one strip, and there are no others.
  spec along = strips_of(result.portions).map(strip => strip.reading)
  claim is_permutation(along, lines.filter_map(line => line.reading()))
  claim every line in lines {
    if line.content is :reading(reading) { along.has(reading) }
  }

  claim strips.has_banks_outermost(along)

  cut = strips.cut(lines.filter_map(line => line.reading()))
  precision = precision_for(cut.map(strip => strip.exact_flow()))
  add_up(cut, precision, lines.any(line => line.is_unreadable()))
}

pub fn Discharge.strips(self) -> List<Strip> {
  claim identical(result, strips_of(@portions))

  @portions.map(portion => portion.strip)
}

// The same strips, rounded as a report gives them. That starts again from their exact flows, since
// rounding the page's 5.605 would turn 5.6046 into 5.61.
pub fn Discharge.to_three_figures(self) -> Discharge {
  claim identical(strips_of(result.portions), strips_of(@portions))
    and result.is_incomplete == @is_incomplete

  // It has no more decimals than the page, and no more than three figures unless it's whole.
  claim result.precision.places <= @precision.places
  claim result.total.abs() < 1000 or result.precision.places == 0

  // It has as many decimals as those two rules allow.
  claim every finer: Precision {
    if result.precision.places < finer.places <= @precision.places {
      not rounds_under_1000(net_flow(@portions), finer.unit)
    }
  }

  cut = @strips()
  net = cut.map(strip => strip.exact_flow()).sum()
  prove net == net_flow(@portions)
  add_up(cut, three_figure_precision(net, @precision), @is_incomplete)
}

fn three_figure_precision(flow: i128, finest: Precision) -> Precision {
  claim result.places <= finest.places
  claim rounds_under_1000(flow, result.unit) or result.places == 0
  claim every finer: Precision {
    if result.places < finer.places <= finest.places { not rounds_under_1000(flow, finer.unit) }
  }

  Precision.all.last_where(it => it.places <= finest.places and has_few_figures(flow, it))
    else :whole
}

fn has_few_figures(flow: i128, precision: Precision) -> Bool {
  claim result == rounds_under_1000(flow, precision.unit)

  rounding.divide([flow], precision.unit)[0].abs() < 1000
}

// Halves go up, so 999.5 units round to 1000, and -999.5 to -999.
spec fn rounds_under_1000(flow: Int, unit: Int) -> Bool { -1999 * unit <= 2 * flow < 1999 * unit }

fn add_up(cut: [Strip], precision: Precision, is_incomplete: Bool) -> Discharge {
  proved require strips.tiles(cut)
  claim identical(strips_of(result.portions), cut) and result.is_incomplete == is_incomplete
  claim result.precision == precision

  exact = cut.map(strip => strip.exact_flow())
  flows = rounding.divide(exact, precision.unit)
  total = flows.sum()
  shares = if total == 0 { List.filled(cut.size, 0) } else { shares_of(exact) }

  var portions = List<Portion>()
  for i, strip in cut {
    portions.push(Portion { strip, flow: flows[i], share: shares[i] })
  }

  prove net_flow(portions) == exact.sum()
  prove every i in 0..cut.size {
    true_flow(portions[i].strip) == exact[i] and portions[i].share == shares[i]
  }

  Discharge { portions, total, precision, is_incomplete }
}

pub spec fn strips_of(portions: [Portion]) -> [Strip] { portions.map(portion => portion.strip) }

pub spec fn net_flow(portions: [Portion]) -> Int {
  portions.sum(portion => true_flow(portion.strip))
}

pub spec fn is_share(share: Int, part: Int, whole: Int) -> Bool {
  opaque
  (1000 * part - share * whole).abs() < whole.abs()
}

// A share that's shown as 10.0% or less is really under 10.1%.
pub proof fn small_share_is_small(share: Int, part: Int, whole: Int) {
  about is_share
  claim if is_share(share, part, whole) and share.abs() <= 100 {
    1000 * part.abs() < 101 * whole.abs()
  }
}

pub proof fn nothing_has_no_share(share: Int, part: Int, whole: Int) {
  about is_share
  claim if is_share(share, part, whole) and part == 0 { share == 0 }
}

// Nothing has a share of a discharge of zero.
pub fn Discharge.has_shares(self) -> Bool { @total != 0 }

pub fn Discharge.show(self, flow: Int) -> Text { numbers.fixed(flow, @precision.places) }

// A smaller stream gets more decimals, so that its strips don't all round to nothing.
fn precision_for(exact: [i128]) -> Precision {
  moving = exact.map(flow => flow.abs()).sum()
  if moving == 0 or moving >= 10 * flow_scale { return :hundredths }
  if moving >= flow_scale { return :thousandths }
  if moving >= flow_scale / 10 { :ten_thousandths } else { :hundred_thousandths }
}

fn shares_of(exact: [i128]) -> List<Int> {
  require exact.sum() != 0
  claim result.size == exact.size and result.sum() == 1000
  claim every i in 0..exact.size { is_share(result[i], exact[i], exact.sum()) }

  net = exact.sum()
  if net > 0 {
    rounding.divide(exact.map(flow => flow * 1000), net)
  } else {
    rounding.divide(exact.map(flow => flow * -1000), -net)
  }
}

// These are in thousandths. They're for a sanity check, and the discharge doesn't depend on them.
pub data Channel { width: Int, area: Int, mean_velocity: Int }

// There's no channel until the readings enclose some water.
pub fn Discharge.channel(self) -> Channel? {
  // The water and the dry land together reach from the first reading to the last.
  spec along = strips_of(@portions).map(strip => strip.reading)
  claim if result is some(channel) {
    along.size > 0
      and channel.width + dry_land(along) == along[along.size - 1].distance - along[0].distance
  }

  cut = @strips()
  double_area = cut.map(strip => i128(strip.double_width()) * strip.reading.depth).sum()
  flow = cut.map(strip => strip.exact_flow()).sum()
  Channel {
    width: water_width(cut.map(strip => strip.reading)),
    area: Int(try double_area.div_round(2000, :half_up)),
    mean_velocity: Int(try flow.div_round(double_area, :half_up)),
  }
}

fn water_width(along: [Reading]) -> Int {
  var width = 0
  for i in 1..along.size {
    invariant if along.size > 0 {
      width + dry_land(along[..i]) == along[i - 1].distance - along[0].distance
    }

    (near, far) = (along[i - 1], along[i])
    if near.depth > 0 or far.depth > 0 { width += far.distance - near.distance }
  }

  width
}

// The gaps between neighbouring readings that both have a depth of zero.
spec fn dry_land(along: [Reading]) -> Int {
  range_list(1, along.size).sum(i => {
    if along[i - 1].depth == 0 and along[i].depth == 0 {
      along[i].distance - along[i - 1].distance
    } else {
      0
    }
  })
}
