// Lays out the drawing of the river's cross-section, in the units of its SVG.
import ./marks { Level }
import ./margin { AnnotatedLine }
import ./numbers { Milli }
import ./review { Review }
import ./spots

pub const width = 480.0
pub const height = 190.0
pub const surface = 56.0

const side = 20.0
const deepest_drawn = 120.0
const label_width = 42.0

// `x` is where the strip's reading was taken, and `pace` is its speed as a part of the fastest.
pub data DrawnStrip {
  key line: Int,
  left: F64,
  right: F64,
  x: F64,
  bed: F64,
  pace: F64,
  is_upstream: Bool,
  level: Level?,
}

pub data Tick { key label: Text, x: F64 }

// A place to measure. Labels go on two tiers, and one that fits on neither is left out.
pub data Pin { key distance: Milli, x: F64, tier: Int? }

pub data Profile { strips: List<DrawnStrip>, ticks: List<Tick>, pins: List<Pin>, deepest: Int }

type Axis { first: Int, last: Int }

fn Axis.x(self, distance: Int) -> F64 {
  side + F64(distance - @first) * (width - 2.0 * side) / F64(@last - @first)
}

// There's nothing to draw until the readings have some width and some depth.
pub fn of(reviewed: Review, annotated: [AnnotatedLine]) -> Profile? {
  strips = reviewed.discharge.strips()
  axis = Axis { first: (try strips.first()).before, last: (try strips.last()).after }
  deepest = try strips.map(strip => strip.reading.depth).max()
  fastest = try strips.map(strip => strip.reading.velocity.abs()).max()
  if axis.first == axis.last or deepest == 0 { return none }

  drawn = strips.map(strip => {
    reading = strip.reading
    x = axis.x(reading.distance)
    DrawnStrip {
      line: reading.line,
      left: (axis.x(strip.before) + x) / 2.0,
      right: (axis.x(strip.after) + x) / 2.0,
      x,
      bed: surface + F64(reading.depth) * deepest_drawn / F64(deepest),
      pace: F64(reading.velocity.abs()) / F64(max(fastest, 1)),
      is_upstream: reading.velocity < 0,
      level: annotated[reading.line - 1].level(),
    }
  })

  Profile {
    strips: drawn,
    ticks: ticks(axis),
    pins: pins(spots.across(reviewed.discharge), axis),
    deepest,
  }
}

fn ticks(axis: Axis) -> List<Tick> {
  step = tick_step(axis.last - axis.first)
  var found = List<Tick>()
  for n in axis.first.ceil_div(step)..=axis.last.floor_div(step) {
    found.push(Tick { label: numbers.show(n * step).without_trailing_zeros(), x: axis.x(n * step) })
  }

  found
}

// The smallest round step that crosses the span in ten or fewer.
fn tick_step(span: Int) -> Int {
  var power = 1
  loop {
    for step in [power, 2 * power, 5 * power] {
      if span <= 10 * step { return step }
    }

    power *= 10
  }
}

fn pins(distances: [Milli], axis: Axis) -> List<Pin> {
  var found = List<Pin>(), free_from = [0.0, 0.0]
  for distance in distances {
    x = axis.x(distance)
    tier = free_from.find_where(edge => edge <= x)
    if tier is some(taken) { free_from[taken] = x + label_width }
    found.push(Pin { distance, x, tier })
  }

  found
}

// An SVG path round the banks and the bed. It starts and ends outside the picture.
pub fn Profile.ground(self) -> Text {
  bed = @strips.map(strip => "L{strip.x} {strip.bed}").join(" ")
  "M-2 {surface} H{side} {bed} V{surface} H{width + 2.0} V{height + 2.0} H-2 Z"
}
