// The page's own thresholds. They're rules of thumb, and not any agency's standard.
import ./numbers { Milli }
import ./units { Units }

// A strip or a distance is overloaded above these shares of the discharge, in tenths of a percent.
pub const amber_share = 100
pub const red_share = 150

// Nobody can stand a wading rod between two readings that are closer than this.
pub const narrowest_gap = 20

// A slipped decimal is out by ten times. A real bed slopes, so less than that has to be enough.
pub const slip_ratio = 4

// The velocities in one vertical are suspect when one is at least this many times another.
pub const pair_ratio = 4

// A gap between readings is suspect when it's more than this many times the usual one.
pub const gap_ratio = 4

// Nobody wades in water that's deeper than this, or faster.
pub table deepest(units: Units) -> Milli {
  :metres => 2000
  :feet   => 6500
}

pub table fastest(units: Units) -> Milli {
  :metres => 3000
  :feet   => 10_000
}
