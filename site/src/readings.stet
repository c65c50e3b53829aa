// What was measured at one place on the tape, whether it came from a plain line or a sheet's row.
import ./numbers { Milli }
import ./words { Span }

pub type Depth = Milli where it >= 0
pub type Field = distance | depth | velocity

pub data Reading {
  line: Int,  // Lines count from 1.
  distance: Milli,
  depth: Depth,
  velocity: Milli,                  // This is negative where the water runs upstream.
  spans: List<(Field, Span)> = [],  // Where each Field is. A velocity may be in several places.
  averaged: List<Milli> = [],       // The two or three velocities, if `velocity` is their mean.
  is_checked: Bool = false,         // The hydrographer vouches for it, however odd it looks.
  is_extra: Bool = false,           // It was taken afterward, so it may be out of order.
}

pub fn Reading.has_flow(self) -> Bool { @depth > 0 and @velocity != 0 }

// A half is rounded away from zero.
pub fn mean_of(upper: Milli, lower: Milli) -> Milli {
  sum = upper + lower
  sum / 2 + sum % 2
}
