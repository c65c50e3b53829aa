// What can be wrong with a line, and how serious each thing is.
import ./limits
import ./lines { Problem }
import ./numbers { Milli }
import ./readings { Field }

pub type Level = amber | red

pub type Finding =
  | unreadable(Problem)
  | runs_backward(from: Milli)
  | jumps_ahead
  | unknown_side
  | no_width
  | repeated(first_line: Int)
  | wide_gap(gap: Int, usual: Int)
  | open_edge
  | slipped(field: Field, likely: Int)
  | uneven(velocities: List<Milli>)
  | beyond_wading(Field)
  | lone_upstream
  | lone_still
  | dry_but_moving
  | overloaded(share: Int)

pub data Mark { line: Int, finding: Finding }

pub fn Finding.level(self) -> Level {
  claim if self is :overloaded(share) { (result == :red) == (share > 150 or share < -150) }

  match self {
    :unreadable(_) | :runs_backward(_) | :jumps_ahead | :unknown_side | :no_width => :red
    :slipped(:depth, _) => :red
    :overloaded(share) => if share.abs() > limits.red_share { :red } else { :amber }
    // A rock can change the velocity tenfold, so that's less sure to be a slip than a depth is.
    :slipped(_, _) | :beyond_wading(_) | :lone_upstream | :lone_still | :dry_but_moving => :amber
    :uneven(_) | :repeated(_) | :wide_gap(_, _) | :open_edge => :amber
  }
}

// The number in a reading that the finding casts doubt on.
pub fn Finding.field(self) -> Field? {
  match self {
    :runs_backward(_) | :jumps_ahead | :unknown_side | :no_width => :distance
    :repeated(_) | :wide_gap(_, _) => :distance
    :slipped(field, _) | :beyond_wading(field) => field
    :dry_but_moving => :depth
    :uneven(_) | :lone_upstream | :lone_still => :velocity
    :unreadable(_) | :open_edge | :overloaded(_) => none
  }
}

// Whether writing "checked" on the line settles it. Some things are wrong even if the numbers are
// right.
pub fn Finding.can_be_vouched_for(self) -> Bool {
  match self {
    :unreadable(_) | :runs_backward(_) | :jumps_ahead | :unknown_side => false
    :no_width | :open_edge | :overloaded(_) => false
    else => true
  }
}
