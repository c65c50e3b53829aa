// What the page says about the crossing as a whole.
import ./discharge { Channel }
import ./numbers
import ./review { Review, Verdict }
import ./units { Units }

pub table headline(verdict: Verdict) -> Str {
  :no_readings => "No readings yet"
  :no_flow     => "No downstream flow"
  :stay        => "Keep your waders on"
  :look_again  => "Look again before you go"
  :clear       => "Waders off"
}

pub fn reason(reviewed: Review) -> Text {
  match reviewed.verdict {
    :no_readings => "Paste your notes, with a tape distance, a depth and a velocity on each line."
    :no_flow if reviewed.discharge.portions.size == 1 => "One reading has no width. Add the rest."
    :no_flow => "The strips add up to zero or less. Check the velocities and their signs."
    :stay | :look_again => work_left(reviewed)
    :clear => "Nothing in these notes trips this page’s checks."
  }
}

fn work_left(reviewed: Review) -> Text {
  lines = Set.of(reviewed.queries().map(mark => mark.line)).size
  strips = reviewed.overloaded().size
  var parts = List<Text>()
  if lines > 0 { parts.push("{lines.with_noun("line", "lines")} to check") }
  if strips > 0 {
    parts.push("{strips.with_noun("strip", "strips")} carrying too much flow")
  }

  parts.join(", and ") + "."
}

// Why the discharge can't be taken at face value, if it can't.
pub fn caveat(reviewed: Review) -> Text? {
  claim reviewed.discharge.is_incomplete
    == (result is some(label) and label.starts_with("Incomplete"))

  if reviewed.discharge.is_incomplete {
    unreadable = reviewed.lines.count(line => line.is_unreadable())
    return "Incomplete: {unreadable.with_noun("line", "lines")} unreadable"
  }

  if reviewed.queries().is_empty() { none } else { "Counts doubtful lines as written" }
}

pub data Dimension { key name: Text, figure: Text, unit: Text }

// The page and the copy both list these.
pub fn dimensions(channel: Channel, units: Units) -> List<Dimension> {
  [
    Dimension { name: "Width", figure: numbers.show(channel.width), unit: units.length.symbol },
    Dimension { name: "Area", figure: numbers.show(channel.area), unit: "{units.length.symbol}²" },
    Dimension {
      name: "Mean velocity",
      figure: numbers.show(channel.mean_velocity),
      unit: units.speed.symbol,
    },
  ]
}
