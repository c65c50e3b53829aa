// What the page says about each finding.
import ./margin { Row }
import ./marks { Finding }
import ./numbers

pub fn title(finding: Finding) -> Str {
  match finding {
    :unreadable(_) => "Unreadable"
    :runs_backward(_) => "Runs backward"
    :jumps_ahead => "Jumps ahead"
    :repeated(_) => "Repeated distance"
    :wide_gap(_, _) => "Wide gap"
    :open_edge => "No water’s edge"
    :slipped(_, _) => "Slipped decimal?"
    :beyond_wading(:depth) => "Too deep to wade"
    :beyond_wading(_) => "Too fast to wade"
    :lone_upstream => "Stray minus?"
    :lone_still => "No current?"
    :dry_but_moving => "No depth?"
    :overloaded(_) => "Too much flow"
  }
}

// A word or two for the end of a line. If nothing is wrong, it owns up to how the line was taken.
pub fn tag(row: Row) -> Text? {
  if row.findings.first() is some(first) {
    return title(first) + (if row.findings.size > 1 { " +{row.findings.size - 1}" } else { "" })
  }

  match row.line.content {
    :heading => "Heading"
    :reading(reading) if reading.is_checked => "Vouched for"
    :reading(reading) if reading.is_mean => "Mean {numbers.show(reading.velocity)}"
    :reading(reading) if reading.velocity < 0 => "Subtracts"
    else => none
  }
}
