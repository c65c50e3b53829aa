// What the page says about each finding.
import ./cells
import ./columns { Column, Fault, Header }
import ./lines { Line, Problem }
import ./overloads { Overload }
import ./readings { Field }
import ./spots
import ./units { Unit, Units }
import ./words { Word }
import ./margin { AnnotatedLine }
import ./marks { Finding }
import ./numbers { Milli }

pub fn title(finding: Finding) -> Str {
  match finding {
    :unreadable(_) => "Unreadable"
    :runs_backward(_) => "Runs backward"
    :jumps_ahead => "Jumps ahead"
    :unknown_side => "Which side?"
    :no_width => "Adds nothing"
    :repeated(_) => "Repeated distance"
    :wide_gap(_, _) => "Wide gap"
    :open_edge => "No water’s edge"
    :slipped(_, _) => "Slipped decimal?"
    :uneven(_) => "Velocities differ"
    :beyond_wading(:depth) => "Too deep to wade"
    :beyond_wading(_) => "Too fast to wade"
    :lone_upstream => "Stray minus?"
    :lone_still => "No current?"
    :dry_but_moving => "No depth?"
    :overloaded(_) => "Too much flow"
  }
}

// A word or two for the end of a line. If nothing is wrong, it owns up to how the line was taken.
pub fn tag(annotated: AnnotatedLine) -> Text? {
  if annotated.findings.first() is some(first) {
    return title(first)
      + (if annotated.findings.size > 1 { " +{annotated.findings.size - 1}" } else { "" })
  }

  match annotated.line.content {
    :heading => "Heading"
    :header(_) => "Header"
    :reading(reading) if reading.is_checked => "Vouched for"
    :reading(reading) if not reading.averaged.is_empty() => "Mean {numbers.show(reading.velocity)}"
    :reading(reading) if reading.velocity < 0 => "Subtracts"
    else => none
  }
}

// What's wrong and what to do about it.
pub fn advice(finding: Finding, units: Units) -> Text {
  match finding {
    :unreadable(problem) => why_unreadable(problem, units) + what_is_left_out(problem)
    :runs_backward(from) => "The tape had already reached {length(from, units)}. {out_of_order}"
    :jumps_ahead => "It’s farther along the tape than the lines after it. {out_of_order}"
    :unknown_side => "One reading at this distance has flow and another has none, so their order matters. Put this line in its place, without “extra”."
    :no_width => "It stands between two other readings at this distance, so its strip has no width and it adds nothing. Drop one of these lines by starting it with #."
    :repeated(first) => "Line {first} has this distance too. To drop one of them, start it with #."
    :wide_gap(gap, usual) => "It borders a gap of {length(gap, units)}, where {length(usual, units)} is usual. Check the distance, or fill the gap."
    :open_edge => "The water is still moving here, and no flow beyond it is counted. Add a line for the edge. At a wall, that’s a dry line at the same distance, with “checked” on the second of the two."
    :slipped(field, likely) => "The {field.name} is far from its neighbours’. Was it {quantity(likely, field, units)}? If you can’t be sure, measure it again."
    :uneven(velocities) =>
      "Its {listed(velocities, units)}, are far apart. Did one slip, or is the bed weedy?"
    :beyond_wading(field) => "Check the {field.name}, and that these notes are in {units.name}."
    :lone_upstream => "It runs upstream between two readings that run down, and so it subtracts."
    :lone_still => "The water moves on both sides. Was there a rock, or was the meter fouled?"
    :dry_but_moving => "It has a velocity but a depth of zero, so it adds nothing."
    :overloaded(share) => "{numbers.percent(share.abs())} of the discharge rests on this reading."
  }
}

fn listed(velocities: [Milli], units: Units) -> Text {
  all = velocities.map(velocity => quantity(velocity, :velocity, units))
  count = if all.size == 2 { "two" } else { "three" }
  "{count} velocities, {all[..all.size - 1].join(", ")} and {all[all.size - 1]}"
}

const out_of_order = "If you took this one afterward, write “extra” after its numbers."
const two_velocities = "Write two velocities as 0.62/0.48, and start a remark with #."
const mixes = "Give V0.6 alone, V0.2 and V0.8, or all three."

fn why_unreadable(problem: Problem, units: Units) -> Text {
  match problem {
    :missing(field) => "There’s no {field.name}."
    :not_a_number(:distance, word) if not word.has_digit() =>
      "{quoted(word)} isn’t a distance. If this is a remark, start it with #."
    :not_a_number(:velocity, word) if word.runs_on() =>
      "Can’t read {quoted(word)} as a velocity.{lookalike_hint(word)} {two_velocities}"
    :not_a_number(field, word) =>
      "Can’t read {quoted(word)} as a {field.name}.{lookalike_hint(word)}"
    :negative_depth(_) => "A depth can’t be negative."
    :another_reading(word) => "{quoted(word)} looks like another reading. Break the line before it, or start the remark with #."
    :surplus(word) => "{quoted(word)} is one number too many. {two_velocities}"
    :spreadsheet_error(word) =>
      "{quoted(word)} is a spreadsheet’s error. Put the number in its place."
    :ignored_unit(unit, instead, could_be_title) => {
      choice = if instead is some(other) { ", or choose {other.label}" } else { "" }
      if_a_title = if could_be_title {
        " If the line is only a title, start it with #."
      } else {
        ""
      }

      "The unit {quoted(unit)} isn’t the page’s, and is ignored here. Put it in brackets after its column’s name, in a header of one line{choice}.{if_a_title}"
    }
    :empty_cell(:middle, _) => "There’s no velocity. {mixes}"
    :empty_cell(role, _) if role.field == :velocity => "There’s no {role.label}. {mixes}"
    :empty_cell(role, _) => "There’s no {role.label}."
    :misplaced_pair(word) => "A pair such as {quoted(word)} goes in V0.6, with V0.2 and V0.8 empty."
    :no_column(word) => "{quoted(word)} is beyond the last column. Look for a separator too many, or put the remark in double quotes."
    :unclosed_quote(word) => "The quote at {quoted(word)} is never closed."
    :no_separator(separator) => "It has no {separator.name}, so it can’t be cut into the header’s columns. To add a reading without one, write its distance, depth and velocity in {units.name}, and then “extra”."
    :bad_header(_, fault) => why_unusable(fault)
    :under_bad_header => "The header has to be put right first."
  }
}

fn what_is_left_out(problem: Problem) -> Str {
  match problem {
    :bad_header(_, _) => " No row is counted until then."
    :ignored_unit(_, _, _) => ""  // The harm is that the other lines may be counted wrongly.
    else => " The line isn’t counted."
  }
}

fn why_unusable(fault: Fault) -> Text {
  match fault {
    :unclosed_quote(word) => "The quote at {quoted(word)} is never closed. Close it."
    :no_velocity => "The header has no velocity column. Name one V0.2, V0.6, V0.8 or Velocity."
    :doubled(role, first, second) =>
      "{quoted(first)} and {quoted(second)} are two columns for the {role.label}. Rename one."
    :unknown_unit(role, name) => {
      known = Unit.all.filter(unit => role.allows(unit)).map(unit => Text(unit.symbol))
      "The unit in {quoted(name)} is unknown. Use one of {known.join(", ")}."
    }
    :doubtful_station(name) => "{quoted(name)} may be the distance, or only the vertical’s number. Name the distance’s column Tape."
    :mixed_units(metric, in_feet) =>
      "{quoted(metric)} needs Metres, but {quoted(in_feet)} needs Feet. Keep to one of them."
    :other_units(needed, name) =>
      "The unit in {quoted(name)} disagrees with the page’s. Choose {needed.label}."
  }
}

// On the screen, a letter O is nearly impossible to tell from a zero.
fn lookalike_hint(word: Word) -> Str {
  if word.looks_numeric() and not word.is_numeric() { " It has a letter O in it." } else { "" }
}

fn quoted(word: Word) -> Text {
  start = word.text.first_chars(24)
  if start == word.text { "“{start}”" } else { "“{start}…”" }
}

pub fn overload_advice(overload: Overload, units: Units) -> Text {
  places = spots.relieving(overload).map(spot => length(spot, units))
  remedy = if places.is_empty() {
    "There’s no room for another beside it, so repeat it."
  } else {
    "Measure at {places.join(" and ")}."
  }

  own = overload.portion.share
  pooled = overload.pool?.share else own
  alone = advice(:overloaded(own), units)
  together =
    "{numbers.percent(pooled.abs())} of the discharge rests on the readings at this distance."
  if pooled == own { return "{alone} {remedy}" }
  if overload.share() == pooled { "{together} {remedy}" } else { "{alone} {together} {remedy}" }
}

pub fn column_name(column: Column, index: Int) -> Text {
  if not cells.is_filled(column.name) { return "Column {index + 1}" }
  column.name.text.replace(`""`, `"`)
}

// How a column was taken, if it's used.
pub fn column_use(column: Column, units: Units) -> Text? {
  role = try column.role
  field = role.field else return role.label
  if column.brackets is none { return "{role.label} in {symbol(field, units)}" }
  "{role.label} in {column.unit()?.symbol else "an unknown unit"}"
}

pub fn unused_columns(header: Header) -> Text? {
  var names = List<Text>()
  for i, column in header.columns {
    if column.role is none { names.push(column_name(column, i)) }
  }

  if names.is_empty() { none } else { "Not used: {names.join(", ")}" }
}

// Names a line, and where to stand to measure it again.
pub fn place(line: Line, units: Units) -> Text {
  reading = line.reading() else return "Line {line.number}"
  "Line {line.number}, at {length(reading.distance, units)}"
}

pub fn length(thousandths: Int, units: Units) -> Text { quantity(thousandths, :distance, units) }

fn quantity(thousandths: Int, field: Field, units: Units) -> Text {
  "{numbers.show(thousandths)}\u{a0}{symbol(field, units)}"
}

fn symbol(field: Field, units: Units) -> Str {
  if field == :velocity { units.speed.symbol } else { units.length.symbol }
}
