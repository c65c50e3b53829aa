// Recognizes a field sheet's header, and works out what each of its columns holds.
import ./cells { Separator }
import ./readings { Field }
import ./units { Unit, Units }
import ./words { Word, is_space }

// The three velocities are named for how far down the meter was.
pub table Role | label: Str | field: Field? {
  distance     | "distance" | :distance
  depth        | "depth"    | :depth
  upper        | "V0.2"     | :velocity
  middle       | "V0.6"     | :velocity
  lower        | "V0.8"     | :velocity
  remark       | "remark"   | none
}

// A column with no role isn't used. `brackets` is what was in its brackets, if it holds numbers.
pub data Column { name: Word, role: Role?, brackets: Text? = none }

// The remark always has a column, even if it's one past those that were written.
pub data Header { separator: Separator, columns: List<Column>, unclosed: Word? }

// Why no row can be read by a header. The words are the names of the columns at fault.
pub type Fault =
  | unclosed_quote(Word)
  | no_velocity
  | doubled(Role, first: Word, second: Word)
  | unknown_unit(Role, Word)
  | doubtful_station(Word)
  | mixed_units(metric: Word, in_feet: Word)
  | other_units(Units, Word)

// The names to colour.
pub fn Fault.names(self) -> List<Word> {
  match self {
    :no_velocity => []
    :unclosed_quote(name) | :unknown_unit(_, name) | :other_units(_, name) => [name]
    :doubtful_station(name) => [name]
    :doubled(_, one, other) | :mixed_units(one, other) => [one, other]
  }
}

pub fn header_of(line: Str) -> Header? {
  separator = try Separator.all.first_where(it => line.has(it.byte))
  if cells.is_dropped(line, separator) { return none }
  written = cells.cut(line, separator)

  // A station is often the vertical's number, so it's only the distance if nothing else is.
  has_tape = written.all.any(name => column_of(name, none).role == :distance)
  var columns = written.all.map(name => column_of(name, if has_tape { none } else { :distance }))
  if not has_role(columns, :distance) or not has_role(columns, :depth) { return none }

  if not has_role(columns, :remark) {
    // A spreadsheet ends the header with an empty cell if its remarks have no name.
    after = (try columns.find_last_where(it => cells.is_filled(it.name))) + 1
    if after == columns.size {
      columns.push(Column { name: Word { text: "", start: line.size }, role: none })
    }

    columns[after].role = :remark
  }

  Header { separator, columns, unclosed: written.unclosed }
}

fn has_role(columns: [Column], role: Role) -> Bool { columns.any(it => it.role == role) }

fn column_of(name: Word, station: Role?) -> Column {
  plain = plain_name(name)
  (bare, unit) = cut_unit(plain)
  role = if bare == "station" { station } else { role_named(bare.replace(",", ".")) }
  Column { name, role, brackets: if role?.field is none { none } else { unit } }
}

fn plain_name(name: Word) -> Text {
  var plain = ""
  for char in name.text.lower_ascii().chars {
    if not is_space(char) { plain.push_char(char) }
  }

  plain
}

fn cut_unit(name: Str) -> (Str, Str?) {
  if name.strip_suffix(")")?.cut('(') is some((bare, some(unit))) { return (bare, unit) }
  if name.strip_suffix("]")?.cut('[') is some((bare, some(unit))) { return (bare, unit) }
  (name, none)
}

table role_named(name: Str) -> Role? {
  "tape" or "distance" or "dist" or "chainage" => :distance
  "depth"                                      => :depth
  "v0.2"                                       => :upper
  "v0.6" or "velocity" or "vel" or "v" or "speed" => :middle
  "v0.8"                                       => :lower
  "remarks" or "notes" or "comments"           => :remark
  else                                         => none
}

// The units that a header may give a column with this role.
pub fn Role.allows(self, unit: Unit) -> Bool {
  unit.converts_to is not none and unit.is_speed == (@field == :velocity)
}

// This is none if the column has no unit, or one that's unknown.
pub fn Column.unit(self) -> Unit? {
  (role, symbol) = (try @role, try @brackets)
  Unit.all.first_where(unit => unit.symbol == symbol and role.allows(unit))
}

// Choosing other units is only advised once it would be enough.
pub fn Header.fault(self, units: Units) -> Fault? {
  claim if result is none { is_unambiguous(self) and is_in(self, units) }
  claim if result is none { not guesses_at_station(self) }
  claim if result is some(:doubtful_station(_)) { guesses_at_station(self) }

  if @unclosed is some(word) { return :unclosed_quote(word) }
  if not @columns.any(it => it.role?.field == :velocity) { return :no_velocity }
  for role in Role.all {
    if @columns.filter(it => it.role == role) is [first, second, ..] {
      return :doubled(role, first.name, second.name)
    }
  }

  for column in @columns {
    role = column.role else continue
    if column.brackets is not none and column.unit() is none {
      return :unknown_unit(role, column.name)
    }
  }

  // The distances may be in a column whose name wasn't recognized.
  station = @columns.first_where(it => it.role == :distance and plain_name(it.name) == "station")
  has_unused = @columns.any(it => it.role is none and cells.is_filled(it.name))
  if has_unused and station is some(column) { return :doubtful_station(column.name) }

  metric = @columns.first_where(it => it.unit()?.converts_to == :metres)
  in_feet = @columns.first_where(it => it.unit()?.converts_to == :feet)
  match (metric, in_feet) {
    (some(one), some(other)) => :mixed_units(one.name, other.name)
    (some(column), none) if units != :metres => :other_units(:metres, column.name)
    (none, some(column)) if units != :feet => :other_units(:feet, column.name)
    else => none
  }
}

pub spec fn is_unambiguous(header: Header) -> Bool {
  every role: Role { header.columns.count(it => it.role == role) <= 1 }
}

// No used column has a unit that's unknown, or that belongs to the other choice.
pub spec fn is_in(header: Header, units: Units) -> Bool {
  every column in header.columns {
    column.role is none or column.brackets is none or column.unit()?.converts_to == units
  }
}

// The distances would come from a "Station" with no unit, while a named column goes unused.
pub spec fn guesses_at_station(header: Header) -> Bool {
  any station in header.columns {
    station.role == :distance
      and plain_name(station.name) == "station"
      and any other in header.columns { other.role is none and cells.is_filled(other.name) }
  }
}
