// Reads a row of a field sheet, taking each number from the column that the header gives it.
import ./cells { Cells }
import ./columns { Column, Header, Role }
import ./lines { Problem }
import ./numbers { Milli }
import ./readings { Field, Reading }
import ./remarks { Keyword }
import ./spreadsheet_errors { is_error }
import ./words { Word }

// What a number's cell holds. If that's two velocities, `value` is their mean.
data NumberCell {
  field: Field,
  word: Word,
  value: Milli,
  averaged: List<Milli>,
  keywords: List<Keyword>,
}

// No cell is filled. An error for the distance or the depth is a lost reading, so that isn't blank.
pub fn is_blank(row: Cells, header: Header) -> Bool {
  row.unclosed is none
    and not row.all.any(cells.is_filled)
    and error_under([:distance, :depth], row.all, header) is none
}

pub fn read(row: Cells, header: Header, line: Int) -> Reading fails Problem {
  proved require columns.is_unambiguous(header)
  claim if succeeds {
    result.line == line and is_read_from(result, row.all, header)
  }

  claim if succeeds {
    row.unclosed is none and not has_distance_or_depth_error(row.all, header)
  }

  claim if succeeds and has_velocity_error(row.all, header) { result.depth == 0 }

  // A row may have several faults, and its advice is about the first in this order.
  if error_for_number(row.all, header) is some(cell) { fail Problem.spreadsheet_error(cell) }
  if row.unclosed is some(word) { fail Problem.unclosed_quote(word) }
  read_columns(row.all, header, line)
}

// A spreadsheet's error that stands where a number is needed.
fn error_for_number(row: [Word], header: Header) -> Word? {
  claim if result is none { not has_distance_or_depth_error(row, header) }
  claim if result is not none and not has_distance_or_depth_error(row, header) {
    has_velocity_error(row, header) and any cell in row { cells.is_filled(cell) }
  }

  claim if result is none and has_velocity_error(row, header) {
    numbers_under(:depth, row, header) == [0] or every cell in row { not cells.is_filled(cell) }
  }

  if error_under([:distance, :depth], row, header) is some(cell) { return cell }
  cell = try error_under([:upper, :middle, :lower], row, header)
  if needs_velocity(row, header) { cell } else { none }
}

// A dry or blank row needs none. One whose depth is spoiled may not be dry.
fn needs_velocity(row: [Word], header: Header) -> Bool {
  depth = read_under(row, header, :depth) catch _ { return true }
  depth?.value != 0 and row.any(cells.is_filled)
}

fn error_under(roles: [Role], row: [Word], header: Header) -> Word? {
  roles.filter_map(role => cell_for(row, header, role)).first_where(is_error)
}

// Any error that's left stands where no number is needed, so it counts as an empty cell. Faults are
// found in the distance, the depth, the velocities, the remark and then the cells beyond.
fn read_columns(row: [Word], header: Header, line: Int) -> Reading fails Problem {
  proved require columns.is_unambiguous(header)
  claim if succeeds { result.line == line and is_read_from(result, row, header) }

  distance = read_under(row, header, :distance) else fail missing(row, header, :distance)
  depth = read_under(row, header, :depth) else fail missing(row, header, :depth)
  if depth.value < 0 { fail Problem.negative_depth(depth.word) }

  upper = read_under(row, header, :upper)
  middle = read_under(row, header, :middle)
  lower = read_under(row, header, :lower)
  if middle is some(pair) and not pair.averaged.is_empty() and (upper else lower) is not none {
    fail Problem.misplaced_pair(pair.word)
  }

  (velocity, averaged): (Milli, List<Milli>) = match (upper, middle, lower) {
    (none, some(only), none) => (only.value, only.averaged)
    (some(a), none, some(b)) => (readings.mean_of(a.value, b.value), [a.value, b.value])
    (some(a), some(b), some(c)) =>
      (weighted_mean(a.value, b.value, c.value), [a.value, b.value, c.value])
    (none, none, none) if depth.value == 0 => (0, [])
    (none, none, none) => fail missing(row, header, :middle)
    (some(_), _, none) => fail missing(row, header, :lower)
    (none, _, some(_)) => fail missing(row, header, :upper)
  }

  remark = cell_for(row, header, :remark) else Word { text: "", start: 0 }
  remarked = remarks.read(remark.text, words.of(remark.text), offset: remark.start)
  for at, cell in row {
    if at >= header.columns.size and cells.is_filled(cell) { fail Problem.no_column(cell) }
  }

  prove every at, column in header.columns {
    if column.role is some(role) { header.columns.find_where(it => it.role == role) == at }
  }

  used = [distance, depth] + [upper, middle, lower].filter_map(it => it)
  keywords = used.flat_map(it => it.keywords) + remarked
  Reading {
    line,
    distance: distance.value,
    depth: depth.value,
    velocity,
    spans: used.map(it => (it.field, it.word.span())),
    averaged,
    is_checked: keywords.has(:checked),
    is_extra: keywords.has(:extra),
  }
}

fn cell_for(row: [Word], header: Header, role: Role) -> Word? {
  row.get(try header.columns.find_where(column => column.role == role))
}

fn missing(row: [Word], header: Header, role: Role) -> Problem {
  :empty_cell(role, cell_for(row, header, role))
}

// This is none if the cell isn't filled, or the sheet has no such column.
fn read_under(row: [Word], header: Header, role: Role) -> NumberCell? fails Problem {
  proved require role != :remark
  claim if succeeds {
    (result is none) == is_vacant(cell_for(row, header, role))
      and if result is some(found) { is_read_as(found, role, numbers_under(role, row, header)) }
  }

  at = try header.columns.find_where(column => column.role == role)
  cell = try row.get(at)
  if cells.is_filled(cell) { read_number(cell, header.columns[at]) } else { none }
}

fn read_number(cell: Word, column: Column) -> NumberCell fails Problem {
  field = column.role?.field else panic("only a number's column is read for one")
  shift = column.unit()?.shift else 0
  (word, keywords) = cut_keywords(cell)
  if field == :velocity and word.pair(shift) is some((upper, lower)) {
    if column.role != :middle { fail Problem.misplaced_pair(word) }
    return NumberCell {
      field,
      word,
      value: readings.mean_of(upper, lower),
      averaged: [upper, lower],
      keywords,
    }
  }

  value = word.number(shift) else fail Problem.not_a_number(field, word)
  NumberCell { field, word, value, averaged: [], keywords }
}

// A phone has no Tab key to reach the remark with, so keywords may follow a number in its cell.
fn cut_keywords(cell: Word) -> (Word, List<Keyword>) {
  all = words.of(cell.text)
  last = all.find_last_where(word => remarks.keyword(word) is none) else return (cell, [])
  first = all.get(last + 1) else return (cell, [])
  before = Word { ..cell, text: cell.text[..first.start] }.trimmed()
  number = Word { ..before, text: before.text.trim_suffix(",") }.trimmed()
  (number, all[last + 1..].filter_map(remarks.keyword))
}

fn weighted_mean(upper: Milli, middle: Milli, lower: Milli) -> Milli {
  sum = upper + 2 * middle + lower
  sum / 4 + sum % 4 / 2
}

pub spec fn has_distance_or_depth_error(row: [Word], header: Header) -> Bool {
  has_error_under(:distance, row, header) or has_error_under(:depth, row, header)
}

pub spec fn has_velocity_error(row: [Word], header: Header) -> Bool {
  any role: Role {
    role.field == :velocity and has_error_under(role, row, header)
  }
}

spec fn has_error_under(role: Role, row: [Word], header: Header) -> Bool {
  at = header.columns.find_where(column => column.role == role) else return false
  at < row.size and is_error(row[at])
}

pub spec fn is_read_from(reading: Reading, row: [Word], header: Header) -> Bool {
  numbers_under(:distance, row, header) == [reading.distance]
    and numbers_under(:depth, row, header) == [reading.depth]
    and has_velocity_of(reading, row, header)
    and leaves_nothing_out(reading, row, header)
}

spec fn has_velocity_of(reading: Reading, row: [Word], header: Header) -> Bool {
  upper = numbers_under(:upper, row, header)
  middle = numbers_under(:middle, row, header)
  lower = numbers_under(:lower, row, header)
  match (upper.size, middle.size, lower.size) {
    (0, 0, 0) => reading.depth == 0 and reading.velocity == 0
    (0, 1, 0) => reading.velocity == middle[0]
    (0, 2, 0) => is_rounded(reading.velocity, middle[0] + middle[1], 2)
    (1, 0, 1) => is_rounded(reading.velocity, upper[0] + lower[0], 2)
    (1, 1, 1) => is_rounded(reading.velocity, upper[0] + 2 * middle[0] + lower[0], 4)
    else => false
  }
}

// To the nearest, with halves away from zero.
spec fn is_rounded(mean: Int, sum: Int, count: Int) -> Bool {
  error = 2 * (mean * count - sum)
  if sum < 0 { -count <= error < count } else { -count < error <= count }
}

// Each filled cell has a column. One under a velocity has a number, which the reading has kept.
spec fn leaves_nothing_out(reading: Reading, row: [Word], header: Header) -> Bool {
  every at, cell in row {
    not cells.is_filled(cell)
      or (at < header.columns.size and is_kept(cell, header.columns[at], reading))
  }
}

spec fn is_kept(cell: Word, column: Column, reading: Reading) -> Bool {
  written = numbers_in(cell, column)
  column.role is not some(:upper | :middle | :lower)
    or (written.size > 0 and every it in written {
      if reading.averaged.size == 0 { it == reading.velocity } else { reading.averaged.has(it) }
    })
}

spec fn numbers_under(role: Role, row: [Word], header: Header) -> [Milli] {
  at = header.columns.find_where(column => column.role == role) else return []
  if at >= row.size or not cells.is_filled(row[at]) {
    []
  } else {
    numbers_in(row[at], header.columns[at])
  }
}

spec fn numbers_in(cell: Word, column: Column) -> [Milli] {
  word = cut_keywords(cell).0
  shift = if column.unit() is some(:cm | :cm_s) { 2 } else { 0 }
  if column.role == :middle and word.pair(shift) is some((one, other)) { return [one, other] }
  if word.number(shift) is some(value) { [value] } else { [] }
}

spec fn is_vacant(cell: Word?) -> Bool {
  if cell is some(word) { not cells.is_filled(word) } else { true }
}

spec fn is_read_as(found: NumberCell, role: Role, written: [Milli]) -> Bool {
  if written.size == 2 {
    role == :middle
      and found.averaged == written
      and is_rounded(found.value, written[0] + written[1], 2)
  } else {
    written == [found.value] and found.averaged.size == 0
  }
}
