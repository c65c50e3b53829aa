// Reads a row of a field sheet, taking each number from the column that the header gives it.
import ./cells
import ./columns { Column, Header, Role }
import ./notes { Depth, Field, Problem, Reading }
import ./numbers { Milli }
import ./words { Word }

// What a number's cell holds. If that's two velocities, `value` is their mean.
data Figure { field: Field, word: Word, value: Milli, averaged: List<Milli>, keywords: List<Word> }

// The header mustn't have a fault.
pub fn read(row: [Word], header: Header, line: Int) -> Reading fails Problem {
  distance = figure(row, header, :distance) else fail missing(row, header, :distance)
  depth = figure(row, header, :depth) else fail missing(row, header, :depth)
  if depth.value < 0 { fail Problem.negative_depth(depth.word) }

  upper = figure(row, header, :upper)
  middle = figure(row, header, :middle)
  lower = figure(row, header, :lower)
  if middle is some(pair) and not pair.averaged.is_empty() and (upper else lower) is not none {
    fail Problem.misplaced_pair(pair.word)
  }

  (velocity, averaged): (Milli, List<Milli>) = match (upper, middle, lower) {
    (none, some(only), none) => (only.value, only.averaged)
    (some(a), none, some(b)) => (notes.mean_of(a.value, b.value), [a.value, b.value])
    (some(a), some(b), some(c)) =>
      (weighted_mean(a.value, b.value, c.value), [a.value, b.value, c.value])
    (none, none, none) if depth.value == 0 => (0, [])
    (none, none, none) => fail missing(row, header, :middle)
    (some(_), _, none) => fail missing(row, header, :lower)
    (none, _, some(_)) => fail missing(row, header, :upper)
  }

  remark = read_remark(cell_for(row, header, :remark) else Word { text: "", start: 0 })
  for at in header.columns.size..max(row.size, header.columns.size) {
    if not cells.is_empty(row[at]) { fail Problem.no_column(row[at]) }
  }

  figures = [distance, depth] + [upper, middle, lower].filter_map(it => it)
  keywords = figures.flat_map(it => it.keywords) + remark
  Reading {
    line,
    distance: distance.value,
    depth: depth.value,
    velocity,
    spans: figures.map(it => (it.field, it.word.span())),
    averaged,
    is_checked: notes.has_keyword(keywords, "checked"),
    is_extra: notes.has_keyword(keywords, "extra"),
  }
}

fn cell_for(row: [Word], header: Header, role: Role) -> Word? {
  row.get(try header.columns.find_where(column => column.role == role))
}

fn missing(row: [Word], header: Header, role: Role) -> Problem {
  :empty_cell(role, cell_for(row, header, role))
}

// This is none if the cell is empty, or the sheet has no such column.
fn figure(row: [Word], header: Header, role: Role) -> Figure? fails Problem {
  at = try header.columns.find_where(column => column.role == role)
  cell = try row.get(at)
  if cells.is_empty(cell) { none } else { read_cell(cell, header.columns[at]) }
}

fn read_cell(cell: Word, column: Column) -> Figure fails Problem {
  field = column.role?.field else panic("only a number's column has figures")
  shift = column.scale()?.shift else 0
  (word, keywords) = cut_keywords(cell)
  if field == :velocity and word.pair(shift) is some((upper, lower)) {
    if column.role != :middle { fail Problem.misplaced_pair(word) }
    return Figure {
      field,
      word,
      value: notes.mean_of(upper, lower),
      averaged: [upper, lower],
      keywords,
    }
  }

  value = word.number(shift) else fail Problem.not_a_number(field, word)
  Figure { field, word, value, averaged: [], keywords }
}

// A phone has no Tab key to reach the remark with, so keywords may follow a number in its cell.
fn cut_keywords(cell: Word) -> (Word, List<Word>) {
  all = words.of(cell.text)
  last = all.find_last_where(word => not notes.is_keyword(word)) else return (cell, [])
  first = all.get(last + 1) else return (cell, [])
  before = Word { ..cell, text: cell.text[..first.start] }.trimmed()
  (Word { ..before, text: before.text.trim_suffix(",") }.trimmed(), all[last + 1..])
}

fn weighted_mean(upper: Milli, middle: Milli, lower: Milli) -> Milli {
  sum = upper + 2 * middle + lower
  sum / 4 + sum % 4 / 2
}

fn read_remark(cell: Word) -> List<Word> fails Problem {
  remark = words.of(cell.text)
  if notes.reading_inside(cell.text, remark) is some(word) {
    fail Problem.another_reading(Word { ..word, start: cell.start + word.start })
  }

  if notes.fourth_number(remark) is some(word) {
    fail Problem.surplus(Word { ..word, start: cell.start + word.start })
  }

  remark
}
