// Cuts a line of a field sheet into cells, and remembers where each one is.
import ./leading_digit
import ./spreadsheet_errors { is_error }
import ./words { Word }

pub table Separator | byte: Ascii {
  tab               | '\t'
  semicolon         | ';'
  comma             | ','
}

// A cell's word leaves out its quotes, the spaces around it and anything after a "#", unless it's a
// spreadsheet's error. A quote that never closes takes the rest of the line, which is then
// `unclosed` and not a cell.
pub data Cells { all: List<Word>, unclosed: Word? }

pub fn cut(line: Str, separator: Separator) -> Cells {
  claim if leading_digit.after_indent(line.bytes) { result.all.any(is_filled) }

  var all = List<Word>(), start = 0
  while start <= line.size {
    invariant if leading_digit.after_indent(line.bytes) {
      all.any(is_filled) or (start <= line.size and leading_digit.after_indent(line.bytes[start..]))
    }

    var end = next_separator(line, start, separator)
    proof if leading_digit.after_indent(line.bytes[start..]) {
      leading_digit.survives_cut(line.bytes[start..], end - start)
    }

    var cell = Word { text: line[start..end], start }.trimmed()
    if cell.text.starts_with("\"") {
      open = cell.start
      close = closing_quote(line, open)
        else return Cells { all, unclosed: Word { text: line[open..], start: open } }
      end = next_separator(line, close, separator)

      // A word may be typed after the closing quote. A space in the quote's place keeps its offset.
      cell = Word { text: "{line[open + 1..close]} {line[close + 1..end]}", start: open + 1 }
    }

    written = Word { text: cell.text.cut('#').0, start: cell.start }.trimmed()
    error = if written.text.is_empty() { spreadsheet_errors.at_first_hash(cell) } else { none }
    all.push(error else written)
    start = end + 1
  }

  Cells { all, unclosed: none }
}

fn next_separator(line: Str, from: Int, separator: Separator) -> Int {
  from + line[from..].cut(separator.byte).0.size
}

// Two quotes together stand for one, and don't close the cell.
fn closing_quote(line: Str, open: Int) -> Int? {
  var from = open + 1
  loop {
    at = from + try line.bytes[from..].find('"')
    if line.get(at + 1) != '"' { return at }
    from = at + 2
  }
}

// A cell is empty, or has a spreadsheet's error, or is filled. A lone "-" is empty.
pub fn is_filled(cell: Word) -> Bool { cell.text != "" and cell.text != "-" and not is_error(cell) }

// A tab before the "#" is an empty cell if tabs are the separator, and otherwise only a space.
pub fn is_dropped(line: Str, separator: Separator) -> Bool {
  claim if leading_digit.after_indent(line.bytes) { not result }

  first = line.cut(separator.byte).0
  proof if leading_digit.after_indent(line.bytes) {
    leading_digit.survives_cut(line.bytes, first.size)
  }

  cell = Word { text: first, start: 0 }.trimmed()
  cell.text.starts_with("#") and spreadsheet_errors.at_first_hash(cell) is none
}
