// Cuts a line of a field sheet into cells, and remembers where each one is.
import ./words { Word }

pub table Separator | byte: Ascii {
  tab               | '\t'
  semicolon         | ';'
  comma             | ','
}

const errors: List<Text> = ["#REF!", "#VALUE!", "#DIV/0!", "#N/A", "#NUM!", "#NAME?", "#NULL!"]

// A cell's word leaves out its quotes, the spaces around it and anything after a "#", unless it's a
// spreadsheet's error. A quote that never closes takes the rest of the line, which is then
// `unclosed` and not a cell.
pub data Cells { all: List<Word>, unclosed: Word? }

pub fn cut(line: Str, separator: Separator) -> Cells {
  claim if words.starts_with_figure(line.bytes) { result.all.any(cell => not is_empty(cell)) }

  var all = List<Word>(), start = 0
  while start <= line.size {
    invariant if words.starts_with_figure(line.bytes) {
      all.any(cell => not is_empty(cell))
        or (start <= line.size and words.starts_with_figure(line.bytes[start..]))
    }

    var end = next_separator(line, start, separator)
    proof if words.starts_with_figure(line.bytes[start..]) {
      words.figure_survives_cut(line.bytes[start..], end - start)
    }

    var cell = Word { text: line[start..end], start }.trimmed()
    if cell.text.starts_with("\"") {
      open = cell.start
      close = closing_quote(line, open)
        else return Cells { all, unclosed: Word { text: line[open..], start: open } }
      end = next_separator(line, close, separator)

      // A word may be typed after the closing quote. A space in the quote's place keeps its offset.
      cell = Word { text: "{line[open + 1..close]} {line[close + 1..end]}", start: open + 1 }
    }

    written = Word { text: cell.text.cut('#').0, start: cell.start }.trimmed()
    all.push(if written.text.is_empty() { first_error(cell) else written } else { written })
    start = end + 1
  }

  Cells { all, unclosed: none }
}

fn next_separator(line: Str, from: Int, separator: Separator) -> Int {
  from + line[from..].cut(separator.byte).0.size
}

// Two quotes together stand for one, and don't close the cell.
fn closing_quote(line: Str, open: Int) -> Int? {
  var from = open + 1
  loop {
    at = from + try line.bytes[from..].find('"')
    if line.get(at + 1) != '"' { return at }
    from = at + 2
  }
}

// An error counts as empty, so it has to be looked for first wherever a number is needed.
pub fn is_empty(cell: Word) -> Bool { cell.text == "" or cell.text == "-" or is_error(cell) }

pub fn is_error(cell: Word) -> Bool { errors.has(cell.text) }

// The spreadsheet's error that the first "#" starts, if it does start one.
fn first_error(word: Word) -> Word? {
  at = try word.text.find('#')
  Word {
    text: try errors.first_where(it => word.text[at..].starts_with(it)),
    start: word.start + at,
  }
}

// The error that a plain line starts with, after any spaces, separators and quotes.
pub fn leading_error(line: Str) -> Word? {
  error = try first_error(Word { text: line, start: 0 })
  if words.of(line).all(word => word.text.bytes.all(byte => byte == '"')) { error } else { none }
}

// A tab before the "#" is an empty cell if tabs are the separator, and otherwise only a space.
pub fn is_dropped(line: Str, separator: Separator) -> Bool {
  claim if words.starts_with_figure(line.bytes) { not result }

  first = line.cut(separator.byte).0
  proof if words.starts_with_figure(line.bytes) {
    words.figure_survives_cut(line.bytes, first.size)
  }

  cell = Word { text: first, start: 0 }.trimmed()
  cell.text.starts_with("#") and first_error(cell) is none
}
