// Reads the notes as a field sheet from their header down, and as plain lines if they have none.
import ./cells
import ./columns { Header }
import ./limits { Units }
import ./notes { Content, Line }
import ./rows
import ./words

pub fn read(text: Str, units: Units) -> List<Line> {
  var lines = notes.read(text)
  (top, header) = find_header(lines) else return lines
  fault = header.fault(units)
  lines[top].content = match fault {
    some(why) => :unreadable(:bad_header(header, why))
    none => :header(header)
  }

  for i in top + 1..lines.size {
    lines[i].content = read_below(lines[i], header, fault is none)
  }

  lines
}

fn find_header(plain: [Line]) -> (Int, Header)? {
  for i, line in plain {
    if line.content is :reading(_) { break }
    if columns.header_of(line.text) is some(header) { return (i, header) }
  }

  none
}

fn read_below(plain: Line, header: Header, is_usable: Bool) -> Content {
  if cells.is_dropped(plain.text, header.separator) { return :comment }
  row = cells.cut(plain.text, header.separator)
  if row.unclosed is none and row.all.all(cells.is_empty) {
    return if plain.text.has('#') { :comment } else { :blank }
  }

  if not is_usable { return :unreadable(:under_bad_header) }
  if not plain.text.has(header.separator.byte) { return read_uncut(plain, header) }
  if row.unclosed is some(word) { return :unreadable(:unclosed_quote(word)) }
  reading = rows.read(row.all, header, plain.number) catch problem { return :unreadable(problem) }

  :reading(reading)
}

// A phone has no Tab key, so a reading that's added on the bank may be a plain line. Any other line
// could be a row that has lost its separators, with its numbers in some other order.
fn read_uncut(plain: Line, header: Header) -> Content {
  says_extra = match plain.content {
    :reading(reading) => reading.is_extra
    :unreadable(_) => words.of(plain.text).any(word => word.text.lower_ascii() == "extra")
    else => false
  }

  if says_extra { plain.content } else { :unreadable(:no_separator(header.separator)) }
}
