// Reads the lines again as a field sheet, from their header down, if they have one.
import ./cells { Cells }
import ./columns { Header }
import ./leading_digit
import ./lines { Content, Line, has_a_reading }
import ./remarks
import ./rows
import ./spreadsheet_errors { starts_with_error }
import ./units { Units }
import ./words

pub fn apply_header(take plain: List<Line>, units: Units) -> List<Line> {
  proved require every line in plain { line.content is not :header(_) }

  // Every line keeps its place, its number and its text.
  claim result.size == plain.size
  claim every i, line in result {
    line.text == plain[i].text and line.number == plain[i].number
  }

  claim every i, line in result {
    if line.content is :reading(reading) {
      reading.line == line.number or line.content == plain[i].content
    }
  }

  // Notes without a header are plain lines, and so are the lines above one.
  claim match find_header(plain) {
    none => identical(result, plain)
    some((top, _)) => identical(result[..top], plain[..top])
  }

  claim if find_header(plain) is some((top, header)) {
    result[top].is_unreadable() == (header.fault(units) is not none)
      and result[top].header() == header
      and every i in top + 1..result.size { is_row(result[i].content, plain[i], header, units) }
  }

  // No header is accepted if its distances may only be the numbers of the verticals.
  claim every line in result {
    if line.content is :header(header) { not columns.guesses_at_station(header) }
  }

  // A line that starts with a digit is never passed over, unless it's the header.
  claim every i, line in result {
    if leading_digit.after_indent(line.text.bytes)
        and plain[i].content is :reading(_) | :unreadable(_) {
      line.content is :reading(_) | :unreadable(_) | :header(_)
    }
  }

  var lines = plain
  (top, header) = find_header(lines) else return lines
  fault = header.fault(units)
  lines[top].content = match fault {
    some(why) => :unreadable(:bad_header(header, why))
    none => :header(header)
  }

  for i in top + 1..lines.size {
    lines[i].content = read_below(lines[i], header, fault is none)
  }

  lines
}

// A line below the header is passed over just when it's dropped or empty. Otherwise it's
// unreadable, or else it's counted from its own cells, or as a plain line that says "extra". A line
// with a spreadsheet's error for its distance or depth isn't empty, and is never counted.
spec fn is_row(content: Content, plain: Line, header: Header, units: Units) -> Bool {
  row = cells.cut(plain.text, header.separator)
  is_cut = plain.text.has(header.separator.byte)
  has_error = if is_cut {
    rows.has_distance_or_depth_error(row.all, header)
  } else {
    starts_with_error(plain.text)
  }

  is_void = cells.is_dropped(plain.text, header.separator)
    or (not has_error
      and row.unclosed is none
      and every cell in row.all { not cells.is_filled(cell) })
  match content {
    :blank | :comment => is_void
    :heading | :header(_) => false
    :unreadable(_) => not is_void
    :reading(reading) => not is_void
      and not has_error
      and header.fault(units) is none
      and if is_cut {
        row.unclosed is none
          and rows.is_read_from(reading, row.all, header)
          and (reading.depth == 0 or not rows.has_velocity_error(row.all, header))
      } else {
        reading.is_extra and content == plain.content
      }
  }
}

fn find_header(plain: [Line]) -> (Int, Header)? {
  claim if result is some((top, header)) {
    0 <= top < plain.size
      and columns.header_of(plain[top].text) == header
      and not has_a_reading(plain[..top + 1])
  }

  claim every i in 0..(result?.0 else plain.size) {
    columns.header_of(plain[i].text) is none or has_a_reading(plain[..i + 1])
  }

  for i, line in plain {
    if line.content is :reading(_) { break }
    if columns.header_of(line.text) is some(header) { return (i, header) }
  }

  none
}

// The order of these steps decides the advice. A line that's passed over gets none, even under a
// bad header. For any other, the header's fault comes before the line's own.
fn read_below(plain: Line, header: Header, is_usable: Bool) -> Content {
  proved require if is_usable { columns.is_unambiguous(header) }

  if cells.is_dropped(plain.text, header.separator) { return :comment }
  row = cells.cut(plain.text, header.separator)
  is_cut = plain.text.has(header.separator.byte)
  is_blank = if is_cut { rows.is_blank(row, header) } else { is_blank_uncut(plain.text, row) }
  if is_blank {
    return if plain.text.has('#') { :comment } else { :blank }
  }

  if not is_usable { return :unreadable(:under_bad_header) }
  if not is_cut { return read_uncut(plain, header) }
  reading = rows.read(row, header, plain.number) catch problem { return :unreadable(problem) }

  :reading(reading)
}

// A line without the separator is in no column, so an error at its start counts as on a plain line.
fn is_blank_uncut(text: Str, row: Cells) -> Bool {
  row.unclosed is none
    and not row.all.any(cells.is_filled)
    and spreadsheet_errors.leading(text) is none
}

// A phone has no Tab key, so a reading that's added on the bank may be a plain line. Any other line
// could be a row that has lost its separators, with its numbers in some other order.
fn read_uncut(plain: Line, header: Header) -> Content {
  if spreadsheet_errors.leading(plain.text) is some(error) {
    return :unreadable(:spreadsheet_error(error))
  }

  says_extra = match plain.content {
    :reading(reading) => reading.is_extra
    :unreadable(_) => words.of(plain.text).any(word => remarks.keyword(word) == :extra)
    else => false
  }

  if says_extra { plain.content } else { :unreadable(:no_separator(header.separator)) }
}
