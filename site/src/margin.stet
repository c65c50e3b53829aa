// Lays out what the notebook draws on and beside each line.
import unicode
import ./discharge { Portion }
import ./lines { Line }
import ./marks { Finding, Level }
import ./review { Review }
import ./words { Span }

pub data Piece { text: Text, level: Level? }

// These are percentages of the margin's width. An upstream bar ends where the others start.
pub data Bar { left: F64, width: F64 }

// Any line of the notes, with what the review found on it.
pub data AnnotatedLine {
  key number: Int,
  line: Line,
  findings: List<Finding> = [],
  portion: Portion? = none,
  bar: Bar? = none,
}

pub fn annotate(reviewed: Review) -> List<AnnotatedLine> {
  claim result.size == reviewed.lines.size
  claim every i, annotated in result { annotated.line == reviewed.lines[i] }

  // A line has all of its own marks and no others, and likewise its strip.
  claim every i, annotated in result {
    annotated.findings
      == reviewed.marks.filter(mark => mark.line == i + 1).map(mark => mark.finding)
  }

  claim every portion in reviewed.discharge.portions {
    result.get(portion.strip.reading.line - 1)?.portion is not none
  }

  claim every i, annotated in result {
    if annotated.portion is some(portion) {
      portion.strip.reading.line == i + 1 and reviewed.discharge.portions.has(portion)
    }
  }

  var all = reviewed.lines.map(line => AnnotatedLine { number: line.number, line })
  for mark in reviewed.marks { all[mark.line - 1].findings.push(mark.finding) }

  flows = reviewed.discharge.portions.map(portion => portion.flow)
  (least, most) = (min(flows.min() else 0, 0), max(flows.max() else 0, 0))
  for portion in reviewed.discharge.portions {
    edit annotated = all[portion.strip.reading.line - 1]
    annotated.portion = portion
    annotated.bar = bar_for(portion.flow, least, most)
  }

  all
}

fn bar_for(flow: Int, least: Int, most: Int) -> Bar? {
  if flow == 0 { return none }
  span = F64(most - least)
  Bar { left: F64(min(flow, 0) - least) * 100.0 / span, width: F64(flow.abs()) * 100.0 / span }
}

pub fn AnnotatedLine.level(self) -> Level? { worst(@findings) }

fn worst(findings: [Finding]) -> Level? {
  findings.map(finding => finding.level()).max_by(level => Int(level))
}

// The line's own text, in pieces, so that the words in doubt can be coloured.
pub fn AnnotatedLine.pieces(self) -> List<Piece> {
  claim result.flat_map(piece => piece.text.bytes) == @line.text.bytes

  var pieces = List<Piece>(), done = 0
  doubtful = @findings.flat_map(finding => spans_of(finding, @line))
  for span in Set.of(doubtful.sorted_by(span => span.start)) {
    invariant 0 <= done <= @line.text.size
      and pieces.flat_map(piece => piece.text.bytes) == @line.text.bytes[..done]

    level = worst(@findings.filter(finding => spans_of(finding, @line).has(span)))
    pieces.push(Piece { text: @line.text[done..span.start], level: none })
    pieces.push(Piece { text: @line.text[span.start..span.end], level })
    done = span.end
  }

  pieces.push(Piece { text: @line.text[done..], level: none })
  pieces
}

fn spans_of(finding: Finding, line: Line) -> List<Span> {
  match finding {
    :unreadable(:not_a_number(_, word) | :negative_depth(word) | :surplus(word)) => [word.span()]
    :unreadable(:another_reading(word) | :misplaced_pair(word) | :no_column(word)) => [word.span()]
    :unreadable(:empty_cell(_, some(word)) | :unclosed_quote(word)) => [word.span()]
    :unreadable(:ignored_unit(word, _, _) | :spreadsheet_error(word)) => [word.span()]
    :unreadable(:bad_header(_, fault)) => fault.names().map(name => name.span())
    else => {
      reading = line.reading() else return []
      reading.spans.filter(((field, _)) => finding.field() == field).map(((_, span)) => span)
    }
  }
}

// How many characters apart a tabbed sheet's columns have to be, so that no cell reaches into the
// next. A text box spaces all its tab stops alike, so the longest cell decides for every column.
pub fn column_spacing(lines: [Line]) -> Int? {
  top = try lines.find_where(line => line.header()?.separator == :tab)
  widths = lines[top..]
    .filter(line => line.content is not (:blank | :comment))
    .map(line => line.text.trim_end().split_text("\t").map(cell => unicode.display_width(cell)))

  // A row's last cell pushes nothing along, but the last name mustn't stand over a longer row's.
  columns = try widths.map(cells => cells.size).max()
  names = widths[0][..min(widths[0].size, columns - 1)]
  followed = widths[1..].flat_map(cells => cells[..cells.size - 1])
  (try (names + followed).max()) + 1
}

// The notes as far as the end of the line's first doubtful word, or else of the line.
pub fn AnnotatedLine.text_before_caret(self, text: Str) -> Text {
  doubtful = @findings.flat_map(finding => spans_of(finding, @line))
  end = doubtful.first()?.end else @line.text.size
  lines = text.split_inclusive('\n')

  // A byte order mark is in the notes, but not in their first line.
  start = if @number == 1 { text.size - text.trim_prefix("\u{feff}").size } else { 0 }
  lines[..@number - 1].join("") + lines[@number - 1][..start + end]
}
