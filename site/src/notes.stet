// Works out what each line of the notes is. The page reads notes this way and no other.
import ./leading_digit
import ./lines { Line }
import ./plain_lines
import ./preamble
import ./sheet
import ./units { Units }

pub fn read(text: Str, units: Units) -> List<Line> {
  // Every line comes back, in its place and exactly as it was written.
  claim result.map(line => line.text) == text.lines()
  claim every i in 0..result.size { result[i].number == i + 1 }
  claim every line in result {
    if line.content is :reading(reading) { reading.line == line.number }
  }

  // A line that starts with a digit is never passed over, unless it's the header.
  claim every line in result {
    if leading_digit.after_indent(line.text.bytes) {
      line.content is :reading(_) | :unreadable(_) | :header(_)
    }
  }

  // So the claims of these three steps are about the page.
  claim identical(
    result,
    preamble.check_units(sheet.apply_header(plain_lines.read(text), units), units),
  )

  plain = plain_lines.read(text)
  with_rows = sheet.apply_header(plain, units)
  preamble.check_units(with_rows, units)
}
