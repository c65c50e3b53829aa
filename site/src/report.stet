// The result as plain text, with tabs between its cells, for pasting into a spreadsheet.
import ./discharge { Discharge, Portion }
import ./numbers
import ./review { Review }
import ./summary

pub fn of(reviewed: Review) -> Text {
  reported = reviewed.discharge.to_three_figures()

  var lines = List<Text>()
  if reviewed.lines.first_where(line => line.content is :heading) is some(heading) {
    lines.push(heading.text)
  }

  lines.push(summary.headline(reviewed.verdict))
  lines.push(tabbed(total_cells(reviewed, reported)))
  if reviewed.discharge.channel() is some(channel) {
    for it in summary.dimensions(channel, reviewed.units) {
      lines.push(tabbed([it.name, it.figure, it.unit]))
    }
  }

  lines.push(tabbed(["Tape", "Width", "Depth", "Velocity", "Flow"]))
  lines.append(reported.portions.map(portion => strip_line(portion, reported)))
  lines.join("\n")
}

// A spreadsheet takes a number with a true minus sign for text.
fn tabbed(cells: [Text]) -> Text { cells.join("\t").replace("−", "-") }

fn total_cells(reviewed: Review, reported: Discharge) -> List<Text> {
  // An incomplete total doesn't reach a report without its label, and no other has one.
  claim result.size == if reviewed.discharge.is_incomplete { 4 } else { 3 }
  claim if reviewed.discharge.is_incomplete { result[3].starts_with("Incomplete") }

  var cells: List<Text> = ["Discharge", reported.show(reported.total), reviewed.units.flow]
  if reviewed.discharge.is_incomplete and summary.caveat(reviewed) is some(label) {
    cells.push(label)
  }

  cells
}

fn strip_line(portion: Portion, reported: Discharge) -> Text {
  reading = portion.strip.reading
  tabbed([
    numbers.show(reading.distance),
    numbers.show_half(portion.strip.double_width()),
    numbers.show(reading.depth),
    numbers.show(reading.velocity),
    reported.show(portion.flow),
  ])
}
