// Each strip's arithmetic, for someone who wants to check it by hand.
import fields
import extra/data_table
import ./discharge { Portion }
import ./numbers
import ./session

data Entry { line: Int, distance: Int, double_width: Int, depth: Int, velocity: Int, flow: Int }
Entry is fields.Fields

fn entry_for(portion: Portion) -> Entry {
  reading = portion.strip.reading
  Entry {
    line: reading.line,
    distance: reading.distance,
    double_width: portion.strip.double_width(),
    depth: reading.depth,
    velocity: reading.velocity,
    flow: portion.flow,
  }
}

pub view Working() {
  live columns = [
    data_table.column("line", "Line", width: 72),
    data_table.column("distance", "Tape, {session.units.length.symbol}"),
    data_table.column("double_width", "Width, {session.units.length.symbol}"),
    data_table.column("depth", "Depth, {session.units.length.symbol}"),
    data_table.column("velocity", "Velocity, {session.units.speed.symbol}"),
    data_table.column("flow", "Flow, {session.units.flow}"),
  ]
  live entries = session.reviewed.discharge.portions.map(entry_for)
  live table = data_table.table(@entries, entry => "{entry.line}", @columns, is_paged: false)

  <data_table.Table
    table={@table}
    label="Strips"
    empty="There are no strips yet."
    cards={false}
    style.margin-inline="0"
    style.max-width="100%"
    style.max-height="22rem"
  >
    view cell(entry, field) {
      match field {
        "distance" => "{numbers.show(entry.distance)}"
        "double_width" => "{numbers.show_half(entry.double_width)}"
        "depth" => "{numbers.show(entry.depth)}"
        "velocity" => "{numbers.show(entry.velocity)}"
        "flow" => "{session.reviewed.discharge.show(entry.flow)}"
        else => "{entry.line}"
      }
    }
  </data_table.Table>
  <p class="footnote">
    "This is the mid-section method. A strip reaches halfway to the reading on each side, and its "
    "flow is width × depth × velocity. A last digit may be rounded the other way, so that the "
    "strips add up exactly."
  </p>
}
