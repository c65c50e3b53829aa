import ./helpers { mill_brook, plain_crossing, plain_rows }
import ./sample
import ./units { Units }

// Its lines, with "→" for a tab.
fn copy_of(notes: Str, units: Units = :metres) -> List<Text> {
  of(review.of(notes, units)).replace("\t", "→").split('\n').list().map(line => Text(line))
}

fn wet_flows(lines: [Text], count: Int) -> List<Text> {
  lines[lines.size - 1 - count..lines.size - 1].map(line => Text(line.split_text("→")[4]))
}

test "the copy has the heading, the verdict, the totals and then each strip" {
  top: List<Text> = [
    "Mill Brook",
    "Waders off",
    "Discharge→5.60→m³/s",
    "Width→15.00→m",
    "Area→11.20→m²",
    "Mean velocity→0.50→m/s",
    "Tape→Width→Depth→Velocity→Flow",
    "0.00→0.50→0.00→0.00→0.00",
  ]
  water = List.filled_by(14, i => "{i + 1}.00→1.00→0.80→0.50→0.40")
  expect copy_of(mill_brook()) == top + water + ["15.00→0.50→0.00→0.00→0.00"]
}

test "the copy is the same from the other bank, or from a sheet in centimetres" {
  backward = plain_crossing().lines().reversed().join("\n")
  sheet = "Tape;Depth (cm);V\n" + plain_rows().replace("0.8", "80")
  expect copy_of("Mill Brook\n{each(backward, sheet)}") == copy_of(mill_brook())
}

test "without a heading the verdict is first, and the units are the chosen ones" {
  expect copy_of(plain_crossing(), units: :feet)[..5] == [
    "Waders off",
    "Discharge→5.60→ft³/s",
    "Width→15.00→ft",
    "Area→11.20→ft²",
    "Mean velocity→0.50→ft/s",
  ]
}

test "only the first heading is copied, as it's written, and a comment or a header isn't one" {
  notes = "\n# rain\n  Mill − Brook\tford # left \ntape depth velocity\n{plain_crossing()}"
  expect copy_of(notes)[..2] == ["  Mill − Brook→ford # left ", "Waders off"]
  expect copy_of("Tape;Depth;V\n{plain_rows()}")[0] == "Waders off"
}

test "the flows have as many decimals as the discharge" {
  for (wet, units, total, flow) in [
    ("0.08 0.05", Units.metres, "0.0560→m³/s", "0.0040"),
    ("1.5 1.0", Units.metres, "21.0→m³/s", "1.5"),
    ("4 3", Units.feet, "168→ft³/s", "12"),
  ] {
    lines = copy_of(mill_brook().replace("0.8 0.5", wet), units)
    expect lines[2] == "Discharge→{total}" and wet_flows(lines, 14) == List.filled(14, Text(flow))
  }
}

test "9.996 is copied as 10.0, and its flows with one decimal" {
  lines = copy_of("0 0 0\n{List.filled_by(10, i => "{i + 1} 0.98 1.02\n").join("")}11 0 0")
  expect lines[1] == "Discharge→10.0→m³/s" and wet_flows(lines, 10) == List.filled(10, Text("1.0"))
}

test "minus signs are hyphens, in every figure that can have one" {
  eddy = mill_brook().replace("13 0.8 0.5", "13 0.8 -0.25").replace("14 0.8 0.5", "14 0.8 -0.25")
  expect copy_of(eddy)[2] == "Discharge→4.40→m³/s"
  expect copy_of(eddy)[21] == "14.00→1.00→0.80→-0.25→-0.20"

  expect copy_of("−1 0.5 −0.4\n0.001 0 0")[1..] == [
    "Discharge→-0.100→m³/s",
    "Width→1.001→m",
    "Area→0.25→m²",
    "Mean velocity→-0.40→m/s",
    "Tape→Width→Depth→Velocity→Flow",
    "-1.00→0.5005→0.50→-0.40→-0.100",
    "0.001→0.5005→0.00→0.00→0.000",
  ]
}

test "the width, area and mean velocity are left out when the page has none" {
  expect copy_of("1 0.5 0.4") == [
    "No downstream flow",
    "Discharge→0.00→m³/s",
    "Tape→Width→Depth→Velocity→Flow",
    "1.00→0.00→0.50→0.40→0.00",
  ]
}

test "an incomplete total is labelled beside its unit, and a doubtful one isn't" {
  expect copy_of(sample.notes)[..4] == [
    "Alder Creek ford",
    "Keep your waders on",
    "Discharge→1.89→m³/s→Incomplete: 1 line unreadable",
    "Width→8.10→m",
  ]
  expect copy_of(plain_crossing().replace("15 0 0", "15 0 0.1"))[..2]
    == ["Look again before you go", "Discharge→5.60→m³/s"]
}

test "the largest numbers are copied in full" {
  expect copy_of("-9999 9999 9999\n9999 9999 9999")[1] == "Discharge→1999400059998→m³/s"
}

fn decimals(figure: Str) -> Int { figure.cut('.').1?.size else 0 }

// A figure as a count of its last decimal place.
fn count_of(figure: Str) -> Int { figure.replace(".", "").to_int() else panic("not a number") }

test "a drawn crossing's copy adds up, to three figures" (steps: List<(u8, u8, i8)>, size: u8) {
  // Depths in millimetres, centimetres and so on give discharges of every size.
  var notes = "0 0 0\n", tape = 0, last_rate = 0.0, exact = 0.0
  for (stride, deep, velocity) in steps {
    (gap, depth) = (Int(stride) + 1, Int(deep) * 10.pow(Int(size) % 4))
    tape += gap
    notes.add("{numbers.fixed(tape, 2)} {numbers.fixed(depth, 3)} {numbers.fixed(velocity, 2)}\n")
    rate = F64(depth) / 1000.0 * F64(velocity) / 100.0
    exact += F64(gap) / 100.0 * (rate + last_rate) / 2.0
    last_rate = rate
  }

  lines = copy_of(notes)
  total = lines[1].split_text("→")[1]
  flows = lines[lines.size - steps.size - 1..].map(line => Text(line.split_text("→")[4]))
  expect flows.sum(flow => count_of(flow)) == count_of(total)
  expect flows.all(flow => decimals(flow) == decimals(total))
  expect (F64(count_of(total)) - exact * F64(10.pow(decimals(total)))).abs() < 0.500001

  on_page = review.of(notes, :metres).discharge.precision.places
  figures = "{count_of(total).abs()}".size
  expect decimals(total) <= on_page
  expect figures == 3 or decimals(total) == if figures > 3 { 0 } else { on_page }
}
