fn header(line: Str) -> Header { header_of(line) else panic("it isn't a header") }

fn roles(line: Str) -> Text {
  header(line).columns.map(it => it.role?.label else "-").join(" ")
}

fn fault(line: Str, units: Units = :metres) -> Text {
  match header(line).fault(units) else return "none" {
    :unclosed_quote(word) => "unclosed {word.text}"
    :no_velocity => "no velocity"
    :doubled(role, first, second) => "{role.label} in {first.text} and {second.text}"
    :unknown_unit(_, name) => "unknown {name.text}"
    :doubtful_station(name) => "doubtful {name.text}"
    :mixed_units(metric, in_feet) => "mixed {metric.text} and {in_feet.text}"
    :other_units(needed, name) => "{needed.name} for {name.text}"
  }
}

test "each name is known, whatever its case and spaces" {
  distance = each("Tape", "DISTANCE", " dist ", "Chain age", "Station", `"Tape" # from the left`)
  velocity = each("V0.6", "v 0,6", "Velocity", "VEL", "v", "Speed")
  remark = each("Remarks", "notes", "Comments (any)")
  expect roles("{remark};V0,8;{velocity};No;v\u{a0}0.2;De pth;{distance}")
    == "remark V0.8 V0.6 - V0.2 depth distance"
}

test "a header names both a distance and a depth, in cells of their own" {
  line = each(
    "tape depth velocity",
    "Tape;V",
    "Depth;V",
    "Tape length;Depth;V",
    "Tape;Depth cm;V",
    "Tape;Depth (cm];V",
    "Tape;Depth);V",
    "Tape;# Depth;V",
    "# No;Tape;Depth;V",
  )
  expect header_of(line) is none
}

test "the separator is the tab, else the semicolon, else the comma" {
  expect header("a;b,c\tTape\tDepth").separator == :tab
  expect header("Tape;Depth;V0,6").separator == :semicolon
  expect roles(`Tape,Depth,"V0,2",V0,8`) == "distance depth V0.2 - - remark"
  expect header_of(each("Tape;Depth;V\tx", "Tape,Depth,V;x")) is none
}

test "a station is the distance only if nothing else is" {
  expect roles("Station;Depth;Dist;V") == "- depth distance V0.6 remark"
  expect fault("Station (in);Station;Depth;Dist;V") == "none"
  expect fault("Station;Station;Depth;V") == "distance in Station and Station"
}

test "a doubt about the station is settled before the choice of units" {
  expect fault("Station;Dist.;Depth (ft);V") == "doubtful Station"
}

test "a remark with no name is the cell after the last name" {
  expect roles(each("Tape;Depth;V;No", "Tape;Depth;V;No;")) == "distance depth V0.6 - remark"
  expect roles(";Tape;;Depth;V;;") == "- distance - depth V0.6 remark -"
}

test "a unit follows its name in either kind of brackets" {
  symbols = header("Tape (M);Depth[ cm ];V0.2 (cm / s);V0.6;V0.8 [m/s];No (m)").columns
    .map(it => it.unit()?.symbol else "-")
  expect symbols.join(" ") == "m cm cm/s - m/s - -"
}

test "a header's fault says what's wrong" {
  expect fault("Tape;Depth;Flow") == "no velocity"
  expect fault(`Tape;Depth;V;"Remarks`) == `unclosed "Remarks`
  expect fault("Tape;Depth;V;V0.6") == "V0.6 in V and V0.6"
  expect fault("Tape;Depth;V;Notes;Comments") == "remark in Notes and Comments"
  expect fault("Tape (ft);Depth (in);V") == "unknown Depth (in)"
  expect fault("Tape (m/s);Depth;V") == "unknown Tape (m/s)"
  expect fault("Tape;Depth;V (m)") == "unknown V (m)"
}

test "the units of the used number columns have to agree with the page's" {
  expect fault("Tape;Depth;V [ft/s]") == "feet for V [ft/s]"
  expect fault("Tape;Depth (cm);V", units: :feet) == "metres for Depth (cm)"
  expect fault("Tape (ft);Depth (cm);V", units: each(Units.metres, Units.feet))
    == "mixed Depth (cm) and Tape (ft)"
  expect fault("Tape (m);Depth (cm);V0.2;Width (ft);Notes (in)") == "none"
  expect fault("Tape (ft);Depth;V (ft/s)", units: :feet) == "none"
}
