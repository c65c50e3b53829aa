import ./helpers { kinds }
import ./notes

// This list is the tests' own, so that a slip in the table can't change it too.
test "a header, the lines above the readings and a title each know their own units" {
  (unit, column, in_header, is_refused, is_word) = each(
    ("m", "Depth", true, true, false),
    ("cm", "Depth", true, true, false),
    ("mm", "Depth", false, true, false),
    ("ft", "Depth", true, true, false),
    ("m/s", "V", true, true, false),
    ("cm/s", "V", true, true, false),
    ("mm/s", "V", false, true, true),
    ("ft/s", "V", true, true, false),
    ("fps", "V", false, false, false),
    ("feet", "Depth", false, false, true),
  )
  header = "Tape;Depth;V".replace(column, "{column} ({unit})")
  expect Units.all.any(units => kinds(notes.read(header, units)) == ["header"]) == in_header
  expect Units.all.any(units => kinds(notes.read("Brook in {unit}", units)) == ["unit {unit}"])
    == is_refused
  expect kinds(notes.read("edge 0.6 {unit} 0.3 {unit}", :metres))
    == [if is_word { "heading" } else { "distance edge" }]
}
