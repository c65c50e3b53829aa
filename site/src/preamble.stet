// Looks for units in the lines above the first reading. Only a header's are obeyed.
import ./limits { Units }
import ./numbers
import ./words { Word }

const lengths: List<Text> = ["m", "cm", "mm", "ft"]

pub spec fn names_another_unit(line: Str, units: Units) -> Bool {
  any unit in units_named(line) {
    unit.text.lower_ascii() != units.length and unit.text.lower_ascii() != units.speed
  }
}

// A unit after a number, as in "Stage 42 cm", is that number's, and says nothing about the columns.
fn units_named(line: Str) -> List<Word> {
  all = words.unwrapped(line)
  var named = List<Word>()
  for i, word in all {
    is_unit = lengths.has(word.text.lower_ascii().trim_suffix("/s"))
    if is_unit and not ends_with_number(all[..i], line) { named.push(word) }
  }

  named
}

// The 6 of "V0,6" is the end of a name, which was cut at its decimal comma.
fn ends_with_number(all: [Word], line: Str) -> Bool {
  last = all.last() else return false
  is_cut_off = all is [.., name, _]
    and name.starts_with_letter()
    and name.text.bytes.last() is some('0'..='9')
    and line[name.span().end..last.start] == ","
  numbers.is_number(last.text) and not is_cut_off
}
