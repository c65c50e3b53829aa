// Looks for units in the lines above the first reading. Only a header's are obeyed.
import ./lines { Line, has_a_reading }
import ./numbers
import ./units { Unit, Units }
import ./words { Word }

pub fn check_units(lines: [Line], units: Units) -> List<Line> {
  // A line that's above the first reading, and names some other unit, is unreadable.
  claim result.size == lines.size
  claim every i, line in lines {
    if is_refused(lines, i, units) {
      result[i].content is :unreadable(:ignored_unit(_, _, _))
        and result[i].text == line.text
        and result[i].number == line.number
    } else {
      identical(result[i], line)
    }
  }

  // A # is only offered for what would have been a heading, and so never below a header.
  claim every i, line in lines {
    if is_refused(lines, i, units) and result[i].content is :unreadable(:ignored_unit(_, _, true)) {
      line.content is :heading
    }
  }

  first = lines.find_where(line => line.content is :reading(_)) else lines.size
  instead = Units.all.first_where(choice => lines[..first].all(line => agrees_with(line, choice)))
  var checked = lines.list()
  for i in 0..first {
    unit = ignored_unit(lines[i], units) else continue
    checked[i].content = :unreadable(:ignored_unit(unit, instead, lines[i].content is :heading))
  }

  checked
}

// The rows under a bad header are unreadable already, and which is the first reading isn't known.
spec fn is_refused(lines: [Line], i: Int, units: Units) -> Bool {
  0 <= i < lines.size
    and not has_a_reading(lines[..i + 1])
    and lines[i].content is not (:comment | :header(_))
    and lines[i].content is not :unreadable(:bad_header(_, _) | :under_bad_header)
    and names_another_unit(lines[i].text, units)
}

pub spec fn names_another_unit(line: Str, units: Units) -> Bool {
  any unit in units_named(line) {
    unit.text.lower_ascii() != units.length.symbol and unit.text.lower_ascii() != units.speed.symbol
  }
}

fn ignored_unit(line: Line, units: Units) -> Word? {
  if line.header() is not none or line.content is :comment | :unreadable(:under_bad_header) {
    return none
  }

  units_named(line.text).first_where(unit => not is_own(unit.text.lower_ascii(), units))
}

fn is_own(unit: Str, units: Units) -> Bool {
  unit == units.length.symbol or unit == units.speed.symbol
}

fn agrees_with(line: Line, units: Units) -> Bool {
  ignored_unit(line, units) is none and line.header()?.fault(units) is none
}

// A unit after a number, as in "Stage 42 cm", is that number's, and says nothing about the columns.
fn units_named(line: Str) -> List<Word> {
  all = words.unwrapped(line)
  var named = List<Word>()
  for i, word in all {
    is_unit = Unit.named(word.text)?.is_noticed else false
    if is_unit and not ends_with_number(all[..i], line) { named.push(word) }
  }

  named
}

// The 6 of "V0,6" is the end of a name, which was cut at its decimal comma.
fn ends_with_number(all: [Word], line: Str) -> Bool {
  last = all.last() else return false
  is_cut_off = all is [.., name, _]
    and name.starts_with_letter()
    and name.text.bytes.last() is some('0'..='9')
    and line[name.span().end..last.start] == ","
  numbers.is_number(last.text) and not is_cut_off
}
