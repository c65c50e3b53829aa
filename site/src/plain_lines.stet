// Reads each line by itself, as a distance, a depth and a velocity in that order. It never guesses
// at a number: a line that might be a reading, but can't be read as one, is unreadable.
import ./leading_digit
import ./lines { Content, Line, Problem, has_a_reading }
import ./numbers { Milli }
import ./readings { Depth, Field, Reading }
import ./remarks
import ./spreadsheet_errors { starts_with_error }
import ./titles { could_be_title, is_title }
import ./words { Word }

pub fn read(notes: Str) -> List<Line> {
  // Every line comes back, in its place and exactly as it was written.
  claim result.map(line => line.text) == notes.lines()
  claim every i in 0..result.size { result[i].number == i + 1 }
  claim every line in result {
    if line.content is :reading(reading) { reading.line == line.number }
  }

  // Only a sheet has a header.
  claim every line in result { line.content is not :header(_) }

  // A line is a heading just when it's a title, and there's no reading above it.
  claim every i, line in result {
    if words.of(line.text) returns apart {
      if line.content is :heading { is_title(apart) and not has_a_reading(result[..i]) }
    }
  }

  claim every i, line in result {
    if words.of(line.text) returns apart {
      if is_title(apart) and not line.text.has('/') and not has_a_reading(result[..i]) {
        line.content is :heading or starts_with_error(line.text)
      }
    }
  }

  // Any other line that has a word before its "#" is either counted or unreadable.
  claim every line in result {
    if words.of(line.text) returns apart {
      (line.content is :blank | :comment) == (apart.is_empty() and not starts_with_error(line.text))
    }
  }

  claim every line in result {
    if starts_with_error(line.text) { line.is_unreadable() }
  }

  // However words are told apart, a line that starts with a digit is never passed over.
  claim every line in result {
    if leading_digit.after_indent(line.text.bytes) { line.content is :reading(_) | :unreadable(_) }
  }

  var lines = List<Line>(), has_begun = false
  for index, text in notes.lines() {
    invariant has_begun == has_a_reading(lines)

    content = read_line(text, index + 1, has_begun)
    if content is :reading(_) { has_begun = true }
    lines.push(Line { number: index + 1, text, content })
  }

  lines
}

fn read_line(text: Str, line: Int, has_begun: Bool) -> Content {
  claim if result is :reading(reading) { reading.line == line }
  claim result is not :header(_)
  claim if leading_digit.after_indent(text.bytes) { result is :reading(_) | :unreadable(_) }
  claim if words.of(text) returns apart {
    if starts_with_error(text) {
      result is :unreadable(_)
    } else {
      (result is :blank | :comment) == apart.is_empty()
        and if result is :heading {
          is_title(apart) and not has_begun
        } else {
          has_begun or text.has('/') or not is_title(apart)
        }
    }
  }

  if spreadsheet_errors.leading(text) is some(error) {
    return :unreadable(:spreadsheet_error(error))
  }

  apart = words.of(text)
  first = apart.first() else return if text.has('#') { :comment } else { :blank }
  has_label = first.is_edge_label()
  start = if has_label { 1 } else { 0 }

  // A slash reaches over spaces only to pair two velocities, and not in a title or a remark.
  joined = words.joined_at_slash(text) else []
  all = if joined.get(start + 2)?.pair() is none { apart } else { joined }
  if not has_begun and not has_label and could_be_title(apart) and could_be_title(all) {
    return :heading
  }

  reading = read_reading(text, all[start..], line) catch problem { return :unreadable(problem) }

  :reading(reading)
}

fn read_reading(text: Str, all: [Word], line: Int) -> Reading fails Problem {
  distance = read_field(all, :distance)
  for field in [Field.depth, Field.velocity] {
    next = all.get(Int(field)) else break
    if words.skips_a_cell(text, all[Int(field) - 1], next) { fail Problem.missing(field) }
  }

  depth = Depth.of(read_field(all, :depth)) else fail Problem.negative_depth(all[1])
  pair = all.get(2)?.pair()
  velocity =
    pair.map(((upper, lower)) => readings.mean_of(upper, lower)) else read_field(all, :velocity)

  if pair is none and spoiled_pair(text, all[2..]) is some(word) {
    fail Problem.not_a_number(:velocity, word)
  }

  keywords = remarks.read(text, all[3..])
  Reading {
    line,
    distance,
    depth,
    velocity,
    spans: Field.all.map(field => (field, all[Int(field)].span())),
    averaged: if pair is some((upper, lower)) { [upper, lower] } else { [] },
    is_checked: keywords.has(:checked),
    is_extra: keywords.has(:extra),
  }
}

fn read_field(all: [Word], field: Field) -> Milli fails Problem {
  word = all.get(Int(field)) else fail Problem.missing(field)
  word.number() else fail Problem.not_a_number(field, word)
}

// A velocity, a slash, and whatever stands where the second velocity should, as one word to mark.
fn spoiled_pair(text: Str, rest: [Word]) -> Word? {
  [velocity, slash, ..] = rest else return none
  if not slash.text.starts_with("/") { return none }
  last = if slash.text == "/" { rest.get(2) else slash } else { slash }
  Word { text: text[velocity.start..last.span().end], start: velocity.start }
}
