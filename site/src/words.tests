import ./helpers { counted, plain_crossing, reading_of }
import ./plain_lines
import ./review

test "every word is where it says that it is" (line: Text) {
  for word in of(line) + (joined_at_slash(line) else []) {
    expect line.slice(word.start, word.span().end) == word.text
  }
}

// A comma may be a decimal mark or a separator. Either way, a spoiled line mustn't be read as some
// other reading.
test "a comma separates whole numbers in a line that starts that way, or has a decimal point" {
  reading = reading_of(each("6,1,0", "6,1,0,rock", "LEW,6,1,0", "LEW 6,1,0", "6.0 1 0,rock"))
  expect (reading.distance, reading.depth, reading.velocity) == (6000, 1000, 0)
}

test "a number that's spoiled after its decimal comma makes the total incomplete" {
  expect review.of(plain_crossing(at_6: "6 0,8 1,5", wet: "0,8 1,5"), :metres).verdict == :clear
  line = each("6 0,8 1,??", "6;0,8;1,S", "6 0,8 2/1,l", "6 1,2,rock")
  found = review.of(plain_crossing(at_6: line, wet: "0,8 1,5"), :metres)
  expect found.discharge.is_incomplete and found.queries().map(mark => mark.line) == [7]
}

test "however it's smudged, a line reads the same with decimal commas as with points" {
  fields: List<Text> = each(["6", "0.8", "1.5"], ["6.5", "1.25", "-0.15"], ["6", "1", "2/1.5"])
  line = fields.join(each(" ", "\t", ";", ", ", " | ")) + each("", " rock")
  for start in 0..line.size {
    for end in start..=min(start + 2, line.size) {
      for smudge in ["", " ", "?", "??", "O", "l", "S", "-", "*", "…", "m", "/"] {
        smudged = line[..start] + smudge + line[end..]
        if smudged.replace(", ", " ").has(',') { continue }  // That's neither way of writing.
        with_commas = smudged.replace(".", ",")

        // A decimal comma that has lost its digits can make an empty cell, as in "6, 0,, 1,5".
        if with_commas.replace(" ", "").contains(",,") and counted(with_commas) is none { continue }
        expect (smudged, counted(with_commas)) == (smudged, counted(smudged))
      }
    }
  }
}

test "a line with an empty cell makes the total incomplete" {
  line = each("6,,1.2,0.8", "6,, 1.2, 0.8", "6;;1,2;0,8", "| 6 | | 1.2 | 0.8 |", "6,0.8,,2")
  found = review.of(plain_crossing(at_6: line, wet: "0,8 1,5"), :metres)
  expect found.discharge.is_incomplete and found.queries().map(mark => mark.line) == [7]
}

test "whichever cells are empty, a line's numbers come from their own columns or not at all" {
  (separator, empty) = (each(",", ", ", ";", " ; ", "|", " | "), each("", " ", "\t"))
  for label in ["", "LEW{separator}", "{separator}"] {
    for filled in 0..16 {
      var cells: List<Text> = ["6.5", "0.8", "1.5", "1.2", "40"]
      for i in 0..4 {
        if ((filled >> i) & 1) == 0 { cells[i + 1] = empty }
      }

      line = label + cells.join(separator)
      if filled == 0b0011 {
        expect counted(line) == (6500, 800, 1500)
      } else {
        expect plain_lines.read(line)[0].is_unreadable()
      }
    }
  }
}
