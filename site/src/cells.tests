import ./helpers { pick }

fn texts(line: Str, separator: Separator = :semicolon) -> List<Text> {
  cut(line, separator).all.map(cell => cell.text)
}

test "a line is cut at every separator, and at no other" {
  expect texts("") == [""] and texts(";;") == ["", "", ""]
  expect texts("7; 0,8\t;\u{a0}; big rock ") == ["7", "0,8", "", "big rock"]
  expect texts("\t6\t\t0,8; 1\t", separator: :tab) == ["", "6", "", "0,8; 1", ""]
  expect texts("6,,0.8;1", separator: :comma) == ["6", "", "0.8;1"]
}

test "a cell in quotes may hold the separator, and two quotes for one" {
  expect texts(`"7"; " 0,8 " ;"";"rock; weed"`) == ["7", "0,8", "", "rock; weed"]
  expect texts(`"a"";""b";""""`) == [`a"";""b`, `""`]
  expect texts("\t\"a\tb\"\t\t\"c\"", separator: :tab) == ["", "a\tb", "", "c"]
}

test "what follows a closing quote stays in its cell, and a quote inside a cell is only a quote" {
  expect texts(`"0.8"5;"0.8" checked`) == ["0.8 5", "0.8  checked"]
  expect texts(`rock 6" high;5 # "x;8`) == [`rock 6" high`, "5", "8"]
}

test "an unclosed quote takes the rest of the line" {
  rest = each(`"`, `"rock`, `"rock; weed`, `"rock""`, `"""`)
  expect cut("7; {rest}", :semicolon)
    == Cells { all: [Word { text: "7", start: 0 }], unclosed: Word { text: rest, start: 3 } }
}

test "a # hides only the rest of its cell, unless it starts the line" {
  expect texts(`7 # again;#6;"0.8 # a; b";0.5`) == ["7", "", "0.8", "0.5"]
  expect is_dropped(each("#7;6", " # 7;6", "\t#7;6"), :semicolon)
  expect not is_dropped(each("7 #;6", ";#6", `"#7";6`), :semicolon)
  expect not is_dropped("\t#6", :tab)
}

const fillings: List<Text> = ["", "-", "0,8", "0.5", "a;b", "a\tb", "石 2", `6" up`, `"`]

test "cells come back as they were written, each from its own place" (
  picks: List<(u8, Bool, Bool)>,
  separator: Separator,
) {
  if picks.is_empty() { return }
  var written = List<Text>(), expected = List<Text>()
  for (choice, wants_quotes, is_padded) in picks {
    plain = pick(fillings, choice)
    is_quoted = wants_quotes or plain.has(separator.byte) or plain.starts_with(`"`)
    inside = if is_quoted { plain.replace(`"`, `""`) } else { plain }
    cell = if is_quoted { "\"{inside}\"" } else { inside }
    written.push(if is_padded { " {cell}\u{a0}" } else { cell })
    expected.push(inside)
  }

  line = written.join("{Char(separator.byte)}")
  expect texts(line, separator: separator) == expected
  expect cut(line, separator).all.map(it => Text(line[it.start..it.span().end])) == expected
}

test "any line can be cut, and its cells are in order inside it" (
  line: Text,
  separator: Separator,
) {
  var done = 0
  for cell in cut(line, separator).all {
    expect done <= cell.start and line.slice(cell.start, cell.span().end) is not none
    done = cell.span().end + 1
  }
}
