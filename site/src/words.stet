// Splits a line into words, and remembers where each one is, so that it can be marked in place.
import ./numbers { Milli }

// Byte offsets in a line.
pub data Span { start: Int, end: Int }

pub data Word { text: Text, start: Int }

pub fn Word.span(self) -> Span { Span { start: @start, end: @start + @text.size } }

pub fn Word.has_digit(self) -> Bool { @text.bytes.any(byte => byte.is_digit()) }

pub fn Word.number(self) -> Milli? { numbers.read(@text) }

// Reads two numbers with a slash between them, such as "0.62/0.48".
pub fn Word.pair(self) -> (Milli, Milli)? {
  (first, some(second)) = @text.cut('/') else return none
  (try numbers.read(first), try numbers.read(second))
}

// The words before any "#". A comma is a decimal mark if that makes its word a number, as in
// "1,5 0,42 0,3". Otherwise it separates words, as in "1.5,0.42,0.3".
pub fn of(line: Str) -> List<Word> {
  whole = Word { text: line.cut('#').0, start: 0 }
  var words = List<Word>()
  for chunk in split(whole, is_gap) {
    word = Word { text: chunk.text.trim_suffix(","), start: chunk.start }
    if word.number() is not none or word.pair() is not none {
      words.push(word)
    } else {
      words.append(split(chunk, char => char == ','))
    }
  }

  words
}

// Text from a document or a phone can bring other spaces with it, and a byte order mark.
fn is_gap(char: Char) -> Bool {
  char is ' ' | '\t' | ';' | '|' | '\u{a0}' | '\u{2000}'..='\u{200b}' | '\u{202f}' | '\u{feff}'
}

fn split(whole: Word, is_separator: fn(Char) -> Bool) -> List<Word> {
  var words = List<Word>(), current = Word { text: "", start: whole.start }
  for char in whole.text.chars {
    if is_separator(char) {
      next = Word { text: "", start: current.span().end + "{char}".size }
      words.push(replace(edit current, next))
    } else {
      current.text.push_char(char)
    }
  }

  words.push(current)
  words.filter(word => not word.text.is_empty())
}
