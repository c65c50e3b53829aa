// Splits a line into words, and remembers where each one is, so that it can be marked in place.
import time
import unicode
import ./leading_digit { is_indent }
import ./numbers { Milli }

const digits = ascii_set("0123456789")

// Left and right edge of water, or bank, which some people write before the numbers.
const edge_labels: List<Text> = ["lew", "rew", "lwe", "rwe", "lb", "rb"]

// Byte offsets in a line.
pub data Span { start: Int, end: Int }

fn Span.has(self, at: Int) -> Bool { @start <= at < @end }

pub data Word { text: Text, start: Int }

pub fn Word.span(self) -> Span { Span { start: @start, end: @start + @text.size } }

pub fn Word.trimmed(self) -> Word {
  claim if leading_digit.after_indent(@text.bytes) { leading_digit.at_start(result.text.bytes) }
  claim if is_indent(@text.bytes) { result.text.is_empty() }

  var kept = Word { text: "", start: @start }, spaces = ""
  for char in @text.chars {
    invariant if is_indent(@text.bytes) { kept.text.is_empty() and is_indent(_rest.bytes) }
    invariant if kept.text.is_empty() { spaces.is_empty() }
    invariant if leading_digit.after_indent(@text.bytes) {
      if kept.text.is_empty() {
        leading_digit.after_indent(_rest.bytes)
      } else {
        leading_digit.at_start(kept.text.bytes)
      }
    }

    if not is_space(char) {
      kept.text.add("{replace(edit spaces, "")}{char}")
    } else if kept.text.is_empty() {
      kept.start += "{char}".size
    } else {
      spaces.push_char(char)
    }
  }

  kept
}

pub fn Word.has_digit(self) -> Bool { @text.bytes.any(byte => byte.is_digit()) }

pub fn Word.number(self, shift: Int = 0) -> Milli? { numbers.read(@text, shift) }

// Reads two numbers with a slash between them, such as "0.62/0.48" or "0.62 / 0.48".
pub fn Word.pair(self, shift: Int = 0) -> (Milli, Milli)? {
  (first, some(second)) = @text.cut('/') else return none
  upper = try numbers.read(unicode.trim_where(first, is_space), shift)
  lower = try numbers.read(unicode.trim_where(second, is_space), shift)
  (upper, lower)
}

pub fn Word.is_numeric(self) -> Bool { @number() is not none or @pair() is not none }

// Whether it's a number, or would be one with a zero for each letter O. A small "o" alone is a
// word.
pub fn Word.looks_numeric(self) -> Bool {
  claim if @is_numeric() { result }

  if @is_numeric() { return true }
  (@has_digit() or @text.has('O'))
    and Word { ..self, text: @text.lower_ascii().replace("o", "0") }.is_numeric()
}

// Whether it could be what's left of a measurement, as "0.6m", "0.l4" and "??" could. A date or a
// station's number has too many numerals for that.
pub fn Word.could_be_measurement(self) -> Bool {
  claim if @looks_numeric() { result }

  if @looks_numeric() { return true }
  if @bare().is_empty() { return @text.has('?') }
  not @starts_with_letter() and not @is_time() and @text.char_list().count(unicode.is_digit) <= 5
}

pub fn Word.is_edge_label(self) -> Bool { edge_labels.has(@text.trim_suffix(":").lower_ascii()) }

// The word from its first letter or numeral. That's empty if it's all punctuation.
pub fn Word.bare(self) -> Str { unicode.split_prefix_where(@text, is_punctuation).1 }

pub fn Word.starts_with_letter(self) -> Bool { @bare().first_chars(1).chars.any(unicode.is_letter) }

// Whether it starts with a time of day, as "10:42", "(9:05am)" and "2027-01-08T10:42:15" do.
pub fn Word.is_time(self) -> Bool {
  clock = match @bare().cut('T') {
    (date, some(rest)) if time.Date.parse(date) is not none => rest
    else => @bare()
  }

  (hour, some(rest)) = clock.cut(':') else return false
  minute = unicode.split_prefix_where(rest, char => char.is_digit()).0
  hour.parse_digits(10) is some(0..=24) and minute.size == 2 and minute < "60"
}

// Whether it's a number that runs on into punctuation, as in "0.6/" and "0.6&0.4".
pub fn Word.runs_on(self) -> Bool {
  rest = @bare().trim_start_chars(digits).trim_prefix(".").trim_start_chars(digits)
  rest.first_chars(1).chars.any(is_punctuation)
}

// Text from a document can have line breaks that a text box doesn't treat as such.
pub fn Word.split_at_breaks(self) -> List<Word> {
  split(self, (_, char) => char is '\u{b}' | '\u{c}' | '\u{85}' | '\u{2028}' | '\u{2029}')
}

// The words before any "#". A comma is a decimal mark if that makes its word a number, or a spoiled
// one, as in "1,5 0,42 0,??". Otherwise it separates words, as in "1.5,0.42,0.3".
pub fn of(line: Str) -> List<Word> {
  claim if leading_digit.after_indent(line.bytes) { first_has_leading_digit(result) }

  split_line(line, Span { start: 0, end: 0 })
}

// The words that the line would have if there were no spaces around its first slash. Those spaces
// stay in the slash's word, so that it's still what was written.
pub fn joined_at_slash(line: Str) -> List<Word>? {
  (before, some(after)) = line.cut('/') else return none
  start = unicode.split_suffix_where(before, is_space).0.size
  end = line.size - unicode.split_prefix_where(after, is_space).1.size
  split_line(line, Span { start, end })
}

// What stands between the spaces, separators, quotes and brackets, even after a "#".
pub fn unwrapped(line: Str) -> List<Word> {
  split(Word { text: line, start: 0 }, (_, char) => is_gap(char) or char == ',' or is_wrapper(char))
}

// Two of one separator between two words leave a cell empty, so the second belongs to some other
// column. Two tabs may only be lining the columns up.
pub fn skips_a_cell(line: Str, previous: Word, next: Word) -> Bool {
  between = line[previous.start + previous.text.trim_suffix(",").size..next.start]
  ",;|".bytes.any(separator => between.bytes.count(byte => byte == separator) > 1)
}

fn is_wrapper(char: Char) -> Bool {
  char is '"' | '\'' | '<' | '>'
    or unicode.category(char) is :open_punctuation | :close_punctuation
    or unicode.category(char) is :initial_punctuation | :final_punctuation
}

fn split_line(line: Str, unbroken: Span) -> List<Word> {
  claim if unbroken.start == unbroken.end and leading_digit.after_indent(line.bytes) {
    first_has_leading_digit(result)
  }

  whole = Word { text: line.cut('#').0, start: 0 }
  var words = List<Word>()
  chunks = split(whole, (at, char) => is_gap(char) and not unbroken.has(at))
  for done, chunk in chunks {
    invariant if done == 0 {
      words.is_empty()
    } else if first_has_leading_digit(chunks) {
      first_has_leading_digit(words)
    }

    word = Word { text: chunk.text.trim_suffix(","), start: chunk.start }
    if word.is_numeric() or could_have_decimal_comma(word, words) {
      words.push(word)
    } else {
      words.append(split(chunk, (_, char) => char == ','))
    }
  }

  words
}

// Cutting "1,??" at its comma would leave a good number and a remark. But a line that has a decimal
// point, or starts as "6,1,0" does, uses its commas as separators.
fn could_have_decimal_comma(word: Word, earlier: [Word]) -> Bool {
  (start, some(rest)) = word.text.cut(',') else return false
  if word.text.has('.') or not Word { ..word, text: start }.is_numeric() { return false }
  numeric = earlier[..min(earlier.size, 4)].filter(it => it.is_numeric())  // A label and a reading.
  if numeric.is_empty() { not rest.has(',') } else { not numeric.any(it => it.text.has('.')) }
}

fn is_gap(char: Char) -> Bool { is_space(char) or char is ';' | '|' }

// Text from a document or a phone can bring other spaces with it, and a byte order mark.
pub fn is_space(char: Char) -> Bool {
  char is ' ' | '\t' | '\u{a0}' | '\u{2000}'..='\u{200b}' | '\u{202f}' | '\u{feff}'
}

// Anything that isn't a letter or a numeral, in any script.
fn is_punctuation(char: Char) -> Bool {
  not unicode.is_letter(char) and unicode.category(char) is not (:decimal_number | :other_number)
}

fn split(whole: Word, is_separator: fn(Int, Char) -> Bool) -> List<Word> {
  spec keeps_digits = every at: Int {
    every char: Char { char is not '0'..='9' or not is_separator(at, char) }
  }

  spec drops_spaces = every at: Int { is_separator(at, ' ') and is_separator(at, '\t') }
  spec finds_digit = keeps_digits
    and (leading_digit.at_start(whole.text.bytes)
      or (drops_spaces and leading_digit.after_indent(whole.text.bytes)))
  claim if finds_digit { first_has_leading_digit(result) }

  var words = List<Word>(), current = Word { text: "", start: whole.start }
  for char in whole.text.chars {
    invariant if finds_digit {
      if words.any(word => not word.text.is_empty()) {
        first_has_leading_digit(words.filter(word => not word.text.is_empty()))
      } else if current.text.is_empty() {
        leading_digit.at_start(_rest.bytes)
          or (drops_spaces and leading_digit.after_indent(_rest.bytes))
      } else {
        leading_digit.at_start(current.text.bytes)
      }
    }

    if is_separator(current.span().end, char) {
      next = Word { text: "", start: current.span().end + "{char}".size }
      words.push(replace(edit current, next))
    } else {
      current.text.push_char(char)
    }
  }

  words.push(current)
  words.filter(word => not word.text.is_empty())
}

// Once a line has been split, this is where the claims look for its leading digit.
spec fn first_has_leading_digit(all: [Word]) -> Bool {
  all.size > 0 and leading_digit.at_start(all[0].text.bytes)
}
