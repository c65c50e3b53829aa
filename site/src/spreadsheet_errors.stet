// Finds a spreadsheet's errors. They start with "#", but stand for a lost value and not a comment.
import ./words { Word }

const spellings: List<Text> = ["#REF!", "#VALUE!", "#DIV/0!", "#N/A", "#NUM!", "#NAME?", "#NULL!"]

pub fn is_error(cell: Word) -> Bool { spellings.has(cell.text) }

// The error that the first "#" starts, if it does start one.
pub fn at_first_hash(word: Word) -> Word? {
  at = try word.text.find('#')
  Word {
    text: try spellings.first_where(it => word.text[at..].starts_with(it)),
    start: word.start + at,
  }
}

// The error that a plain line starts with, after any spaces, separators and quotes.
pub fn leading(line: Str) -> Word? {
  error = try at_first_hash(Word { text: line, start: 0 })
  if words.of(line).all(word => word.text.bytes.all(byte => byte == '"')) { error } else { none }
}

pub spec fn starts_with_error(line: Str) -> Bool { leading(line) is not none }
