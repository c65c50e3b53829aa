// The rules for what's written after a reading's numbers, on a plain line or in a sheet's remark.
import ./lines { Problem }
import ./words { Word }

pub type Keyword = checked | extra

pub fn keyword(word: Word) -> Keyword? { Keyword.from_name(word.text.lower_ascii()) }

// Gives the remark's keywords, or fails if it could be hiding a measurement. Its words are placed
// in `text`, which starts at `offset` in the line.
pub fn read(text: Str, remark: [Word], offset: Int = 0) -> List<Keyword> fails Problem {
  if reading_inside(text, remark) is some(word) {
    fail Problem.another_reading(Word { ..word, start: offset + word.start })
  }

  // With a fourth number, there's no telling which three were meant.
  if first_word(text, remark) is some(word) and could_be_number(word) {
    fail Problem.surplus(Word { ..word, start: offset + word.start })
  }

  // Keywords only count straight after the numbers, so that "not checked" vouches for nothing.
  var keywords = List<Keyword>()
  for word in remark { keywords.push(keyword(word) else break) }

  keywords
}

// Three numbers in a row, as one word to mark. They're read apart from the rest of the line, since
// its own commas and slashes would change how they're split.
fn reading_inside(text: Str, remark: [Word]) -> Word? {
  all = remark.flat_map(word => word.split_at_breaks())
  for i, first in all {
    if not first.has_digit() { continue }

    // The line may have cut three numbers into six words at their decimal commas.
    for last in all[i..min(i + 6, all.size)] {
      stretch = text[first.start..last.span().end]
      if starts_as_reading(stretch) { return Word { text: stretch, start: first.start } }
    }
  }

  none
}

fn starts_as_reading(text: Str) -> Bool {
  all = words.joined_at_slash(text) else words.of(text)
  [distance, depth, velocity, ..] = all else return false
  distance.number() is not none
    and depth.number() is not none
    and velocity.is_numeric()
    and not words.skips_a_cell(text, distance, depth)
    and not words.skips_a_cell(text, depth, velocity)
}

// The first word past any punctuation. The line's splitting cuts "O,4" in two at its comma, so it's
// put back together here, to be one word as "O.4" is.
fn first_word(text: Str, remark: [Word]) -> Word? {
  at = try remark.find_where(word => not word.bare().is_empty())
  word = remark[at]
  is_one_letter = word.starts_with_letter() and word.bare().char_count() == 1
  is_cut = is_one_letter and text.bytes[word.span().end..] is [',', '0'..='9', ..]
  if is_cut {
    Word { ..word, text: text[word.start..remark[at + 1].span().end] }
  } else {
    word
  }
}

// Even a mistyped one, such as "O.4" or "O,4". A time of day is no such risk, and nor is a number
// with a name, such as "stage:0.42". A colon doesn't excuse a word with a comma, such as "L,10:42".
fn could_be_number(word: Word) -> Bool {
  if not word.starts_with_letter() { return not word.is_time() }
  is_named = word.text.has(':') and not word.text.has(',')
  word.has_digit() and not is_named
}
