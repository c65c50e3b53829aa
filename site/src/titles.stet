// Tells a title from a first reading that has been spoiled.
import ./units { Unit }
import ./words { Word }

// A title may have a date in it. But with two numbers in a row, three among few words, or more
// measurements than prose, it could be a reading whose start was mistyped.
pub fn could_be_title(all: [Word]) -> Bool {
  claim is_title(all) == (result and not all[0].is_edge_label())

  for i in 1..all.size {
    if all[i - 1].looks_numeric() and all[i].looks_numeric() { return false }
  }

  if all.count(word => word.could_be_measurement()) > all.count(is_prose) { return false }
  count = all.count(word => word.looks_numeric())
  not all[0].has_digit() and (count < 3 or all.size > 3 * count)
}

// A word that a reading wouldn't have, except in a remark.
fn is_prose(word: Word) -> Bool {
  word.starts_with_letter()
    and not word.looks_numeric()
    and not word.is_edge_label()
    and (Unit.named(word.text)?.is_word else true)
}

// The rule as the claims put it.
pub spec fn is_title(all: [Word]) -> Bool {
  numeric = all.count(word => word.looks_numeric())
  all.size > 0
    and not all[0].has_digit()
    and not all[0].is_edge_label()
    and (numeric < 3 or 3 * numeric < all.size)
    and all.count(word => word.could_be_measurement()) <= all.count(is_prose)
    and every i in 1..all.size { not (all[i - 1].looks_numeric() and all[i].looks_numeric()) }
}
