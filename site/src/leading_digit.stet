// What the claims mean by a line that starts with a digit. They follow that digit as the line is
// cut into words or cells, to prove that the line is never passed over. None of this runs.

// The very first byte is a digit, as in "6 0.8".
pub spec fn at_start(text: [u8]) -> Bool { text.size > 0 and text[0] is '0'..='9' }

// The first byte after any spaces and tabs is a digit, as in "  6 0.8".
pub spec fn after_indent(text: [u8]) -> Bool {
  first = text.first() else return false
  if first is ' ' | '\t' { after_indent(text[1..]) } else { first is '0'..='9' }
}

pub spec fn is_indent(text: [u8]) -> Bool {
  every byte in text { byte is ' ' | '\t' }
}

// Wherever such a line is cut, its digit starts one part or the other.
pub proof fn survives_cut(text: [u8], at: Int) {
  require 0 <= at <= text.size and after_indent(text)
  claim after_indent(text[..at]) or (is_indent(text[..at]) and after_indent(text[at..]))

  if at > 0 and text[0] is ' ' | '\t' { survives_cut(text[1..], at - 1) }
}
