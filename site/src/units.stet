// The page's two choices of units, and every unit that it recognizes in the notes.

// The choice is saved with the notes, by these names.
pub table Units | label: Str | length: Unit | speed: Unit | flow: Str {
  metres        | "Metres"   | :m           | :m_s        | "m³/s"
  feet          | "Feet"     | :ft          | :ft_s       | "ft³/s"
}

// Three rules look for units, and each knows different ones, as the last three columns show.
// - A header can give a column a unit that `converts_to` one of the page's choices.
// - A line above the readings is refused for one that `is_noticed`, unless it's the page's own.
// - One that `is_word` counts as a word of a title. The rest don't help a line to pass for one.
//
// Nothing converts mm or mm/s, so a header can't use them. They're noticed all the same, since
// ignoring one would be out by a thousand times. Two other differences are only how the rules were
// first written: fps isn't noticed, and mm/s is a word. Changing either would change some answers.
//
// `shift` is how many places the decimal point moves left to give metres or feet.
pub table Unit | symbol: Str | is_speed: Bool | shift: Int | converts_to: Units? | is_noticed: Bool
    | is_word: Bool {
  m    | "m"    | false | 0 | :metres | true  | false
  cm   | "cm"   | false | 2 | :metres | true  | false
  mm   | "mm"   | false | 3 | none    | true  | false
  ft   | "ft"   | false | 0 | :feet   | true  | false
  m_s  | "m/s"  | true  | 0 | :metres | true  | false
  cm_s | "cm/s" | true  | 2 | :metres | true  | false
  mm_s | "mm/s" | true  | 3 | none    | true  | true
  ft_s | "ft/s" | true  | 0 | :feet   | true  | false
  fps  | "fps"  | true  | 0 | none    | false | false
}

// In capitals or not.
pub fn Unit.named(text: Str) -> Unit? {
  symbol = text.lower_ascii()
  Unit.all.first_where(unit => unit.symbol == symbol)
}
