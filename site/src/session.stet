// The page's state. The notes are all that's kept, and everything else is worked out from them.
import ./limits { Units }
import ./margin
import ./review
import ./sample

pub var text = Text(sample.notes)
pub var units = Units.metres

pub live reviewed = review.of(@text, @units)
pub live rows = margin.rows(@reviewed)

pub fn write(notes: Str) { @text = notes }

pub fn go_to(line: Int) {
  row = @rows.get(line - 1) else return
  Window.focus("notes")
  Window.place_caret("notes", row.text_before_caret(@text))
  Window.scroll_into_view("line-{line}")
}
