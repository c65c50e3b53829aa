// The page's state. The notes are all that's kept, and everything else is worked out from them.
import ./limits { Units }
import ./margin
import ./review
import ./sample

pub var text = Text(sample.notes)
pub var units = Units.metres

pub live reviewed = review.of(@text, @units)
pub live rows = margin.rows(@reviewed)

pub fn write(notes: Str) { @text = notes }
