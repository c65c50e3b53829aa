// The page's state. The notes and their units are all that's kept, and the rest follows from them.
import json { Json }
import storage
import ./margin
import ./review
import ./sample
import ./units { Units }

data Crossing { text: Text, units: Units }
Crossing is Json

// A phone may kill the browser while its owner is back in the river, and :unsent survives that.
live saved =
  storage.slot("crossing", Crossing { text: sample.notes, units: :metres }, area: :unsent)

pub live text = @saved.value.text
pub live units = @saved.value.units
pub live is_sample = @text == sample.notes
pub live reviewed = review.of(@text, @units)
pub live annotated = margin.annotate(@reviewed)
pub live header = @reviewed.lines.filter_map(line => line.header()).first()
pub live column_spacing = margin.column_spacing(@reviewed.lines)

// The line that the pointer is on, which is lit both in the notes and in the cross-section.
pub var pointed: Int? = none

pub fn point_at(line: Int?) { @pointed = line }

pub fn write(notes: Str) { @saved.change(it => it.text = notes) }

pub fn set_units(chosen: Units) { @saved.change(it => it.units = chosen) }

pub fn show_sample() { @saved.set(Crossing { text: sample.notes, units: :metres }) }

pub fn go_to(line: Int) {
  found = @annotated.get(line - 1) else return
  Window.focus("notes")
  Window.place_caret("notes", found.text_before_caret(@text))
  Window.scroll_into_view("line-{line}")
}
