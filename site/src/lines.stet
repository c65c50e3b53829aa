// What a line of the notes can turn out to be, and why it may be unreadable.
import ./cells { Separator }
import ./columns { Fault, Header, Role }
import ./readings { Field, Reading }
import ./units { Units }
import ./words { Word }

pub data Line { key number: Int, text: Text, content: Content }

pub type Content =
  | blank
  | comment
  | heading
  | header(Header)
  | reading(Reading)
  | unreadable(Problem)

pub type Problem =
  | missing(Field)
  | not_a_number(Field, Word)
  | negative_depth(Word)
  | surplus(Word)
  | another_reading(Word)
  | spreadsheet_error(Word)
  // `instead` is the other choice of units, if the notes would agree with that.
  | ignored_unit(Word, instead: Units?, could_be_title: Bool)
  // The rest are only found in a sheet.
  | empty_cell(Role, Word?)  // There's no word if the row stops short, or there's no such column.
  | misplaced_pair(Word)
  | no_column(Word)
  | unclosed_quote(Word)
  | no_separator(Separator)
  | bad_header(Header, Fault)
  | under_bad_header

pub fn Line.reading(self) -> Reading? {
  claim if result is some(reading) {
    @content == :reading(reading)
  } else {
    @content is not :reading(_)
  }

  if @content is :reading(reading) { reading } else { none }
}

pub fn Line.header(self) -> Header? {
  if @content is :header(header) | :unreadable(:bad_header(header, _)) { header } else { none }
}

pub fn Line.is_unreadable(self) -> Bool { @content is :unreadable(_) }

pub spec fn has_a_reading(lines: [Line]) -> Bool {
  any line in lines { line.content is :reading(_) }
}
