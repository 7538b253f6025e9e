// The paste form's field has the pasted text and each opened file, with a line between them.
import ./words { Entry }

// What comes after this line is read as if it had been pasted by itself.
const file_break = "; ---------- what follows is read by itself ----------"

// The text with an opened file added to it. A break ends the file, so that what's pasted next isn't
// taken for a part of it.
pub fn with_file(text: Str, contents: Str) -> Text {
  // The field shows a lone carriage return as the end of a line, so it has to be read as one.
  file = "{contents.replace("\r\n", "\n").replace("\r", "\n")}\n{file_break}\n"
  if text.is_blank() { return file }
  if text.ends_with("\n{file_break}\n") { "{text}{file}" } else { "{text}\n{file_break}\n{file}" }
}

// The pasted text, or one file. `first_line` is where it begins in the field, counted from 1.
pub data Source { first_line: Int, lines: List<Text> }

pub fn split(text: Str) -> List<Source> {
  var sources = List<Source>(), first_line = 1
  for lines in text.lines().split_where(line => line == file_break) {
    sources.push(Source { first_line, lines: lines.map(line => words.plain(line)) })
    first_line += lines.size + 1
  }

  sources
}

// One of its lines, by its number in the field.
pub fn Source.line(self, number: Int) -> Str { @lines[number - @first_line] }

pub fn Source.entries(self) -> List<Entry> { words.entries(@lines, @first_line) }
