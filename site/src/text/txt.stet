// The text of a TXT or SPF record, which its value has in quoted strings.
import ./escapes
import ./values
import ./words

// The words of the strings once they're joined. A word can begin in one and end in another.
pub fn words_in(value: Str) -> List<Text> {
  text =
    strings_in(value).map(string => escapes.rewrite(string, escape => meaning(escape))).join("")
  text.words().list().map(word => Text(word))
}

// Puts a word in the place of each of the value's own. Its spaces, and each word that's the same,
// stay as they're written. A new word goes in the string that the old one began in.
pub fn with_words(value: Str, wanted: [Text]) -> Text {
  claim words_in(result) == wanted

  strings = strings_in(value)
  units = units_in(strings)
  var written = List.filled(strings.size, Text("")), at = 0
  for run in units.chunks_by(unit => unit.is_space()) {
    is_word = not run[0].is_space()
    if is_word and run.map(unit => meaning(unit.written)).join("") != wanted[at] {
      written[run[0].string].add(wanted[at])
    } else {
      for unit in run { written[unit.string].add(unit.written) }
    }

    if is_word { at += 1 }
  }

  filled = written.filter(string => not string.is_empty())
  text = filled.flat_map(string => values.strings("\"{string}\"")).join(" ")
  if words_in(text) != wanted { panic("a record's words weren't written as they're read") }
  text
}

// A value's strings, without their quotes.
fn strings_in(value: Str) -> List<Text> {
  quoted = words.split(value) catch _ { panic("a record's value has been read already") }
  quoted.map(string => Text(string.trim_prefix(`"`).trim_suffix(`"`)))
}

// A character or an escape, and the position of the string that it's in.
data Unit { written: Text, string: Int }

fn Unit.is_space(self) -> Bool { meaning(@written).trim().is_empty() }

fn units_in(strings: [Text]) -> List<Unit> {
  var units = List<Unit>()
  for string, text in strings {
    for written in escapes.units(text) { units.push(Unit { written, string }) }
  }

  units
}

// The character that a unit stands for. An escape that a string can't do without stays one, so that
// any word can be put back between quotes.
fn meaning(unit: Str) -> Text {
  escaped = unit.strip_prefix(`\`) else return unit
  code = if escaped.size == 3 { escaped.parse_digits(10) } else { Int(escaped[0]) }
  byte = u8.of(code else return unit) else return unit
  is_plain = byte.is_space() or (byte is '!'..='~' and byte is not '"' | '\\')
  if is_plain { "{Char(byte)}" } else { unit }
}
