// Splits the text of a zone file into entries and words (RFC 1035, section 5.1).

// Something that a person wrote can't be used. The message is a sentence for them.
pub data Unreadable { message: Text }

// One record or directive, which parentheses can spread over several lines. `line` is the number of
// its first. A quoted word keeps its quotes and its escapes. `comment` is the last that it has.
pub data Entry {
  line: Int,
  is_indented: Bool,
  words: List<Text>,
  comment: Text = "",
  problem: Text? = none,
}

const word_ends = ascii_set(" \t;()")

// `first_line` is the number of the first of these lines.
pub fn entries(lines: [Text], first_line: Int) -> List<Entry> {
  var found = List<Entry>(), at = 0
  while at < lines.size {
    entry = read_entry(lines, first_line, edit at)
    if not entry.words.is_empty() or entry.problem is not none { found.push(entry) }
  }

  found
}

// After a mistake, reading goes on from the entry's second line, so that one stray parenthesis
// doesn't swallow the rest of the file.
fn read_entry(lines: [Text], first_line: Int, edit at: Int) -> Entry {
  first = at
  is_indented = lines[first].starts_with(" ") or lines[first].starts_with("\t")
  var entry = Entry { line: first_line + first, is_indented, words: [] }, is_open = false
  loop {
    (words, comment) = split_line(lines[at], edit is_open) catch e {
      entry.problem = e.message
      break
    }

    entry.words.append(words)
    if comment is some(text) { entry.comment = text }
    at += 1
    if not is_open { return entry }
    if at == lines.size { break }
  }

  if at > first {
    entry.problem = "A parenthesis is opened here and never closed."
  }

  at = first + 1
  entry
}

// The words of a value that's typed on one line.
pub fn split(line: Str) -> List<Text> fails Unreadable {
  var is_open = false
  (words, _) = split_line(line, edit is_open)
  if is_open {
    fail Unreadable { message: "A parenthesis is never closed." }
  }

  words
}

pub fn has_comment(line: Str) -> Bool fails Unreadable {
  var is_open = false
  split_line(line, edit is_open).1 is not none
}

// Editors begin a file with a byte order mark, and web pages add spaces that don't break.
pub fn plain(line: Str) -> Text { line.trim_prefix("\u{feff}").replace("\u{a0}", " ") }

// Returns the line's words, and its comment.
fn split_line(line: Str, edit is_open: Bool) -> (List<Text>, Text?) fails Unreadable {
  var words = List<Text>(), at = 0
  while at < line.size {
    match line[at] {
      ';' => return (words, Text(line[at + 1..].trim()))
      ' ' | '\t' => at += 1
      '(' | ')' => {
        if is_open == (line[at] == '(') {
          fail Unreadable { message: "The parentheses don't match." }
        }

        is_open = not is_open
        at += 1
      }
      else => {
        end = word_end(line, at)
        words.push(line[at..end])
        at = end
      }
    }
  }

  (words, none)
}

// A word can have a quoted part after its start, as `alpn="h2"` does.
fn word_end(line: Str, start: Int) -> Int fails Unreadable {
  var at = start, is_quoted = false
  while at < line.size {
    byte = line[at]
    if byte == '"' {
      if is_quoted { return at + 1 }
      is_quoted = true
    } else if byte == '\\' {
      if at + 1 == line.size { fail Unreadable { message: "The line ends in a backslash." } }
      at += 1
    } else if not is_quoted and word_ends.has(byte) {
      break
    }

    at += 1
  }

  if is_quoted {
    fail Unreadable { message: "A quotation mark is never closed." }
  }

  at
}

pub fn quote(text: Str) -> Text { "\"{text.replace(`\`, `\\`).replace(`"`, `\"`)}\"" }

test "quotes keep their spaces, semicolons and parentheses" {
  expect split(`@ TXT "a; (b) \"c\"" d ; a comment`) == ["@", "TXT", `"a; (b) \"c\""`, "d"]
  expect split(`1 . alpn="h2,h3"`) == ["1", ".", `alpn="h2,h3"`]
  expect split(`"never closed`) fails Unreadable { .. }
}

test "parentheses join lines into one entry" {
  found = entries(["; a comment", "@ SOA ( a ; first", "  b )", "", "  A 1"], 1)
  expect found.map(entry => (entry.line, entry.is_indented, entry.words.join(" ")))
    == [(2, false, "@ SOA a b"), (5, true, "A 1")]
}

test "a parenthesis that's never closed spoils only its own line" {
  found = entries(["a TXT ( x", "b A 1", "c TXT ( y )"], 1)
  expect found.map(entry => entry.problem is none) == [false, true, true]
}

test "any text can be quoted as one word" (text: Text) {
  expect split(quote(text)) == [quote(text)]
}
