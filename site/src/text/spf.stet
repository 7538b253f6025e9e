// The names in an SPF record (RFC 7208), and what a move makes of them.
import ../dns/name { Name }
import ../dns/record { Kind, Value }
import ./txt

const qualifiers = ascii_set("+-~?")
const keyword_ends = ascii_set(":=")
const keywords: List<Text> = ["include:", "a:", "mx:", "ptr:", "exists:", "redirect=", "exp="]

// A term that has a name, as `~mx:mail.acme.example./28` does. `start` is its qualifier and its
// keyword, and `end` is any final dot and length. Both are as they're written.
pub data Term { start: Text, name: Name, end: Text }

// The words of an SPF record. Any other record has none.
pub fn terms(kind: Kind, value: Value) -> List<Text> {
  if kind is not :txt | :spf { return [] }
  all = txt.words_in(value.before)
  if all.first()?.lower_ascii() == "v=spf1" { all } else { [] }
}

// A name with a % has a macro, so there's no telling where it is.
pub fn read_term(word: Str) -> Term? {
  (keyword, some(rest)) = word.cut_in(keyword_ends) else return none
  start = word[..keyword.size + 1]
  if not is_start(start) or rest.has('%') { return none }

  length = length_of(rest)
  if not length.bytes.all(byte => byte == '/' or byte.is_digit()) { return none }
  spelled = rest[..rest.size - length.size].trim_suffix(".")
  Term { start, name: name_of(spelled), end: rest[spelled.size..] }
}

fn is_start(start: Str) -> Bool {
  keywords.has(start[if qualifiers.has(start[0]) { 1 } else { 0 }..].lower_ascii())
}

// As in /28 or /28//64. A slash before the last dot is part of the name, as in a small reverse
// zone.
fn length_of(text: Str) -> Str {
  last = text.cut_last('.').1 else text
  last[last.cut('/').0.size..]
}

// SPF allows characters that a record's own name can't have, and a wildcard may answer for those.
fn name_of(spelled: Str) -> Name {
  Name { labels: spelled.lower_ascii().split('.').list().reversed().map(label => Text(label)) }
}

pub fn names(kind: Kind, value: Value) -> List<Name> {
  terms(kind, value).filter_map(word => read_term(word)?.name)
}

pub fn points_into(kind: Kind, value: Value, branch: Name) -> Bool {
  names(kind, value).any(name => name.is_within(branch))
}

// What a value becomes when the branch `from` is moved to `to`.
pub fn moved(kind: Kind, value: Value, from: Name, to: Name) -> Value {
  if not points_into(kind, value, from) { return value }
  wanted = terms(kind, value).map(word => moved_term(word, from, to))
  Value { ..value, before: txt.with_words(value.before, wanted) }
}

pub fn moved_term(word: Str, from: Name, to: Name) -> Text {
  term = read_term(word) else return word
  if not term.name.is_within(from) { return word }
  "{term.start}{term.name.moved(from, to).text()}{term.end}"
}
