// The names in an SPF record (RFC 7208), and what a move makes of them.
import ../dns/name { Name }
import ../dns/record { Kind, Value }
import ./txt

part proofs/spf

const keyword_ends = ascii_set(":=")
const keywords: List<Text> = ["include:", "a:", "mx:", "ptr:", "exists:", "redirect=", "exp="]

// A term that has a name, as `~mx:mail.acme.example./28` does. `start` is its qualifier and its
// keyword, and `end` is any final dot and length. Both are as they're written.
pub data Term { start: Text, name: Name, end: Text }

// The words of an SPF record. Any other record has none.
pub fn terms(kind: Kind, value: Value) -> List<Text> {
  if kind is not :txt | :spf { return [] }
  all = txt.words_in(value.before)
  if all.first()?.lower_ascii() == "v=spf1" { all } else { [] }
}

// A name with a % has a macro, so there's no telling where it is.
pub fn read_term(word: Str) -> Term? {
  claim if result is some(term) { has_parts(word, term) }

  // So a name that's written into a term is read back as that name.
  claim every term: Term {
    if is_written(word, term) { result == term }
  }

  (keyword, some(rest)) = word.cut_in(keyword_ends) else return none
  start = word[..keyword.size + 1]
  prove every term: Term {
    if is_written(word, term) {
      start == term.start and rest == spelling(term.name) + term.end
    }
  }

  if not is_start(start) or rest.has('%') { return none }

  length = length_of(rest)
  if not length.bytes.all(byte => byte == '/' or byte.is_digit()) { return none }
  spelled = rest[..rest.size - length.size].trim_suffix(".")
  found = name_of(spelled)
  prove every term: Term {
    if is_written(word, term) { spelled == spelling(term.name) and found == term.name }
  } by {
    spelling_reads_back(term.name)
    the_length_is_found(term.name, term.end, rest, rest.size - length.size)
    prove spelled == spelling(term.name)
    prove found.labels.reversed() == term.name.labels.reversed()
  }

  Term { start, name: found, end: rest[spelled.size..] }
}

fn is_start(start: Str) -> Bool {
  is_qualified = start.get(0) is some('+' | '-' | '~' | '?')
  unqualified = start.bytes[if is_qualified { 1 } else { 0 }..]
  keywords.any(keyword => unqualified.equals_no_case_ascii(keyword))
}

// As in /28 or /28//64. A slash before the last dot is part of the name, as in a small reverse
// zone.
fn length_of(text: Str) -> Str {
  claim is_length_at(text, text.size - result.size) and text.ends_with(result)

  last = text.cut_last('.').1 else text
  last[last.cut('/').0.size..]
}

// SPF allows characters that a record's own name can't have, and a wildcard may answer for those.
fn name_of(spelled: Str) -> Name {
  claim result.labels.reversed() == spelled.lower_ascii().bytes.parts('.')
  claim spelling(result) == spelled.lower_ascii()
  claim if not spelled.has('%') {
    every label in result.labels { is_plain_label(label) }
  }

  Name { labels: spelled.lower_ascii().split('.').list().map(label => Text(label)).reversed() }
}

pub fn names(kind: Kind, value: Value) -> List<Name> {
  terms(kind, value).filter_map(word => read_term(word)?.name)
}

pub fn points_into(kind: Kind, value: Value, branch: Name) -> Bool {
  claim result == any word in terms(kind, value) {
    read_term(word) is some(term) and term.name.is_within(branch)
  }

  names(kind, value).any(name => name.is_within(branch))
}

// What a value becomes when the branch `from` is moved to `to`.
pub fn moved(kind: Kind, value: Value, from: Name, to: Name) -> Value {
  claim result == Value { ..value, before: result.before }
  claim if points_into(kind, value, from) {
    txt.words_in(result.before) == txt.words_in(value.before).map(it => moved_term(it, from, to))
  } else {
    result == value
  }

  // Whoever reads the new text finds no name in the old branch.
  claim if is_way_out(from, to) { not points_into(kind, result, from) }

  if not points_into(kind, value, from) { return value }
  wanted = terms(kind, value).map(word => moved_term(word, from, to))
  Value { ..value, before: txt.with_words(value.before, wanted) }
}

pub fn moved_term(word: Str, from: Name, to: Name) -> Text {
  claim if read_term(word) is some(term) and term.name.is_within(from) {
    if is_plain(to) {
      is_written(result, Term { ..term, name: term.name.moved(from, to) })
    }
  } else {
    result == word
  }

  claim if is_way_out(from, to) and read_term(result) is some(term) {
    not term.name.is_within(from)
  }

  term = read_term(word) else return word
  if not term.name.is_within(from) { return word }
  "{term.start}{term.name.moved(from, to).text()}{term.end}"
}

spec fn is_way_out(from: Name, to: Name) -> Bool {
  is_plain(to) and not to.is_within(from) and not from.is_within(to)
}

// Whether a term can spell the name. A slash in its last part would be taken for a length.
pub spec fn is_plain(name: Name) -> Bool {
  name.labels.size > 0
    and name.labels[0].size > 0
    and not name.labels[0].has('/')
    and every label in name.labels { is_plain_label(label) }
}

spec fn is_plain_label(label: Str) -> Bool {
  every byte in label.bytes { byte is not '.' | '%' | 'A'..='Z' }
}

// The word is the term's start, its name in either case, and its end.
spec fn has_parts(word: Str, term: Term) -> Bool {
  is_well_formed(term)
    and word.starts_with(term.start)
    and word.ends_with(term.end)
    and term.start.size + term.end.size <= word.size
    and word.bytes[term.start.size..word.size - term.end.size].map(it => it.lower_ascii())
      == spelling(term.name)
}

spec fn is_written(word: Str, term: Term) -> Bool {
  is_well_formed(term)
    and is_plain(term.name)
    and word == term.start.bytes + spelling(term.name) + term.end.bytes
}

spec fn spelling(name: Name) -> [u8] { name.labels.reversed().join(".") }

spec fn is_well_formed(term: Term) -> Bool {
  is_start(term.start)
    and term.start.find_in(keyword_ends) == term.start.size - 1
    and (every label in term.name.labels { is_plain_label(label) })
    and (is_length(term.end) or (term.end.starts_with(".") and is_length(term.end.bytes[1..])))
}

spec fn is_length(text: [u8]) -> Bool {
  (text.size == 0 or text[0] == '/') and every byte in text { byte == '/' or byte.is_digit() }
}
