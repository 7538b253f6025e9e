// Tells a line's words apart by where they stand, before any of them is read.
import ../dns/record { Kind }
import ./words { Entry }

// A TTL and the class may come between a record's name and its kind, in either order.
pub fn is_prefix(word: Str) -> Bool { word.upper_ascii() == "IN" or word.get(0) is some('0'..='9') }

// Where the kind is, among words that begin with a name.
pub fn kind_position(parts: [Text]) -> Int? {
  if parts.is_empty() { return none }
  1 + try parts[1..].find_where(word => not is_prefix(word))
}

pub fn is_directive(entry: Entry) -> Bool {
  entry.words.first() is some(first) and first.starts_with("$")
}

pub fn is_soa(entry: Entry) -> Bool {
  at = kind_position(entry.words) else return false
  not entry.is_indented and Kind.parse(entry.words[at]) == :soa
}
