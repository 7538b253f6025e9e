// Domain names, and how one stands to another.
import json { Json }

// These limits are from RFC 1035. A name's is counted as it's written, without a final dot.
const max_label_size = 63
const max_name_size = 253

// The slash is for reverse zones that are smaller than a /24 (RFC 2317).
const label_characters = ascii_set("abcdefghijklmnopqrstuvwxyz0123456789-_/")

// The labels run from the root down, so www.acme.example is ["example", "acme", "www"]. Names then
// sort as an outline does, with each one just before those beneath it.
pub data Name { labels: List<Text> }
pub Name is Json
pub Name is Ordered

pub const root = Name { labels: [] }

pub table BadName | message: Str {
  empty           | "The name is missing."
  empty_label     | "A name can't begin with a dot, or have two together."
  long_label      | "Each part of a name can have at most 63 characters."
  long_name       | "A name can have at most 253 characters."
  partial_star    | "A * has to be a whole part of the name, as in *.example.com."
  bad_character   | "A name can have letters, digits, - and _. Write other scripts in the xn-- form."
}

// Reads a whole name, in either case and with or without its final dot.
pub fn parse(text: Str) -> Name fails BadName {
  plain = text.trim().trim_suffix(".").lower_ascii()
  if plain.is_empty() { fail BadName.empty }

  name = Name { labels: plain.split('.').list().reversed().map(label => parse_label(label)) }
  if not name.fits() { fail BadName.long_name }
  name
}

fn parse_label(label: Str) -> Text fails BadName {
  // Route 53 writes a star by its octal code.
  if label == "*" or label == `\052` { return "*" }
  if label.is_empty() { fail BadName.empty_label }
  if label.has('*') { fail BadName.partial_star }
  if not label.bytes.all(byte => label_characters.has(byte)) { fail BadName.bad_character }
  if label.size > max_label_size { fail BadName.long_label }
  label
}

// Reads a name that's written relative to `origin`, as "www" is.
pub fn parse_under(text: Str, origin: Name) -> Name fails BadName {
  name = Name { labels: origin.labels + parse(text).labels }
  if not name.fits() { fail BadName.long_name }
  name
}

pub fn Name.fits(self) -> Bool { @text().size <= max_name_size }

pub fn Name.text(self) -> Text { @labels.reversed().join(".") }

// How a zone file for `origin` writes this name.
pub fn Name.text_under(self, origin: Name) -> Text {
  if self == origin { return "@" }
  if not @is_within(origin) { return "{@text()}." }
  @labels[origin.depth()..].reversed().join(".")
}

pub fn Name.depth(self) -> Size { @labels.size }

// The part that's furthest from the root, such as "www".
pub fn Name.label(self) -> Str {
  if @labels.last() is some(label) { label } else { "" }
}

// Whether this is `branch` itself, or anywhere beneath it.
pub fn Name.is_within(self, branch: Name) -> Bool { @labels.starts_with(branch.labels) }

pub fn Name.is_beneath(self, branch: Name) -> Bool {
  @is_within(branch) and @depth() > branch.depth()
}

pub fn Name.ancestor(self, depth: Size) -> Name {
  require depth <= @labels.size

  Name { labels: @labels[..depth] }
}

// The root is its own parent.
pub fn Name.parent(self) -> Name { @ancestor(max(@depth() - 1, 0)) }

pub fn Name.child(self, label: Str) -> Name {
  var labels = @labels
  labels.push(label)
  Name { labels }
}

pub fn Name.is_wildcard(self) -> Bool { @label() == "*" }

// What this name becomes when the branch `from` is moved to `to`.
pub fn Name.moved(self, from: Name, to: Name) -> Name {
  claim if not @is_within(from) { result == self }
  claim if @is_within(from) {
    result.is_within(to) and result.labels[to.depth()..] == @labels[from.depth()..]
  }

  claim if self == from { result == to } else { result.label() == @label() }

  if not @is_within(from) { return self }
  Name { labels: to.labels + @labels[from.depth()..] }
}
