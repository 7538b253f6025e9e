// Works out whether a source is a zone file or a dashboard's rows, and whether that's in doubt.
import ../dns/record { Kind }
import ./columns { is_directive, is_prefix, is_soa, kind_position }
import ./reading { Doubt, Reading }
import ./sources { Source }
import ./values { Style }
import ./words { Entry }

// Returns the style, and notes it in the reading, along with the reading's first doubt.
pub fn guess(source: Source, edit reading: Reading) -> Style {
  entries = source.entries()
  style = likely_style(entries)
  if not entries.is_empty() { reading.guesses.put(style) }
  if style == :zone_file and reading.doubt is none { reading.doubt = first_doubt(entries, source) }
  style
}

// Text is taken for a zone file only if it has something that a dashboard seldom shows.
fn likely_style(entries: [Entry]) -> Style {
  has_name = entries.any(entry => not entry.is_indented)
  is_zone_file = entries.any(entry => {
    first = entry.words.first() else return false
    is_directive(entry)
      or (leaves_name_out(entry) and (has_name or first == "IN"))
      or (is_soa(entry) and (first == "@" or first.ends_with(".")))
  })

  if is_zone_file { :zone_file } else { :dashboard }
}

fn leaves_name_out(entry: Entry) -> Bool {
  first = entry.words.first() else return false
  entry.is_indented and (is_prefix(first) or begins_with_kind(entry))
}

// A row whose name is "alias" has more than a target after that.
fn begins_with_kind(entry: Entry) -> Bool {
  Kind.parse(entry.words[0]) is some(kind) and (kind != :alias or entry.words.size == 2)
}

// Only a directive is sure to come from a zone file, since rows can have an SOA record or a blank
// name too.
fn first_doubt(entries: [Entry], source: Source) -> Doubt? {
  if entries.any(entry => is_directive(entry)) { return none }
  for entry in entries {
    sign = dashboard_sign(with_words(entry, source)) else continue
    return Doubt { line: entry.line, sign }
  }

  none
}

// A row's text may have a stray bracket or quotation mark, and is then split at its spaces.
fn with_words(entry: Entry, source: Source) -> Entry {
  if entry.problem is none { return entry }
  Entry { ..entry, words: source.line(entry.line).words().list().map(it => Text(it)) }
}

fn dashboard_sign(entry: Entry) -> Text? {
  parts: List<Text> = if leaves_name_out(entry) { ["@"] + entry.words } else { entry.words }
  at = try kind_position(parts)
  values.dashboard_sign(try Kind.parse(parts[at]), parts[at + 1..])
}
