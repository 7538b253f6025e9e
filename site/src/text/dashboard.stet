// Rewrites a dashboard's rows as the lines of a zone file, so that one reader serves for both.
import ../dns/record { Kind }
import ./columns { kind_position }
import ./sources { Source }
import ./values

// A row's indentation means nothing, since its first word is always its name.
pub fn tidy(source: Source) -> Source {
  Source { first_line: source.first_line, lines: source.lines.map(row => tidy_row(row.trim())) }
}

// A dashboard shows a TXT or CAA value with no quotes, and a semicolon in it doesn't begin a
// comment.
fn tidy_row(row: Str) -> Text {
  if row.starts_with("#") or row.starts_with(";") { return "" }
  parts = row.words().list().map(part => Text(part))
  at = kind_position(parts) else return row
  kind = Kind.parse(parts[at]) else return row
  value = row.words_n(at + 2).get(at + 1) else return row
  "{parts[..=at].join(" ")} {values.quote_if_bare(kind, value)}"
}
