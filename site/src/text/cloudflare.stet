// What Cloudflare adds to a zone file: tags in a record's comment, and a TTL of 1 for Auto.
import ../dns/name { Name }
import ../dns/record { Kind, Provider, Record, Ttl }
import ./values
import ./words { Unreadable }

const tags_start = "cf_tags="

// The tags end the comment, and a person's own words may come before them.
pub fn read_tags(comment: Str) -> Provider? {
  spaced = " {comment.replace("\t", " ")}"
  parts = spaced.split_text(" {tags_start}").list().map(part => Text(part))
  endings = List.filled_by(parts.size - 1, at => parts[at + 1..].join(" {tags_start}"))

  // A tag's quoted value may spell the same start.
  tags = endings.last_where(it => split_at_quotes(it).size % 2 == 1) else try endings.last()
  :cloudflare(tags.trim(), is_proxied(tags))
}

// Cloudflare flattens a CNAME at the top of a zone. A step can take a CNAME to the top or away from
// it, and its comment then says which sort it is.
pub fn cname_kind(comment: Str, is_at_top: Bool) -> Kind {
  is_flattened = is_at_top != comment.starts_with("flattened={not is_at_top} {tags_start}")
  if is_flattened { :flattened } else { :cname }
}

pub fn write_comment(record: Record, tags: Str) -> Text {
  is_flattened = record.kind == :flattened
  is_usual = record.kind.written() != :cname or is_flattened == (record.name == record.zone)
  if is_usual { "{tags_start}{tags}" } else { "flattened={is_flattened} {tags_start}{tags}" }
}

fn is_proxied(tags: Str) -> Bool {
  var unquoted = ""
  for at, part in split_at_quotes(tags) {
    if at % 2 == 0 { unquoted.add(part) }
  }

  unquoted.replace(",", " ").words().list().has("cf-proxied:true")
}

fn split_at_quotes(tags: Str) -> List<Text> {
  tags.replace(`\\`, "").replace(`\"`, "").split('"').list().map(part => Text(part))
}

// A TTL of 1 means Auto in each zone that has any tags.
pub fn auto_ttl_zones(records: [Record]) -> List<Name> {
  Set.of(records.filter(it => it.provider is some(:cloudflare(_, _))).map(it => it.zone)).keys()
}

pub fn ttl_text(ttl: Ttl, zone: Name, auto_ttl_zones: [Name]) -> Text {
  if ttl == 1 and auto_ttl_zones.has(zone) { "Auto" } else { "{ttl}" }
}

pub fn read_ttl(word: Str, zone: Name, auto_ttl_zones: [Name]) -> Ttl fails Unreadable {
  if word.equals_no_case_ascii("auto") and auto_ttl_zones.has(zone) {
    1
  } else {
    values.read_ttl(word)
  }
}

test read_tags {
  "main site"                                 => none
  "not_cf_tags=cf-proxied:true"               => none
  "cf_tags=cf-proxied:true"                   => :cloudflare("cf-proxied:true", true)
  "main site cf_tags=a:b c,cf-proxied:true"   => :cloudflare("a:b c,cf-proxied:true", true)
  "cf_tags=cf-proxied:false"                  => :cloudflare("cf-proxied:false", false)
  "was cf_tags=cf-proxied:true once cf_tags=" => :cloudflare("", false)
  `cf_tags=a:"\",cf-proxied:true, cf_tags=b"` => :cloudflare(`a:"\",cf-proxied:true, cf_tags=b"`, false)
}
