// Walks the inside of a quoted string, and never cuts an escape such as \" or \059 in two.

// Each escape, and each character that's outside one.
pub fn units(text: Str) -> Walk { Walk { rest: text, is_by_character: true } }

// The text with each escape replaced. What's between them is kept, and needn't be looked at.
pub fn rewrite(text: Str, replacement: fn(Str) -> Text) -> Text {
  var rewritten = ""
  for part in (Walk { rest: text, is_by_character: false }) {
    if is_escape(part) { rewritten.add(replacement(part)) } else { rewritten.add(part) }
  }

  rewritten
}

pub fn is_escape(unit: Str) -> Bool { unit.starts_with(`\`) }

pub type Walk { rest: Str, is_by_character: Bool }

pub Walk is Iterator {
  fn next(edit self) -> Str? {
    if @rest.is_empty() { return none }
    part = if is_escape(@rest) {
      is_code = @rest.size >= 4 and @rest.bytes[1..4].all(byte => byte.is_digit())
      @rest.first_chars(if is_code { 4 } else { 2 })
    } else if @is_by_character {
      @rest.first_chars(1)
    } else {
      @rest.cut('\\').0
    }

    @rest = @rest[part.size..]
    part
  }
}

test "an escape is three digits or one character, unless the text ends first" {
  expect units(`é\0591\12\é\\\`).list() == ["é", `\059`, "1", `\1`, "2", `\é`, `\\`, `\`]
  expect units("").list().is_empty()
}

test "only escapes are rewritten" {
  expect rewrite(`a é\"\\059\059b`, escape => "<{escape}>") == `a é<\"><\\>059<\059>b`
}
