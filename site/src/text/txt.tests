test "strings are joined with nothing between them, and escapes are read" {
  expect words_in(`"a b" "c" " " "d  e "`) == ["a", "bc", "d", "e"]
  expect words_in(`"a\032\098\.c\009d"`) == ["a", "b.c", "d"]
  expect words_in(`"\"a\" \\032 \200é\""`) == [`\"a\"`, `\\032`, `\200é\"`]
  expect words_in(`""`).is_empty()
}

test "all but the words that change stay as they're written" {
  expect with_words(`" \097  b " "c" "d\032e"`, ["a", "new", "cd", "f"])
    == `" \097  new " "c" "d\032f"`
}

test "a new word goes in the string that the old one began in" {
  expect with_words(`"a b" "c" "d e"`, ["a", "new", "e"]) == `"a new" " e"`
}

test "a string that outgrows 255 bytes is cut in two" {
  start = "x".repeat(252)
  expect with_words("\"{start} a\"", [start, "bc"]) == "\"{start} bc\""
  expect with_words("\"{start} a\"", [start, "bcd"]) == "\"{start} bc\" \"d\""
}

table Piece | written: Str {
  letter    | "a"
  digit     | "1"
  accent    | "é"
  space     | " "
  next      | `" "`
  coded     | `\032`
  high      | `\200`
  short     | `\1`
  quote     | `\"`
  backslash | `\\`
  wide      | `\é`
}

// `with_words` panics unless its words read back.
test "any words can be put in the place of others" (pieces: List<Piece>, repeats: List<u8>) {
  value = "\"{pieces.map(piece => piece.written).join("")}\""
  own = words_in(value)
  wanted = List.filled_by(own.size, at => own[at].repeat(1 + Int(repeats.get(at) else 0)))
  expect words_in(with_words(value, wanted)) == wanted
}
