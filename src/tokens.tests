import scan

// Returns the tokens of all the statements.
fn split(source: Str) -> List<Token> {
  var scanner = scan.new(source), tokens = List<Token>()
  while next_statement(edit scanner) is some(statement) { tokens.extend(statement) }
  tokens
}

// Shows the tokens with a space between them, and `;` for the end of a statement.
fn spelled(source: Str) -> Text {
  split(source).map(token => if token.kind == :end { ";" } else { token.text }).join(" ")
}

test "a statement ends with its line" {
  expect spelled("") == ""
  expect spelled("a b\r\n\n  c") == "a b ; c ;"
  expect spelled("# note\na # \"[\nb \"#\"") == "a ; b \"#\" ;"
}

test "brackets can span lines" {
  expect spelled("x = [a # one\n b]\ny") == "x = [ a b ] ; y ;"
}

test "a hyphen is part of a name, unless it begins an arrow" {
  expect spelled("fina:beh-ar->beh-ar.fina -80") == "fina : beh-ar -> beh-ar.fina -80 ;"
}

test "each token has its kind and its offset" {
  expect split("@a \"é\" U+41 =").map(token => (token.kind, Int(token.offset)))
    == [(:class, 0), (:quoted, 3), (:word, 8), (:symbol, 13), (:end, 14)]
}

test "a mistake in a token points at where that token begins" {
  expect split("a [b\nc") fails Mistake { offset: 2, message: "this [ is never closed" }
  expect split("a [b\nc [d]") fails Mistake { offset: 2, message: "this [ is never closed" }
  expect split("a \"b\n\"") fails Mistake { offset: 2, message: "this quote is never closed" }
  expect split("a @ b") fails Mistake { offset: 2, message: "expected a class's name after @" }
  expect split("a é") fails Mistake { offset: 2, .. }
  expect split("a > b") fails Mistake { offset: 2, .. }
}

test "a sign ends a name, and + doesn't" {
  expect spelled("a*b+c? @d*[e]?* \"*\" # ?") == "a * b+c ? @d * [ e ] ? * \"*\" ;"
  expect split("*?").map(token => token.kind) == [:sign, :sign, :end]
}
