// Splits a rule file into tokens. A statement ends with its line, unless a `[` is still open.
import scan

pub type Kind =
  | word    // a keyword, a name, a number or a code point
  | class   // @name
  | quoted  // "a"
  | symbol  // [ ] : = or ->
  | sign    // * or ?
  | end     // the end of a statement

pub data Token { kind: Kind, text: Text, offset: Size }

// A mistake in a rule file, at a byte offset.
pub data Mistake { offset: Size, message: Text }

pub fn Token.mistake(self, message: Str) -> Mistake { Mistake { offset: @offset, message } }

const blanks = ascii_set(" \t")
const word_bytes = ascii_set_where(byte => byte.is_letter() or byte.is_digit() or "_.+-".has(byte))

// Returns the tokens of the next statement, if there is one, and then an `:end`. It reads no
// further, so a later mistake can't be found ahead of this statement's.
pub fn next_statement(edit scanner: scan.Scanner) -> List<Token>? {
  var tokens = List<Token>()
  var open_bracket: Size? = none
  loop {
    scanner.skip_while(blanks)

    // A statement ends at its comment, or else where its LF or CR LF begins.
    offset = scanner.offset()
    if scanner.eat("#") { _ = scanner.eat_until('\n') } else { _ = scanner.eat("\r") }
    refuse_lone_cr(scanner, since: offset)

    if scanner.is_at_end() {
      if open_bracket is some(opened) { fail unclosed_bracket(opened) }
      return if tokens.is_empty() { none } else { tokens + [end_at(offset)] }
    }

    if scanner.eat("\n") {
      if open_bracket is none and not tokens.is_empty() { return tokens + [end_at(offset)] }
      continue
    }

    kind = read_token(edit scanner)
    text = scanner.text_since(offset)
    if text == "[" {
      if open_bracket is some(opened) { fail unclosed_bracket(opened) }
      open_bracket = offset
    }

    if text == "]" { open_bracket = none }
    tokens.push(Token { kind, text, offset })
  }
}

// An editor may show a lone CR as the end of a line, so it mustn't pass for a blank, or for part of
// a comment or a quote.
fn refuse_lone_cr(scanner: scan.Scanner, since: Size) {
  for offset in since..scanner.offset() {
    if scanner.text[offset] == '\r' and scanner.text.get(offset + 1) != '\n' {
      fail Mistake { offset, message: "lines end with LF or CR LF, but this CR has no LF after it" }
    }
  }
}

fn unclosed_bracket(offset: Size) -> Mistake {
  Mistake { offset, message: "this [ is never closed" }
}

fn end_at(offset: Size) -> Token { Token { kind: :end, text: "", offset } }

fn read_token(edit scanner: scan.Scanner) -> Kind {
  offset = scanner.offset()
  if eat_word(edit scanner) { return :word }  // Most tokens are words, so those are tried first.

  for symbol in ["->", "[", "]", ":", "="] {
    if scanner.eat(symbol) { return :symbol }
  }

  if scanner.eat("*") or scanner.eat("?") { return :sign }

  if scanner.eat("\"") {
    _ = scanner.eat_chars_while(character => character is not '"' | '\n')
    refuse_lone_cr(scanner, since: offset)
    if not scanner.eat("\"") {
      fail Mistake { offset, message: "this quote is never closed" }
    }

    return :quoted
  }

  if scanner.eat("@") {
    if eat_word(edit scanner) { return :class }
    fail Mistake { offset, message: "expected a class's name after @" }
  }

  fail Mistake { offset, message: "this character can only be used in quotes or in a comment" }
}

// Names may have hyphens, as in beh-ar, so a word has to stop short of an arrow.
fn eat_word(edit scanner: scan.Scanner) -> Bool {
  rest = scanner.rest
  size = rest.skip(0, word_bytes)
  run = rest.first_bytes(size)
  word = if rest.get(size) == '>' { run.trim_suffix("-") } else { run }
  not word.is_empty() and scanner.eat(word)
}
