// Reads the tokens of a rule file from left to right, one statement at a time.
import ./tokens { Kind, Mistake, Token }

pub type Reader { tokens: List<Token>, at: Size = 0 }

pub fn Reader.new(source: Str) -> Reader { Reader { tokens: tokens.split(source) } }

pub fn Reader.has_statement(self) -> Bool { @at < @tokens.size }

// Only `finish` goes past an `:end`, so inside a statement there's always a next token.
pub fn Reader.peek(self) -> read Token { @tokens[@at] }

// Consumes a keyword or a symbol if it comes next.
pub fn Reader.eat(edit self, text: Str) -> Bool {
  is_next = @peek().kind != :end and @peek().text == text
  if is_next { @at += 1 }
  is_next
}

pub fn Reader.demand(edit self, text: Str) {
  if not @eat(text) { fail @expected("`{text}`") }
}

// Consumes the next token, which has to be of this kind. `wanted` says what belongs here.
pub fn Reader.next(edit self, kind: Kind, wanted: Str) -> Token {
  require kind != :end

  if @peek().kind != kind { fail @expected(wanted) }
  @at += 1
  @tokens[@at - 1]
}

pub fn Reader.number(edit self, what: Str, low: Int, high: Int) -> Int {
  claim if succeeds { low <= result <= high }

  if @peek().text.to_int() is some(number) and low <= number <= high {
    @at += 1
    return number
  }

  fail @expected("{what} from {low.with_commas()} to {high.with_commas()}")
}

pub fn Reader.finish(edit self) {
  if @peek().kind != :end { fail @expected("the end of the line") }
  @at += 1
}

pub fn Reader.expected(self, wanted: Str) -> Mistake {
  token = @peek()
  found = if token.kind == :end { "the line ends" } else { "found `{token.text}`" }
  token.mistake("expected {wanted}, but {found}")
}
