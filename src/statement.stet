// Reads the tokens of a rule file from left to right, one statement at a time.
import scan
import ./tokens { Kind, Mistake, Token }

// The tokens are those of the current statement.
pub type Reader { scanner: scan.Scanner, tokens: List<Token> = [], at: Size = 0 }

pub fn Reader.new(source: Str) -> Reader { Reader { scanner: scan.new(source) } }

// Goes on to the next statement, and returns false if there's none.
pub fn Reader.begin(edit self) -> Bool {
  @tokens = tokens.next_statement(edit @scanner) else return false
  @at = 0
  true
}

// Nothing goes past an `:end`, so inside a statement there's always a next token. A sign that
// `eat_sign` hasn't taken is refused at once, so that it can't pass for the end of a list and cause
// some other mistake.
pub fn Reader.peek(self) -> read Token {
  if @tokens[@at].kind == :sign { fail @misplaced_sign() }
  @tokens[@at]
}

fn Reader.misplaced_sign(self) -> Mistake {
  sign = @tokens[@at]
  earlier = @tokens[..@at]
  if earlier.last()?.kind == :sign { return sign.mistake("a place can have only one sign") }
  if earlier.last_where(token => token.text is "[" | "]")?.text == "[" {
    return sign.mistake("`{sign.text}` can't be inside brackets")
  }

  sign.mistake("`{sign.text}` can only follow a place of a `reorder`, a `keep` or a context")
}

// Consumes a keyword or a symbol if it comes next.
pub fn Reader.eat(edit self, text: Str) -> Bool {
  is_next = @peek().kind != :end and @peek().text == text
  if is_next { @at += 1 }
  is_next
}

// Consumes a sign if one comes next.
pub fn Reader.eat_sign(edit self) -> Token? {
  if @tokens[@at].kind != :sign { return none }
  @at += 1
  @tokens[@at - 1]
}

pub fn Reader.demand(edit self, text: Str) {
  if not @eat(text) { fail @expected("`{text}`") }
}

// Consumes the next token, which has to be of this kind. `wanted` says what belongs here.
pub fn Reader.next(edit self, kind: Kind, wanted: Str) -> Token {
  require kind != :end

  if @peek().kind != kind { fail @expected(wanted) }
  @at += 1
  @tokens[@at - 1]
}

pub fn Reader.number(edit self, what: Str, low: Int, high: Int) -> Int {
  claim if succeeds { low <= result <= high }

  if @peek().text.to_int() is some(number) and low <= number <= high {
    @at += 1
    return number
  }

  fail @expected("{what} from {low.with_commas()} to {high.with_commas()}")
}

pub fn Reader.finish(self) {
  if @peek().kind != :end { fail @expected("the end of the line") }
}

pub fn Reader.expected(self, wanted: Str) -> Mistake {
  token = @peek()
  found = if token.kind == :end { "the line ends" } else { "found `{token.text}`" }
  token.mistake("expected {wanted}, but {found}")
}
