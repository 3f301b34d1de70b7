// Writes the rule files and texts that model.tests tries, over the font in samples.tests.
import ../font { Font }
import ../samples

pub table Typed | character: Char {
  f             | 'f'
  i             | 'i'
  f_i           | 'F'
  acute         | '\''
  dot           | ','
}

pub fn text_of(typed: [Typed]) -> Text { typed.map(each => "{each.character}").join("") }

const plain_glyphs: List<Typed> = [:f, :i, :acute, :dot]

// Every text of this many of these glyphs.
pub fn texts_of(size: Size, glyphs: [Typed] = plain_glyphs) -> List<Text> {
  var texts: List<Text> = [""]
  for _ in 0..size {
    texts = texts.flat_map(text => glyphs.map(last => "{text}{last.character}"))
  }

  texts
}

// Some rules are `gentle`: they name only letters, and each new glyph's name spells what it's made
// of.
pub table Head | verb: Str | input: Str            | rest: Str          | is_gentle: Bool {
  keep         | "keep"    | "@letter i"           | ""                 | true
  fi           | "join"    | "f i"                 | "-> f_i"           | true
  ff           | "join"    | "f f"                 | "-> f_f"           | true
  ffi          | "join"    | "f f i"               | "-> f_f_i"         | true
  f_fi         | "join"    | "f f_i"               | "-> f_f_i"         | true
  ff_i         | "join"    | "f_f i"               | "-> f_f_i"         | true
  split_fi     | "split"   | "f_i"                 | "-> f i"           | true
  split_ffi    | "split"   | "f_f_i"               | "-> f_f i"         | true
  swap         | "reorder" | "@letter @letter"     | "-> 2 1"           | true
  rotate       | "reorder" | "@letter f @letter"   | "-> 3 1 2"         | true
  kern         | "kern"    | "@letter"             | "by -30"           | true
  attach       | "attach"  | "@mark"               | "to top"           | true
  move         | "move"    | "@mark"               | "by 3 4"           | true
  unkern       | "kern"    | "f"                   | "by 30"            | true
  lift         | "move"    | "@letter"             | "by 0 5"           | true
  move_back    | "move"    | "dot"                 | "by -3 -4"         | true
  move_down    | "move"    | "acute"               | "by 0 -4"          | true
  to_mark      | "replace" | "@letter"             | "-> acute"         | false
  to_letter    | "replace" | "dot"                 | "-> f_i"           | false
  absorb       | "join"    | "i dot"               | "-> f"             | false
  join_marks   | "join"    | "@mark @mark"         | "-> dot"           | false
  below_form   | "join"    | "dot @letter"         | "-> acute"         | false
  decompose    | "split"   | "f"                   | "-> dot i acute f" | false
  swap_marks   | "reorder" | "@mark @mark"         | "-> 2 1"           | false
  mark_onward  | "reorder" | "@mark @letter"       | "-> 2 1"           | false
  mark_back    | "reorder" | "@letter acute i"     | "-> 2 3 1"         | false
  mark_ahead   | "reorder" | "@mark @letter @mark" | "-> 3 1 2"         | false
  keep_run     | "keep"    | "f? i f*"             | ""                 | true
  syllable     | "reorder" | "f* f_i? i"           | "-> 3 1 2"         | true
  hook         | "reorder" | "acute f* i"          | "-> 2 3 1"         | false
  marks_back   | "reorder" | "dot? @letter acute*" | "-> 3 2 1"         | false
  drop_i       | "delete"  | "i"                   | ""                 | false
  drop_letter  | "delete"  | "@letter"             | ""                 | false
  drop_acute   | "delete"  | "acute"               | ""                 | false
}

pub table Wanted | word: Str {
  f              | "f"
  letter         | "@letter"
  acute          | "acute"
  mark           | "@mark"
}

// These are allowed whichever way they're read.
pub table Signed | words: Str {
  many_first     | "f* i"
  many_last      | "i f*"
  one_mark       | "acute? @letter"
  many_marks     | "@letter dot*"
  two_signs      | "f? acute* i"
  around         | "dot? i f*"
}

pub type Pattern = one(Wanted) | two(Wanted, Wanted) | signed(Signed)

pub type Skipped = nothing | marks | dot

pub data Clause { is_after: Bool, is_negated: Bool, pattern: Pattern }

pub data Draft { head: Head, clause: Clause?, skipped: Skipped }

// A pass of these rules, with no contexts.
pub fn pass_of(heads: [Head], skipped: Skipped) -> List<Draft> {
  heads.map(head => Draft { head, clause: none, skipped })
}

// Splits make a text grow with each pass, so the number of passes is kept small.
pub type Program = List<List<Draft>> where it.size <= 5

const preamble = """
  class @letter = [f i f_f f_i f_f_i]
  class @mark = [acute dot]
  anchor @mark _top 10 400
  anchor [f f_f f_f_i] top 100 700
  anchor f_i top 130 720 component 1
  anchor f_i top 400 690 component 2

  """

pub fn Clause.words(self) -> List<Str> {
  match @pattern {
    :one(only) => [only.word]
    :two(first, second) => [first.word, second.word]
    :signed(signed) => signed.words.words().list()
  }
}

fn Draft.source(self) -> Text {
  var line = "{@head.verb} {@head.input} {@head.rest}"
  if @clause is some(clause) {
    if clause.is_negated { line += " not" }
    line += " {if clause.is_after { "after" } else { "before" }} {clause.words().join(" ")}"
  }

  "{line} skip {@skipped.name}\n"
}

pub fn compile(program: [List<Draft>]) -> Font {
  var source = "{preamble}"
  for index, drafts in program {
    source += "pass p{index}\n" + drafts.map(draft => draft.source()).join("")
  }

  samples.font_with(source)
}

pub fn is_mark(name: Str) -> Bool { name == "acute" or name == "dot" }
