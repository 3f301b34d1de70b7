// Reads a rule file into a Font, and stops at the first mistake. README.md has the language.
part parser_rules

import scan
import ./font {
  Action, AnchorKey, Context, Direction, Font, Glyph, GlyphId, GlyphSet, Pass, Place, Point,
  Replacement, Rule, Side, Sign, Skip, Substitution, code_point, max_components, max_units,
  upcoming,
}
import ./statement { Reader }
import ./tokens { Mistake, Token }

type Parser {
  reader: Reader,
  lines: scan.LineIndex,
  font: Font = Font {},
  has_direction: Bool = false,
  glyph_ids: Map<Text, GlyphId> = Map(),
  classes: Map<Text, GlyphSet> = Map(),
  rule_names: Set<Text> = Set(),
  pass_skip: Skip = :nothing,  // for the rules of this pass that have none of their own
}

// Unlike a GlyphSet, this can have a glyph at several positions. The label is how it's spelled.
data GlyphList { label: Text, entries: List<GlyphId> }

// These words can stand where a glyph can, so no glyph may be named after one.
const reserved_words: List<Text> = ["after", "before", "not", "skip", "marks", "nothing"]

pub fn parse(file: [u8]) -> Font {
  source = file.utf8() else fail first_bad_byte(file)
  var parser = Parser { reader: Reader(source), lines: scan.LineIndex(source) }
  while parser.reader.begin() {
    parser.statement()
    parser.reader.finish()
  }

  parser.font.notdef = parser.glyph_ids.get(".notdef")
    else parser.add_glyph(Glyph { name: ".notdef", width: 0, component_count: 1 })
  parser.font
}

fn first_bad_byte(file: [u8]) -> Mistake {
  offset = file.find_invalid_utf8() else panic("the file isn't UTF-8")
  byte = Int(file[offset]).hex(2).upper_ascii()
  Mistake { offset, message: "a rule file has to be UTF-8, but the byte 0x{byte} here isn't" }
}

fn Parser.statement(edit self) {
  keyword = @reader.next(:word, "a declaration or a rule")
  if @reader.eat(":") { return @named_rule(keyword) }
  match keyword.text {
    "glyph" => @glyph_declaration(is_mark: false)
    "mark" => @glyph_declaration(is_mark: true)
    "class" => @class_declaration()
    "anchor" => @anchor_declaration()
    "direction" => @direction_declaration(keyword)
    "pass" => @pass_declaration()
    else => @rule(none, keyword)
  }
}

// direction ltr, or direction rtl
fn Parser.direction_declaration(edit self, keyword: Token) {
  if @has_direction { fail keyword.mistake("the direction is already declared") }
  @font.direction =
    Direction.from_name(@reader.peek().text) else fail @reader.expected("`ltr` or `rtl`")
  @reader.demand(@font.direction.name)
  @has_direction = true
}

// glyph NAME CHARACTER... width N [components N]
// mark NAME CHARACTER...
fn Parser.glyph_declaration(edit self, is_mark: Bool) {
  name = @reader.next(:word, "a name")
  if is_written_as_character(name) {
    fail name.mistake("expected a name before `{name.text}`, since U+ begins a character")
  }

  if not is_glyph_name(name.text) { fail name.mistake("`{name.text}` can't be a glyph's name") }
  if @glyph_ids.has(name.text) { fail name.mistake("{name.text} is already declared") }

  id = @add_glyph(Glyph { name: name.text, width: 0, component_count: 0 })
  while is_written_as_character(@reader.peek()) { @map_character(id) }

  if is_mark { return }
  @reader.demand("width")
  @font.glyphs[id].width = @reader.number("a width", 0, max_units)
  @font.glyphs[id].component_count = if @reader.eat("components") {
    @reader.number("a count", 1, max_components)
  } else {
    1
  }
}

fn is_glyph_name(word: Str) -> Bool {
  word.get(0) is some('a'..='z' | 'A'..='Z' | '_' | '.') and not reserved_words.has(word)
}

fn is_written_as_character(token: Token) -> Bool {
  token.kind == :quoted or token.text.starts_with("U+")
}

fn Parser.add_glyph(edit self, take glyph: Glyph) -> GlyphId {
  id = @font.glyphs.size
  @glyph_ids[glyph.name] = id
  @font.glyphs.push(glyph)
  id
}

fn Parser.map_character(edit self, id: GlyphId) {
  token = @reader.next(@reader.peek().kind, "a character")
  character =
    character_of(token) else fail token.mistake("expected one character, such as \"a\" or U+0301")
  if @font.by_character.get(character) is some(other) {
    fail token.mistake("{code_point(character)} already has the glyph {@font.glyphs[other].name}")
  }

  @font.by_character[character] = id
}

fn character_of(token: Token) -> Char? {
  if token.text.strip_prefix("U+") is some(digits) {
    return Char.of(try u32.of(try digits.parse_digits(16)))
  }

  ['"', character, '"'] = token.text.char_list() else return none
  character
}

// class @NAME = GLYPHS
fn Parser.class_declaration(edit self) {
  name = @reader.next(:class, "a name that begins with @")
  if @classes.has(name.text) { fail name.mistake("{name.text} is already declared") }
  @reader.demand("=")
  members = @glyph_set().members
  @classes[name.text] = GlyphSet { label: name.text, members }
}

// anchor GLYPHS NAME X Y [component N]
fn Parser.anchor_declaration(edit self) {
  glyphs = @glyph_set()
  name = @reader.next(:word, "an anchor's name")
  if not is_glyph_name(name.text) { fail name.mistake("`{name.text}` can't be an anchor's name") }
  point = @point()
  var key = AnchorKey { name: name.text }
  if @reader.eat("component") {
    key.component = @reader.number("a component", 1, max_components)
  }

  for id in glyphs.members.value {
    edit glyph = @font.glyphs[id]
    if key.component is some(number) and number > glyph.component_count {
      fail name.mistake("{glyph.name} has no component {number}")
    }

    if glyph.anchors.has(key) { fail name.mistake("{glyph.name} already has this anchor") }
    glyph.anchors[key] = point
  }
}

fn Parser.point(edit self) -> Point {
  x = @distance()
  Point { x, y: @distance() }
}

fn Parser.distance(edit self) -> Int { @reader.number("a distance", -max_units, max_units) }

// Reads a glyph, a class, or any number of them in brackets, with no glyph twice.
fn Parser.glyph_set(edit self) -> GlyphSet {
  if @reader.peek().text != "[" { return @glyph_or_class() }

  list = @glyph_list(may_repeat: false)
  GlyphSet { label: list.label, members: Frozen.of(Set.of(list.entries)) }
}

// Reads the same, and keeps each entry at its position.
fn Parser.glyph_list(edit self, may_repeat: Bool) -> GlyphList {
  if not @reader.eat("[") {
    set = @glyph_or_class()
    return GlyphList { label: set.label, entries: set.members.keys() }
  }

  var labels = List<Text>(), entries = List<GlyphId>(), seen = Set<GlyphId>()
  loop {
    start = copy @reader.peek()
    part = @glyph_or_class()
    for id in part.members.value {
      // Classes are paired up by position, so dropping a repeat would shift every later pair.
      if not may_repeat and not seen.add(id) {
        fail start.mistake("{@font.glyphs[id].name} is listed twice")
      }

      entries.push(id)
    }

    labels.push(part.label)
    if @reader.eat("]") { return GlyphList { label: "[{labels.join(" ")}]", entries } }
  }
}

fn Parser.glyph_or_class(edit self) -> GlyphSet {
  if @reader.peek().kind == :class {
    name = @reader.next(:class, "a class")
    return @classes.get(name.text) else fail name.mistake("no class {name.text} is declared above")
  }

  id = @glyph_ids.get(@reader.peek().text) else fail @not_a_glyph()
  GlyphSet { label: @reader.next(:word, "a glyph").text, members: Frozen.of(Set.of([id])) }
}

// The mistake of having the next token where a glyph belongs.
fn Parser.not_a_glyph(self) -> Mistake {
  token = @reader.peek()
  if token.kind != :word { return @reader.expected("a glyph or a class") }
  token.mistake("no glyph {token.text} is declared above")
}
