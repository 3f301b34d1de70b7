// What a rule file declares.

// A position in `Font.glyphs`.
pub type GlyphId = Size

// The largest distance that a rule file may give, in font units.
pub const max_units = 1_000_000_000
pub const max_components = 255

pub type Width = Int where 0 <= it <= max_units

// How many letters a glyph stands for: none for a mark, and several for a ligature.
pub type ComponentCount = Int where 0 <= it <= max_components

pub data Point { x: Int, y: Int }

pub fn Point.plus(self, other: Point) -> Point { Point { x: @x + other.x, y: @y + other.y } }

pub fn Point.minus(self, other: Point) -> Point { Point { x: @x - other.x, y: @y - other.y } }

// An anchor without a component serves each component that has none of that name.
pub data AnchorKey { name: Text, component: Int? = none }

pub data Glyph {
  name: Text,
  width: Width,
  component_count: ComponentCount,
  anchors: Map<AnchorKey, Point> = Map(),
}

// Returns the point of a mark that meets the anchor with this name. For `top`, that's its `_top`.
pub fn Glyph.attachment_point(self, anchor: Str) -> Point? {
  @anchors.get(AnchorKey { name: "_{anchor}" })
}

pub fn Glyph.is_mark(self) -> Bool { @component_count == 0 }

// The glyphs that one place in a rule accepts, in the order in which they were written. The label
// is how the rule spells them.
pub data GlyphSet { label: Text, members: Frozen<Set<GlyphId>> }

pub fn GlyphSet.has(self, glyph: GlyphId) -> Bool { @members.has(glyph) }

// A `*` takes any number of its place's glyphs, and a `?` takes one or none.
pub type Sign = repeated | optional

// A place with no sign takes exactly one glyph.
pub data Place { glyphs: GlyphSet, sign: Sign? = none }

// Of the places that are left, returns those up to and including the first with no sign.
pub fn upcoming(places: [Place]) -> [Place] {
  if places.find_where(place => place.sign is none) is some(last) {
    places[..=last]
  } else {
    places
  }
}

// The new glyphs take over the old ones' characters, so there has to be one.
pub type Replacement = List<GlyphId> where not it.is_empty()

// The new glyphs, by the glyph that one place of the input took.
pub data Substitution { place: Size, results: Map<GlyphId, Replacement> }

pub type Action =
  | keep
  | substitute(Substitution)
  | reorder(List<Size>)  // the input's places, in their new order
  | attach(Text)         // to the anchor with this name
  | move(Point)
  | kern(Int)
  | delete

// Where a rule's input has to stand, relative to a context. `step` leads from the input to it.
pub table Side | step: Int {
  after        | -1
  before       | 1
}

// The places are listed from the input outward, so those of an `after` are in reverse.
pub data Context { side: Side, is_negated: Bool, places: List<Place> }

// The marks that a rule may look past.
pub type Skip = nothing | marks | only(GlyphSet)

pub data Rule {
  name: Text?,
  line: Int,
  input: List<Place>,
  action: Action,
  contexts: List<Context>,
  skip: Skip,
}
  where not input.is_empty(),
    if action is :reorder(order) { is_order(order, input.size) } else { true }

// It lists each position below `size` once.
pub fn is_order(order: [Size], size: Int) -> Bool {
  order.size == size
    and (every i in 0..size {
      order[i] < size and every j in 0..i { order[j] != order[i] }
    })
    and (every position in 0..size { order.any(listed => listed == position) })
}

// A pass may have a rule for each pair of glyphs, so it also lists them by each glyph that they can
// begin with.
pub type Pass {
  pub readonly name: Text,
  pub readonly rules: List<Rule> = [],
  by_first_glyph: Map<GlyphId, List<Size>> = Map(),
}
  claim every glyph: GlyphId {
    are_rules_for(glyph, @rules, @by_first_glyph.get(glyph) else [])
  }

// These are the positions of just the rules that can begin with the glyph, in rising order.
pub spec fn are_rules_for(glyph: GlyphId, rules: [Rule], positions: [Size]) -> Bool {
  (every j in 0..positions.size {
    positions[j] < rules.size and every i in 0..j { positions[i] < positions[j] }
  }) and every index in 0..rules.size { positions.has(index) == can_begin(rules[index], glyph) }
}

// The glyph is in a place that has only places with signs before it.
pub spec fn can_begin(rule: Rule, glyph: GlyphId) -> Bool {
  any first in 0..rule.input.size {
    rule.input[first].glyphs.members.has(glyph)
      and every passed in 0..first { rule.input[passed].sign is not none }
  }
}

pub fn Pass.new(name: Str) -> Pass { Pass { name } }

pub fn Pass.add(edit self, take rule: Rule) {
  claim @rules == old @rules + [old rule]

  glyphs = upcoming(rule.input).flat_map(place => place.glyphs.members.keys())
  for done, glyph in glyphs {
    invariant @rules == old @rules
    invariant every each: GlyphId {
      was = (old @by_first_glyph).get(each) else []
      (@by_first_glyph.get(each) else [])
        == if glyphs[..done].has(each) { was + [@rules.size] } else { was }
    }

    edit listed = @by_first_glyph.get_or_insert(glyph, [])
    if listed.last() != @rules.size { listed.push(@rules.size) }
  }

  @rules.push(rule)
}

pub fn Pass.rules_for(self, glyph: GlyphId) -> [Size] {
  claim are_rules_for(glyph, @rules, result)

  @by_first_glyph.get(glyph) else []
}

// Ids are ordered as their rules are in the file.
pub data RuleId { pass: Size, index: Size }

RuleId is Ordered

pub type Direction = ltr | rtl

pub data Font {
  direction: Direction = :ltr,
  glyphs: List<Glyph> = [],
  by_character: Map<Char, GlyphId> = Map(),
  notdef: GlyphId = 0,  // stands in for a character that has no glyph
  passes: List<Pass> = [],
}

pub fn Font.rule(self, id: RuleId) -> read Rule { @passes[id.pass].rules[id.index] }

pub fn Font.component_count(self, glyphs: [GlyphId]) -> Int {
  glyphs.sum(id => Int(@glyphs[id].component_count))
}

pub fn Font.names(self, glyphs: [GlyphId]) -> Text { glyphs.map(id => @glyphs[id].name).join(" ") }

pub fn Font.glyph_for(self, character: Char) -> GlyphId {
  @by_character.get(character) else @notdef
}

pub fn code_point(character: Char) -> Text { "U+{Int(character).hex(4).upper_ascii()}" }
