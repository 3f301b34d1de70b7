// The glyphs of one sample text, as they stand between two passes.
import ./font { Font, GlyphId, Point, RuleId }

// Names one component of one letter. It stays the same when the letter is replaced, joined or
// moved, which is how a mark finds its letter again.
pub type ComponentId = Size

// One glyph in a text. Every shape that isn't a mark is called a letter.
pub data Shape {
  glyph: GlyphId,
  characters: List<Size>,              // the positions of the typed characters that it came from
  components: List<ComponentId> = [],  // empty for a mark
  seat: ComponentId? = none,           // the component that a mark is on
  rules: List<RuleId> = [],            // the rules that made it what it is, in order
  anchor: Text? = none,                // the anchor that a mark has been attached to
  shift: Point = Point { x: 0, y: 0 },
  kerning: Int = 0,  // extra space after a letter
} where not characters.is_empty()

// Some shape came from the character at this position of the text.
pub spec fn traces_to(run: [Shape], character: Size) -> Bool {
  any shape in run { shape.characters.has(character) }
}

pub fn Shape.is_mark(self) -> Bool { @components.is_empty() }

// Hands out ids that no other component of the text has.
pub type ComponentIds { next: ComponentId = 0 }

pub fn ComponentIds.new() -> ComponentIds { ComponentIds {} }

pub fn ComponentIds.make(edit self, count: Size) -> List<ComponentId> {
  first = @next
  @next += count
  List.filled_by(count, index => first + index)
}

// Gives each character its glyph, and seats each mark on the last component typed before it.
pub fn from_text(font: Font, text: [Char], edit ids: ComponentIds) -> List<Shape> {
  claim every character: Size { traces_to(result, character) == (character < text.size) }

  var shapes = List<Shape>()
  var last_component: ComponentId? = none
  for at, character in text {
    glyph = font.glyph_for(character)
    components = ids.make(font.glyphs[glyph].component_count)
    seat = if components.is_empty() { last_component } else { none }
    last_component = components.last() else last_component
    shapes.push(Shape { glyph, characters: [at], components, seat })
  }

  shapes
}

// Sorts the shapes by their ranks. Those of one rank keep their order.
pub fn arrange(shapes: [Shape], ranks: [Int]) -> List<Shape> {
  require ranks.size == shapes.size
  claim every shape in shapes { result.has(shape) }
  claim every shape in result { shapes.has(shape) }

  var ranked = List.filled_by(shapes.size, at => (ranks[at], shapes[at]))
  ranked.sort_by_int(((rank, _)) => rank)
  ranked.map(((_, shape)) => shape)
}
