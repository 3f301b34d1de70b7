// The glyphs of one sample text, as they stand between two passes.
import ./font { Font, GlyphId, Point, RuleId }

// Names one component of one letter. It stays the same when the letter is replaced, joined or
// moved, which is how a mark finds its letter again.
pub type ComponentId = Size

// One glyph in a text. Every shape that isn't a mark is called a letter.
pub data Shape {
  glyph: GlyphId,
  characters: List<Size>,              // the positions of the typed characters that it came from
  components: List<ComponentId> = [],  // empty for a mark
  seat: ComponentId? = none,           // the component that a mark is on
  rules: List<RuleId> = [],            // the rules that made it what it is, in order
  anchor: Text? = none,                // the anchor that a mark has been attached to
  shift: Point = Point { x: 0, y: 0 },
  kerning: Int = 0,  // extra space after a letter
} where not characters.is_empty()

// Some shape came from the character at this position of the text.
pub spec fn traces_to(run: [Shape], character: Size) -> Bool {
  any shape in run { shape.characters.has(character) }
}

pub spec fn letters_of(run: [Shape]) -> [Shape] { run.filter(shape => shape.components.size > 0) }

// The components of all the letters, in their order.
pub spec fn components_of(run: [Shape]) -> [ComponentId] { run.flat_map(shape => shape.components) }

pub fn Shape.is_mark(self) -> Bool { @components.is_empty() }

// Hands out ids that no other component of the text has.
pub type ComponentIds { next: ComponentId = 0 }

pub fn ComponentIds.new() -> ComponentIds { ComponentIds {} }

pub fn ComponentIds.make(edit self, count: Size) -> List<ComponentId> {
  first = @next
  @next += count
  List.filled_by(count, index => first + index)
}

// Gives each character its glyph, and seats each mark on the last component typed before it.
pub fn from_text(font: Font, text: [Char], edit ids: ComponentIds) -> List<Shape> {
  claim every character: Size { traces_to(result, character) == (character < text.size) }

  var shapes = List<Shape>()
  var last_component: ComponentId? = none
  for at, character in text {
    glyph = font.glyph_for(character)
    components = ids.make(font.glyphs[glyph].component_count)
    seat = if components.is_empty() { last_component } else { none }
    last_component = components.last() else last_component
    shapes.push(Shape { glyph, characters: [at], components, seat })
  }

  shapes
}

// Sorts the shapes by their ranks. Those of one rank keep their order.
pub fn arrange(shapes: [Shape], ranks: [Int]) -> List<Shape> {
  require ranks.size == shapes.size
  claim every shape in shapes { result.has(shape) }
  claim every shape in result { shapes.has(shape) }
  claim is_permutation(result, shapes)

  claim if do_letters_rise(shapes, ranks) { letters_of(result) == letters_of(shapes) }

  // If the ranks are just the positions in another order, each shape goes to its own.
  claim if are_positions(ranks) {
    every at in 0..shapes.size { result[ranks[at]] == shapes[at] }
  }

  var ranked = List.filled_by(shapes.size, at => (ranks[at], shapes[at]))
  spec unsorted = ranked
  ranked.sort_by_int(((rank, _)) => rank)
  prove unsorted.map(((_, shape)) => shape) == shapes
  proof permutation_map(ranked, unsorted, ((_, shape)) => shape)
  spec letters = unsorted.filter(((_, shape)) => shape.components.size > 0)
  spec sorted_letters = ranked.filter(((_, shape)) => shape.components.size > 0)
  proof permutation_filter(ranked, unsorted, ((_, shape)) => shape.components.size > 0)
  prove sorted_letters.sorted((a, b) => a.0 < b.0)
  prove if do_letters_rise(shapes, ranks) { sorted_letters == letters } by {
    permutation_sorted(sorted_letters, letters, (a, b) => a.0 < b.0)
  }

  proof letters_of_ranked(ranked)
  proof letters_of_ranked(unsorted)
  prove if are_positions(ranks) {
    every at in 0..ranked.size { ranked[at].0 == at }
  } by {
    permutation_distinct(ranked, unsorted, ((rank, _)) => rank)
    rising_positions(ranked.map(((rank, _)) => rank))
  }

  ranked.map(((_, shape)) => shape)
}

// Each letter has a higher rank than the letters before it.
pub spec fn do_letters_rise(shapes: [Shape], ranks: [Int]) -> Bool {
  ranks.size == shapes.size and every j in 0..shapes.size {
    every i in 0..j {
      shapes[i].is_mark() or shapes[j].is_mark() or ranks[i] < ranks[j]
    }
  }
}

// Each number is a position in the list, and no two are the same.
pub spec fn are_positions(numbers: [Int]) -> Bool {
  every i in 0..numbers.size {
    0 <= numbers[i] < numbers.size and every j in 0..i { numbers[j] != numbers[i] }
  }
}

proof fn rising_positions(numbers: [Int]) {
  require every number in numbers { 0 <= number < numbers.size }
  require every i in 1..numbers.size { numbers[i - 1] < numbers[i] }
  claim every i in 0..numbers.size { numbers[i] == i }

  prove every i in 0..numbers.size { numbers[i] >= i }
  prove every i in 0..numbers.size { numbers[numbers.size - 1 - i] <= numbers.size - 1 - i }
}

proof fn letters_of_ranked(ranked: [(Int, Shape)]) {
  claim letters_of(ranked.map(((_, shape)) => shape))
    == ranked.filter(((_, shape)) => shape.components.size > 0).map(((_, shape)) => shape)
}
