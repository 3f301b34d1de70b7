// The glyphs of one sample text, as they stand between two passes.
part shapes_proofs

import ./font { Font, GlyphId, Point, RuleId }

// Names one component of one letter. It stays the same when the letter is replaced, joined or
// moved, which is how a mark finds its letter again.
pub type ComponentId = Size

// One glyph in a text. Every shape that isn't a mark is called a letter.
pub data Shape {
  glyph: GlyphId,
  characters: List<Size>,              // the positions of the typed characters that it came from
  components: List<ComponentId> = [],  // empty for a mark
  seat: ComponentId? = none,           // the component that a mark is on
  rules: List<RuleId> = [],            // the rules that made it what it is, in order
  anchor: Text? = none,                // the anchor that a mark has been attached to
  shift: Point = Point { x: 0, y: 0 },
  kerning: Int = 0,            // extra space after a letter
  deleted_by: RuleId? = none,  // only while that rule's pass is running
} where not characters.is_empty(), deleted_by is none or components.is_empty()

// Some shape came from the character at this position of the text.
pub spec fn traces_to(run: [Shape], character: Size) -> Bool {
  any shape in run { shape.characters.has(character) }
}

pub spec fn letters_of(run: [Shape]) -> [Shape] { run.filter(shape => shape.components.size > 0) }

// The components of all the letters, in their order.
pub spec fn components_of(run: [Shape]) -> [ComponentId] { run.flat_map(shape => shape.components) }

// How many times the letters have this component.
pub spec fn uses(run: [Shape], id: ComponentId) -> Int {
  claim result >= 0 and (result > 0) == any shape in run { shape.components.has(id) }

  run.sum(shape => shape.components.count_of(id))
}

// No two components have the same id, and each id has been handed out.
pub spec fn are_distinct(run: [Shape], ids: ComponentIds) -> Bool {
  every id: ComponentId {
    uses(run, id) <= if id < ids.next { 1 } else { 0 }
  }
}

// `made` has no components but those of `from`, and those that were handed out meanwhile.
pub spec fn is_dealt_from(
  from: [Shape],
  made: [Shape],
  was: ComponentIds,
  now: ComponentIds,
) -> Bool {
  was.next <= now.next and every id: ComponentId {
    uses(made, id) <= uses(from, id) + if was.next <= id < now.next { 1 } else { 0 }
  }
}

// Each mark is on a component of the nearest letter before it, or on none if there's no such
// letter.
pub spec fn are_marks_seated(run: [Shape]) -> Bool {
  every at in 0..run.size {
    not run[at].is_mark()
      or if letter_before(run, at) is some(letter) {
        run[at].seat is some(id) and run[letter].components.has(id)
      } else {
        run[at].seat is none
      }
  }
}

// The position of the last letter before `at`.
pub spec fn letter_before(run: [Shape], at: Int) -> Int? {
  claim if result is some(letter) { 0 <= letter < at <= run.size and not run[letter].is_mark() }
  claim if at <= run.size {
    every between in (result else -1) + 1..at { run[between].is_mark() }
  }

  shape = try run.get(at - 1)
  if shape.is_mark() { letter_before(run, at - 1) } else { at - 1 }
}

// The shapes are the glyphs of the text, and each mark is on the last component typed before it.
pub spec fn are_typed(font: Font, text: [Char], run: [Shape]) -> Bool {
  run.size == text.size and every at, shape in run {
    shape.glyph == (font.by_character.get(text[at]) else font.notdef)
      and font.glyphs.get(shape.glyph)?.component_count == shape.components.size
      and shape.characters == [at]
      and (shape.rules.size == 0 and shape.deleted_by is none)
      and (shape.anchor is none and shape.shift == Point { x: 0, y: 0 } and shape.kerning == 0)
      and if shape.is_mark() and letter_before(run, at) is some(letter) {
        shape.seat == run[letter].components.last()
      } else {
        shape.seat is none
      }
  }
}

pub fn Shape.is_mark(self) -> Bool { @components.is_empty() }

pub fn Shape.is_deleted(self) -> Bool { @deleted_by is not none }

// Hands out ids that no other component of the text has.
pub type ComponentIds { pub readonly next: ComponentId = 0 }

pub fn ComponentIds.new() -> ComponentIds { ComponentIds {} }

pub fn ComponentIds.make(edit self, count: Size) -> List<ComponentId> {
  claim @next == old @next + count and result.size == count
  claim every id: ComponentId {
    result.count_of(id) == if old @next <= id < @next { 1 } else { 0 }
  }

  first = @next
  @next += count
  List.filled_by(count, index => first + index)
}

// Gives each character its glyph, and seats each mark on the last component typed before it.
pub fn from_text(font: Font, text: [Char], edit ids: ComponentIds) -> List<Shape> {
  claim every character: Size { traces_to(result, character) == (character < text.size) }
  claim are_typed(font, text, result) and are_marks_seated(result) and are_distinct(result, ids)

  var shapes = List<Shape>()
  var last_component: ComponentId? = none
  for at, character in text {
    // The text so far has been typed as the claims say.
    invariant are_typed(font, text[..at], shapes) and are_distinct(shapes, ids)
    invariant if letter_before(shapes, at) is some(letter) {
      last_component == shapes[letter].components.last()
    } else {
      last_component is none
    }

    glyph = font.glyph_for(character)
    components = ids.make(font.glyphs[glyph].component_count)
    seat = if components.is_empty() { last_component } else { none }
    last_component = components.last() else last_component
    shapes.push(Shape { glyph, characters: [at], components, seat })
  }

  shapes
}

// Sorts the shapes by their ranks. Those of one rank keep their order.
pub fn arrange(shapes: [Shape], ranks: [Int]) -> List<Shape> {
  require ranks.size == shapes.size
  claim every shape in shapes { result.has(shape) }
  claim every shape in result { shapes.has(shape) }
  claim is_permutation(result, shapes)
  claim any sorted: List<Int> { are_in_rank_order(shapes, ranks, result, sorted) }
  claim if do_letters_rise(shapes, ranks) { letters_of(result) == letters_of(shapes) }

  var ranked = List.filled_by(shapes.size, at => (ranks[at], shapes[at]))
  spec unsorted = ranked
  ranked.sort_by_int(((rank, _)) => rank)
  prove unsorted.map(((_, shape)) => shape) == shapes
  spec letters = unsorted.filter(((_, shape)) => shape.components.size > 0)
  spec sorted_letters = ranked.filter(((_, shape)) => shape.components.size > 0)
  proof permutation_filter(ranked, unsorted, ((_, shape)) => shape.components.size > 0)
  prove sorted_letters.sorted((a, b) => a.0 < b.0)
  prove if do_letters_rise(shapes, ranks) { sorted_letters == letters } by {
    permutation_sorted(sorted_letters, letters, (a, b) => a.0 < b.0)
  }

  proof letters_of_ranked(ranked)
  prove are_in_rank_order(
    shapes,
    ranks,
    ranked.map(((_, shape)) => shape),
    ranked.map(((rank, _)) => rank),
  )

  // `map` would copy each shape again.
  spec wanted = ranked.map(((_, shape)) => shape)
  var arranged = List<Shape>()
  arranged.reserve(ranked.size)
  for at, (_, shape) in take ranked {
    invariant arranged == wanted[..at]

    arranged.push(shape)
  }

  arranged
}

// Sorts the items, and drops the repeats.
pub fn in_order<T: Ordered + Equal + Copy>(take items: List<T>) -> List<T> {
  claim every item: T { result.has(item) == (old items).has(item) }

  items.sort()
  items.dedup()
  items
}
