// States the promise about accents from the side of the person who typed them. There's no code
// here, and the proofs rest only on what each pass claims.
part accents_proofs

import ./deletion
import ./font { Action, Font, GlyphId, RuleId }
import ./matching { Match }
import ./passes { Outcome }
import ./seating
import ./shapes { ComponentId, Shape, components_of }

// The typed accent is in `run`, on the component that it was typed on. The letter right before it
// has that component, and came from the character at `base`.
pub spec fn is_in_place(accent: Shape, base: Size, run: [Shape]) -> Bool {
  accent.seat is some(id) and any at in 0..run.size {
    is_same_accent(accent, run[at])
      and shapes.letter_before(run, at) is some(letter)
      and run[letter].components.has(id)
      and run[letter].characters.has(base)
  }
}

spec fn is_same_accent(accent: Shape, other: Shape) -> Bool {
  other.is_mark()
    and other.deleted_by is none
    and other.glyph == accent.glyph
    and other.characters == accent.characters
    and other.seat == accent.seat
}

pub spec fn is_disturbed(
  font: Font,
  pass: Size,
  matches: [Match],
  run: [Shape],
  accent: Shape,
) -> Bool {
  any found in matches { disturbs(font, pass, found, run, accent) }
}

// The match names the accent itself in a `replace`, a `join`, a `split`, a `reorder` or a `delete`,
// or else it deletes the accent's letter, or turns it into glyphs that have too few components.
spec fn disturbs(font: Font, pass: Size, found: Match, run: [Shape], accent: Shape) -> Bool {
  named = passes.named_shapes(found, run)
  (passes.action_of(font, pass, found) is some(:substitute(_) | :reorder(_) | :delete)
      and any shape in named { is_same_accent(accent, shape) })
    or (accent.seat is some(id)
      and seating.has_component(named, id)
      and (passes.action_of(font, pass, found) is some(:delete) or shrinks(font, pass, found, run)))
}

spec fn shrinks(font: Font, pass: Size, found: Match, run: [Shape]) -> Bool {
  new_glyphs(font, pass, found, run) is some(glyphs)
    and room_in(font, glyphs) < components_of(passes.named_shapes(found, run)).size
}

// What a `replace`, a `join` or a `split` puts in the place of this match.
spec fn new_glyphs(font: Font, pass: Size, found: Match, run: [Shape]) -> List<GlyphId>? {
  some(:substitute(substitution)) = passes.action_of(font, pass, found) else return none
  paired = try found.named.get(substitution.place)
  substitution.results.get((try run.get(paired)).glyph)
}

spec fn room_in(font: Font, glyphs: [GlyphId]) -> Int {
  glyphs.sum(glyph => Int(font.glyphs.get(glyph)?.component_count else 0))
}

// If the match joins letters into a ligature that has just their number of components, then `after`
// has that ligature, with their components in their order. Each mark that the join looked past is
// there too, unchanged, if it was on one of them.
pub spec fn is_joined(font: Font, pass: Size, found: Match, run: [Shape], after: [Shape]) -> Bool {
  components = components_of(passes.named_shapes(found, run))
  some(glyphs) = new_glyphs(font, pass, found, run) else return true
  if glyphs.size != 1 or components.size == 0 or room_in(font, glyphs) != components.size {
    return true
  }

  found.end() <= run.size
    and (any letter in after {
      letter.glyph == glyphs[0] and letter.components == components
    })
    and every at in found.start()..found.end() {
      found.named.has(at)
        or not (run[at].seat is some(id) and components.has(id))
        or after.has(run[at])
    }
}
