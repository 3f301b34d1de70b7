// A model of where a deleted glyph's characters go.
import ../font { RuleId }
import ../shapes { Shape }
import ./seats { destination }
import ./trials { Step, holds, positions }

// What a deleted glyph leaves, and the position of its heir among the new shapes.
pub data Bequest { heir: Int, characters: List<Size>, rule: RuleId }

// The heir is the letter that the glyph would be on as a mark, or else the first letter, or else
// the first mark.
pub fn find_bequests(step: Step) -> List<Bequest> {
  step.deletions().map(found => {
    seat = destination(step, found.start())
    heir = step.outcome.shapes.find_where(letter => holds(letter, seat))
      else step.outcome.shapes.find_where(shape => not shape.is_mark())
      else 0
    Bequest { heir, characters: step.run[found.start()].characters, rule: step.rule_of(found) }
  })
}

// Adds all that's left to the new shape at `to`.
pub fn inherit(take shape: Shape, to: Int, bequests: [Bequest]) -> Shape {
  for bequest in bequests {
    if bequest.heir != to { continue }
    for character in bequest.characters { shape.characters.push_unique(character) }
    shape.rules.push_unique(bequest.rule)
  }

  shape.characters.sort()
  shape
}

// Each heir has what it was left, even if a rule has just made it, and no other letter names a
// `delete`, unless it was the only glyph. If nothing else happened, the other glyphs are all there,
// in their order.
pub fn expect_deletions_are_inherited(step: Step) {
  bequests = find_bequests(step)
  for to, shape in step.outcome.shapes {
    if bequests.any(bequest => bequest.heir == to) {
      expect inherit(shape, to, bequests) == shape
    } else if not shape.is_mark() and step.run.size > 1 {
      expect not shape.rules.any(id => id.pass == step.pass and step.deletes(id.index))
    }
  }

  if step.outcome.matches.any(found => not step.deletes(found.rule)) { return }
  deletions = step.deletions()
  left = positions(0, step.run.size).filter(at => deletions.all(found => found.start() != at))
  expect step.outcome.shapes.map(shape => shape.glyph) == left.map(at => step.run[at].glyph)
}
