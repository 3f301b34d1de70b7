// Carries out the rules that matched.
import ./font { Font, GlyphId, RuleId }
import ./matching { Match }
import ./seating
import ./shapes { ComponentId, ComponentIds, Shape }

// What a pass did. The matches refer to the shapes before it.
pub data Outcome { matches: List<Match>, shapes: List<Shape> }

pub fn run_pass(font: Font, pass: Size, run: [Shape], edit ids: ComponentIds) -> Outcome {
  matches = matching.find_all(font.passes[pass].rules, run)
  var changed = List<Shape>(), done = 0
  for found in matches {
    changed.extend(run[done..found.start()])
    changed.append(apply(font, pass, found, run, edit ids))
    done = found.end()
  }

  changed.extend(run[done..])
  Outcome { matches, shapes: seating.settle(changed) }
}

// Returns the shapes that take the place of the match.
fn apply(
  font: Font,
  pass: Size,
  found: Match,
  run: [Shape],
  edit ids: ComponentIds,
) -> List<Shape> {
  rule = RuleId { pass, index: found.rule }
  var span = copy run[found.start()..found.end()]
  for at in found.named { span[at - found.start()].rules.push(rule) }
  match font.rule(rule).action {
    :keep => span
    :attach(anchor) => [Shape { ..span[0], anchor }]
    :move(offset) => [Shape { ..span[0], shift: span[0].shift.plus(offset) }]
    :kern(space) => [Shape { ..span[0], kerning: span[0].kerning + space }]
    :reorder(order) => reorder(span, found.named.map(at => at - found.start()), order)
    :substitute(results) => {
      glyphs = results.get(span[0].glyph) else panic("each glyph that a rule takes has a result")
      named = found.named.map(at => span[at - found.start()])
      substitute(font, named, glyphs, edit ids) + found.skipped().map(at => run[at])
    }
  }
}

// Deals the named shapes out again to the slots that they fill. A named mark that ends up behind
// another letter leaves its seat, to be given one there when the pass ends.
fn reorder(take span: List<Shape>, slots: [Int], order: [Size]) -> List<Shape> {
  var ranks = List.filled_by(span.size, at => Int(at))
  for new_index, old_index in order {
    at = slots[old_index]
    ranks[at] = slots[new_index]
    old_letter = slots[..old_index].find_last_where(slot => not span[slot].is_mark())
    new_letter = order[..new_index].last_where(index => not span[slots[index]].is_mark())
    if old_letter != new_letter { span[at].seat = none }
  }

  shapes.arrange(span, ranks)
}

// Makes a shape for each glyph. Each comes from all the old shapes' characters and rules, and the
// old components are dealt out to the new letters in order.
fn substitute(font: Font, from: [Shape], glyphs: [GlyphId], edit ids: ComponentIds) -> List<Shape> {
  characters = in_order(from.flat_map(shape => shape.characters))
  rules = in_order(from.flat_map(shape => shape.rules))
  pool = component_pool(from, font.component_count(glyphs), edit ids)
  var made = List<Shape>(), dealt = 0
  for glyph in glyphs {
    count = font.glyphs[glyph].component_count
    seat = if count > 0 { none } else if dealt > 0 { pool[dealt - 1] } else { from[0].seat }
    made.push(Shape { glyph, characters, components: pool[dealt..dealt + count], seat, rules })
    dealt += count
  }

  made
}

// Returns the old shapes' components. If more are needed, the new ones go first, so that a mark on
// a letter that's split ends up on the last piece.
fn component_pool(from: [Shape], needed: Int, edit ids: ComponentIds) -> List<ComponentId> {
  inherited = from.flat_map(shape => shape.components)
  if needed > inherited.size { ids.make(needed - inherited.size) + inherited } else { inherited }
}

// Sorts the items, and drops the repeats.
fn in_order<T: Ordered + Equal + Copy>(take items: List<T>) -> List<T> {
  items.sort()
  items.dedup()
  items
}
