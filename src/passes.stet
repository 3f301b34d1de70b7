// Carries out the rules that matched.
part passes_spec, passes_proofs

import ./deletion
import ./font { Action, Font, GlyphId, Pass, Replacement, RuleId, is_order }
import ./matching { Match }
import ./reordering
import ./seating { Seating }
import ./shapes { ComponentId, ComponentIds, Shape, components_of, is_dealt_from, traces_to, uses }

// What a pass did. The matches refer to the shapes before it.
pub data Outcome {
  matches: List<Match>,
  spares_first: Bool,  // the first shape stays, since the matches would have deleted them all
  shapes: List<Shape>,
  made: ProofOnly<List<List<Shape>>>,  // what took the place of each match
  settled: ProofOnly<List<Shape>>,     // the shapes before the deleted ones were swept away
}

pub fn run_pass(font: Font, pass: Size, run: [Shape], edit ids: ComponentIds) -> Outcome {
  require pass < font.passes.size
  proved require shapes.are_marks_seated(run) and deletion.are_none_deleted(run)
  proved require shapes.are_distinct(run, ids)
  claim deletion.are_none_deleted(result.shapes)
  claim are_changes_traced(pass, run, result)
  claim is_outcome(font, pass, run, result) and shapes.are_marks_seated(result.shapes)
  claim is_dealt_from(run, result.shapes, old ids, ids)
  claim every character: Size {
    traces_to(result.shapes, character) == traces_to(run, character)
  }

  // What no rule names is kept as it was, until the sweep. That includes each mark that a join
  // looked past.
  claim every at in 0..run.size {
    is_named(result.matches, at) or seating.survives(run[at], result.settled)
  }

  // The sweep takes only what a `delete` matched, and does nothing if there's no such match.
  claim are_deletions_matched(font, pass, run, result.matches, result.settled)
  claim if every found in result.matches { not deletes(font, pass, found) } {
    result.shapes == result.settled
  }

  matches = matching.find_all(font.passes[pass], run)
  proof matches_are_well_formed(font, pass, run, matches)
  spares_first = deletes_all(font.passes[pass], run, matches)
  (seated, made) = apply_all(font, pass, run, matches, spares_first, edit ids)
  settled = seated.settle()
  spec unswept = settled
  swept = deletion.sweep(settled)
  proof sweep_is_traced(font, pass, run, matches, unswept, swept)
  Outcome { matches, spares_first, shapes: swept, made, settled: proof_only(unswept) }
}

// Such a pass would leave no shape to take over the characters.
fn deletes_all(pass: Pass, run: [Shape], matches: [Match]) -> Bool {
  not run.is_empty()
    and matches.size == run.size
    and matches.all(found => pass.rules[found.rule].action is :delete)
}

// Goes through the run, and seats what each match makes and the shapes between the matches. For the
// proofs, it also returns what each match made.
fn apply_all(
  font: Font,
  pass: Size,
  run: [Shape],
  matches: [Match],
  spares_first: Bool,
  edit ids: ComponentIds,
) -> (Seating, ProofOnly<List<List<Shape>>>) {
  proved require is_ready(font, pass, run, matches, spares_first)
  claim is_wholly_spliced(font, pass, run, matches, spares_first, result.1, result.0)
  claim is_dealt_or_removed(run, result.0, old ids, ids)

  var seated = Seating(), done = 0
  spec var all_made: List<List<Shape>> = []
  proof only_front_marks_are_unseated(run)
  for index, found in matches {
    invariant all_made.size == index and done == end_of(matches, index)
    invariant is_spliced_so_far(font, pass, run, matches, spares_first, all_made, seated.added)
    invariant is_kept_so_far(font, pass, run, matches, done, seated)
    invariant is_dealt_or_removed(run[..done], seated, old ids, ids)

    seated.add_unmatched(run[done..found.start()])
    made = if spares_first and index == 0 {
      spare(font, pass, found, run)
    } else {
      apply(font, pass, found, run, edit ids, seated)
    }

    proof changes_name_the_rule(font, pass, found, run, made)
    proof only_deletes_flag(font, pass, found, run, made)
    proof uses_add_up(run, done, found.start(), found.end())
    spec all_made = all_made + [made]
    seated.add_match(RuleId { pass, index: found.rule }, run[found.start()..found.end()], made)
    done = found.end()
  }

  proof uses_add_up(run, done, run.size, run.size)
  seated.add_unmatched(run[done..])
  (seated, proof_only(all_made))
}

// Returns the match of a `delete` whose glyph has to stay. That glyph still names the rule.
fn spare(font: Font, pass: Size, found: Match, run: [Shape]) -> List<Shape> {
  proved require deletes(font, pass, found) and is_well_formed(font, pass, found, run)
  claim is_carried_out(font, pass, found, run, result)
  claim result[0].deleted_by == run[found.start()].deleted_by
  claim is_made_from(found, run, result)
  claim every id: ComponentId {
    uses(result, id) == uses(run[found.start()..found.end()], id)
  }

  var span = copy run[found.start()..found.end()]
  record(edit span, found.named.map(at => at - found.start()), RuleId { pass, index: found.rule })
  span
}

// Returns the shapes that take the place of the match.
fn apply(
  font: Font,
  pass: Size,
  found: Match,
  run: [Shape],
  edit ids: ComponentIds,
  seated: Seating,
) -> List<Shape> {
  proved require is_well_formed(font, pass, found, run)
  claim is_carried_out(font, pass, found, run, result)
  claim if deletes(font, pass, found) { result[0].deleted_by is not none }
  claim is_dealt_from(run[found.start()..found.end()], result, old ids, ids)
  claim is_made_from(found, run, result)

  rule = RuleId { pass, index: found.rule }
  var span = copy run[found.start()..found.end()]
  slots = found.named.map(at => at - found.start())
  record(edit span, slots, rule)

  match font.rule(rule).action {
    :keep => {}
    :attach(anchor) => span[0].anchor = anchor
    :move(offset) => span[0].shift = span[0].shift.plus(offset)
    :kern(space) => span[0].kerning += space
    :delete => {
      span[0].components = []
      span[0].deleted_by = rule
    }
    :reorder(order) => return reorder(span, slots, found.spell_out(order), seated)
    :substitute(substitution) => {
      prove every at in 0..span.size {
        every each: RuleId {
          span[at].rules.has(each)
            == (run[found.start()..found.end()][at].rules.has(each)
              or (each == rule and slots.has(at)))
        }
      }

      proof picks_are_alike(span, run[found.start()..found.end()], slots)
      proof pieces_have_history(span, run[found.start()..found.end()], slots, rule)
      return substitute(font, span, slots, found.replacement(substitution, run), edit ids)
    }
  }

  span
}

// Adds the rule to the history of each shape that it names.
fn record(edit span: List<Shape>, slots: [Int], rule: RuleId) {
  proved require are_rising(slots)
  claim span.size == (old span).size
  claim every id: ComponentId { uses(span, id) == uses(old span, id) }
  claim every at in slots {
    0 <= at < span.size and span[at].rules == (old span)[at].rules + [rule]
  }

  claim every at in 0..span.size { slots.has(at) or span[at] == (old span)[at] }
  claim every at in 0..span.size {
    span[at] == Shape { ..(old span)[at], rules: span[at].rules }
  }

  for at in slots { span[at].rules.push(rule) }
}

// Returns the new shapes that take the place of the named ones, and then the marks between those.
fn substitute(
  font: Font,
  span: [Shape],
  slots: [Int],
  glyphs: Replacement,
  edit ids: ComponentIds,
) -> List<Shape> {
  proved require span.size > 0 and slots.has(0)
  claim every character: Size { traces_to(result, character) == traces_to(span, character) }
  claim every at in 0..span.size { slots.has(at) or result.has(span[at]) }
  claim is_dealt_from(span, result, old ids, ids)
  claim glyphs.size <= result.size and result[glyphs.size..] == picked(span, slots, false)
  claim are_pieces(font, picked(span, slots, true), glyphs, result[..glyphs.size])
  claim every piece in result[..glyphs.size] { has_rules_of(piece, picked(span, slots, true)) }

  var named = List<Shape>(), skipped = List<Shape>()
  for at, shape in span {
    invariant named == picked(span[..at], slots, true)
      and skipped == picked(span[..at], slots, false)
    invariant every id: ComponentId { uses(named, id) + uses(skipped, id) == uses(span[..at], id) }
    invariant every character: Size {
      (traces_to(named, character) or traces_to(skipped, character))
        == traces_to(span[..at], character)
    }

    if slots.has(at) { named.push(shape) } else { skipped.push(shape) }
  }

  make_shapes(font, named, glyphs, edit ids) + skipped
}

// Puts the named shapes in their new order, with the seats and the marks that go with that.
fn reorder(take span: List<Shape>, slots: [Int], order: [Size], seated: Seating) -> List<Shape> {
  proved require are_rising(slots) and every at in slots { 0 <= at < span.size }
  proved require is_order(order, slots.size)
  claim is_rearranged(old span, slots, order, result)
  claim every id: ComponentId { uses(result, id) == uses(old span, id) }
  claim every character: Size {
    traces_to(result, character) == traces_to(old span, character)
  }

  spots = reordering.find_spots(span, order.map(index => slots[index]), seated)
  for at in slots {
    invariant every i in 0..span.size { is_carried(old span, slots, i, span[i]) }

    if span[at].is_mark() { span[at].seat = spots[at].seat }
  }

  ranks = reordering.find_ranks(spots)
  prove every i in 0..order.size { ranks[slots[order[i]]] == i }
  shapes.arrange(span, ranks)
}

// Makes a shape for each glyph. Each comes from all the old shapes' characters and rules, and the
// old components are dealt out to the new letters in order.
fn make_shapes(
  font: Font,
  from: [Shape],
  glyphs: Replacement,
  edit ids: ComponentIds,
) -> List<Shape> {
  proved require from.size > 0
  claim are_pieces(font, from, glyphs, result) and is_dealt_from(from, result, old ids, ids)
  claim every piece in result { has_rules_of(piece, from) }
  claim every character: Size { traces_to(result, character) == traces_to(from, character) }

  // A ligature has the components of its letters, in their order.
  spec inherited = from.flat_map(shape => shape.components)
  claim if glyphs.size == 1 and font.glyphs.get(glyphs[0])?.component_count == inherited.size {
    result.size == 1 and result[0].components == inherited
  }

  characters = shapes.in_order(from.flat_map(shape => shape.characters))
  rules = shapes.in_order(from.flat_map(shape => shape.rules))
  pool = component_pool(from, font.component_count(glyphs), edit ids)
  var made = List<Shape>(), dealt = 0
  for index, glyph in glyphs {
    invariant made.size == index
      and every shape in made { shape.characters == characters and shape.rules == rules }
    invariant dealt == glyphs[..index].sum(id => Int(font.glyphs.get(id)?.component_count else 0))
    invariant 0 <= dealt <= pool.size and components_of(made) == pool[..dealt]
    invariant every i in 0..index {
      is_new_shape(font, from, glyphs[i], made[i]) and is_seated_piece(from, made, i)
    }

    count = font.glyphs[glyph].component_count
    seat = if count > 0 { none } else if dealt > 0 { pool[dealt - 1] } else { from[0].seat }
    made.push(Shape { glyph, characters, components: pool[dealt..dealt + count], seat, rules })
    dealt += count
  }

  proof shapes.uses_are_counted(from)
  proof shapes.uses_are_counted(made)
  made
}

// Returns the old shapes' components. If more are needed, the new ones go first, so that a mark on
// a letter that's split ends up on the last piece.
fn component_pool(from: [Shape], needed: Int, edit ids: ComponentIds) -> List<ComponentId> {
  inherited = from.flat_map(shape => shape.components)
  if needed > inherited.size { ids.make(needed - inherited.size) + inherited } else { inherited }
}
