// Says what each kind of rule does to the shapes that it matches, as README.md and NOTES.md do.
part of passes

// The pass found the right matches, put what each one's rule makes in its place, settled the marks,
// and then swept away what was deleted.
pub spec fn is_outcome(font: Font, pass: Size, run: [Shape], outcome: Outcome) -> Bool {
  matches = outcome.matches
  pass < font.passes.size
    and matching.are_the_matches(font.passes[pass].rules, run, matches)
    and outcome.made.size == matches.size
    and (every i in 0..matches.size {
      is_carried_out(font, pass, matches[i], run, outcome.made[i])
    })
    and end_of(matches, matches.size) <= run.size
    and seating.is_settled(
      spliced(run, matches, outcome.made) + run[end_of(matches, matches.size)..],
      outcome.settled,
    )
    and deletion.is_swept(outcome.settled, outcome.shapes)
    and outcome.spares_first
      == (0 < run.size == matches.size and every found in matches { deletes(font, pass, found) })
    and are_spared_rightly(font, pass, matches, outcome.spares_first, outcome.made)
}

// Each shape is either just as it was before the pass, seat and all, or names a rule that matched.
pub spec fn are_changes_traced(pass: Size, run: [Shape], outcome: Outcome) -> Bool {
  every shape in outcome.shapes {
    run.has(shape) or names_a_match(shape, pass, outcome.matches)
  }
}

spec fn names_a_match(shape: Shape, pass: Size, matches: [Match]) -> Bool {
  any rule in shape.rules { has_matched(rule, pass, matches) }
}

spec fn has_matched(rule: RuleId, pass: Size, matches: [Match]) -> Bool {
  rule.pass == pass and any found in matches { found.rule == rule.index }
}

spec fn is_named(matches: [Match], at: Size) -> Bool {
  any found in matches { found.named.has(at) }
}

spec fn deletes(font: Font, pass: Size, found: Match) -> Bool {
  action_of(font, pass, found) is some(:delete)
}

// Each `delete` flags its shape, except for a first one that's spared.
spec fn are_spared_rightly(
  font: Font,
  pass: Size,
  matches: [Match],
  spares_first: Bool,
  made: [List<Shape>],
) -> Bool {
  made.size <= matches.size and every i in 0..made.size {
    not deletes(font, pass, matches[i])
      or (made[i].first() is some(shape)
        and (shape.deleted_by is none) == (spares_first and i == 0))
  }
}

// Each of the shapes that's flagged is the very one that its `delete` matched.
pub spec fn are_deletions_matched(
  font: Font,
  pass: Size,
  run: [Shape],
  matches: [Match],
  made: [Shape],
) -> Bool {
  every shape in made {
    shape.deleted_by is none
      or any found in matches { is_deleted_by(font, pass, run, found, shape) }
  }
}

spec fn is_deleted_by(font: Font, pass: Size, run: [Shape], found: Match, shape: Shape) -> Bool {
  deletes(font, pass, found)
    and shape.deleted_by == RuleId { pass, index: found.rule }
    and run.get(found.start()) is some(was)
    and (shape.glyph == was.glyph and shape.characters == was.characters)
}

// The run up to the end of as many matches as `made` has lists, with each list in place of its
// match.
spec fn spliced(run: [Shape], matches: [Match], made: [List<Shape>]) -> [Shape] {
  index = made.size - 1
  found = matches.get(index) else return []
  from = end_of(matches, index)
  between = if from <= found.start() <= run.size { run[from..found.start()] } else { [] }
  spliced(run, matches, made[..index]) + between + made[index]
}

// Where the first `count` matches end.
spec fn end_of(matches: [Match], count: Int) -> Int {
  if matches.get(count - 1) is some(found) { found.end() } else { 0 }
}

pub spec fn is_carried_out(
  font: Font,
  pass: Size,
  found: Match,
  run: [Shape],
  made: [Shape],
) -> Bool {
  found.end() <= run.size
    and is_applied(
      font,
      RuleId { pass, index: found.rule },
      run[found.start()..found.end()],
      found.named.map(at => at - found.start()),
      found.takers,
      made,
    )
}

pub spec fn action_of(font: Font, pass: Size, found: Match) -> Action? {
  font.passes.get(pass)?.rules.get(found.rule)?.action
}

// The shapes that the match names, in their order.
pub spec fn named_shapes(found: Match, run: [Shape]) -> [Shape] {
  if found.end() > run.size { return [] }
  picked(run[found.start()..found.end()], found.named.map(at => at - found.start()), true)
}

// The rule turns the shapes of `span` into `made`. It names those at `slots`, which the places at
// `takers` took, and skips the rest.
spec fn is_applied(
  font: Font,
  rule: RuleId,
  span: [Shape],
  slots: [Int],
  takers: [Size],
  made: [Shape],
) -> Bool {
  font.passes.get(rule.pass)?.rules.get(rule.index)?.action is some(action)
    and span.size > 0
    and (every at in slots { 0 <= at < span.size })
    and match action {
      :substitute(substitution) => slots.get(substitution.place) is some(paired)
        and substitution.results.get(span[paired].glyph) is some(glyphs)
        and glyphs.size <= made.size
        and are_pieces(font, picked(span, slots, true), glyphs, made[..glyphs.size])
        and (every piece in made[..glyphs.size] { has_history(piece, span, slots, rule) })
        and made[glyphs.size..] == picked(span, slots, false)
      :reorder(order) => any spelled: List<Size> {
        matching.is_spelled_out(order, takers, spelled)
          and is_reordered(rule, spelled, span, slots, made)
      }
      else => made.size == span.size and every at in 0..span.size {
        if slots.has(at) {
          is_adjusted(rule, if at == 0 { action } else { :keep }, span[at], made[at])
            or (at == 0 and action is :delete and is_flagged(rule, span[at], made[at]))
        } else {
          made[at] == span[at]
        }
      }
    }
}

// The shapes that are at `slots`, or else those that aren't, in their order.
spec fn picked(span: [Shape], slots: [Int], are_named: Bool) -> [Shape] {
  claim every at in 0..span.size { slots.has(at) != are_named or result.has(span[at]) }
  claim every shape in result {
    any at in 0..span.size { span[at] == shape and slots.has(at) == are_named }
  }

  last = span.last() else return []
  earlier = picked(span[..span.size - 1], slots, are_named)
  if slots.has(span.size - 1) == are_named { earlier + [last] } else { earlier }
}

// The shape now names the rule, and has its anchor, move or kerning. Nothing else has changed.
spec fn is_adjusted(rule: RuleId, action: Action, was: Shape, now: Shape) -> Bool {
  now == Shape {
    ..was,
    rules: now.rules,
    anchor: now.anchor,
    shift: now.shift,
    kerning: now.kerning,
  }
    and now.rules == was.rules + [rule]
    and (if action is :attach(anchor) { now.anchor == anchor } else { now.anchor == was.anchor })
    and now.kerning == was.kerning + (if action is :kern(space) { space } else { 0 })
    and if action is :move(offset) {
      now.shift.x == was.shift.x + offset.x and now.shift.y == was.shift.y + offset.y
    } else {
      now.shift == was.shift
    }
}

// The shape is now a mark that the rule has deleted.
spec fn is_flagged(rule: RuleId, was: Shape, now: Shape) -> Bool {
  now == Shape { ..was, components: [], rules: now.rules, deleted_by: rule }
    and now.rules == was.rules + [rule]
}

// The named shapes now name the rule, and have changed places.
spec fn is_reordered(
  rule: RuleId,
  order: [Size],
  span: [Shape],
  slots: [Int],
  made: [Shape],
) -> Bool {
  any recorded: List<Shape> {
    recorded.size == span.size
      and (every at in 0..span.size {
        if slots.has(at) {
          is_adjusted(rule, :keep, span[at], recorded[at])
        } else {
          recorded[at] == span[at]
        }
      })
      and is_rearranged(recorded, slots, order, made)
  }
}

// `made` has the shapes of `span`, with the named ones in the new order. Only the named marks may
// have changed their seats.
spec fn is_rearranged(span: [Shape], slots: [Int], order: [Size], made: [Shape]) -> Bool {
  is_order(order, slots.size)
    and (every at in slots { 0 <= at < span.size })
    and made.size == span.size
    and (every at in 0..span.size {
      any now in made { is_carried(span, slots, at, now) }
    })
    and (every now in made {
      any at in 0..span.size { is_carried(span, slots, at, now) }
    })
    and every later in 0..order.size {
      every earlier in 0..later {
        any second in 0..made.size {
          is_carried(span, slots, slots[order[later]], made[second]) and any first in 0..second {
            is_carried(span, slots, slots[order[earlier]], made[first])
          }
        }
      }
    }
}

spec fn is_carried(span: [Shape], slots: [Int], at: Int, now: Shape) -> Bool {
  span.get(at) is some(was)
    and (now == was or (slots.has(at) and was.is_mark() and now == Shape { ..was, seat: now.seat }))
}

// The piece names the rule, and those that made the named shapes, and no others.
spec fn has_history(piece: Shape, span: [Shape], slots: [Int], rule: RuleId) -> Bool {
  every each: RuleId {
    piece.rules.has(each)
      == (each == rule or any at in slots { span.get(at) is some(shape) and shape.rules.has(each) })
  }
}

// These are the shapes that a `replace`, a `join` or a `split` makes of `from`.
pub spec fn are_pieces(font: Font, from: [Shape], glyphs: [GlyphId], pieces: [Shape]) -> Bool {
  inherited = components_of(from)
  dealt = components_of(pieces)
  pieces.size == glyphs.size
    and from.size > 0
    and (every i in 0..pieces.size {
      is_new_shape(font, from, glyphs[i], pieces[i]) and is_seated_piece(from, pieces, i)
    })
    // If the pieces have room for the old components, they end with them, in their order.
    and (dealt.size < inherited.size or dealt[dealt.size - inherited.size..] == inherited)
}

// A mark is on the last component of the pieces before it, or else on the first old shape's seat.
spec fn is_seated_piece(from: [Shape], pieces: [Shape], at: Int) -> Bool {
  from.size > 0
    and 0 <= at < pieces.size
    and if pieces[at].components.size > 0 {
      pieces[at].seat is none
    } else {
      pieces[at].seat == (components_of(pieces[..at]).last() else from[0].seat)
    }
}

// It has the glyph's number of components, comes from all the old shapes' characters, and hasn't
// been positioned.
spec fn is_new_shape(font: Font, from: [Shape], glyph: GlyphId, shape: Shape) -> Bool {
  shape.glyph == glyph
    and font.glyphs.get(glyph)?.component_count == shape.components.size
    and (every character: Size {
      shape.characters.has(character) == traces_to(from, character)
    })
    and shape.anchor is none
    and shape.shift.x == 0
    and shape.shift.y == 0
    and shape.kerning == 0
    and shape.deleted_by is none
}
