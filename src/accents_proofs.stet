// Proves what accents.stet states, one match at a time.
part of accents

pub proof fn joins_keep_marks(font: Font, pass: Size, run: [Shape], outcome: Outcome) {
  require passes.is_outcome(font, pass, run, outcome) and deletion.are_none_deleted(run)
  claim every found in outcome.matches { is_joined(font, pass, found, run, outcome.shapes) }

  passes.all_that_is_made_survives(font, pass, run, outcome)
  prove every i, found in outcome.matches { is_joined(font, pass, found, run, outcome.shapes) } by {
    join_keeps_marks(font, pass, found, run, outcome.made[i], outcome.settled)
    sweep_keeps_join(font, pass, found, run, outcome.settled, outcome.shapes)
  }
}

proof fn sweep_keeps_join(
  font: Font,
  pass: Size,
  found: Match,
  run: [Shape],
  settled: [Shape],
  swept: [Shape],
) {
  require is_joined(font, pass, found, run, settled) and deletion.is_swept(settled, swept)
  require deletion.are_none_deleted(run) and found.end() <= run.size
  require every at in found.start()..found.end() { found.named.has(at) or run[at].is_mark() }
  claim is_joined(font, pass, found, run, swept)

  deletion.the_rest_stays(settled, swept)
}

proof fn join_keeps_marks(
  font: Font,
  pass: Size,
  found: Match,
  run: [Shape],
  made: [Shape],
  after: [Shape],
) {
  require passes.is_carried_out(font, pass, found, run, made)
  require every shape in made { seating.survives(shape, after) }
  claim is_joined(font, pass, found, run, after)
}

pub proof fn pass_keeps_accents(font: Font, pass: Size, run: [Shape], outcome: Outcome) {
  require passes.is_outcome(font, pass, run, outcome) and shapes.are_marks_seated(outcome.shapes)
  require every id: ComponentId { shapes.uses(outcome.shapes, id) <= 1 }
  claim every accent: Shape {
    every base: Size {
      if is_in_place(accent, base, run)
          and not is_disturbed(font, pass, outcome.matches, run, accent) {
        is_in_place(accent, base, outcome.shapes)
      }
    }
  } by {
    pass_keeps_accent(font, pass, run, outcome, accent, base)
  }
}

proof fn pass_keeps_accent(
  font: Font,
  pass: Size,
  run: [Shape],
  outcome: Outcome,
  accent: Shape,
  base: Size,
) {
  require passes.is_outcome(font, pass, run, outcome) and shapes.are_marks_seated(outcome.shapes)
  require every id: ComponentId { shapes.uses(outcome.shapes, id) <= 1 }
  require is_in_place(accent, base, run)
  require not is_disturbed(font, pass, outcome.matches, run, accent)
  claim is_in_place(accent, base, outcome.shapes)

  some(id) = accent.seat else return
  after = outcome.settled
  passes.all_that_is_made_survives(font, pass, run, outcome)
  prove every i, found in outcome.matches {
    every at in found.start()..found.end() {
      any successor in outcome.made[i] { takes_over(accent, base, run[at], successor) }
    }
  } by {
    match_keeps_accent(font, pass, found, run, outcome.made[i], accent, base)
  }

  prove every shape in run {
    any successor: Shape {
      takes_over(accent, base, shape, successor) and seating.survives(successor, after)
    }
  }

  prove any letter in after { letter.components.has(id) and letter.characters.has(base) }
  prove any mark in after { is_same_accent(accent, mark) }
  deletion.the_rest_stays(after, outcome.shapes)
  prove any mark in outcome.shapes { is_same_accent(accent, mark) }
  one_letter_has_it(outcome.shapes, id)
}

// If the shape is the accent or its letter, then so is the successor.
spec fn takes_over(accent: Shape, base: Size, shape: Shape, successor: Shape) -> Bool {
  (not is_same_accent(accent, shape) or is_same_accent(accent, successor))
    and (not is_accents_letter(accent, base, shape) or is_accents_letter(accent, base, successor))
}

spec fn is_accents_letter(accent: Shape, base: Size, letter: Shape) -> Bool {
  accent.seat is some(id) and letter.components.has(id) and letter.characters.has(base)
}

proof fn match_keeps_accent(
  font: Font,
  pass: Size,
  found: Match,
  run: [Shape],
  made: [Shape],
  accent: Shape,
  base: Size,
) {
  require passes.is_carried_out(font, pass, found, run, made)
  require not disturbs(font, pass, found, run, accent)
  claim every at in found.start()..found.end() {
    any successor in made { takes_over(accent, base, run[at], successor) }
  }

  named = passes.named_shapes(found, run)
  prove every at in found.start()..found.end() {
    if found.named.has(at) { named.has(run[at]) } else { made.has(run[at]) }
  }

  if new_glyphs(font, pass, found, run) is some(glyphs) {
    pieces = made[..glyphs.size]
    pieces_fill_room(font, glyphs, pieces)
    prove every shape in named {
      any piece in pieces { takes_over(accent, base, shape, piece) }
    } by {
      piece_takes_over(font, named, glyphs, pieces, shape, accent, base)
    }
  }
}

proof fn piece_takes_over(
  font: Font,
  named: [Shape],
  glyphs: [GlyphId],
  pieces: [Shape],
  shape: Shape,
  accent: Shape,
  base: Size,
) {
  require passes.are_pieces(font, named, glyphs, pieces) and pieces.size > 0 and named.has(shape)
  require not is_same_accent(accent, shape)
  require not is_accents_letter(accent, base, shape)
    or components_of(pieces).size >= components_of(named).size
  claim any piece in pieces { takes_over(accent, base, shape, piece) }

  if accent.seat is some(id) and is_accents_letter(accent, base, shape) {
    prove components_of(named).has(id)
  }
}

proof fn pieces_fill_room(font: Font, glyphs: [GlyphId], pieces: [Shape]) {
  require pieces.size == glyphs.size
  require every i in 0..glyphs.size {
    font.glyphs.get(glyphs[i])?.component_count == pieces[i].components.size
  }

  claim components_of(pieces).size == room_in(font, glyphs)
}

proof fn one_letter_has_it(run: [Shape], id: ComponentId) {
  require shapes.uses(run, id) <= 1
  claim every j in 0..run.size {
    every i in 0..j {
      not (run[i].components.has(id) and run[j].components.has(id))
    }
  }
}
