// Lemmas about what a pass does, and terms that only its helpers' claims use.
part of passes

spec fn has_rules_of(piece: Shape, from: [Shape]) -> Bool {
  every rule: RuleId {
    piece.rules.has(rule) == any shape in from { shape.rules.has(rule) }
  }
}

spec fn are_rising(slots: [Int]) -> Bool {
  every j in 0..slots.size {
    every i in 0..j { slots[i] < slots[j] }
  }
}

// The shapes that were added have no components but those of `from` that weren't lost, and those
// that were handed out meanwhile.
spec fn is_dealt_or_lost(
  from: [Shape],
  seated: Seating,
  was: ComponentIds,
  now: ComponentIds,
) -> Bool {
  was.next <= now.next and every id: ComponentId {
    uses(seated.added, id) + (if seated.losses.has(id) { 1 } else { 0 })
      <= uses(from, id) + if was.next <= id < now.next { 1 } else { 0 }
  }
}

// Recording a rule changes nothing that its pieces depend on.
proof fn picks_are_alike(a: [Shape], b: [Shape], slots: [Int]) {
  require a.size == b.size
  require every at in 0..a.size {
    a[at] == Shape { ..b[at], rules: a[at].rules } and (slots.has(at) or a[at] == b[at])
  }

  spec (x, y) = (picked(a, slots, true), picked(b, slots, true))
  claim picked(a, slots, false) == picked(b, slots, false)
  claim x.size == y.size and components_of(x) == components_of(y)
  claim every i in 0..x.size {
    x[i].seat == y[i].seat and x[i].characters == y[i].characters
  }

  if a.size > 0 { picks_are_alike(a[..a.size - 1], b[..a.size - 1], slots) }
}

proof fn pieces_have_history(recorded: [Shape], span: [Shape], slots: [Int], rule: RuleId) {
  require recorded.size == span.size and slots.has(0)
  require every at in slots {
    0 <= at < span.size and recorded[at].rules == span[at].rules + [rule]
  }

  claim every piece: Shape {
    if has_rules_of(piece, picked(recorded, slots, true)) { has_history(piece, span, slots, rule) }
  }
}

proof fn only_deletes_flag(font: Font, pass: Size, found: Match, run: [Shape], made: [Shape]) {
  require is_carried_out(font, pass, found, run, made) and deletion.are_none_deleted(run)
  claim every shape in made {
    shape.deleted_by is none or is_deleted_by(font, pass, run, found, shape)
  }

  claim (deletes(font, pass, found) and found.end() == found.start() + 1)
    or any shape in made { shape.deleted_by is none }
}

pub proof fn all_that_is_made_survives(font: Font, pass: Size, run: [Shape], outcome: Outcome) {
  require is_outcome(font, pass, run, outcome)
  claim every made in outcome.made {
    every shape in made { seating.survives(shape, outcome.settled) }
  }

  claim every at in 0..run.size {
    seating.survives(run[at], outcome.settled)
      or any found in outcome.matches { found.start() <= at < found.end() }
  }

  spliced_has_all(run, outcome.matches, outcome.made)
}

proof fn spliced_has_all(run: [Shape], matches: [Match], made: [List<Shape>]) {
  require made.size <= matches.size and every found in matches { found.end() <= run.size }
  claim every each in made {
    every shape in each { spliced(run, matches, made).has(shape) }
  }

  claim every at in 0..end_of(matches, made.size) {
    spliced(run, matches, made).has(run[at])
      or any found in matches { found.start() <= at < found.end() }
  }

  if made.size > 0 { spliced_has_all(run, matches, made[..made.size - 1]) }
}
