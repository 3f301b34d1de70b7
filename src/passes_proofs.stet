// Lemmas about what a pass does, and terms that only its helpers' claims use.
part of passes

spec fn has_rules_of(piece: Shape, from: [Shape]) -> Bool {
  every rule: RuleId {
    piece.rules.has(rule) == any shape in from { shape.rules.has(rule) }
  }
}

spec fn are_rising(slots: [Int]) -> Bool {
  every j in 0..slots.size {
    every i in 0..j { slots[i] < slots[j] }
  }
}

// What `apply_all` needs to know of the run and its matches.
spec fn is_ready(
  font: Font,
  pass: Size,
  run: [Shape],
  matches: [Match],
  spares_first: Bool,
) -> Bool {
  shapes.are_marks_seated(run)
    and deletion.are_none_deleted(run)
    and (every found in matches { is_well_formed(font, pass, found, run) })
    and (every i in 1..matches.size { matches[i - 1].end() <= matches[i].start() })
    and spares_first
      == (0 < run.size == matches.size and every found in matches { deletes(font, pass, found) })
}

// `made` has what each of the first matches made, and `added` is the run as far as those, with that
// in their place.
spec fn is_spliced_so_far(
  font: Font,
  pass: Size,
  run: [Shape],
  matches: [Match],
  spares_first: Bool,
  made: [List<Shape>],
  added: [Shape],
) -> Bool {
  are_spared_rightly(font, pass, matches, spares_first, made)
    and (every i in 0..made.size { is_carried_out(font, pass, matches[i], run, made[i]) })
    and added == spliced(run, matches, made)
    // Some shape is left, unless each match so far has deleted the next one.
    and ((any shape in added { shape.deleted_by is none })
      or (end_of(matches, made.size) == made.size
        and (made.size == 0 or not spares_first)
        and every i in 0..made.size { deletes(font, pass, matches[i]) }))
}

// The first `done` shapes of the run have been added, and only a match has changed any.
spec fn is_kept_so_far(
  font: Font,
  pass: Size,
  run: [Shape],
  matches: [Match],
  done: Int,
  seated: Seating,
) -> Bool {
  is_traced_so_far(pass, run, matches, done, seated)
    and are_deletions_matched(font, pass, run, matches, seated.added)
    and (every at in 0..done { is_named(matches, at) or seated.added.has(run[at]) })
    and every character: Size {
      traces_to(seated.added, character) == traces_to(run[..done], character)
    }
}

// The whole run has been added, with what each match made in its place. Sparing the first shape
// means that there's always one to take over the characters of those that are deleted.
spec fn is_wholly_spliced(
  font: Font,
  pass: Size,
  run: [Shape],
  matches: [Match],
  spares_first: Bool,
  made: [List<Shape>],
  seated: Seating,
) -> Bool {
  end = end_of(matches, matches.size)
  made.size == matches.size
    and end <= run.size
    and are_spared_rightly(font, pass, matches, spares_first, made)
    and (every i in 0..made.size { is_carried_out(font, pass, matches[i], run, made[i]) })
    and seated.added == spliced(run, matches, made) + run[end..]
    and (seated.added.size == 0 or any shape in seated.added { shape.deleted_by is none })
    and is_kept_so_far(font, pass, run, matches, run.size, seated)
}

// This splits up the count of components, which otherwise takes a long search.
proof fn uses_add_up(run: [Shape], done: Int, start: Int, end: Int) {
  require 0 <= done <= start <= end <= run.size
  claim every id: ComponentId {
    uses(run[..end], id)
      == uses(run[..done], id) + uses(run[done..start], id) + uses(run[start..end], id)
  }
}

// The match is inside the run, and names its shapes in order, each with one of its rule's places.
spec fn is_well_formed(font: Font, pass: Size, found: Match, run: [Shape]) -> Bool {
  found.end() <= run.size
    and (every j in 0..found.named.size {
      every i in 0..j { found.named[i] < found.named[j] }
    })
    and font.passes.get(pass)?.rules.get(found.rule)?.input.size is some(places)
    and found.takers.size == found.named.size
    and every taker in found.takers { taker < places }
}

proof fn matches_are_well_formed(font: Font, pass: Size, run: [Shape], matches: [Match]) {
  require pass < font.passes.size
  require matching.are_the_matches(font.passes[pass].rules, run, matches)
  claim every found in matches { is_well_formed(font, pass, found, run) }
}

// `made` has just the match's characters, and each mark that the rule looked past.
spec fn is_made_from(found: Match, run: [Shape], made: [Shape]) -> Bool {
  found.end() <= run.size
    and (every at in found.start()..found.end() { found.named.has(at) or made.has(run[at]) })
    and every character: Size {
      traces_to(made, character) == traces_to(run[found.start()..found.end()], character)
    }
}

// The shapes that were added have no components but those of `from` that weren't removed, and those
// that were handed out meanwhile.
spec fn is_dealt_or_removed(
  from: [Shape],
  seated: Seating,
  was: ComponentIds,
  now: ComponentIds,
) -> Bool {
  was.next <= now.next and every id: ComponentId {
    uses(seated.added, id) + (if seated.removals.has(id) { 1 } else { 0 })
      <= uses(from, id) + if was.next <= id < now.next { 1 } else { 0 }
  }
}

// Recording a rule changes nothing that its pieces depend on.
proof fn picks_are_alike(a: [Shape], b: [Shape], slots: [Int]) {
  require a.size == b.size
  require every at in 0..a.size {
    a[at] == Shape { ..b[at], rules: a[at].rules } and (slots.has(at) or a[at] == b[at])
  }

  spec (x, y) = (picked(a, slots, true), picked(b, slots, true))
  claim picked(a, slots, false) == picked(b, slots, false)
  claim x.size == y.size and components_of(x) == components_of(y)
  claim every i in 0..x.size {
    x[i].seat == y[i].seat and x[i].characters == y[i].characters
  }

  if a.size > 0 { picks_are_alike(a[..a.size - 1], b[..a.size - 1], slots) }
}

proof fn pieces_have_history(recorded: [Shape], span: [Shape], slots: [Int], rule: RuleId) {
  require recorded.size == span.size and slots.has(0)
  require every at in slots {
    0 <= at < span.size and recorded[at].rules == span[at].rules + [rule]
  }

  claim every piece: Shape {
    if has_rules_of(piece, picked(recorded, slots, true)) { has_history(piece, span, slots, rule) }
  }
}

proof fn only_deletes_flag(font: Font, pass: Size, found: Match, run: [Shape], made: [Shape]) {
  require is_carried_out(font, pass, found, run, made) and deletion.are_none_deleted(run)
  claim every shape in made {
    shape.deleted_by is none or is_deleted_by(font, pass, run, found, shape)
  }

  claim (deletes(font, pass, found) and found.end() == found.start() + 1)
    or any shape in made { shape.deleted_by is none }
}

pub proof fn all_that_is_made_survives(font: Font, pass: Size, run: [Shape], outcome: Outcome) {
  require is_outcome(font, pass, run, outcome)
  claim every made in outcome.made {
    every shape in made { seating.survives(shape, outcome.settled) }
  }

  claim every at in 0..run.size {
    seating.survives(run[at], outcome.settled)
      or any found in outcome.matches { found.start() <= at < found.end() }
  }

  spliced_has_all(run, outcome.matches, outcome.made)
}

proof fn spliced_has_all(run: [Shape], matches: [Match], made: [List<Shape>]) {
  require made.size <= matches.size and every found in matches { found.end() <= run.size }
  claim every each in made {
    every shape in each { spliced(run, matches, made).has(shape) }
  }

  claim every at in 0..end_of(matches, made.size) {
    spliced(run, matches, made).has(run[at])
      or any found in matches { found.start() <= at < found.end() }
  }

  if made.size > 0 { spliced_has_all(run, matches, made[..made.size - 1]) }
}

// Each shape that has been added is as it was, or names a rule that matched. If the shape at `done`
// is a mark with no letter, then there's a rule behind any letter that it gets.
spec fn is_traced_so_far(
  pass: Size,
  run: [Shape],
  matches: [Match],
  done: Int,
  seated: Seating,
) -> Bool {
  0 <= done <= run.size
    and (every rule in seated.rules { has_matched(rule, pass, matches) })
    and (every shape in seated.added { run.has(shape) or names_a_match(shape, pass, matches) })
    and (not seating.are_only_marks(run, done) or seating.is_front_explained(seated))
}

proof fn only_front_marks_are_unseated(run: [Shape]) {
  require shapes.are_marks_seated(run)
  claim every at in 0..run.size {
    seating.is_unseated(run[at]) == seating.are_only_marks(run, at + 1)
  }
}

proof fn changes_name_the_rule(font: Font, pass: Size, found: Match, run: [Shape], made: [Shape]) {
  require is_carried_out(font, pass, found, run, made)
  claim every shape in made {
    shape.rules.has(RuleId { pass, index: found.rule })
      or any at in found.start()..found.end() { run[at] == shape }
  }
}

proof fn sweep_is_traced(
  font: Font,
  pass: Size,
  run: [Shape],
  matches: [Match],
  settled: [Shape],
  swept: [Shape],
) {
  require every shape in settled { run.has(shape) or names_a_match(shape, pass, matches) }
  require are_deletions_matched(font, pass, run, matches, settled)
    and deletion.is_swept(settled, swept)
  claim every shape in swept { run.has(shape) or names_a_match(shape, pass, matches) }

  deletion.heirs_name_the_rule(settled, swept)
}
