// Proves that a pass changes no shape without leaving a rule's name on it.
part of passes

// Each shape is either just as it was before the pass, seat and all, or names a rule that matched.
pub spec fn are_changes_traced(pass: Size, run: [Shape], outcome: Outcome) -> Bool {
  every shape in outcome.shapes {
    run.has(shape) or names_a_match(shape, pass, outcome.matches)
  }
}

spec fn names_a_match(shape: Shape, pass: Size, matches: [Match]) -> Bool {
  any rule in shape.rules { has_matched(rule, pass, matches) }
}

spec fn has_matched(rule: RuleId, pass: Size, matches: [Match]) -> Bool {
  rule.pass == pass and any found in matches { found.rule == rule.index }
}

// The first `done` shapes of the run have become `changed`, and `causes` has a rule for each mark
// that they'll send to another letter.
spec fn is_traced_so_far(
  pass: Size,
  run: [Shape],
  matches: [Match],
  done: Int,
  changed: [Shape],
  causes: Causes,
) -> Bool {
  0 <= done <= run.size
    and (every _, rule in causes.rules { has_matched(rule, pass, matches) })
    and (every at in 0..done {
      every id in run[at].components { seating.has_component(changed, id) or causes.rules.has(id) }
    })
    and (not are_only_marks(run, done)
      or (causes.front_end is none and seating.are_all_caused(changed, changed.size, causes)))
    and every at, shape in changed {
      names_a_match(shape, pass, matches)
        or (run.has(shape)
          and (not seating.is_unseated(shape) or seating.are_all_caused(changed, at, causes)))
    }
}

spec fn are_only_marks(run: [Shape], count: Int) -> Bool {
  count <= run.size and every at in 0..count { run[at].is_mark() }
}

proof fn changes_name_the_rule(font: Font, pass: Size, found: Match, run: [Shape], made: [Shape]) {
  require is_carried_out(font, pass, found, run, made)
  claim every shape in made {
    shape.rules.has(RuleId { pass, index: found.rule })
      or any at in found.start()..found.end() { run[at] == shape }
  }
}

proof fn unnamed_shapes_are_traced(
  pass: Size,
  run: [Shape],
  matches: [Match],
  done: Int,
  end: Int,
  changed: [Shape],
  causes: Causes,
) {
  require shapes.are_marks_seated(run) and done <= end <= run.size
  require is_traced_so_far(pass, run, matches, done, changed, causes)
  claim is_traced_so_far(pass, run, matches, end, changed + run[done..end], causes)
}

proof fn match_is_traced(
  pass: Size,
  run: [Shape],
  matches: [Match],
  found: Match,
  changed: [Shape],
  made: [Shape],
  was: Causes,
  now: Causes,
) {
  require shapes.are_marks_seated(run) and matches.has(found) and found.end() <= run.size
  require is_traced_so_far(pass, run, matches, found.start(), changed, was)

  spec rule = RuleId { pass, index: found.rule }

  require seating.are_noted(was, now, rule, run[found.start()..found.end()], made, changed.size)
  require every shape in made {
    shape.rules.has(rule) or any at in found.start()..found.end() { run[at] == shape }
  }

  claim is_traced_so_far(pass, run, matches, found.end(), changed + made, now)

  prove every at in 0..run.size { seating.is_unseated(run[at]) == are_only_marks(run, at + 1) }
}

proof fn sweep_is_traced(
  font: Font,
  pass: Size,
  run: [Shape],
  matches: [Match],
  settled: [Shape],
  swept: [Shape],
) {
  require every shape in settled { run.has(shape) or names_a_match(shape, pass, matches) }
  require are_deletions_matched(font, pass, run, matches, settled)
    and deletion.is_swept(settled, swept)
  claim every shape in swept { run.has(shape) or names_a_match(shape, pass, matches) }

  deletion.heirs_name_the_rule(settled, swept)
}
