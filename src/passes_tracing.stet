// Proves that a pass changes no shape without leaving a rule's name on it.
part of passes

// Each shape is either just as it was before the pass, seat and all, or names a rule that matched.
pub spec fn are_changes_traced(pass: Size, run: [Shape], outcome: Outcome) -> Bool {
  every shape in outcome.shapes {
    run.has(shape) or names_a_match(shape, pass, outcome.matches)
  }
}

spec fn names_a_match(shape: Shape, pass: Size, matches: [Match]) -> Bool {
  any rule in shape.rules { has_matched(rule, pass, matches) }
}

spec fn has_matched(rule: RuleId, pass: Size, matches: [Match]) -> Bool {
  rule.pass == pass and any found in matches { found.rule == rule.index }
}

// Each shape that has been added is as it was, or names a rule that matched. If the shape at `done`
// is a mark with no letter, then there's a rule behind any letter that it gets.
spec fn is_traced_so_far(
  pass: Size,
  run: [Shape],
  matches: [Match],
  done: Int,
  seated: Seating,
) -> Bool {
  0 <= done <= run.size
    and (every rule in seated.rules { has_matched(rule, pass, matches) })
    and (every shape in seated.added { run.has(shape) or names_a_match(shape, pass, matches) })
    and (not seating.are_only_marks(run, done) or seating.is_front_explained(seated))
}

proof fn only_front_marks_are_unseated(run: [Shape]) {
  require shapes.are_marks_seated(run)
  claim every at in 0..run.size {
    seating.is_unseated(run[at]) == seating.are_only_marks(run, at + 1)
  }
}

proof fn changes_name_the_rule(font: Font, pass: Size, found: Match, run: [Shape], made: [Shape]) {
  require is_carried_out(font, pass, found, run, made)
  claim every shape in made {
    shape.rules.has(RuleId { pass, index: found.rule })
      or any at in found.start()..found.end() { run[at] == shape }
  }
}

proof fn sweep_is_traced(
  font: Font,
  pass: Size,
  run: [Shape],
  matches: [Match],
  settled: [Shape],
  swept: [Shape],
) {
  require every shape in settled { run.has(shape) or names_a_match(shape, pass, matches) }
  require are_deletions_matched(font, pass, run, matches, settled)
    and deletion.is_swept(settled, swept)
  claim every shape in swept { run.has(shape) or names_a_match(shape, pass, matches) }

  deletion.heirs_name_the_rule(settled, swept)
}
