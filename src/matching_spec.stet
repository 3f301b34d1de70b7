// Says what it means for a rule to match, as README.md does. It only describes a match and never
// searches for one. Keep it apart from the code that does, or one slip would change both.
part of matching

// These are the matches of a pass with these rules.
pub spec fn are_the_matches(rules: [Rule], run: [Shape], matches: [Match]) -> Bool {
  // Each is of the first rule that matches where it starts, and no two overlap.
  (every found in matches { is_first(rules, run, found) })
    and (every i in 1..matches.size { matches[i - 1].end() <= matches[i].start() })
    // A position is passed over only if no rule matches there.
    and (every at in 0..run.size {
      is_covered(matches, at) or none_match(rules, rules.size, run, at)
    })
}

spec fn is_first(rules: [Rule], run: [Shape], found: Match) -> Bool {
  found.rule < rules.size
    and found.start() < found.end() <= run.size
    and is_match(rules[found.rule], run, found.start(), found.named)
    and is_well_spaced(rules[found.rule], run, found.named)
    and none_match(rules, found.rule, run, found.start())
}

// None of the first `count` rules matches at this position.
spec fn none_match(rules: [Rule], count: Int, run: [Shape], at: Int) -> Bool {
  0 <= at < run.size
    and count <= rules.size
    and every index in 0..count { not can_match(rules[index], run, at) }
}

spec fn is_covered(matches: [Match], at: Int) -> Bool {
  any found in matches { found.start() <= at < found.end() }
}

spec fn can_match(rule: Rule, run: [Shape], start: Int) -> Bool {
  any named: List<Size> { is_match(rule, run, start, named) }
}

// The rule matches from `start`, and its input names the shapes at these positions.
spec fn is_match(rule: Rule, run: [Shape], start: Int, named: [Size]) -> Bool {
  named.size == rule.input.size
    and named[0] == start
    and is_in(rule.input[0], run, start)
    and is_trail(rule.input[1..], rule.skip, run, start, 1, named[1..])
    and (every context in rule.contexts {
      is_met(context, rule.skip, run, start, named[named.size - 1])
    })
    and not (rule.action is :substitute(_) and are_marks_on_several_seats(run, named))
}

// The context holds for an input that runs from `first` to `last`.
spec fn is_met(context: Context, skip: Skip, run: [Shape], first: Int, last: Int) -> Bool {
  is_there = match context.side {
    :after => has_trail(context.sets, skip, run, first, -1)
    :before => has_trail(context.sets, skip, run, last, 1)
  }

  is_there != context.is_negated
}

spec fn are_marks_on_several_seats(run: [Shape], named: [Size]) -> Bool {
  (every at in named { at < run.size and run[at].components.size == 0 }) and any one in named {
    any other in named { run[one].seat != run[other].seat }
  }
}

spec fn has_trail(sets: [GlyphSet], skip: Skip, run: [Shape], origin: Int, step: Int) -> Bool {
  any trail: List<Size> { is_trail(sets, skip, run, origin, step, trail) }
}

// Going from `origin` in the direction of `step`, the sets' glyphs come one after another at these
// positions.
spec fn is_trail(
  sets: [GlyphSet],
  skip: Skip,
  run: [Shape],
  origin: Int,
  step: Int,
  trail: [Size],
) -> Bool {
  trail.size == sets.size and every i in 0..trail.size {
    is_next(sets[i], skip, run, if i == 0 { origin } else { trail[i - 1] }, step, trail[i])
  }
}

// `at` has the nearest glyph of the set, and only marks that may be skipped are in the way.
spec fn is_next(wanted: GlyphSet, skip: Skip, run: [Shape], from: Int, step: Int, at: Int) -> Bool {
  is_beyond(at, from, step)
    and is_in(wanted, run, at)
    and every passed in min(from, at) + 1..max(from, at) {
      is_skippable(skip, run, passed) and not is_in(wanted, run, passed)
    }
}

// The positions rise, and whatever else is between them is a mark that the rule was told to skip.
spec fn is_well_spaced(rule: Rule, run: [Shape], named: [Size]) -> Bool {
  named.size > 0
    and (every i in 1..named.size { named[i - 1] < named[i] })
    and (every at in named[0]..named[named.size - 1] {
      named.has(at) or is_skippable(rule.skip, run, at)
    })
}

spec fn is_in(set: GlyphSet, run: [Shape], at: Int) -> Bool {
  run.get(at) is some(shape) and set.members.has(shape.glyph)
}

spec fn is_beyond(at: Int, origin: Int, step: Int) -> Bool {
  if step == 1 { at > origin } else { at < origin }
}

spec fn is_skippable(skip: Skip, run: [Shape], at: Int) -> Bool {
  run.get(at) is some(shape)
    and shape.components.size == 0
    and (skip is :marks or (skip is :only(marks) and marks.members.has(shape.glyph)))
}
