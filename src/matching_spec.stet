// Says what it means for a rule to match, as README.md does. It only describes a match and never
// searches for one. Keep it apart from the code that does, or one slip would change both.
part of matching

// These are the matches of a pass with these rules.
pub spec fn are_the_matches(rules: [Rule], run: [Shape], matches: [Match]) -> Bool {
  // Each is of the first rule that matches where it starts, and no two overlap.
  (every found in matches { is_first(rules, run, found) })
    and (every i in 1..matches.size { matches[i - 1].end() <= matches[i].start() })
    // A position is passed over only if no rule matches there.
    and (every at in 0..run.size {
      is_covered(matches, at) or none_match(rules, rules.size, run, at)
    })
}

spec fn is_first(rules: [Rule], run: [Shape], found: Match) -> Bool {
  found.rule < rules.size
    and found.start() < found.end() <= run.size
    and is_match(rules[found.rule], run, found.start(), Trail {
      positions: found.named,
      takers: found.takers,
    })
    and is_well_spaced(rules[found.rule], run, found.named)
    and none_match(rules, found.rule, run, found.start())
}

// None of the first `count` rules matches at this position.
spec fn none_match(rules: [Rule], count: Int, run: [Shape], at: Int) -> Bool {
  0 <= at < run.size
    and count <= rules.size
    and every index in 0..count { not can_match(rules[index], run, at) }
}

spec fn is_covered(matches: [Match], at: Int) -> Bool {
  any found in matches { found.start() <= at < found.end() }
}

spec fn can_match(rule: Rule, run: [Shape], start: Int) -> Bool {
  any trail: Trail { is_match(rule, run, start, trail) }
}

// The rule matches from `start`, and its input takes the trail's shapes.
spec fn is_match(rule: Rule, run: [Shape], start: Int, trail: Trail) -> Bool {
  named = trail.positions
  named.size > 0
    and named.size == trail.takers.size
    and named[0] == start
    and is_taker(rule.input, 0, run, start, trail.takers[0])
    and is_trail(
      rule.input,
      first_open(rule.input, 0, trail.takers, 1),
      rule.skip,
      run,
      start,
      1,
      Trail { positions: named[1..], takers: trail.takers[1..] },
    )
    and (every context in rule.contexts {
      is_met(context, rule.skip, run, start, named[named.size - 1])
    })
    and not (rule.action is :substitute(_) and are_marks_on_several_seats(run, named))
}

// The context holds for an input that runs from `first` to `last`.
spec fn is_met(context: Context, skip: Skip, run: [Shape], first: Int, last: Int) -> Bool {
  is_there = match context.side {
    :after => has_trail(context.places, skip, run, first, -1)
    :before => has_trail(context.places, skip, run, last, 1)
  }

  is_there != context.is_negated
}

spec fn are_marks_on_several_seats(run: [Shape], named: [Size]) -> Bool {
  (every at in named { at < run.size and run[at].components.size == 0 }) and any one in named {
    any other in named { run[one].seat != run[other].seat }
  }
}

spec fn has_trail(places: [Place], skip: Skip, run: [Shape], origin: Int, step: Int) -> Bool {
  any trail: Trail { is_trail(places, 0, skip, run, origin, step, trail) }
}

// Going from `origin` in the direction of `step`, the places from `first` on take just the trail's
// shapes. Nothing more could be taken, and no place that needs a glyph is left.
spec fn is_trail(
  places: [Place],
  first: Size,
  skip: Skip,
  run: [Shape],
  origin: Int,
  step: Int,
  trail: Trail,
) -> Bool {
  open = first_open(places, first, trail.takers, trail.takers.size)
  is_begun(places, first, skip, run, origin, step, trail)
    and is_exhausted(places, open, skip, run, trail.positions.last() else origin, step)
    and every left in open..places.size { places[left].sign is not none }
}

// Each of the trail's shapes is the next that a place could take.
spec fn is_begun(
  places: [Place],
  first: Size,
  skip: Skip,
  run: [Shape],
  origin: Int,
  step: Int,
  trail: Trail,
) -> Bool {
  trail.positions.size == trail.takers.size and every i in 0..trail.positions.size {
    open = first_open(places, first, trail.takers, i)
    from = if i == 0 { origin } else { trail.positions[i - 1] }
    is_taker(places, open, run, trail.positions[i], trail.takers[i])
      and is_beyond(trail.positions[i], from, step)
      and looks_past(places, open, skip, run, from, trail.positions[i])
  }
}

// The first place that could come next, once `count` shapes are taken. That's a `*` place that has
// just taken one, or else the first that's unread.
spec fn first_open(places: [Place], first: Size, takers: [Size], count: Int) -> Size {
  last = takers.get(count - 1) else return first
  place = places.get(last) else return first
  if place.sign == :repeated { last } else { last + 1 }
}

// No place without a sign stands between the first open place and this one.
pub spec fn could_come_next(places: [Place], open: Size, place: Int) -> Bool {
  open <= place < places.size and every passed in open..place { places[passed].sign is not none }
}

// Some place that could come next has the glyph at `at`.
spec fn is_wanted(places: [Place], open: Size, run: [Shape], at: Int) -> Bool {
  any place in open..places.size {
    could_come_next(places, open, place) and is_in(places[place], run, at)
  }
}

// This place could come next, and is the first such to have the glyph at `at`.
spec fn is_taker(places: [Place], open: Size, run: [Shape], at: Int, place: Int) -> Bool {
  could_come_next(places, open, place)
    and is_in(places[place], run, at)
    and every earlier in open..place { not is_in(places[earlier], run, at) }
}

// All that's between the two positions is marks that may be skipped, and that no place could take.
spec fn looks_past(
  places: [Place],
  open: Size,
  skip: Skip,
  run: [Shape],
  from: Int,
  to: Int,
) -> Bool {
  every passed in min(from, to) + 1..max(from, to) {
    is_skippable(skip, run, passed) and not is_wanted(places, open, run, passed)
  }
}

// Beyond `from`, each glyph that a place could take is behind something that the rule can't skip.
spec fn is_exhausted(
  places: [Place],
  open: Size,
  skip: Skip,
  run: [Shape],
  from: Int,
  step: Int,
) -> Bool {
  every at in 0..run.size {
    not (is_beyond(at, from, step) and is_wanted(places, open, run, at))
      or any between in min(from, at) + 1..max(from, at) { not is_skippable(skip, run, between) }
  }
}

// `spelled` lists each named shape once, in the order that the `reorder` gives it.
pub spec fn is_spelled_out(order: [Size], takers: [Size], spelled: [Size]) -> Bool {
  is_order(spelled, takers.size) and are_in_new_order(order, takers, spelled)
}

// The shapes' places come in the rule's order, and the shapes of one place keep theirs.
spec fn are_in_new_order(order: [Size], takers: [Size], spelled: [Size]) -> Bool {
  (every index in spelled { index < takers.size }) and every later in 0..spelled.size {
    every earlier in 0..later {
      (first, second) = (spelled[earlier], spelled[later])
      if takers[first] == takers[second] {
        first < second
      } else {
        any j in 0..order.size { order[j] == takers[second] and order[..j].has(takers[first]) }
      }
    }
  }
}

// The places take their turns in order. Only a `*` takes several shapes, and only a place with a
// sign takes none.
spec fn are_places_filled(places: [Place], takers: [Size]) -> Bool {
  (every i in 1..takers.size {
    takers[i - 1] < takers[i]
      or (takers[i - 1] == takers[i] and places.get(takers[i])?.sign == :repeated)
  }) and every index, place in places { place.sign is not none or takers.has(index) }
}

// `written` has a place with no sign for each shape that the rule's places took.
spec fn is_written_out(rule: Rule, takers: [Size], written: Rule) -> Bool {
  written.input.size == takers.size
    and (every i, place in written.input {
      place.sign is none
        and takers[i] < rule.input.size
        and identical(place.glyphs, rule.input[takers[i]].glyphs)
    })
    and identical(written.contexts, rule.contexts)
    and identical(written.skip, rule.skip)
    and written.action is :keep | :reorder(_)
}

// The positions rise, and whatever else is between them is a mark that the rule was told to skip.
spec fn is_well_spaced(rule: Rule, run: [Shape], named: [Size]) -> Bool {
  named.size > 0
    and (every i in 1..named.size { named[i - 1] < named[i] })
    and (every at in named[0]..named[named.size - 1] {
      named.has(at) or is_skippable(rule.skip, run, at)
    })
}

spec fn is_in(place: Place, run: [Shape], at: Int) -> Bool {
  run.get(at) is some(shape) and place.glyphs.members.has(shape.glyph)
}

spec fn is_beyond(at: Int, origin: Int, step: Int) -> Bool {
  if step == 1 { at > origin } else { at < origin }
}

spec fn is_skippable(skip: Skip, run: [Shape], at: Int) -> Bool {
  run.get(at) is some(shape)
    and shape.components.size == 0
    and (skip is :marks or (skip is :only(marks) and marks.members.has(shape.glyph)))
}
