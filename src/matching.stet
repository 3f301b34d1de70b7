// Finds where the rules of a pass apply. It changes nothing, so every rule of a pass sees the
// shapes as the pass found them.
part matching_spec, matching_proofs

import ./font {
  Context, Pass, Place, Replacement, Rule, Side, Skip, Substitution, can_begin, is_order, upcoming,
}
import ./shapes { Shape }

// A rule, by its position in its pass, the shapes that its input names, in rising order, and which
// place took each.
pub data Match { rule: Size, named: List<Size>, takers: List<Size> }
  where not named.is_empty(), named.all(at => named[0] <= at <= named[named.size - 1])

pub fn Match.start(self) -> Size { @named[0] }

pub fn Match.end(self) -> Int { @named[@named.size - 1] + 1 }

// The marks inside the match that the rule looked past.
pub fn Match.skipped(self) -> List<Size> {
  var skipped = List<Size>()
  for at in @start()..@end() {
    if not @named.has(at) { skipped.push(at) }
  }

  skipped
}

// Returns the glyphs that a `replace`, a `join` or a `split` puts in the place of this match.
pub fn Match.replacement(self, substitution: Substitution, run: [Shape]) -> read Replacement {
  paired = run[@named[substitution.place]]
  substitution.results.get(paired.glyph) else panic("each glyph that a rule takes has a result")
}

// Turns a `reorder`'s order of places into an order of the named shapes, which is what the rule
// would say if it were written out at this length.
pub fn Match.spell_out(self, order: [Size]) -> List<Size> {
  claim if is_order(order, order.size) and every taker in @takers { taker < order.size } {
    is_spelled_out(order, @takers, result)
  }

  var spelled = List<Size>()
  for done, place in order {
    invariant not is_order(order, order.size) or are_in_new_order(order, @takers, spelled)

    for index, taker in @takers {
      invariant every each: Size {
        spelled.has(each)
          == (each < @takers.size
            and (order[..done].has(@takers[each]) or (each < index and @takers[each] == place)))
      }

      invariant not is_order(order, order.size) or are_in_new_order(order, @takers, spelled)

      if taker == place { spelled.push(index) }
    }
  }

  prove if is_order(order, order.size) and every taker in @takers { taker < order.size } {
    spelled.size == @takers.size
  } by {
    each_index_once(spelled, @takers.size)
  }

  spelled
}

// The places that could have come next, and where the rule found something else. That's none at the
// edge of the text.
pub data Obstacle { wanted: [Place], at: Size? }

pub type Miss =
  | input_differs(Obstacle)
  | context_differs(Side, Obstacle)
  | excluded(Side, List<Size>)  // these shapes match a negated context
  | marks_apart

// The positions of the shapes that some places took, in the order of reading, and which place took
// each.
pub data Trail { positions: List<Size> = [], takers: List<Size> = [] }

pub type Attempt = matched(Trail) | missed(Miss)

type Search = found(Trail) | blocked(Obstacle)

// Returns the matches from left to right. The search goes on after the last shape of each.
pub fn find_all(pass: Pass, run: [Shape]) -> List<Match> {
  claim are_the_matches(pass.rules, run, result)

  var matches = List<Match>(), at = 0
  while at < run.size {
    if first_match(pass, run, at) is some(found) {
      at = found.end()
      matches.push(found)
    } else {
      at += 1
    }
  }

  matches
}

fn first_match(pass: Pass, run: [Shape], at: Size) -> Match? {
  require at < run.size
  claim if result is some(found) { found.start() == at and is_first(pass.rules, run, found) }
  claim if result is none { none_match(pass.rules, pass.rules.size, run, at) }

  for index in pass.rules_for(run[at].glyph) {
    if attempt(pass.rules[index], run, at) is :matched(trail) {
      return Match { rule: index, named: trail.positions, takers: trail.takers }
    }
  }

  none
}

// Tries one rule at one position.
pub fn attempt(rule: Rule, run: [Shape], start: Size) -> Attempt {
  require start < run.size

  // A pass can have so many rules that nothing may go through those for other glyphs.
  proved require can_begin(rule, run[start].glyph)

  // It finds a match just when there is one.
  claim if result is :matched(trail) { is_match(rule, run, start, trail) }
  claim if result is :missed(_) { not can_match(rule, run, start) }

  // A match names its shapes in order, and each is in the place that took it.
  claim if result is :matched(trail) {
    named = trail.positions
    named.size == trail.takers.size
      and named[0] == start
      and named[named.size - 1] >= start
      and (every i, taker in trail.takers {
        named[i] < run.size
          and taker < rule.input.size
          and rule.input[taker].glyphs.has(run[named[i]].glyph)
      })
      and (every i in 1..named.size { named[i - 1] < named[i] })
  }

  // Whatever else is inside it is a mark that the rule was told to skip.
  claim if result is :matched(trail) {
    named = trail.positions
    every at in start..named[named.size - 1] { named.has(at) or is_skippable(rule.skip, run, at) }
  }

  // The places take their shapes in turn: just one with no sign, and at most one with a `?`.
  claim if result is :matched(trail) { are_places_filled(rule.input, trail.takers) }

  // It never stops right in front of a glyph for its last `*`, or for a place that it hasn't used.
  claim if result is :matched(trail) {
    taker = trail.takers[trail.takers.size - 1]
    every index, place in rule.input {
      not (index > taker or (index == taker and place.sign == :repeated))
        or not is_in(place, run, trail.positions[trail.positions.size - 1] + 1)
    }
  }

  // The first glyph is known to fit, so it's only looked up if there's a choice of places. Most
  // attempts fail, so nothing is stored for it until the end.
  first: Size = if rule.input[0].sign is none {
    0
  } else {
    find_taker(rule.input, 0, run[start]) else panic("the rule can begin with this glyph")
  }

  rest = match follow(rule.input, open_after(rule.input, first), rule.skip, run, start, 1) {
    :found(found) => found
    :blocked(obstacle) => return :missed(:input_differs(obstacle))
  }

  last = rest.positions.last() else start
  for index, context in rule.contexts {
    invariant every met in rule.contexts[..index] { is_met(met, rule.skip, run, start, last) }

    edge = if context.side == :after { start } else { last }
    match follow(context.places, 0, rule.skip, run, edge, context.side.step) {
      :found(found) if context.is_negated =>
        return :missed(:excluded(context.side, found.positions))
      :blocked(obstacle) if not context.is_negated => {
        return :missed(:context_differs(context.side, obstacle))
      }
      else => {}
    }
  }

  trail = Trail { positions: [start] + rest.positions, takers: [first] + rest.takers }
  if rule.action is :substitute(_) and are_marks_apart(trail.positions, run) {
    return :missed(:marks_apart)
  }

  proof places_are_filled(rule, run, start, trail)
  :matched(trail)
}

// Marks on different components of a ligature can stand side by side, but joining them would move
// one to the other's letter.
fn are_marks_apart(named: [Size], run: [Shape]) -> Bool {
  named.all(at => run[at].is_mark()) and named.any(at => run[at].seat != run[named[0]].seat)
}

// Reads the places from `first` on, going from `origin` in the direction of `step`. A glyph that a
// place can take is never skipped, and never given back.
fn follow(
  places: [Place],
  first: Size,
  skip: Skip,
  run: [Shape],
  origin: Size,
  step: Int,
) -> Search {
  require first <= places.size, origin < run.size, step == 1 or step == -1
  claim if result is :found(found) {
    is_trail(places, first, skip, run, origin, step, found)
      and skips_only_marks(skip, run, origin, step, found.positions)
  }

  // No other trail would do.
  claim every trail: Trail {
    if is_trail(places, first, skip, run, origin, step, trail) {
      result is :found(found) and found == trail
    }
  }

  // The places before `open` can take no more.
  var found = Trail {}, open = first, at = origin + step
  while open < places.size and run.get(at) is some(shape) {
    spec latest = found.positions.last() else origin

    invariant open == first_open(places, first, found.takers, found.takers.size)
      and open <= places.size
    invariant is_begun(places, first, skip, run, origin, step, found)
    invariant skips_only_marks(skip, run, origin, step, found.positions)
    invariant is_beyond(at, latest, step) and looks_past(places, open, skip, run, latest, at)
    invariant every trail: Trail {
      if is_trail(places, first, skip, run, origin, step, trail) {
        found.positions.is_prefix_of(trail.positions) and found.takers.is_prefix_of(trail.takers)
      }
    }

    if find_taker(places, open, shape) is some(taker) {
      found.positions.push(at)
      found.takers.push(taker)
      open = open_after(places, taker)
    } else if not may_skip(skip, shape) {
      break
    }

    at += step
  }

  prove is_exhausted(places, open, skip, run, found.positions.last() else origin, step)
  prove every trail: Trail {
    if is_trail(places, first, skip, run, origin, step, trail) { found == trail }
  } by {
    nothing_follows(places, first, skip, run, origin, step, found, trail)
  }

  if places[open..].all(place => place.sign is not none) { return :found(found) }
  :blocked(Obstacle {
    wanted: upcoming(places[open..]),
    at: if 0 <= at < run.size { at } else { none },
  })
}

// A `*` place stays open when it has taken a glyph.
fn open_after(places: [Place], taker: Size) -> Size {
  if places[taker].sign == :repeated { taker } else { taker + 1 }
}

// Returns the place that has the shape's glyph, of those that could come next.
fn find_taker(places: [Place], open: Size, shape: Shape) -> Size? {
  claim if result is some(taker) {
    could_come_next(places, open, taker) and places[taker].glyphs.has(shape.glyph)
  }

  claim every place in open..(result else places.size) {
    not (could_come_next(places, open, place) and places[place].glyphs.has(shape.glyph))
  }

  for index in open..places.size {
    if places[index].glyphs.has(shape.glyph) { return index }
    if places[index].sign is none { break }
  }

  none
}

// From `origin` to the last position that was found, the others all hold skippable marks.
spec fn skips_only_marks(skip: Skip, run: [Shape], origin: Int, step: Int, found: [Size]) -> Bool {
  last = found.last() else origin
  (if step == 1 { origin <= last } else { last <= origin })
    and (every at in min(origin, last) + 1..max(origin, last) {
      found.has(at) or is_skippable(skip, run, at)
    })
}

fn may_skip(skip: Skip, shape: Shape) -> Bool {
  shape.is_mark() and match skip {
    :nothing => false
    :marks => true
    :only(marks) => marks.has(shape.glyph)
  }
}
