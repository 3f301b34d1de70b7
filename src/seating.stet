// Keeps marks with their letters. Rules move and merge letters without touching the marks around
// them, and each pass ends by putting the marks back in place.
part seating_proofs

import ./font { RuleId }
import ./shapes { ComponentId, Shape, letters_of, traces_to, uses }

pub spec fn has_component(run: [Shape], id: ComponentId) -> Bool {
  any shape in run { shape.components.has(id) }
}

// The shape is in `run`, unchanged, unless it's a mark whose component no letter has. Then it may
// have another seat, and name the rule that's behind that.
pub spec fn survives(shape: Shape, run: [Shape]) -> Bool {
  any kept in run { is_same_but_for_lost_seat(shape, kept, run) }
}

spec fn is_same_but_for_lost_seat(shape: Shape, kept: Shape, run: [Shape]) -> Bool {
  kept == shape
    or (is_reseated(shape, kept) and not (shape.seat is some(id) and has_component(run, id)))
}

spec fn is_reseated(mark: Shape, moved: Shape) -> Bool {
  mark.components.size == 0
    and moved.seat != mark.seat
    and moved == Shape { ..mark, seat: moved.seat, rules: moved.rules }
    and mark.rules.is_prefix_of(moved.rules)
}

// `settled` has the shapes of `run` and no others, with the letters in the same order.
pub spec fn is_settled(run: [Shape], settled: [Shape]) -> Bool {
  settled.size == run.size
    and (every shape in run { survives(shape, settled) })
    and (every kept in settled {
      any shape in run { is_same_but_for_lost_seat(shape, kept, settled) }
    })
    and letters_of(settled) == letters_of(run)
}

// A rule can send a mark to another letter without naming it. This is what a pass's rules did.
pub data Causes {
  // The rule for each component that the pass took away, and for each that it put in front of the
  // marks that had no letter.
  rules: Map<ComponentId, RuleId> = Map(),

  // For each component that it took away, the position of the mark that its letter turned into.
  heirs: Map<ComponentId, Size> = Map(),

  // Where the first match is that began at or after a letter. From there on, a mark has no seat
  // only because its own rule has left it to be seated.
  front_end: Size? = none,
}

pub fn Causes.is_in_front(self, at: Int) -> Bool { not (@front_end is some(end) and end <= at) }

// Notes what a rule did to other marks' seats, when it put `made` in the place of `span`. `at` is
// the position of `made` among the shapes that will be settled.
pub fn note_causes(edit causes: Causes, rule: RuleId, span: [Shape], made: [Shape], at: Size) {
  require not span.is_empty()
  claim are_noted(old causes, causes, rule, span, made, at)

  taken = span.flat_map(shape => shape.components)
  given = made.flat_map(shape => shape.components)
  is_in_front = span[0].is_mark() and span[0].seat is none
  prove every id: ComponentId {
    taken.has(id) == has_component(span, id) and given.has(id) == has_component(made, id)
  }

  if not is_in_front and causes.front_end is none { causes.front_end = at }

  lost = taken.filter(id => not given.has(id))
  for id in lost { causes.heirs[id] = at }

  affected = lost + if is_in_front { given } else { [] }
  for index, id in affected {
    invariant every each: ComponentId {
      if affected[..index].has(each) {
        causes.rules.get(each) == rule
      } else {
        causes.rules.get(each) == (old causes).rules.get(each)
      }
    }

    causes.rules[id] = rule
  }
}

// Tells a rule which letter `settle` will put a mark on, while the pass is still making its shapes.
// It reads each of those once, and only if it's asked.
pub type Hosts {
  by_component: Map<ComponentId, Size> = Map(),
  by_shape: List<Int> = [],
  last_letter: Int = -1,
}

pub fn Hosts.new() -> Hosts { Hosts {} }

// Returns the position in `run` of the letter for a mark with this seat that comes next, or -1 if
// it gets none. `run` has the pass's shapes so far, and may only have grown since the last call.
pub fn Hosts.find(edit self, seat: ComponentId?, run: [Shape], causes: Causes) -> Int {
  for at in @by_shape.size..run.size {
    if not run[at].is_mark() { @last_letter = at }
    for id in run[at].components { @by_component[id] = at }
    @by_shape.push(@letter_for(run[at].seat, causes))
  }

  @letter_for(seat, causes)
}

fn Hosts.letter_for(self, seat: ComponentId?, causes: Causes) -> Int {
  id = seat else return @last_letter
  @by_component.get(id)
    else @by_shape[causes.heirs.get(id) else panic("only a rule takes a component away")]
}

// Moves each mark behind the letter that now has its component, keeping the marks' order. A mark
// whose component is gone joins the mark that its letter turned into, and one that has none is
// seated on the last component before it.
pub fn settle(run: [Shape], causes: Causes) -> List<Shape> {
  claim every character: Size { traces_to(result, character) == traces_to(run, character) }
  claim is_settled(run, result) and shapes.are_marks_seated(result)
  claim every kept in result {
    any at in 0..run.size { is_accounted_for(run, at, causes, kept) }
  }

  claim every id: ComponentId { uses(result, id) == uses(run, id) }

  letters = letters_by_component(run)
  seated = reseat(run, letters, causes)
  var ranks = List<Int>()
  for at, shape in seated {
    invariant ranks.size == at and every i in 0..at { is_rank(seated, i, ranks[i]) }

    ranks.push(rank(shape, at, letters))
  }

  settled = shapes.arrange(seated, ranks)
  prove every sorted: List<Int> {
    if shapes.are_in_rank_order(seated, ranks, settled, sorted) { shapes.are_marks_seated(settled) }
  } by {
    ranks_seat_marks(seated, ranks, settled, sorted)
  }

  settled
}

fn letters_by_component(run: [Shape]) -> Map<ComponentId, Size> {
  claim every id: ComponentId {
    if has_component(run, id) { result.has(id) }
  }

  claim every id, at in result { at < run.size and run[at].components.has(id) }

  var letters = Map<ComponentId, Size>()
  for at, shape in run {
    for id in shape.components { letters[id] = at }
  }

  letters
}

fn reseat(run: [Shape], letters: Map<ComponentId, Size>, causes: Causes) -> List<Shape> {
  proved require every id: ComponentId { letters.has(id) == has_component(run, id) }
  claim every at in 0..run.size {
    result.get(at) is some(kept) and is_accounted_for(run, at, causes, kept)
  }

  claim result.size == run.size and letters_of(result) == letters_of(run)
  claim every id: ComponentId { uses(result, id) == uses(run, id) }
  claim every at in 0..run.size { result[at] == run[at] or is_reseated(run[at], result[at]) }
  claim every at in 0..run.size {
    if run[at].seat is some(id) and letters.has(id) { result[at] == run[at] }
  }

  var seated = List<Shape>()
  var last_component: ComponentId? = none
  for at, shape in run {
    invariant if last_component is some(id) {
      any i in 0..at { run[i].components.has(id) }
    }

    invariant seated.size == at and every i in 0..at { is_accounted_for(run, i, causes, seated[i]) }

    needs_seat = shape.is_mark() and not (shape.seat is some(id) and letters.has(id))
    seat = if needs_seat and shape.seat is some(lost) {
      seated[causes.heirs.get(lost) else panic("only a rule takes a component away")].seat
    } else {
      last_component
    }

    seated.push(if needs_seat { moved_to(shape, at, seat, causes) } else { shape })
    last_component = shape.components.last() else last_component
  }

  seated
}

// The mark names the rule that took its letter or, if it had none, the one that gave it this one.
fn moved_to(mark: Shape, at: Size, seat: ComponentId?, causes: Causes) -> Shape {
  var moved = Shape { ..mark, seat }
  affected = mark.seat else if causes.is_in_front(at) { seat } else { none }
  if seat != mark.seat and affected is some(id) and causes.rules.get(id) is some(rule) {
    moved.rules.push_unique(rule)
  }

  moved
}

// Letters keep their order, with a rank between each two for the marks. Marks that have no letter
// come first.
fn rank(shape: Shape, at: Size, letters: Map<ComponentId, Size>) -> Int {
  if not shape.is_mark() { return 2 * at }
  id = shape.seat else return -1
  2 * (letters.get(id) else panic("each seat has been checked")) + 1
}
