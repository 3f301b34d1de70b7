// Keeps marks with their letters. Rules move and merge letters without touching the marks around
// them. So each mark is given a seat as its pass comes to it, and the pass ends by moving the marks
// behind their letters.
part seating_spec, seating_proofs

import ./font { RuleId }
import ./shapes { ComponentId, Shape, letters_of, traces_to, uses }

// The shapes that a pass has made so far. Each mark has its final seat, but may not be behind that
// letter yet.
pub type Seating {
  pub readonly shapes: List<Shape> = [],
  pub readonly last_component: ComponentId? = none,
  letters: Map<ComponentId, Size> = Map(),  // the position of the letter that has each component

  // A rule can send a mark to another letter without naming it, by taking its component away.
  pub readonly removals: Map<ComponentId, Removal> = Map(),

  // It can also put a letter before the marks that had none. This is the rule that made the last
  // letter, for as long as such marks can still come.
  pub readonly front_rule: RuleId? = none,

  // The shapes as they were before they were seated, and the rules of the matches so far.
  pub readonly added: ProofOnly<List<Shape>> = proof_only([]),
  pub readonly rules: ProofOnly<List<RuleId>> = proof_only([]),
}
  claim are_indexed(@added, @letters)
  claim are_seated_from(@added, @shapes, @removals, @rules)
  claim are_causes_among(@removals, @front_rule, @rules)

// The rule that took a component away, and the position of the mark that its letter turned into.
pub data Removal { rule: RuleId, mark: Size }

// A mark's seat, and the rule that the mark has to name if that isn't the one that it came with.
data Destination { seat: ComponentId?, cause: RuleId? }

pub fn Seating.new() -> Seating { Seating {} }

// Says where a mark with this seat goes, if it's added next. If its component is gone, it joins the
// mark that its letter turned into, and if it has none, it's on the last component before it.
fn Seating.destination(self, seat: ComponentId?) -> Destination {
  id = seat else return Destination { seat: @last_component, cause: @front_rule }
  if @letters.has(id) { return Destination { seat, cause: none } }

  removal = @removals.get(id) else panic("only a rule takes a component away")
  Destination { seat: @shapes[removal.mark].seat, cause: removal.rule }
}

// Returns the position of the letter that a mark with this seat will be on, if it's added next.
pub fn Seating.letter_for(self, seat: ComponentId?) -> Size? {
  @letters[try @destination(seat).seat]
}

// Adds shapes that are outside any match.
pub fn Seating.add_unmatched(edit self, run: [Shape]) {
  proved require every at, shape in run {
    not is_unseated(shape) or (is_front_explained(self) and are_only_marks(run, at))
  }

  claim @added == old @added + run and has_same_causes(old self, self)
  claim if are_only_marks(run, run.size) { @last_component == old @last_component }

  for shape in run { @add(shape) }
}

// Adds the shapes that a rule has `made` in the place of `span`.
pub fn Seating.add_match(edit self, rule: RuleId, span: [Shape], take made: List<Shape>) {
  require not span.is_empty()
  proved require every shape in made {
    not is_unseated(shape)
      or shape.rules.has(rule)
      or (is_unseated(span[0]) and is_front_explained(self))
  }

  claim @added == old @added + old made and @rules == old @rules + [rule]
  claim are_removals_noted(old @removals, @removals, span, old made)
  claim if is_unseated(span[0]) and is_front_explained(old self) { is_front_explained(self) }

  @rules = proof_only(@rules + [rule])
  @note_removals(rule, span, made)

  // Past the front of the text, a mark has no seat only because its own rule left it to be seated.
  is_in_front = span[0].is_mark() and span[0].seat is none
  if not is_in_front { @front_rule = none }
  for shape in take made {
    invariant if is_in_front and is_front_explained(old self) { is_front_explained(self) }

    if is_in_front and not shape.is_mark() { @front_rule = rule }
    @add(shape)
  }
}

// Notes each component that `span` has and `made` lacks. `made` is what will be added next.
fn Seating.note_removals(edit self, rule: RuleId, span: [Shape], made: [Shape]) {
  proved require @rules.has(rule)
  claim are_removals_noted(old @removals, @removals, span, made)

  taken = span.flat_map(shape => shape.components)
  given = made.flat_map(shape => shape.components)
  prove every id: ComponentId {
    taken.has(id) == has_component(span, id) and given.has(id) == has_component(made, id)
  }

  for id in taken {
    if not given.has(id) { @removals[id] = Removal { rule, mark: @shapes.size } }
  }
}

fn Seating.add(edit self, take shape: Shape) {
  proved require not is_unseated(shape) or is_front_explained(self) or names_any(shape, @rules)
  claim @added == old @added + [old shape] and has_same_causes(old self, self)
  claim @last_component == ((old shape).components.last() else old @last_component)

  spec as_added = shape
  if shape.is_mark() {
    to = @destination(shape.seat)
    if to.seat != shape.seat and to.cause is some(rule) { shape.rules.push_unique(rule) }
    shape.seat = to.seat
  }

  for done, id in shape.components {
    invariant every each: ComponentId {
      @letters.get(each)
        == if shape.components[..done].has(each) { @shapes.size } else { (old @letters).get(each) }
    }

    @letters[id] = @shapes.size
  }

  @last_component = shape.components.last() else @last_component
  @shapes.push(shape)
  @added = proof_only(@added + [as_added])
}

// Returns the shapes with each mark behind its letter. The marks of one letter keep their order.
pub fn Seating.settle(self) -> List<Shape> {
  proved require every id, _ in @removals { not has_component(@added, id) }
  claim every character: Size { traces_to(result, character) == traces_to(@added, character) }
  claim is_settled(@added, result) and shapes.are_marks_seated(result)
  claim every kept in result { @added.has(kept) or names_any(kept, @rules) }
  claim every id: ComponentId { uses(result, id) == uses(@added, id) }

  var ranks = List<Int>()
  for at, shape in @shapes {
    invariant ranks.size == at and every i in 0..at { is_rank(@shapes, i, ranks[i]) }

    ranks.push(rank(shape, at, @letters))
  }

  settled = shapes.arrange(@shapes, ranks)

  // A mark's rank is just above its letter's, so no other letter can come between the two.
  prove every sorted: List<Int> {
    if shapes.are_in_rank_order(@shapes, ranks, settled, sorted) {
      shapes.are_marks_seated(settled)
    }
  }

  settled
}

// Letters keep their order, with a rank between each two for the marks. Marks that have no letter
// come first.
fn rank(shape: Shape, at: Size, letters: Map<ComponentId, Size>) -> Int {
  if not shape.is_mark() { return 2 * at }
  id = shape.seat else return -1
  2 * (letters.get(id) else panic("each seat has been checked")) + 1
}
