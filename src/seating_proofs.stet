// The terms and lemmas that show why a mark changes seats, and where it's put.
part of seating

pub spec fn is_unseated(shape: Shape) -> Bool { shape.is_mark() and shape.seat is none }

// If the shape at `at` is a mark that has to go to another letter, then `causes` says why.
pub spec fn is_explained(run: [Shape], at: Int, causes: Causes) -> Bool {
  run.get(at) is some(shape)
    and if not shape.is_mark() {
      true
    } else if shape.seat is some(id) {
      has_component(run, id) or causes.rules.has(id)
    } else {
      are_all_caused(run, at, causes)
    }
}

// The first `count` shapes are all in front, and have no component that `causes` lacks.
pub spec fn are_all_caused(run: [Shape], count: Int, causes: Causes) -> Bool {
  count <= run.size
    and not (causes.front_end is some(end) and end <= count)
    and every at in 0..count {
      every id in run[at].components { causes.rules.has(id) }
    }
}

// `kept` is the shape at `at` with all of its rules. If it has changed, and there's a cause for
// that, it names one.
pub spec fn is_accounted_for(run: [Shape], at: Int, causes: Causes, kept: Shape) -> Bool {
  run.get(at) is some(shape)
    and shape.rules.is_prefix_of(kept.rules)
    and (kept == shape
      or not is_explained(run, at, causes)
      or any id: ComponentId { causes.rules.get(id) is some(rule) and kept.rules.has(rule) })
}

// `now` is `was`, with the rule for each component that it took away or put in front.
pub spec fn are_noted(
  was: Causes,
  now: Causes,
  rule: RuleId,
  span: [Shape],
  made: [Shape],
  at: Size,
) -> Bool {
  is_in_front = span.first() is some(first) and is_unseated(first)
  now.front_end == (if is_in_front or was.front_end is not none { was.front_end } else { at })
    and every id: ComponentId {
      is_taken = has_component(span, id) and not has_component(made, id)
      is_put_in_front = is_in_front and has_component(made, id)
      if is_taken or is_put_in_front {
        now.rules.get(id) == rule
      } else {
        now.rules.get(id) == was.rules.get(id)
      }
    }
}

spec fn is_rank(run: [Shape], at: Int, rank: Int) -> Bool {
  run.get(at) is some(shape)
    and if not shape.is_mark() {
      rank == 2 * at
    } else if shape.seat is some(id) {
      any host in 0..run.size { run[host].components.has(id) and rank == 2 * host + 1 }
    } else {
      rank == -1
    }
}

// A mark's rank is just above its letter's, so no other letter can come between the two.
proof fn ranks_seat_marks(run: [Shape], ranks: [Int], settled: [Shape], sorted: [Int]) {
  require shapes.are_in_rank_order(run, ranks, settled, sorted)
  require every at in 0..run.size { is_rank(run, at, ranks[at]) }
  claim shapes.are_marks_seated(settled)
}
