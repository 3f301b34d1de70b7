// The terms and lemmas that show why a mark changes seats, and where it's put.
part of seating

pub spec fn is_unseated(shape: Shape) -> Bool { shape.is_mark() and shape.seat is none }

pub spec fn are_only_marks(run: [Shape], count: Int) -> Bool {
  count <= run.size and every at in 0..count { run[at].is_mark() }
}

// `letters` has the position of a letter for each component of `run`, and for no others.
spec fn are_indexed(run: [Shape], letters: Map<ComponentId, Size>) -> Bool {
  (every id: ComponentId { letters.has(id) == has_component(run, id) })
    and every id, at in letters { at < run.size and run[at].components.has(id) }
}

// Each shape is as it was added, unless it's a mark that had no seat, or whose component was
// removed. Then it may have another seat, and if so it names one of the rules.
spec fn are_seated_from(
  added: [Shape],
  seated: [Shape],
  removals: Map<ComponentId, Removal>,
  rules: [RuleId],
) -> Bool {
  seated.size == added.size
    and letters_of(seated) == letters_of(added)
    and (every id: ComponentId { uses(seated, id) == uses(added, id) })
    and every at, shape in added {
      seated[at] == shape
        or (is_reseated(shape, seated[at])
          and names_any(seated[at], rules)
          and if shape.seat is some(id) { removals.has(id) } else { true })
    }
}

pub spec fn names_any(shape: Shape, rules: [RuleId]) -> Bool {
  any rule in shape.rules { rules.has(rule) }
}

spec fn are_causes_among(
  removals: Map<ComponentId, Removal>,
  front_rule: RuleId?,
  rules: [RuleId],
) -> Bool {
  (every _, removal in removals { rules.has(removal.rule) })
    and if front_rule is some(rule) { rules.has(rule) } else { true }
}

pub spec fn has_same_causes(was: Seating, now: Seating) -> Bool {
  identical(now.removals, was.removals)
    and now.front_rule == was.front_rule
    and now.rules == was.rules
}

// A mark that has no letter would either get none, or have a rule to name.
pub spec fn is_front_explained(seated: Seating) -> Bool {
  seated.last_component is none or seated.front_rule is not none
}

// `now` is `was`, with each component that `span` has and `made` lacks.
pub spec fn are_removals_noted(
  was: Map<ComponentId, Removal>,
  now: Map<ComponentId, Removal>,
  span: [Shape],
  made: [Shape],
) -> Bool {
  every id: ComponentId {
    now.has(id) == (was.has(id) or (has_component(span, id) and not has_component(made, id)))
  }
}

spec fn is_rank(run: [Shape], at: Int, rank: Int) -> Bool {
  run.get(at) is some(shape)
    and if not shape.is_mark() {
      rank == 2 * at
    } else if shape.seat is some(id) {
      any letter in 0..run.size { run[letter].components.has(id) and rank == 2 * letter + 1 }
    } else {
      rank == -1
    }
}
