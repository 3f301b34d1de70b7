// Says what seating may change in a pass's shapes.
part of seating

pub spec fn has_component(run: [Shape], id: ComponentId) -> Bool {
  any shape in run { shape.components.has(id) }
}

// The shape is in `run`, unchanged, unless it's a mark whose component no letter has. Then it may
// have another seat, and name the rule that's behind that.
pub spec fn survives(shape: Shape, run: [Shape]) -> Bool {
  any kept in run { is_same_but_for_lost_seat(shape, kept, run) }
}

spec fn is_same_but_for_lost_seat(shape: Shape, kept: Shape, run: [Shape]) -> Bool {
  kept == shape
    or (is_reseated(shape, kept) and not (shape.seat is some(id) and has_component(run, id)))
}

spec fn is_reseated(mark: Shape, moved: Shape) -> Bool {
  mark.components.size == 0
    and moved.seat != mark.seat
    and moved == Shape { ..mark, seat: moved.seat, rules: moved.rules }
    and mark.rules.is_prefix_of(moved.rules)
}

// `settled` has the shapes of `run` and no others, with the letters in the same order.
pub spec fn is_settled(run: [Shape], settled: [Shape]) -> Bool {
  settled.size == run.size
    and (every shape in run { survives(shape, settled) })
    and (every kept in settled {
      any shape in run { is_same_but_for_lost_seat(shape, kept, settled) }
    })
    and letters_of(settled) == letters_of(run)
}
