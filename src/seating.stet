// Keeps marks with their letters. Rules move and merge letters without touching the marks around
// them, and each pass ends by putting the marks back in place.
import ./shapes { ComponentId, Shape, traces_to }

pub spec fn has_component(run: [Shape], id: ComponentId) -> Bool {
  any shape in run { shape.components.has(id) }
}

// The shape is in `run`, unchanged. Only its seat may differ, and only if no letter has that
// component any more.
pub spec fn survives(shape: Shape, run: [Shape]) -> Bool {
  any kept in run { is_same_but_for_lost_seat(shape, kept, run) }
}

spec fn is_same_but_for_lost_seat(shape: Shape, kept: Shape, run: [Shape]) -> Bool {
  kept == Shape { ..shape, seat: kept.seat }
    and if shape.seat is some(id) and has_component(run, id) {
      kept.seat == shape.seat
    } else {
      true
    }
}

// Moves each mark behind the letter that now has its component, keeping the marks' order. A mark
// whose component is gone, or that has none, is seated on the last component before it.
pub fn settle(run: [Shape]) -> List<Shape> {
  claim every character: Size { traces_to(result, character) == traces_to(run, character) }
  claim every shape in run { survives(shape, result) }

  letters = letters_by_component(run)
  seated = reseat(run, letters)
  var ranks = List<Int>()
  for at, shape in seated { ranks.push(rank(shape, at, letters)) }
  shapes.arrange(seated, ranks)
}

fn letters_by_component(run: [Shape]) -> Map<ComponentId, Size> {
  claim every id: ComponentId {
    if has_component(run, id) { result.has(id) }
  }

  var letters = Map<ComponentId, Size>()
  for at, shape in run {
    for id in shape.components { letters[id] = at }
  }

  letters
}

fn reseat(run: [Shape], letters: Map<ComponentId, Size>) -> List<Shape> {
  claim result.size == run.size
  claim every at in 0..run.size { result[at] == Shape { ..run[at], seat: result[at].seat } }
  claim every at in 0..run.size {
    if run[at].seat is some(id) and letters.has(id) { result[at].seat == run[at].seat }
  }

  var seated = List<Shape>()
  var last_component: ComponentId? = none
  for shape in run {
    needs_seat = shape.is_mark() and not (shape.seat is some(id) and letters.has(id))
    seated.push(Shape { ..shape, seat: if needs_seat { last_component } else { shape.seat } })
    last_component = shape.components.last() else last_component
  }

  seated
}

// Letters keep their order, with a rank between each two for the marks. Marks that have no letter
// come first.
fn rank(shape: Shape, at: Size, letters: Map<ComponentId, Size>) -> Int {
  if not shape.is_mark() { return 2 * at }
  id = shape.seat else return -1
  2 * (letters.get(id) else panic("each seat has been checked")) + 1
}
