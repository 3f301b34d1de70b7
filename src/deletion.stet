// Takes deleted shapes out of a text. A `delete` only turns its shape into a mark and flags it, so
// that it and its marks are seated like any others. When the pass ends, the flagged shape is swept
// away, and the letter that it's on is its heir. If it's on none, that's the first letter or,
// failing that, the first mark that's left.
import ./shapes { Shape }

// Removes the deleted shapes, and gives their characters to their heirs. Each mark has to follow
// the letter that it's seated on.
pub fn sweep(take run: List<Shape>) -> List<Shape> {
  if not run.any(shape => shape.is_deleted()) { return run }

  bequests = find_bequests(run)
  var swept = List<Shape>()
  for at, shape in run {
    if not shape.is_deleted() { swept.push(inherit(shape, run, bequests[at])) }
  }

  swept
}

// For each shape, returns the positions of the deleted shapes whose heir it is.
fn find_bequests(run: [Shape]) -> List<List<Size>> {
  var bequests = List.filled(run.size, List<Size>())
  var heir = run.find_where(shape => not shape.is_mark())
    else run.find_where(shape => not shape.is_deleted())
    else panic("no pass deletes every shape")
  for at, shape in run {
    if not shape.is_mark() { heir = at }
    if shape.is_deleted() { bequests[heir].push(at) }
  }

  bequests
}

// Gives the heir the characters of the shapes at these positions, and the rules that deleted them.
fn inherit(take heir: Shape, run: [Shape], deleted: [Size]) -> Shape {
  if deleted.is_empty() { return heir }

  heir.characters = shapes.in_order(heir.characters + deleted.flat_map(at => run[at].characters))
  for at in deleted {
    heir.rules.push_unique(run[at].deleted_by else panic("only deleted shapes have heirs"))
  }

  heir
}
