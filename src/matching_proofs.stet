// Lemmas about reading a rule's places.
part of matching

// Where a rule matches, so does that rule written out at that length, and it takes the same shapes.
pub proof fn matches_as_if_written_out(
  rule: Rule,
  written: Rule,
  run: [Shape],
  start: Size,
  trail: Trail,
  plain: Trail,
) {
  require is_match(rule, run, start, trail) and is_written_out(rule, trail.takers, written)
  require plain.positions == trail.positions and plain.takers.size == trail.takers.size
  require every i, taker in plain.takers { taker == i }
  claim is_match(written, run, start, plain)
}

proof fn places_are_filled(rule: Rule, run: [Shape], start: Size, trail: Trail) {
  require is_match(rule, run, start, trail)
  claim are_places_filled(rule.input, trail.takers)

  prove every i, taker in trail.takers {
    could_come_next(rule.input, first_open(rule.input, 0, trail.takers, i), taker)
  }
}

// A trail can't go on from a point where nothing more could be taken.
proof fn nothing_follows(
  places: [Place],
  first: Size,
  skip: Skip,
  run: [Shape],
  origin: Int,
  step: Int,
  found: Trail,
  trail: Trail,
) {
  require step == 1 or step == -1, found.positions.size == found.takers.size
  require is_begun(places, first, skip, run, origin, step, trail)
  require found.positions.is_prefix_of(trail.positions) and found.takers.is_prefix_of(trail.takers)

  spec open = first_open(places, first, found.takers, found.takers.size)

  require is_exhausted(places, open, skip, run, found.positions.last() else origin, step)

  claim found == trail

  if trail.positions.get(found.positions.size) is some(next) {
    // A longer trail would go on with the same places open.
    prove open == first_open(places, first, trail.takers, found.takers.size)

    // So one of them would want its next shape, but none does.
    prove is_wanted(places, open, run, next)
  }
}

proof fn each_index_once(indexes: [Size], size: Size) {
  require every each: Size { indexes.has(each) == (each < size) }
  require every j in 0..indexes.size {
    every i in 0..j { indexes[i] != indexes[j] }
  }

  claim indexes.size == size

  pigeonhole_in_range(indexes, index => index, 0, size)
  pigeonhole(range_list(0, size), index => index, indexes.map(index => Int(index)))
}
