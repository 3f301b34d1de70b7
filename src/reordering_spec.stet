// Says where a `reorder` leaves a mark that it only looks past, as NOTES.md does.
part of reordering

// With this rank, a mark that isn't named keeps its old order with each named shape on its letter,
// if it can. Shapes of one rank keep their old order.
spec fn keeps_order(spots: [Spot], at: Int, rank: Int) -> Bool {
  spots.get(at) is some(spot)
    and (spot.turn is not none or is_straddled(spots, at) or every other in 0..spots.size {
      if turn_on(spot.letter, spots, other) is some(its) { (other < at) == (its <= rank) }
    })
}

// The turn of the shape at `at`, if it's named and ends up on this letter.
spec fn turn_on(letter: Letter, spots: [Spot], at: Int) -> Size? {
  spot = try spots.get(at)
  if spot.letter == letter { spot.turn } else { none }
}

// The rule swaps two shapes from either side of the one at `at`, and both end up on its letter.
spec fn is_straddled(spots: [Spot], at: Int) -> Bool {
  spots.get(at) is some(spot) and any before in 0..at {
    any after in at + 1..spots.size {
      turn_on(spot.letter, spots, before) is some(first)
        and turn_on(spot.letter, spots, after) is some(second)
        and second <= first
    }
  }
}

// It's the lowest turn on this letter from `from` on.
spec fn is_ceiling(letter: Letter, spots: [Spot], from: Int, ceiling: Int) -> Bool {
  (every at in from..spots.size { ceiling <= (turn_on(letter, spots, at) else ceiling) })
    and (ceiling == no_ceiling or any at in from..spots.size {
      turn_on(letter, spots, at) is some(turn) and turn == ceiling
    })
}

// It's the highest turn on this letter before `end`.
spec fn is_floor(letter: Letter, spots: [Spot], end: Int, floor: Int) -> Bool {
  (every at in 0..end { floor >= (turn_on(letter, spots, at) else floor) })
    and (floor == -1
      or any at in 0..end { turn_on(letter, spots, at) is some(turn) and turn == floor })
}
