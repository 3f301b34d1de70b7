// Works out where a `reorder` leaves the shapes of its match. When the pass ends, each mark is
// moved behind its letter, so their order has to allow for which letter that will be.
part reordering_spec

import ./seating { Seating }
import ./shapes { ComponentId, Shape }

// The letter that a shape ends up on. A letter counts as being on itself.
pub type Letter =
  | missing
  | earlier(Size)   // by its position among the shapes that are already seated
  | in_match(Size)  // by its position in the match, before the rule moves it

// Where a shape ends up.
pub data Spot {
  seat: ComponentId?,
  letter: Letter,
  turn: Size? = none,      // for a named shape, its position in the rule's order
  has_left: Bool = false,  // the rule sends this mark to another letter
}

// Returns a spot for each shape. `named` has the positions of the named ones, in their new order,
// and `seated` has all that comes before the match.
//
// A named mark that ends up behind another letter gives up its seat, to be given one there. But if
// its letter would bring it ahead of the mark before it, it shares that one's.
pub fn find_spots(span: [Shape], named: [Int], seated: Seating) -> List<Spot> {
  proved require every j in 0..named.size {
    0 <= named[j] < span.size and every i in 0..j { named[i] != named[j] }
  }

  claim result.size == span.size
  claim every turn, at in named { result[at].turn == turn }

  var spots = List<Spot>(), old_letter: Letter? = none
  for at, shape in span {
    if not shape.is_mark() { old_letter = Letter.in_match(at) }
    letter = old_letter else earlier_letter(seated, shape.seat)
    spots.push(Spot { seat: shape.seat, letter })
  }

  var new_letter: Letter? = none
  for turn, at in named {
    var spot = Spot { ..spots[at], turn }
    if not span[at].is_mark() {
      new_letter = spot.letter
    } else if new_letter is some(letter) {
      if spot.letter != letter { spot = Spot { seat: none, letter, turn, has_left: true } }
    } else if spot.letter is :in_match(_) {
      spot = Spot { seat: none, letter: earlier_letter(seated, none), turn, has_left: true }
    } else if turn > 0 and is_ahead(spot.letter, spots[named[turn - 1]].letter) {
      spot = Spot { ..spots[named[turn - 1]], turn, has_left: true }
    }

    spots[at] = spot
  }

  spots
}

// The letter of a mark that has this seat, and is in front of all the match's letters.
fn earlier_letter(seated: Seating, seat: ComponentId?) -> Letter {
  if seated.letter_for(seat) is some(at) { :earlier(at) } else { :missing }
}

// Of two marks in front of the match's letters, the one on `letter` would stand first.
fn is_ahead(letter: Letter, other: Letter) -> Bool {
  match (letter, other) {
    (:missing, :earlier(_)) => true
    (:earlier(at), :earlier(other_at)) => at < other_at
    else => false
  }
}

// Returns the ranks to sort the shapes by. A named shape's is its turn. Any other mark goes along
// with the nearest named shape before it that doesn't leave. It strays from that as far as it must
// to keep its old order with the named shapes on its letter, unless the rule swaps two from either
// side of it.
pub fn find_ranks(spots: [Spot]) -> List<Int> {
  claim result.size == spots.size
  claim every at, spot in spots {
    if spot.turn is some(turn) { result[at] == turn }
  }

  claim every at in 0..spots.size { keeps_order(spots, at, result[at]) }

  ceilings = find_ceilings(spots)
  var ranks = List<Int>(), carrier = -1, highest = Map<Letter, Int>()
  for at, spot in spots {
    invariant ranks.size == at and every i in 0..at {
      if spots[i].turn is some(turn) { ranks[i] == turn }
    }

    invariant every letter: Letter { is_floor(letter, spots, at, highest.get(letter) else -1) }
    invariant every i in 0..at { keeps_order(spots, i, ranks[i]) }

    floor = highest.get(spot.letter) else -1
    if spot.turn is some(turn) {
      ranks.push(turn)
      highest[spot.letter] = max(floor, turn)
      if not spot.has_left { carrier = turn }
    } else {
      ranks.push(
        if floor < ceilings[at] { carrier.clamp(floor, ceilings[at] - 1) } else { carrier }
      )
    }
  }

  ranks
}

const no_ceiling = Int.max_value()

// For each shape, returns the lowest turn of the named shapes after it that end up on its letter.
fn find_ceilings(spots: [Spot]) -> List<Int> {
  claim result.size == spots.size
  claim every at, spot in spots { is_ceiling(spot.letter, spots, at + 1, result[at]) }

  var ceilings = List.filled(spots.size, 0), lowest = Map<Letter, Int>()
  for at, spot in reverse spots {
    invariant every letter: Letter {
      is_ceiling(letter, spots, at, lowest.get(letter) else no_ceiling)
    }

    ceilings[at] = lowest.get(spot.letter) else no_ceiling
    if spot.turn is some(turn) { lowest[spot.letter] = min(ceilings[at], turn) }
  }

  ceilings
}
