// Ties the shapes back to the typed text. A cluster is a stretch of characters and the stretch of
// shapes that they became.
import ./shapes { Shape }

// The positions from `start` up to, but not including, `end`.
pub data Stretch { start: Size, end: Size }

pub data Cluster { characters: Stretch, shapes: Stretch }

// Returns the smallest clusters that keep each mark with its letter. Each shape has to come from at
// least one character.
pub fn find(run: [Shape]) -> List<Cluster> {
  earliest = earliest_characters(run)
  var clusters = List<Cluster>()
  var characters = Stretch { start: 0, end: 0 }, first_shape: Size = 0
  for at, shape in run {
    for character in shape.characters { characters.end = max(characters.end, character + 1) }
    next = at + 1
    if next == run.size or (not run[next].is_mark() and earliest[next] >= characters.end) {
      clusters.push(Cluster { characters, shapes: Stretch { start: first_shape, end: next } })
      characters.start = characters.end
      first_shape = next
    }
  }

  clusters
}

// For each shape, returns the first character that it or any later shape came from.
fn earliest_characters(run: [Shape]) -> List<Int> {
  var earliest = List.filled(run.size, 0), least = Int.max_value()
  for at, shape in reverse run {
    for character in shape.characters { least = min(least, character) }
    earliest[at] = least
  }

  earliest
}
