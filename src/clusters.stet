// Ties the shapes back to the typed text. A cluster is a stretch of characters and the stretch of
// shapes that they became.
import ./shapes { Shape, traces_to }

// The positions from `start` up to, but not including, `end`.
pub data Stretch { start: Size, end: Size }

pub spec fn Stretch.has(self, at: Int) -> Bool { @start <= at < @end }

pub data Cluster { characters: Stretch, shapes: Stretch }

// The clusters are in the order of the text, and no two share a character or a shape.
pub spec fn are_apart(clusters: [Cluster]) -> Bool {
  every later in 0..clusters.size {
    every earlier in 0..later {
      clusters[earlier].characters.end <= clusters[later].characters.start
        and clusters[earlier].shapes.end <= clusters[later].shapes.start
    }
  }
}

// Of all the shapes, the cluster holds exactly those that came from its characters.
pub spec fn is_faithful(cluster: Cluster, run: [Shape]) -> Bool {
  every at in 0..run.size {
    every character in run[at].characters {
      cluster.characters.has(character) == cluster.shapes.has(at)
    }
  }
}

// The cluster has a shape, and a mark is never cut off from the shape before it.
pub spec fn is_whole(cluster: Cluster, run: [Shape]) -> Bool {
  cluster.shapes.start < cluster.shapes.end <= run.size
    and (cluster.shapes.start == 0 or not run[cluster.shapes.start].is_mark())
}

// The cluster ends with the last character of its shapes, and there's nowhere to cut it in two.
pub spec fn is_smallest(cluster: Cluster, run: [Shape]) -> Bool {
  traces_to_any(run, cluster.shapes.start, cluster.shapes.end, cluster.characters.end - 1)
    and every cut in cluster.shapes.start + 1..cluster.shapes.end { is_tied(run, cut) }
}

// The shape at `cut` can't begin a cluster. It's a mark, or else some character from there on
// wasn't typed after all of those before it.
spec fn is_tied(run: [Shape], cut: Int) -> Bool {
  0 <= cut < run.size
    and (run[cut].is_mark() or any left: Size {
      traces_to_any(run, 0, cut, left)
        and any right in 0..left + 1 { traces_to_any(run, cut, run.size, right) }
    })
}

// One of the shapes from `start` up to `end` came from this character.
spec fn traces_to_any(run: [Shape], start: Int, end: Int, character: Int) -> Bool {
  0 <= start and end <= run.size and any at in start..end {
    any each in run[at].characters { each == character }
  }
}

pub spec fn has_character(clusters: [Cluster], character: Int) -> Bool {
  any cluster in clusters { cluster.characters.has(character) }
}

// Returns the smallest clusters that keep each mark with its letter.
pub fn find(run: [Shape]) -> List<Cluster> {
  claim are_apart(result)
  claim every cluster in result { is_faithful(cluster, run) }
  claim every character: Size {
    if traces_to(run, character) { has_character(result, character) }
  }

  claim every cluster in result { is_whole(cluster, run) and is_smallest(cluster, run) }

  earliest = earliest_characters(run)
  var clusters = List<Cluster>()
  var characters = Stretch { start: 0, end: 0 }, first_shape: Size = 0
  for at, shape in run {
    invariant first_shape == 0 or first_shape == run.size or not run[first_shape].is_mark()
    invariant every cluster in clusters {
      is_faithful(cluster, run)
        and cluster.characters.end <= characters.start
        and cluster.shapes.end <= first_shape
        and is_whole(cluster, run)
        and is_smallest(cluster, run)
    }

    invariant at == first_shape or traces_to_any(run, first_shape, at, characters.end - 1)
    invariant at > first_shape or characters.start == characters.end
    invariant every cut in first_shape + 1..at + 1 { is_tied(run, cut) }
    invariant every i in first_shape..run.size {
      every c in run[i].characters { characters.start <= c }
    }

    invariant every character in 0..characters.start { has_character(clusters, character) }
    invariant every i in 0..first_shape {
      every c in run[i].characters { c < characters.start }
    }

    invariant every i in 0..at {
      every c in run[i].characters { c < characters.end }
    }

    latest = shape.characters.max() else panic("each shape comes from a character")
    characters.end = max(characters.end, latest + 1)
    next = at + 1
    if next == run.size or (not run[next].is_mark() and earliest[next] >= characters.end) {
      clusters.push(Cluster { characters, shapes: Stretch { start: first_shape, end: next } })
      characters.start = characters.end
      first_shape = next
    }
  }

  clusters
}

// For each shape, returns the first character that it or any later shape came from.
fn earliest_characters(run: [Shape]) -> List<Int> {
  claim result.size == run.size
  claim every at in 0..run.size {
    every later in at..run.size {
      every character in run[later].characters { result[at] <= character }
    }
  }

  claim every at in 0..run.size { traces_to_any(run, at, run.size, result[at]) }

  var earliest = List.filled(run.size, 0), least = Int.max_value()
  for at, shape in reverse run {
    invariant if at == run.size {
      least == Int.max_value()
    } else {
      traces_to_any(run, at, run.size, least)
    }

    invariant every later in at..run.size {
      every c in run[later].characters { least <= c }
    }

    least = min(least, shape.characters.min() else panic("each shape comes from a character"))
    earliest[at] = least
  }

  earliest
}
