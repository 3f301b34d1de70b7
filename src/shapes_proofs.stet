// The terms and lemmas for proofs about sorting shapes and counting their components.
part of shapes

// `arranged` has the same shapes, and `sorted` has their ranks, which never fall.
pub spec fn are_in_rank_order(
  shapes: [Shape],
  ranks: [Int],
  arranged: [Shape],
  sorted: [Int],
) -> Bool {
  ranks.size == shapes.size
    and sorted.size == arranged.size
    and (every j in 0..sorted.size {
      every i in 0..j { sorted[i] <= sorted[j] }
    })
    and (every to in 0..sorted.size {
      any from in 0..ranks.size { arranged[to] == shapes[from] and sorted[to] == ranks[from] }
    })
    and (every from in 0..ranks.size {
      any to in 0..sorted.size { arranged[to] == shapes[from] and sorted[to] == ranks[from] }
    })
}

// Each letter has a higher rank than the letters before it.
pub spec fn do_letters_rise(shapes: [Shape], ranks: [Int]) -> Bool {
  ranks.size == shapes.size and every j in 0..shapes.size {
    every i in 0..j {
      shapes[i].is_mark() or shapes[j].is_mark() or ranks[i] < ranks[j]
    }
  }
}

proof fn letters_of_ranked(ranked: [(Int, Shape)]) {
  claim letters_of(ranked.map(((_, shape)) => shape))
    == ranked.filter(((_, shape)) => shape.components.size > 0).map(((_, shape)) => shape)
}

pub proof fn uses_are_counted(run: [Shape]) {
  claim every id: ComponentId { uses(run, id) == components_of(run).count_of(id) }
}
