// Says what becomes of deleted shapes, as README.md and NOTES.md do.
part of deletion

pub spec fn are_none_deleted(run: [Shape]) -> Bool {
  every shape in run { shape.deleted_by is none }
}

// `swept` has just the shapes of `run` that aren't deleted, in their order, with what they inherit.
pub spec fn is_swept(run: [Shape], swept: [Shape]) -> Bool {
  any sources: List<Int> { is_swept_so_far(run, run.size, swept, sources) }
}

// The same, of the first `count` shapes. `sources` has the positions of those that are left.
spec fn is_swept_so_far(run: [Shape], count: Int, swept: [Shape], sources: [Int]) -> Bool {
  count <= run.size
    and sources.size == swept.size
    and (every j in 0..sources.size {
      0 <= sources[j] < count
        and swept[j].deleted_by is none
        and has_inherited(run, sources[j], swept[j])
        and every i in 0..j { sources[i] < sources[j] }
    })
    and every at in 0..count { run[at].deleted_by is not none or sources.has(at) }
}

// `now` is the shape at `at`, with the characters of each shape whose heir it is. It names the
// rules that deleted those, once, and is otherwise unchanged.
spec fn has_inherited(run: [Shape], at: Int, now: Shape) -> Bool {
  run.get(at) is some(was)
    and now == Shape { ..was, characters: now.characters, rules: now.rules }
    and (now == was or any gone in 0..run.size { is_heir(run, gone, at) })
    and (every character: Size {
      now.characters.has(character)
        == (was.characters.has(character) or any gone in 0..run.size {
          is_heir(run, gone, at) and run[gone].characters.has(character)
        })
    })
    and are_added_once(was.rules, now.rules)
    and every rule: RuleId {
      now.rules.has(rule)
        == (was.rules.has(rule)
          or any gone in 0..run.size { is_heir(run, gone, at) and run[gone].deleted_by == rule })
    }
}

// `now` begins with `was`, and none of the rules after that is a repeat.
spec fn are_added_once(was: [RuleId], now: [RuleId]) -> Bool {
  was.is_prefix_of(now) and every j in was.size..now.size {
    every i in 0..j { now[i] != now[j] }
  }
}

// The shape at `gone` is deleted, and `heir` is the letter before it, if it has one.
spec fn is_heir(run: [Shape], gone: Int, heir: Int) -> Bool {
  run.get(gone)?.deleted_by is not none
    and if letter_before(run, gone) is some(letter) {
      heir == letter
    } else {
      is_foremost(run, heir)
    }
}

// This is the first letter or, if there's none, the first shape that isn't deleted.
spec fn is_foremost(run: [Shape], at: Int) -> Bool {
  0 <= at < run.size
    and if any shape in run { shape.components.size > 0 } {
      run[at].components.size > 0 and every earlier in 0..at { run[earlier].components.size == 0 }
    } else {
      run[at].deleted_by is none and every earlier in 0..at { run[earlier].deleted_by is not none }
    }
}

// `now` is `was`, though it may have more characters and rules.
pub spec fn is_enriched(was: Shape, now: Shape) -> Bool {
  now == Shape { ..was, characters: now.characters, rules: now.rules }
    and (every character in was.characters { now.characters.has(character) })
    and was.rules.is_prefix_of(now.rules)
}
