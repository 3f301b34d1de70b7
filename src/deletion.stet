// Takes deleted shapes out of a text. A `delete` only turns its shape into a mark and flags it, so
// that it and its marks are seated like any others. When the pass ends, the flagged shape is swept
// away, and the letter that it's on is its heir. If it's on none, that's the first letter or,
// failing that, the first mark that's left.
part deletion_spec, deletion_proofs

import ./font { RuleId }
import ./shapes { ComponentId, Shape, letter_before, traces_to, uses }

// Removes the deleted shapes, and gives their characters to their heirs. Each mark has to follow
// the letter that it's seated on.
pub fn sweep(take run: List<Shape>) -> List<Shape> {
  proved require shapes.are_marks_seated(run)
  proved require run.size == 0 or any shape in run { shape.deleted_by is none }
  claim is_swept(old run, result) and shapes.are_marks_seated(result)
  claim if are_none_deleted(old run) { result == old run }
  claim every id: ComponentId { uses(result, id) == uses(old run, id) }
  claim every character: Size {
    traces_to(result, character) == traces_to(old run, character)
  }

  if not run.any(shape => shape.is_deleted()) {
    prove is_swept_so_far(run, run.size, run, range_list(0, run.size))
    return run
  }

  bequests = find_bequests(run)
  var swept = List<Shape>()
  spec var sources: List<Int> = []
  for at, shape in run {
    invariant is_swept_so_far(run, at, swept, sources)
    invariant every id: ComponentId { uses(swept, id) == uses(run[..at], id) }

    // Only marks are swept away, so each of the others still follows its own letter.
    invariant shapes.are_marks_seated(swept)
    invariant if letter_before(run, at) is some(letter) {
      letter_before(swept, swept.size) is some(kept)
        and swept[kept].components == run[letter].components
    } else {
      letter_before(swept, swept.size) is none
    }

    if shape.is_deleted() { continue }
    swept.push(inherit(run, at, bequests[at]))
    spec sources = sources + [at]
  }

  proof characters_are_kept(run, swept)
  swept
}

// For each shape, returns the positions of the deleted shapes whose heir it is.
fn find_bequests(run: [Shape]) -> List<List<Size>> {
  proved require any shape in run { shape.deleted_by is none }
  claim result.size == run.size and any at in 0..run.size { is_foremost(run, at) }
  claim every at in 0..run.size {
    every gone: Size { result[at].has(gone) == is_heir(run, gone, at) }
  }

  var bequests = List.filled(run.size, List<Size>())
  var heir = run.find_where(shape => not shape.is_mark())
    else run.find_where(shape => not shape.is_deleted())
    else panic("no pass deletes every shape")
  spec foremost = heir
  for at, shape in run {
    invariant bequests.size == run.size and heir == (letter_before(run, at) else foremost)
    invariant every to in 0..run.size {
      every gone: Size {
        bequests[to].has(gone) == (gone < at and is_heir(run, gone, to))
      }
    }

    if not shape.is_mark() { heir = at }
    if shape.is_deleted() { bequests[heir].push(at) }
  }

  bequests
}

// Returns the shape at `at`, with the characters of the `deleted` ones and the rules that did that.
fn inherit(run: [Shape], at: Size, deleted: [Size]) -> Shape {
  proved require at < run.size and every gone: Size { deleted.has(gone) == is_heir(run, gone, at) }
  claim has_inherited(run, at, result)

  var heir = copy run[at]
  if deleted.is_empty() { return heir }

  characters = heir.characters + deleted.flat_map(gone => run[gone].characters)
  for done, gone in deleted {
    invariant heir == Shape { ..run[at], rules: heir.rules }
      and are_added_once(run[at].rules, heir.rules)
    invariant every rule: RuleId {
      heir.rules.has(rule)
        == (run[at].rules.has(rule) or any i in 0..done { run[deleted[i]].deleted_by == rule })
    }

    heir.rules.push_unique(run[gone].deleted_by else panic("only deleted shapes have heirs"))
  }

  Shape { ..heir, characters: shapes.in_order(characters) }
}
