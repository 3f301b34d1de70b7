// Lemmas about what a sweep leaves as it was.
part of deletion

// Each shape that isn't deleted stays. A mark is unchanged, unless there's no letter at all.
pub proof fn the_rest_stays(run: [Shape], swept: [Shape]) {
  require is_swept(run, swept)
  claim every shape in run {
    shape.deleted_by is not none or any kept in swept { is_enriched(shape, kept) }
  }

  claim every shape in run {
    shape.deleted_by is not none
      or shape.components.size > 0
      or swept.has(shape)
      or every other in run { other.components.size == 0 }
  }
}

// Nothing is added, and a shape that has changed names a rule that deleted another.
pub proof fn heirs_name_the_rule(run: [Shape], swept: [Shape]) {
  require is_swept(run, swept)
  claim are_none_deleted(swept)
  claim every kept in swept {
    run.has(kept) or any gone in run { gone.deleted_by is some(rule) and kept.rules.has(rule) }
  }
}

proof fn characters_are_kept(run: [Shape], swept: [Shape]) {
  require is_swept(run, swept)
  require any at in 0..run.size { is_foremost(run, at) }
  claim every character: Size { traces_to(swept, character) == traces_to(run, character) }
}
