// Takes one text through every pass of a font.
import ./accents
import ./clusters { Cluster }
import ./deletion
import ./font { Font }
import ./passes { Outcome }
import ./shapes { ComponentId, ComponentIds, Shape }

// There's an outcome for each of the font's passes. The clusters refer to the finished shapes.
pub data Shaping { typed: List<Shape>, outcomes: List<Outcome>, clusters: List<Cluster> }

pub fn shape(font: Font, text: [Char]) -> Shaping {
  // After every pass, the shapes trace back to all the characters that were typed, and no others.
  claim every outcome in result.outcomes { traces_all(outcome.shapes, text.size) }
  claim result.outcomes.size == font.passes.size and traces_all(result.finished(), text.size)

  // Each mark starts on the component that it was typed after, and each pass does what its rules
  // say.
  claim shapes.are_typed(font, text, result.typed)
  claim every pass, outcome in result.outcomes {
    passes.is_outcome(font, pass, result.before(pass), outcome)
  }

  // A pass takes away only what a `delete` matched, and leaves nothing for a later one to sweep.
  claim every pass, outcome in result.outcomes {
    passes.are_deletions_matched(font, pass, result.before(pass), outcome.matches, outcome.settled)
      and deletion.are_none_deleted(outcome.shapes)
  }

  // No pass changes a shape, or moves a mark to another letter, without naming a rule on it.
  claim every pass, outcome in result.outcomes {
    passes.are_changes_traced(pass, result.before(pass), outcome)
  }

  // No two letters ever share a component, and each mark is right behind the one that has its own.
  claim every stage in 0..=result.outcomes.size { shapes.are_marks_seated(result.before(stage)) }
  claim every stage in 0..=result.outcomes.size {
    every id: ComponentId { shapes.uses(result.before(stage), id) <= 1 }
  }

  // A join hands its letters' components to the ligature, and keeps the marks that it looks past.
  claim every pass, outcome in result.outcomes {
    every found in outcome.matches {
      accents.is_joined(font, pass, found, result.before(pass), outcome.shapes)
    }
  }

  // However letters are joined, split and moved, an accent ends up on the one that it was typed on.
  claim are_accents_in_place(font, result.typed, result.outcomes, result.finished())

  // Each character is in exactly one cluster, with just the shapes that came from that cluster.
  claim every character in 0..text.size { clusters.has_character(result.clusters, character) }
  claim clusters.are_apart(result.clusters)
  claim every cluster in result.clusters { clusters.is_faithful(cluster, result.finished()) }

  // No cluster begins with a mark, but for the first, and none could be any smaller.
  claim every cluster in result.clusters {
    clusters.is_whole(cluster, result.finished())
      and clusters.is_smallest(cluster, result.finished())
  }

  var ids = ComponentIds()
  var shaping = Shaping {
    typed: shapes.from_text(font, text, edit ids),
    outcomes: [],
    clusters: [],
  }

  for pass in 0..font.passes.size {
    invariant shaping.outcomes.size == pass and shapes.are_typed(font, text, shaping.typed)
    invariant every stage in 0..=pass {
      shapes.are_distinct(shaping.before(stage), ids)
        and shapes.are_marks_seated(shaping.before(stage))
        and deletion.are_none_deleted(shaping.before(stage))
    }

    outcome = passes.run_pass(font, pass, shaping.finished(), edit ids)
    proof accents.joins_keep_marks(font, pass, shaping.finished(), outcome)
    proof accents.pass_keeps_accents(font, pass, shaping.finished(), outcome)
    shaping.outcomes.push(outcome)
  }

  shaping.clusters = clusters.find(shaping.finished())
  shaping
}

// Each mark that was typed after a letter is still in place, unless some match has disturbed it.
spec fn are_accents_in_place(
  font: Font,
  typed: [Shape],
  outcomes: [Outcome],
  finished: [Shape],
) -> Bool {
  every at, accent in typed {
    if accent.is_mark() and shapes.letter_before(typed, at) is some(base) {
      accents.is_in_place(accent, base, finished) or any pass in 0..outcomes.size {
        accents.is_disturbed(
          font,
          pass,
          outcomes[pass].matches,
          if pass == 0 { typed } else { outcomes[pass - 1].shapes },
          accent,
        )
      }
    } else {
      true
    }
  }
}

spec fn traces_all(run: [Shape], character_count: Int) -> Bool {
  every character: Size {
    shapes.traces_to(run, character) == (character < character_count)
  }
}

// Returns the shapes that a pass began with.
pub fn Shaping.before(self, pass: Size) -> [Shape] {
  if pass == 0 { @typed } else { @outcomes[pass - 1].shapes }
}

pub fn Shaping.finished(self) -> [Shape] { @before(@outcomes.size) }
