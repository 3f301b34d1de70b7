// Runs generated rule files over generated texts. Each pass is checked against the models in
// model/, which are written from README.md and NOTES.md. Keep them apart from the real code.
import ./layout
import ./model/bequests { expect_deletions_are_inherited }
import ./model/changes {
  expect_changes_are_traced, expect_no_rule_is_wrongly_blamed, expect_reorders_hold,
}
import ./model/drafts {
  Clause, Draft, Head, Program, Signed, Skipped, Typed, compile, is_mark, pass_of, text_of,
  texts_of,
}
import ./model/matches { expect_model_matches }
import ./model/printout {
  expect_losses_are_reported, expect_misses_are_explained, expect_rules_are_printed,
}
import ./model/seats { expect_anchors_meet, expect_marks_are_seated }
import ./model/trials { Trial, for_each_trial }
import ./report
import ./samples

// Checks the shapes that each pass leaves.
fn expect_right_shapes(trial: Trial) {
  for pass in 0..trial.program.size {
    step = trial.step(pass)
    expect_model_matches(step)
    expect_marks_are_seated(step)
    expect_anchors_meet(step)
    expect_deletions_are_inherited(step)
    expect_changes_are_traced(step)
    expect_no_rule_is_wrongly_blamed(step)
    expect_reorders_hold(step)
  }
}

// Checks the shapes, and then what's printed about them with --why.
fn expect_right_trace(trial: Trial) {
  expect_right_shapes(trial)

  printed = report.trace(trial.font, trial.text, report.View { explains_misses: true })
  expect printed.contains("\nclusters\n")
  expect_rules_are_printed(trial, printed)
  for pass in 0..trial.program.size {
    step = trial.step(pass)
    expect_losses_are_reported(step, printed)
    expect_misses_are_explained(step, printed)
  }
}

test "each pass matches as the model does, and traces what it changes" (
  program: Program,
  typed: List<Typed>,
) {
  for_each_trial(program, [text_of(typed)], expect_right_trace)
}

test "however letters are joined, split and moved, each mark stays on the one it was typed on" (
  program: Program,
  typed: List<Typed>,
) {
  font = compile(program.map(drafts => drafts.filter(draft => draft.head.is_gentle)))
  run = samples.shaped(font, text_of(typed))
  placements = layout.place(font, run)
  for position, mark in typed {
    if not is_mark(mark.name) { continue }
    expect run.count(shape => shape.characters.has(position)) == 1
    at = run.find_where(shape => shape.characters == [position]) else panic("the mark is lost")
    expect font.glyphs[run[at].glyph].name == mark.name

    base = typed[..position].find_last_where(each => not is_mark(each.name)) else {
      expect placements[at].host is none
      continue
    }

    host = placements[at].host else panic("the mark has lost its letter")
    letter = run[host.letter]
    expect letter.characters.has(base)
    expect font.glyphs[letter.glyph].name.split('_').get(host.component - 1)
      == typed[base].name.split('_').last()
  }
}

// Two rules meet only in a few texts, which random programs seldom hit.
test "where any two rules meet, each mark has the right letter and names the right rules" {
  first = each(Head.all)
  texts = texts_of(3, Typed.all)
  for second in Head.all {
    for_each_trial([pass_of([first, second], :marks)], texts, expect_right_shapes)
  }
}

// What a deleted glyph's letter is depends on what the same pass does to the glyphs before it.
test "whatever else a pass does, a deleted glyph's characters and marks go to the right letter" {
  drafts = pass_of([each(Head.all), each(:drop_i, :drop_letter), :drop_acute], :dot)
  for_each_trial([drafts], texts_of(5), expect_right_shapes)
}

test "whatever else a pass does, the glyphs that a reorder took stand in its order" {
  drafts = pass_of([each(Head.all), :mark_ahead], :nothing)
  for_each_trial([drafts], texts_of(5), expect_right_shapes)
}

test "a mark that a reorder moves among letterless ones names no rule but its new letter's" {
  drafts = pass_of([:to_letter, :mark_ahead, each(Head.all)], :nothing)
  for_each_trial([drafts], texts_of(5), expect_right_shapes)
}

// Some of these undo others, in whole or in part.
const positioners: List<Head> = [:attach, :move, :move_back, :move_down, :kern, :unkern, :lift]

test "however the glyphs have been positioned, each kind of rule says just what they lose" {
  chosen = positioners.filter(_ => each(false, true))
  for last in Head.all {
    program = (chosen + [last]).map(head => pass_of([head], :marks))
    for_each_trial(program, ["'f'f,i,'fFi,f'i"], trial => {
      step = trial.step(chosen.size)

      // No character types the ligatures that those two begin with.
      expect step.outcome.matches.is_empty() == (last is :ff_i | :split_ffi)

      view = report.View { only_passes: ["p{step.pass}"] }
      expect_losses_are_reported(step, report.trace(trial.font, trial.text, view))
    })
  }
}

// The first pass makes the rules' positions in their pass differ from those in the file.
test "whichever of three rules wins, --why names it for the others" {
  heads: List<Head> = [:fi, :ff, :ffi, :kern, :attach, :swap_marks]
  rivals = pass_of([each(heads), each(heads), each(heads)], :marks)
  for_each_trial([pass_of([:keep], :nothing), rivals], ["ffi,'f'fff,'i"], expect_right_trace)
}

// A place with a sign needs a run of its glyphs, which random texts seldom have.
test "on every short text, rules and contexts with signs are read as the model reads them" {
  skipped = each(Skipped.all)
  head: Head = each(:keep_run, :syllable, :hook, :marks_back)
  var drafts = List<Draft>()
  for signed in Signed.all {
    for (is_after, is_negated) in [(true, true), (true, false), (false, true), (false, false)] {
      clause = Clause { is_after, is_negated, pattern: :signed(signed) }
      drafts.push(Draft { head, clause, skipped })
    }
  }

  for_each_trial([drafts + pass_of([head], skipped)], texts_of(5), expect_right_trace)
}
