// A model of which letter each mark is on after a pass, and of the anchor that holds it there.
import ../layout
import ./drafts { is_mark }
import ./trials { Step, holds }

// The last component of the letters that came from the shapes before `at`.
fn component_before(step: Step, at: Size) -> Size? {
  var count = step.run[..at].count(shape => not shape.is_mark())
  count -= step.deletions()
    .count(found => found.start() < at and not step.run[found.start()].is_mark())
  for found in step.outcome.matches {
    head = step.drafts[found.rule].head
    if found.start() >= at or head.verb is not "replace" | "join" | "split" { continue }
    count += head.rest.words().list()[1..].count(name => not is_mark(name))
    count -= found.named.count(named => named < at and not step.run[named].is_mark())
  }

  step.outcome.shapes.filter(shape => not shape.is_mark()).get(count - 1)?.components.last()
}

// The seat of the mark at `at` after the pass, or of the mark that the shape there turns into.
pub fn destination(step: Step, at: Size) -> Size? {
  seat = step.run[at].seat else return component_before(step, at)
  if step.outcome.shapes.any(letter => holds(letter, seat)) { return seat }
  taker = step.outcome.matches.first_where(
    found => found.named.any(named => holds(step.run[named], seat))
  ) else panic("only a rule can take a letter away")
  destination(step, taker.start())
}

// A letter that turns into a mark goes to the letter before it, and its marks go with it. Any other
// mark that no rule names stays on its component, or else goes to a letter that's put before it.
pub fn expect_marks_are_seated(step: Step) {
  for at, shape in step.run {
    goes_on = if step.outcome.matches.first_where(found => found.named.has(at)) is some(naming) {
      naming.start() == at
        and step.drafts[naming.rule].head is :to_mark | :below_form | :attach | :move | :move_back
          | :move_down
    } else {
      shape.is_mark()
    }

    if not goes_on { continue }
    seat = destination(step, at)
    expect step.outcome.shapes.any(mark => {
      mark.is_mark() and mark.characters.has(shape.characters[0]) and mark.seat == seat
    })
  }
}

// No mark offers an anchor here, so each is held by its letter's.
pub fn expect_anchors_meet(step: Step) {
  run = step.outcome.shapes
  placements = layout.place(step.font, run)
  for at, mark in run {
    if mark.anchor is none { continue }
    host = placements[at].host else continue
    name = step.font.glyphs[run[host.letter].glyph].name
    if name == "i" {
      expect placements[at].attachment == :anchor_missing
      continue
    }

    (x, y) = if name != "f_i" {
      (100, 700)
    } else if host.component == 1 {
      (130, 720)
    } else {
      (400, 690)
    }

    letter = placements[host.letter].origin
    expect placements[at].origin.x - mark.shift.x + 10 == letter.x + x
    expect placements[at].origin.y - mark.shift.y + 400 == letter.y + y
  }
}
