// Checks the shapes that a pass leaves against the rules that they name.
import ../font { RuleId }
import ../matching { Match }
import ../shapes { Shape }
import ./bequests { find_bequests, inherit }
import ./trials { Step, holds, positions }

// The shapes that don't name a rule of this pass are just those that no rule named, unchanged. Only
// an heir, or a mark that's now on another component, names a rule without having been named by it.
pub fn expect_changes_are_traced(step: Step) {
  var untouched =
    step.outcome.shapes.filter(shape => shape.rules.all(rule => rule.pass != step.pass))
  bequests = find_bequests(step)
  for at, shape in step.run {
    if step.outcome.matches.any(found => found.named.has(at)) { continue }
    if untouched.find(shape) is some(index) {
      _ = untouched.remove(index)
      continue
    }

    is_heir = bequests.any(each => {
      heir = step.outcome.shapes[each.heir]
      heir.components == shape.components and heir == inherit(shape, each.heir, bequests)
    })

    if is_heir { continue }

    expect shape.is_mark() and step.outcome.shapes.all(other => not holds(other, shape.seat))
    expect positions(0, step.outcome.shapes.size).any(to => {
      moved = step.outcome.shapes[to]
      rule = moved.rules.get(shape.rules.size) else return false
      moved.seat != shape.seat
        and moved
          == inherit(Shape { ..shape, seat: moved.seat, rules: shape.rules + [rule] }, to, bequests)
        and rule.pass == step.pass
        and is_to_blame(step, rule, shape, moved)
    })
  }

  expect untouched.is_empty()
}

// The rule took the mark's letter. If the mark had none, it put the new one in front of the mark.
fn is_to_blame(step: Step, rule: RuleId, mark: Shape, moved: Shape) -> Bool {
  if mark.seat is none { return maker_of(step, moved.seat) == rule }
  step.outcome.matches.any(
    found => found.rule == rule.index and found.named.any(at => holds(step.run[at], mark.seat))
  )
}

// The rule of this pass that made the letter which has this seat.
fn maker_of(step: Step, seat: Size?) -> RuleId? {
  letter = try step.outcome.shapes.first_where(each => holds(each, seat))
  letter.rules.last_where(id => id.pass == step.pass and not step.deletes(id.index))
}

// A shape names a rule only if that rule did something to a shape that it came from.
pub fn expect_no_rule_is_wrongly_blamed(step: Step) {
  for shape in step.outcome.shapes {
    sources = positions(0, step.run.size)
      .filter(at => step.run[at].characters.all(character => shape.characters.has(character)))
    for rule in shape.rules.filter(id => id.pass == step.pass) {
      expect step.outcome.matches.any(found => {
        found.rule == rule.index and sources.any(at => affects(step, found, at, shape))
      })
    }
  }
}

// The match named the shape at `at`, or took its letter, or came before it while it had none. Or a
// `reorder` moved it among marks that had none, and the match made the letter that it's `now` on.
fn affects(step: Step, found: Match, at: Size, now: Shape) -> Bool {
  shape = step.run[at]
  if found.named.has(at) { return true }
  if shape.seat is none { return shape.is_mark() and found.start() < at }

  took_its_letter = found.named.any(named => holds(step.run[named], shape.seat))
    and not step.outcome.shapes.any(letter => holds(letter, shape.seat))
  made_its_letter = found.start() < at and maker_of(step, now.seat) == step.rule_of(found)
  took_its_letter or (made_its_letter and is_reordered_with_letterless(step, at))
}

// A `reorder` names the mark at `at`, and begins with one that has no letter.
fn is_reordered_with_letterless(step: Step, at: Size) -> Bool {
  naming = step.outcome.matches.first_where(found => found.named.has(at)) else return false
  first = step.run[naming.start()]
  step.drafts[naming.rule].head.verb == "reorder" and first.is_mark() and first.seat is none
}

// Going down the new shapes, one meets the glyphs that each `reorder` took in the order of its
// line.
pub fn expect_reorders_hold(step: Step) {
  for found in step.outcome.matches {
    rule = step.rule_of(found)
    :reorder(order) = step.font.rule(rule).action else continue
    var next = 0
    for index in found.spell_out(order) {
      taken = step.run[found.named[index]]
      row = step.outcome.shapes[next..].find_where(shape => {
        shape.glyph == taken.glyph
          and shape.rules.has(rule)
          and taken.characters.all(character => shape.characters.has(character))
      }) else panic("the glyph isn't behind those that the rule puts before it")

      next += row + 1
    }
  }
}
