// Finds where the rules of a pass apply. It changes nothing, so every rule of a pass sees the
// shapes as the pass found them.
import ./font { GlyphSet, Rule, Side, Skip }
import ./shapes { Shape }

// A rule, by its position in its pass, and the shapes that its input names, in rising order.
pub data Match { rule: Size, named: List<Size> } where not named.is_empty()

pub fn Match.start(self) -> Size { @named[0] }

pub fn Match.end(self) -> Int { @named[@named.size - 1] + 1 }

// The marks inside the match that the rule looked past.
pub fn Match.skipped(self) -> List<Size> {
  var skipped = List<Size>()
  for at in @start()..@end() {
    if not @named.has(at) { skipped.push(at) }
  }

  skipped
}

// What a rule wanted, and where it found something else. That's none at the edge of the text.
pub data Obstacle { wanted: Text, at: Size? }

pub type Miss =
  | other_glyph  // the rule doesn't begin with this glyph
  | input_differs(Obstacle)
  | context_differs(Side, Obstacle)
  | excluded(Side, List<Size>)  // these shapes match a negated context
  | marks_apart

pub type Attempt = matched(List<Size>) | missed(Miss)

type Search = found(List<Size>) | blocked(Obstacle)

// Returns the matches from left to right. The search goes on after the last shape of each.
pub fn find_all(rules: [Rule], run: [Shape]) -> List<Match> {
  var matches = List<Match>(), at = 0
  while at < run.size {
    if first_match(rules, run, at) is some(found) {
      at = found.end()
      matches.push(found)
    } else {
      at += 1
    }
  }

  matches
}

fn first_match(rules: [Rule], run: [Shape], at: Size) -> Match? {
  for index, rule in rules {
    if attempt(rule, run, at) is :matched(named) { return Match { rule: index, named } }
  }

  none
}

// Tries one rule at one position.
pub fn attempt(rule: Rule, run: [Shape], start: Size) -> Attempt {
  if not rule.input[0].has(run[start].glyph) { return :missed(:other_glyph) }

  named = match follow(rule.input[1..], rule.skip, run, start, 1) {
    :found(rest) => [start] + rest
    :blocked(obstacle) => return :missed(:input_differs(obstacle))
  }

  for context in rule.contexts {
    edge = if context.side == :after { start } else { named[named.size - 1] }
    match follow(context.sets, rule.skip, run, edge, context.side.step) {
      :found(found) if context.is_negated => return :missed(:excluded(context.side, found))
      :blocked(obstacle) if not context.is_negated => {
        return :missed(:context_differs(context.side, obstacle))
      }
      else => {}
    }
  }

  if rule.action is :substitute(_) and are_marks_apart(named, run) { return :missed(:marks_apart) }
  :matched(named)
}

// Marks on different components of a ligature can stand side by side, but joining them would move
// one to the other's letter.
fn are_marks_apart(named: [Size], run: [Shape]) -> Bool {
  named.all(at => run[at].is_mark()) and named.any(at => run[at].seat != run[named[0]].seat)
}

// Finds a shape for each set in turn, going from `origin` in the direction of `step`.
fn follow(sets: [GlyphSet], skip: Skip, run: [Shape], origin: Size, step: Int) -> Search {
  var found = List<Size>(), at: Int = origin
  for wanted in sets {
    at = next_stop(wanted, skip, run, at, step)
    if not 0 <= at < run.size { return :blocked(Obstacle { wanted: wanted.label, at: none }) }
    if not wanted.has(run[at].glyph) { return :blocked(Obstacle { wanted: wanted.label, at }) }
    found.push(at)
  }

  :found(found)
}

// Returns the first position past `origin` that the rule can't look past, which may be just outside
// the text. A mark that the rule wants here isn't skipped.
fn next_stop(wanted: GlyphSet, skip: Skip, run: [Shape], origin: Int, step: Int) -> Int {
  var at = origin + step
  while run.get(at) is some(shape) and may_skip(skip, shape) and not wanted.has(shape.glyph) {
    at += step
  }

  at
}

fn may_skip(skip: Skip, shape: Shape) -> Bool {
  shape.is_mark() and match skip {
    :nothing => false
    :marks => true
    :only(marks) => marks.has(shape.glyph)
  }
}
