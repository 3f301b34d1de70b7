// Finds where the rules of a pass apply. It changes nothing, so every rule of a pass sees the
// shapes as the pass found them.
import ./font { GlyphSet, Rule, Skip }
import ./shapes { Shape }

// A rule, by its position in its pass, and the shapes that its input names, in rising order.
pub data Match { rule: Size, named: List<Size> } where not named.is_empty()

pub fn Match.start(self) -> Size { @named[0] }

pub fn Match.end(self) -> Int { @named[@named.size - 1] + 1 }

// The marks inside the match that the rule looked past.
pub fn Match.skipped(self) -> List<Size> {
  var skipped = List<Size>()
  for at in @start()..@end() {
    if not @named.has(at) { skipped.push(at) }
  }

  skipped
}

// Returns the matches from left to right. The search goes on after the last shape of each.
pub fn find_all(rules: [Rule], run: [Shape]) -> List<Match> {
  var matches = List<Match>(), at = 0
  while at < run.size {
    if first_match(rules, run, at) is some(found) {
      at = found.end()
      matches.push(found)
    } else {
      at += 1
    }
  }

  matches
}

fn first_match(rules: [Rule], run: [Shape], at: Size) -> Match? {
  for index, rule in rules {
    if attempt(rule, run, at) is some(named) { return Match { rule: index, named } }
  }

  none
}

fn attempt(rule: Rule, run: [Shape], start: Size) -> List<Size>? {
  if not rule.input[0].has(run[start].glyph) { return none }

  named = [start] + try follow(rule.input[1..], rule.skip, run, start, 1)
  for context in rule.contexts {
    edge = if context.side == :after { start } else { named[named.size - 1] }
    is_there = follow(context.sets, rule.skip, run, edge, context.side.step) is not none
    if is_there == context.is_negated { return none }
  }

  if rule.action is :substitute(_) and are_marks_apart(named, run) { return none }
  named
}

// Marks on different components of a ligature can stand side by side, but joining them would move
// one to the other's letter.
fn are_marks_apart(named: [Size], run: [Shape]) -> Bool {
  named.all(at => run[at].is_mark()) and named.any(at => run[at].seat != run[named[0]].seat)
}

// Finds a shape for each set in turn, going from `origin` in the direction of `step`.
fn follow(sets: [GlyphSet], skip: Skip, run: [Shape], origin: Size, step: Int) -> List<Size>? {
  var found = List<Size>(), at: Int = origin
  for wanted in sets {
    at = next_stop(wanted, skip, run, at, step)
    if not wanted.has((try run.get(at)).glyph) { return none }
    found.push(at)
  }

  found
}

// Returns the first position past `origin` that the rule can't look past, which may be just outside
// the text. A mark that the rule wants here isn't skipped.
fn next_stop(wanted: GlyphSet, skip: Skip, run: [Shape], origin: Int, step: Int) -> Int {
  var at = origin + step
  while run.get(at) is some(shape) and may_skip(skip, shape) and not wanted.has(shape.glyph) {
    at += step
  }

  at
}

fn may_skip(skip: Skip, shape: Shape) -> Bool {
  shape.is_mark() and match skip {
    :nothing => false
    :marks => true
    :only(marks) => marks.has(shape.glyph)
  }
}
