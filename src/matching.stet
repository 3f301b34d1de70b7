// Finds where the rules of a pass apply. It changes nothing, so every rule of a pass sees the
// shapes as the pass found them.
import ./font { Rule }
import ./shapes { Shape }

// A rule, by its position in its pass, and the shapes that its input names, in rising order.
pub data Match { rule: Size, named: List<Size> } where not named.is_empty()

pub fn Match.start(self) -> Size { @named[0] }

pub fn Match.end(self) -> Int { @named[@named.size - 1] + 1 }

// Returns the matches from left to right. The search goes on after the last shape of each.
pub fn find_all(rules: [Rule], run: [Shape]) -> List<Match> {
  var matches = List<Match>(), at = 0
  while at < run.size {
    if first_match(rules, run, at) is some(found) {
      at = found.end()
      matches.push(found)
    } else {
      at += 1
    }
  }

  matches
}

fn first_match(rules: [Rule], run: [Shape], at: Size) -> Match? {
  for index, rule in rules {
    if attempt(rule, run, at) is some(named) { return Match { rule: index, named } }
  }

  none
}

fn attempt(rule: Rule, run: [Shape], start: Size) -> List<Size>? {
  var named = List<Size>()
  for index, wanted in rule.input {
    if not wanted.has((try run.get(start + index)).glyph) { return none }
    named.push(start + index)
  }

  named
}
