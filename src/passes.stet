// Carries out the rules that matched.
import ./font { Font, RuleId }
import ./matching { Match }
import ./shapes { Shape }

// What a pass did. The matches refer to the shapes before it.
pub data Outcome { matches: List<Match>, shapes: List<Shape> }

pub fn run_pass(font: Font, pass: Size, run: [Shape]) -> Outcome {
  matches = matching.find_all(font.passes[pass].rules, run)
  var changed = List<Shape>(), done = 0
  for found in matches {
    changed.extend(run[done..found.start()])
    changed.append(apply(font, RuleId { pass, index: found.rule }, found, run))
    done = found.end()
  }

  changed.extend(run[done..])
  Outcome { matches, shapes: changed }
}

// Returns the shapes that take the place of the match.
fn apply(font: Font, rule: RuleId, found: Match, run: [Shape]) -> List<Shape> {
  var span = copy run[found.start()..found.end()]
  for at in found.named { span[at - found.start()].rules.push(rule) }
  match font.rule(rule).action {
    :keep => span
    :substitute(results) => {
      glyphs = results.get(span[0].glyph) else panic("each glyph that a rule takes has a result")
      [Shape { ..span[0], glyph: glyphs[0] }]
    }
  }
}
