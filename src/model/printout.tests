// Reads a printed trace back, and checks it against what the passes did.
import ../font { Font, Point, RuleId }
import ../shapes { Shape }
import ./matches { can_begin, model_miss }
import ./trials { Step, Trial }

// The generated rules have no names, so the trace calls each "line N".
fn lines_named_in(row: Str) -> List<Int> {
  row.split_text("line ")[1..].map(rest => {
    rest[..rest.skip(0, ascii_set("0123456789"))].to_int() else panic("a line has a number")
  })
}

fn lines_of(font: Font, rules: [RuleId]) -> List<Int> { rules.map(id => font.rule(id).line) }

// Reads the trace back. Each match has a line, and each glyph's row has the rules behind it.
pub fn expect_rules_are_printed(trial: Trial, printed: Str) {
  Trial { font, shaped, .. } = trial
  sections = printed.split_text("\n\n")[2..].map(section => section.lines())
  expect sections.size == shaped.outcomes.size + 1
  for pass, outcome in shaped.outcomes {
    lines = sections[pass]
    changes = lines.filter(line => line.starts_with("  line "))
    expect changes.flat_map(line => lines_named_in(line))
      == lines_of(font, outcome.matches.map(found => RuleId { pass, index: found.rule }))

    for at, row in lines.last_items(outcome.shapes.size) {
      expect lines_named_in(row.cut_text("follows").0)
        == lines_of(font, outcome.shapes[at].rules.filter(id => id.pass == pass))
    }
  }

  expect sections[sections.size - 1][2..].map(row => lines_named_in(row))
    == shaped.finished().map(shape => lines_of(font, shape.rules))
}

fn label(step: Step, at: Int) -> Text { "{step.font.glyphs[step.run[at].glyph].name}#{at + 1}" }

// Returns what's printed for the pass, between its name and its table.
fn lines_above_table(step: Step, printed: Str) -> List<Text> {
  section = printed.cut_text("\npass p{step.pass}\n").1 else panic("each pass is printed")
  section.cut_text("#  glyph").0.trim_end().lines().map(line => "{line}")
}

pub fn expect_losses_are_reported(step: Step, printed: Str) {
  lines = lines_above_table(step, printed)
  expect_losses_are_listed(step, lines)
  expect_positioning_adds_up(step, lines)
}

// Right under a `replace`, a `join`, a `split` or a `delete`, each glyph that it took says what it
// had.
fn expect_losses_are_listed(step: Step, lines: [Text]) {
  var expected = List<Text>()
  deletions = step.deletions()
  for found in step.outcome.matches {
    expected.push("a match")
    is_replaced = step.drafts[found.rule].head.verb is "replace" | "join" | "split"
    if not (is_replaced or deletions.has(found)) { continue }
    for at in found.named {
      shape = step.run[at]
      had = (if shape.anchor is none { "" } else { " and attachment" })
        + (if shape.shift.x == 0 and shape.shift.y == 0 { "" } else { " and move" })
        + (if shape.kerning == 0 { "" } else { " and kerning" })
      if had.strip_prefix(" and ") is some(words) {
        expected.push("    {label(step, at)} loses its {words}")
      }
    }
  }

  listed = lines
    .filter(line => not line.starts_with("  not ") and line != "  no rule applied")
    .map(line => if line.starts_with("  line ") { "a match" } else { "{line}" })
  expect listed == expected
}

// Whatever the rules are, the glyphs end up with all that they had or were given, less just what
// the trace says that they lost.
fn expect_positioning_adds_up(step: Step, lines: [Text]) {
  var left = copy step.run
  for found in step.outcome.matches {
    edit shape = left[found.start()]
    match step.font.passes[step.pass].rules[found.rule].action {
      :attach(anchor) => shape.anchor = anchor
      :move(offset) => shape.shift = shape.shift.plus(offset)
      :kern(space) => shape.kerning += space
      else => {}
    }
  }

  for at, edit shape in left {
    line = lines.first_where(each => each.starts_with("    {label(step, at)} loses ")) else continue
    if line.contains(" attachment") { shape.anchor = none }
    if line.contains(" move") { shape.shift = Point { x: 0, y: 0 } }
    if line.contains(" kerning") { shape.kerning = 0 }
  }

  handed_on = step.deletions().flat_map(found => step.run[found.start()].characters)
  expect positioning_of(left, handed_on) == positioning_of(step.outcome.shapes, handed_on)
}

// Lists the anchor, move and kerning of each shape that has any, with its characters. Those that
// the pass handed on can't tell one shape from another.
fn positioning_of(run: [Shape], handed_on: [Size]) -> List<Text> {
  run
    .map(
      shape => (
        shape.characters.filter(each => not handed_on.has(each)),
        shape.anchor else "",
        shape.shift,
        shape.kerning,
      )
    )
    .filter(((_, anchor, shift, kerning)) => {
      anchor != "" or shift != Point { x: 0, y: 0 } or kerning != 0
    })
    .map(entry => "{entry}")
    .sorted()
}

// Each rule that could begin at a glyph, but didn't, has a line. If it matches there, that names
// the rule which has the glyph.
pub fn expect_misses_are_explained(step: Step, printed: Str) {
  (names, hosts) = (step.names(), step.hosts())
  titles = step.font.passes[step.pass].rules.map(rule => "line {rule.line}")
  var expected = List<Text>()
  for at in 0..step.run.size {
    for index, draft in step.drafts {
      if not can_begin(draft, names[at]) { continue }
      miss = "  not {titles[index]} at {label(step, at)}"
      if model_miss(draft, names, hosts, at) is some(reason) {
        expected.push("{miss}: {reason}")
        continue
      }

      winner = step.outcome.matches.first_where(found => found.start() <= at < found.end())
        else panic("where a rule matches, some rule applies")
      if winner.start() < at {
        expected.push("{miss}: it matches, but inside the match of {titles[winner.rule]}")
      } else if winner.rule != index {
        expected.push("{miss}: it matches, but {titles[winner.rule]} comes first")
      }
    }
  }

  expect lines_above_table(step, printed).filter(line => line.starts_with("  not ")) == expected
}
