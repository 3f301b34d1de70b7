// Writes out what happens to a sample text. Glyphs and characters are numbered from 1.
import unicode
import ./clusters { Stretch }
import ./font { Font, Rule, RuleId, code_point }
import ./layout { Host, Placement }
import ./matching { Match, Obstacle }
import ./passes { Outcome }
import ./shapes { Shape }
import ./shaping { Shaping }
import ./why { Reason }

pub data View {
  explains_misses: Bool = false,
  only_passes: List<Text> = [],  // if this is empty, all of them are shown
}

fn View.shows(self, pass: Str) -> Bool { @only_passes.is_empty() or @only_passes.has(pass) }

pub fn trace(font: Font, text: Str, view: View = View {}) -> Text {
  characters = text.char_list()
  shaped = shaping.shape(font, characters)
  var report = "text: {printable(characters)}\n\ntyped\n"
  report.add(typed_table(font, characters, shaped.typed))
  for pass, outcome in shaped.outcomes {
    name = font.passes[pass].name
    if not view.shows(name) { continue }

    before = shaped.before(pass)
    report.add("\npass {name}\n" + changes(font, pass, before, outcome))
    if view.explains_misses { report.add(near_misses(font, pass, before, outcome.matches)) }
    report.add(pass_table(font, pass, outcome.shapes))
  }

  report + "\nclusters\n" + cluster_table(font, characters, shaped)
}

fn printable(characters: [Char]) -> Text {
  characters
    .map(each => if each.is_unsafe_to_print() { "<{code_point(each)}>" } else { "{each}" })
    .join("")
}

fn typed_table(font: Font, characters: [Char], typed: [Shape]) -> Text {
  glyph_table(font, typed, "character", (at, _) => {
    character = characters[at]
    missing = if font.by_character.has(character) { "" } else { " has no glyph" }
    code_point(character) + missing
  })
}

fn changes(font: Font, pass: Size, before: [Shape], outcome: Outcome) -> Text {
  var report = if outcome.matches.is_empty() { "  no rule applied\n" } else { "" }
  for index, found in outcome.matches {
    rule = font.rule(RuleId { pass, index: found.rule })
    if outcome.spares_first and index == 0 {
      spared = glyph_at(font, before, found.start())
      report.add("  {rule_title(rule)}: {spared} kept, since no other glyph would be left\n")
      continue
    }

    skipped = found.skipped()
    past = if skipped.is_empty() { "" } else { ", past {glyphs_at(font, before, skipped)}" }
    report.add("  {rule_title(rule)}: {change(font, rule, found, before)}{past}\n")
    if rule.action is :substitute(_) | :delete { report.add(losses(font, before, found.named)) }
  }

  report
}

// A shape that's deleted, or replaced by a new glyph, loses whatever positioning it had.
fn losses(font: Font, run: [Shape], gone: [Size]) -> Text {
  var report = ""
  for at in gone {
    var lost = List<Str>()
    if run[at].anchor is not none { lost.push("attachment") }
    if run[at].shift.x != 0 or run[at].shift.y != 0 { lost.push("move") }
    if run[at].kerning != 0 { lost.push("kerning") }
    if not lost.is_empty() {
      report.add("    {glyph_at(font, run, at)} loses its {lost.join(" and ")}\n")
    }
  }

  report
}

fn pass_table(font: Font, pass: Size, after: [Shape]) -> Text {
  glyph_table(font, after, "rule", (at, placement) => {
    if rules_in_pass(font, pass, after[at]) is some(names) { return names }
    host = placement.host else return ""
    if rules_in_pass(font, pass, after[host.letter]) is some(name) { "follows {name}" } else { "" }
  })
}

// Says what a rule did. The shapes are numbered as they were before the pass.
fn change(font: Font, rule: Rule, found: Match, run: [Shape]) -> Text {
  named = glyphs_at(font, run, found.named)
  match rule.action {
    :keep => "{named} kept"
    :delete => "{named} deleted"
    :reorder(order) => {
      moved = found.spell_out(order).map(index => found.named[index])
      "{named} -> {glyphs_at(font, run, moved)}"
    }
    :attach(anchor) => "{named} to {anchor}"
    :move(offset) => "{named} moved by {offset.x} {offset.y}"
    :kern(space) => "{named} kerned by {space}"
    :substitute(substitution) => "{named} -> {font.names(found.replacement(substitution, run))}"
  }
}

fn near_misses(font: Font, pass: Size, before: [Shape], matches: [Match]) -> Text {
  proved require pass < font.passes.size
  proved require matching.are_the_matches(font.passes[pass].rules, before, matches)

  rules = font.passes[pass].rules
  var report = ""
  for miss in why.near_misses(font.passes[pass], before, matches) {
    reason = reason_text(font, rules, before, miss.reason)
    report.add(
      "  not {rule_title(rules[miss.rule])} at {glyph_at(font, before, miss.at)}: {reason}\n"
    )
  }

  report
}

fn reason_text(font: Font, rules: [Rule], run: [Shape], reason: Reason) -> Text {
  match reason {
    :comes_second(rule) => "it matches, but {rule_name(rules[rule])} comes first"
    :already_taken(rule) => "it matches, but inside the match of {rule_name(rules[rule])}"
    :missed(:input_differs(obstacle)) => "it {obstacle_text(font, run, obstacle)}"
    :missed(:context_differs(side, obstacle)) =>
      "`{side.name}` {obstacle_text(font, run, obstacle)}"
    :missed(:excluded(side, found)) =>
      "`not {side.name}` finds {glyphs_at(font, run, found.sorted())}"
    :missed(:marks_apart) => "the marks are on different components"
  }
}

fn obstacle_text(font: Font, run: [Shape], obstacle: Obstacle) -> Text {
  wanted = obstacle.wanted.map(place => place.glyphs.label).join(" or ")
  at = obstacle.at else return "wants {wanted}, but reaches the edge of the text"
  hint = if run[at].is_mark() { ", a mark that the rule doesn't skip" } else { "" }
  "wants {wanted}, but finds {glyph_at(font, run, at)}{hint}"
}

fn rules_in_pass(font: Font, pass: Size, shape: Shape) -> Text? {
  rules = shape.rules.filter(id => id.pass == pass)
  if rules.is_empty() { none } else { rule_names(font, rules) }
}

fn rule_names(font: Font, rules: [RuleId]) -> Text {
  rules.map(id => rule_name(font.rule(id))).join(", ")
}

fn rule_name(rule: Rule) -> Text { rule.name else "line {rule.line}" }

fn rule_title(rule: Rule) -> Text {
  if rule.name is some(name) { "{name} (line {rule.line})" } else { rule_name(rule) }
}

// Lists the finished shapes by cluster, each with all the rules that made it. The text comes last,
// where a terminal can't disorder the other columns if it's written from right to left.
fn cluster_table(font: Font, characters: [Char], shaped: Shaping) -> Text {
  run = shaped.finished()
  var rows: List<List<Text>> = [["characters", "glyph", "rules", "text"]]
  for cluster in shaped.clusters {
    typed = characters[cluster.characters.start..cluster.characters.end]
    for at in cluster.shapes.start..cluster.shapes.end {
      is_first = at == cluster.shapes.start
      rows.push([
        if is_first { numbered(cluster.characters) } else { "" },
        glyph_at(font, run, at),
        rule_names(font, run[at].rules),
        if is_first { "\"{printable(typed)}\"" } else { "" },
      ])
    }
  }

  indented(unicode.format_table(rows, []))
}

fn numbered(stretch: Stretch) -> Text {
  first = stretch.start + 1
  if first == stretch.end { "{first}" } else { "{first}-{stretch.end}" }
}

// Lists the shapes with their positions, and a last column of the caller's choice.
fn glyph_table(
  font: Font,
  run: [Shape],
  heading: Str,
  last_cell: fn(Size, Placement) -> Text,
) -> Text {
  var rows: List<List<Text>> = [["#", "glyph", "x", "y", "advance", "from", "on", heading]]
  for at, placement in layout.place(font, run) {
    rows.push([
      "{at + 1}",
      font.glyphs[run[at].glyph].name,
      "{placement.origin.x}",
      "{placement.origin.y}",
      "{placement.advance}",
      run[at].characters.map(position => "{position + 1}").join(","),
      if run[at].is_mark() { whereabouts(font, run, run[at], placement) } else { "" },
      last_cell(at, placement),
    ])
  }

  indented(unicode.format_table(rows, [:right, :left, :right, :right, :right]))
}

// Says which letter a mark is on, and which anchor holds it.
fn whereabouts(font: Font, run: [Shape], mark: Shape, placement: Placement) -> Text {
  host = placement.host else return "no letter"
  letter = host_name(font, run, host)
  anchor = mark.anchor else return letter
  match placement.attachment {
    some(:anchored(owner)) if owner == host.letter => "{letter}, at {anchor}"
    some(:anchored(owner)) => "{letter}, at {anchor} of {glyph_at(font, run, owner)}"
    else => "{letter}, which has no {anchor} anchor"
  }
}

fn host_name(font: Font, run: [Shape], host: Host) -> Text {
  name = glyph_at(font, run, host.letter)
  if run[host.letter].components.size == 1 { name } else { "{name} component {host.component}" }
}

fn glyph_at(font: Font, run: [Shape], at: Size) -> Text {
  "{font.glyphs[run[at].glyph].name}#{at + 1}"
}

fn glyphs_at(font: Font, run: [Shape], positions: [Size]) -> Text {
  positions.map(at => glyph_at(font, run, at)).join(" ")
}

fn indented(lines: Str) -> Text { lines.lines().map(line => "  {line.trim_end()}\n").join("") }
