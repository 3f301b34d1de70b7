// Runs generated rule files over generated texts. The matches are compared with those of a plain
// model, written from README.md, and each pass is checked against the rules in NOTES.md.
import ./font { Font, Point, RuleId }
import ./layout
import ./matching { Match }
import ./passes { Outcome }
import ./report
import ./samples
import ./shapes { Shape }
import ./shaping { Shaping }

table Typed | character: Char {
  f         | 'f'
  i         | 'i'
  f_i       | 'F'
  acute     | '\''
  dot       | ','
}

fn text_of(typed: [Typed]) -> Text { typed.map(each => "{each.character}").join("") }

const plain_glyphs: List<Typed> = [:f, :i, :acute, :dot]

// Every text of this many of these glyphs.
fn texts_of(size: Size, glyphs: [Typed] = plain_glyphs) -> List<Text> {
  var texts: List<Text> = [""]
  for _ in 0..size {
    texts = texts.flat_map(text => glyphs.map(last => "{text}{last.character}"))
  }

  texts
}

// Some rules are `gentle`: they name only letters, and each new glyph's name spells what it's made
// of.
table Head    | verb: Str | input: Str            | rest: Str          | is_gentle: Bool {
  keep        | "keep"    | "@letter i"           | ""                 | true
  fi          | "join"    | "f i"                 | "-> f_i"           | true
  ff          | "join"    | "f f"                 | "-> f_f"           | true
  ffi         | "join"    | "f f i"               | "-> f_f_i"         | true
  f_fi        | "join"    | "f f_i"               | "-> f_f_i"         | true
  ff_i        | "join"    | "f_f i"               | "-> f_f_i"         | true
  split_fi    | "split"   | "f_i"                 | "-> f i"           | true
  split_ffi   | "split"   | "f_f_i"               | "-> f_f i"         | true
  swap        | "reorder" | "@letter @letter"     | "-> 2 1"           | true
  rotate      | "reorder" | "@letter f @letter"   | "-> 3 1 2"         | true
  kern        | "kern"    | "@letter"             | "by -30"           | true
  attach      | "attach"  | "@mark"               | "to top"           | true
  move        | "move"    | "@mark"               | "by 3 4"           | true
  unkern      | "kern"    | "f"                   | "by 30"            | true
  lift        | "move"    | "@letter"             | "by 0 5"           | true
  move_back   | "move"    | "dot"                 | "by -3 -4"         | true
  move_down   | "move"    | "acute"               | "by 0 -4"          | true
  to_mark     | "replace" | "@letter"             | "-> acute"         | false
  to_letter   | "replace" | "dot"                 | "-> f_i"           | false
  absorb      | "join"    | "i dot"               | "-> f"             | false
  join_marks  | "join"    | "@mark @mark"         | "-> dot"           | false
  below_form  | "join"    | "dot @letter"         | "-> acute"         | false
  decompose   | "split"   | "f"                   | "-> dot i acute f" | false
  swap_marks  | "reorder" | "@mark @mark"         | "-> 2 1"           | false
  mark_onward | "reorder" | "@mark @letter"       | "-> 2 1"           | false
  mark_back   | "reorder" | "@letter acute i"     | "-> 2 3 1"         | false
  mark_ahead  | "reorder" | "@mark @letter @mark" | "-> 3 1 2"         | false
  keep_run    | "keep"    | "f? i f*"             | ""                 | true
  syllable    | "reorder" | "f* f_i? i"           | "-> 3 1 2"         | true
  hook        | "reorder" | "acute f* i"          | "-> 2 3 1"         | false
  marks_back  | "reorder" | "dot? @letter acute*" | "-> 3 2 1"         | false
  drop_i      | "delete"  | "i"                   | ""                 | false
  drop_letter | "delete"  | "@letter"             | ""                 | false
  drop_acute  | "delete"  | "acute"               | ""                 | false
}

table Wanted | word: Str {
  f          | "f"
  letter     | "@letter"
  acute      | "acute"
  mark       | "@mark"
}

// These are allowed whichever way they're read.
table Signed | words: Str {
  many_first | "f* i"
  many_last  | "i f*"
  one_mark   | "acute? @letter"
  many_marks | "@letter dot*"
  two_signs  | "f? acute* i"
  around     | "dot? i f*"
}

type Pattern = one(Wanted) | two(Wanted, Wanted) | signed(Signed)
type Skipped = nothing | marks | dot
data Clause { is_after: Bool, is_negated: Bool, pattern: Pattern }
data Draft { head: Head, clause: Clause?, skipped: Skipped }

// A pass of these rules, with no contexts.
fn pass_of(heads: [Head], skipped: Skipped) -> List<Draft> {
  heads.map(head => Draft { head, clause: none, skipped })
}

// Splits make a text grow with each pass, so the number of passes is kept small.
type Program = List<List<Draft>> where it.size <= 5

const preamble = """
  class @letter = [f i f_f f_i f_f_i]
  class @mark = [acute dot]
  anchor @mark _top 10 400
  anchor [f f_f f_f_i] top 100 700
  anchor f_i top 130 720 component 1
  anchor f_i top 400 690 component 2

  """

fn Clause.words(self) -> List<Str> {
  match @pattern {
    :one(only) => [only.word]
    :two(first, second) => [first.word, second.word]
    :signed(signed) => signed.words.words().list()
  }
}

fn Draft.source(self) -> Text {
  var line = "{@head.verb} {@head.input} {@head.rest}"
  if @clause is some(clause) {
    if clause.is_negated { line += " not" }
    line += " {if clause.is_after { "after" } else { "before" }} {clause.words().join(" ")}"
  }

  "{line} skip {@skipped.name}\n"
}

fn compile(program: [List<Draft>]) -> Font {
  var source = "{preamble}"
  for index, drafts in program {
    source += "pass p{index}\n" + drafts.map(draft => draft.source()).join("")
  }

  samples.font_with(source)
}

fn is_mark(name: Str) -> Bool { name == "acute" or name == "dot" }

fn unsigned(word: Str) -> Str { word.trim_chars(ascii_set("*?")) }

fn has_sign(word: Str) -> Bool { word != unsigned(word) }

fn accepts(word: Str, name: Str) -> Bool {
  unsigned(word) == name or unsigned(word) == (if is_mark(name) { "@mark" } else { "@letter" })
}

// Returns the words that could come next, by their positions, after the one that last took a glyph.
fn candidates(words: [Str], latest: Int?) -> List<Int> {
  var next = List<Int>()
  if latest is some(index) and words[index].ends_with("*") { next.push(index) }
  for unread in (latest else -1) + 1..words.size {
    next.push(unread)
    if not has_sign(words[unread]) { break }
  }

  next
}

// Where a walk met its words and, if it fell short, what --why says about that.
data Reading { met: List<Int>, failure: Text? }

fn walk(words: [Str], skipped: Skipped, names: [Text], path: [Int]) -> Reading {
  var met = List<Int>(), latest: Int? = none, ending = "reaches the edge of the text"
  for at in path {
    if candidates(words, latest).first_where(each => accepts(words[each], names[at]))
        is some(taker) {
      met.push(at)
      latest = taker
    } else if not (is_mark(names[at]) and (skipped == :marks or skipped.name == names[at])) {
      ending = "finds {names[at]}#{at + 1}"
      if is_mark(names[at]) { ending += ", a mark that the rule doesn't skip" }
      break
    }
  }

  if words[(latest else -1) + 1..].all(has_sign) { return Reading { met, failure: none } }
  wanted = candidates(words, latest).map(each => unsigned(words[each])).join(" or ")
  Reading { met, failure: "wants {wanted}, but {ending}" }
}

fn positions(from: Int, to: Int) -> List<Int> { List.filled_by(to - from, index => from + index) }

fn can_begin(draft: Draft, name: Str) -> Bool {
  words = draft.head.input.words().list()
  candidates(words, none).any(each => accepts(words[each], name))
}

fn read_input(draft: Draft, names: [Text], start: Int) -> Reading {
  walk(draft.head.input.words().list(), draft.skipped, names, positions(start, names.size))
}

// Returns why a rule that could begin at `start` doesn't match there, or none if it does.
fn model_miss(draft: Draft, names: [Text], hosts: [layout.Host?], start: Int) -> Text? {
  input = read_input(draft, names, start)
  if input.failure is some(failure) { return "it {failure}" }

  met = input.met
  if draft.clause is some(clause) {
    (side, found) = if clause.is_after {
      (
        "after",
        walk(clause.words().reversed(), draft.skipped, names, positions(0, start).reversed()),
      )
    } else {
      (
        "before",
        walk(clause.words(), draft.skipped, names, positions(met[met.size - 1] + 1, names.size)),
      )
    }

    if not clause.is_negated and found.failure is some(failure) { return "`{side}` {failure}" }
    if clause.is_negated and found.failure is none {
      return "`not {side}` finds {found.met.sorted().map(at => "{names[at]}#{at + 1}").join(" ")}"
    }
  }

  are_apart = draft.head == :join_marks and hosts[met[0]] != hosts[met[1]]
  if are_apart { "the marks are on different components" } else { none }
}

fn Step.expect_model_matches(self) {
  (names, hosts) = (@names(), @hosts())
  var expected = List<(Int, List<Int>)>(), taken = -1
  for start in 0..@run.size {
    for index, draft in @drafts {
      if start <= taken or not can_begin(draft, names[start]) { continue }
      if model_miss(draft, names, hosts, start) is none {
        met = read_input(draft, names, start).met
        taken = met[met.size - 1]
        expected.push((index, met))
      }
    }
  }

  expect @outcome.matches.map(found => (Int(found.rule), found.named.map(at => Int(at))))
    == expected
}

// A program, and what it made of one text.
data Trial { program: [List<Draft>], font: read Font, text: Str, shaped: Shaping }

fn for_each_trial(program: [List<Draft>], texts: [Text], check: fn(Trial)) {
  font = compile(program)
  for text in texts {
    check(Trial { program, font, text, shaped: shaping.shape(font, text.char_list()) })
  }
}

// One pass of a trial, with the drafts of its rules and the shapes that it began with.
data Step { font: read Font, pass: Size, drafts: [Draft], run: [Shape], outcome: read Outcome }

fn Trial.step(self, pass: Size) -> Step {
  Step {
    font: @font,
    pass,
    drafts: @program[pass],
    run: @shaped.before(pass),
    outcome: @shaped.outcomes[pass],
  }
}

fn Step.rule_of(self, found: Match) -> RuleId { RuleId { pass: @pass, index: found.rule } }

fn Step.names(self) -> List<Text> { @run.map(shape => @font.glyphs[shape.glyph].name) }

fn Step.hosts(self) -> List<layout.Host?> {
  layout.place(@font, @run).map(placement => placement.host)
}

// The shapes that don't name a rule of this pass are just those that no rule named, unchanged. Only
// an heir, or a mark that's now on another component, names a rule without having been named by it.
fn Step.expect_changes_are_traced(self) {
  var untouched = @outcome.shapes.filter(shape => shape.rules.all(rule => rule.pass != @pass))
  bequests = @bequests()
  for at, shape in @run {
    if @outcome.matches.any(found => found.named.has(at)) { continue }
    if untouched.find(shape) is some(index) {
      _ = untouched.remove(index)
      continue
    }

    is_heir = bequests.any(each => {
      heir = @outcome.shapes[each.heir]
      heir.components == shape.components and heir == inherit(shape, each.heir, bequests)
    })

    if is_heir { continue }

    expect shape.is_mark() and @outcome.shapes.all(other => not holds(other, shape.seat))
    expect positions(0, @outcome.shapes.size).any(to => {
      moved = @outcome.shapes[to]
      rule = moved.rules.get(shape.rules.size) else return false
      moved.seat != shape.seat
        and moved
          == inherit(Shape { ..shape, seat: moved.seat, rules: shape.rules + [rule] }, to, bequests)
        and rule.pass == @pass
        and @is_to_blame(rule, shape, moved)
    })
  }

  expect untouched.is_empty()
}

fn holds(letter: Shape, seat: Size?) -> Bool { seat is some(id) and letter.components.has(id) }

// The rule took the mark's letter. If the mark had none, it put the new one in front of the mark.
fn Step.is_to_blame(self, rule: RuleId, mark: Shape, moved: Shape) -> Bool {
  if mark.seat is none { return @maker_of(moved.seat) == rule }
  @outcome.matches.any(
    found => found.rule == rule.index and found.named.any(at => holds(@run[at], mark.seat))
  )
}

// The rule of this pass that made the letter which has this seat.
fn Step.maker_of(self, seat: Size?) -> RuleId? {
  letter = try @outcome.shapes.first_where(each => holds(each, seat))
  letter.rules.last_where(id => id.pass == @pass and not @deletes(id.index))
}

fn Step.deletes(self, rule: Size) -> Bool { @drafts[rule].head.verb == "delete" }

// The matches that delete their glyph. If that would be every glyph, the first one stays.
fn Step.deletions(self) -> List<Match> {
  matches = @outcome.matches.filter(found => @deletes(found.rule))
  matches.filter(found => matches.size < @run.size or found.start() > 0)
}

// What a deleted glyph leaves, and the position of its heir among the new shapes.
data Bequest { heir: Int, characters: List<Size>, rule: RuleId }

// The heir is the letter that the glyph would be on as a mark, or else the first letter, or else
// the first mark.
fn Step.bequests(self) -> List<Bequest> {
  @deletions().map(found => {
    seat = @destination(found.start())
    heir = @outcome.shapes.find_where(letter => holds(letter, seat))
      else @outcome.shapes.find_where(shape => not shape.is_mark())
      else 0
    Bequest { heir, characters: @run[found.start()].characters, rule: @rule_of(found) }
  })
}

// Adds all that's left to the new shape at `to`.
fn inherit(take shape: Shape, to: Int, bequests: [Bequest]) -> Shape {
  for bequest in bequests {
    if bequest.heir != to { continue }
    for character in bequest.characters { shape.characters.push_unique(character) }
    shape.rules.push_unique(bequest.rule)
  }

  shape.characters.sort()
  shape
}

// Each heir has what it was left, even if a rule has just made it, and no other letter names a
// `delete`, unless it was the only glyph. If nothing else happened, the other glyphs are all there,
// in their order.
fn Step.expect_deletions_are_inherited(self) {
  bequests = @bequests()
  for to, shape in @outcome.shapes {
    if bequests.any(bequest => bequest.heir == to) {
      expect inherit(shape, to, bequests) == shape
    } else if not shape.is_mark() and @run.size > 1 {
      expect not shape.rules.any(id => id.pass == @pass and @deletes(id.index))
    }
  }

  if @outcome.matches.any(found => not @deletes(found.rule)) { return }
  deletions = @deletions()
  left = positions(0, @run.size).filter(at => deletions.all(found => found.start() != at))
  expect @outcome.shapes.map(shape => shape.glyph) == left.map(at => @run[at].glyph)
}

// The last component of the letters that came from the shapes before `at`.
fn Step.component_before(self, at: Size) -> Size? {
  var count = @run[..at].count(shape => not shape.is_mark())
  count -= @deletions().count(found => found.start() < at and not @run[found.start()].is_mark())
  for found in @outcome.matches {
    head = @drafts[found.rule].head
    if found.start() >= at or head.verb is not "replace" | "join" | "split" { continue }
    count += head.rest.words().list()[1..].count(name => not is_mark(name))
    count -= found.named.count(named => named < at and not @run[named].is_mark())
  }

  @outcome.shapes.filter(shape => not shape.is_mark()).get(count - 1)?.components.last()
}

// The seat of the mark at `at` after the pass, or of the mark that the shape there turns into.
fn Step.destination(self, at: Size) -> Size? {
  seat = @run[at].seat else return @component_before(at)
  if @outcome.shapes.any(letter => holds(letter, seat)) { return seat }
  taker = @outcome.matches.first_where(found => found.named.any(named => holds(@run[named], seat)))
    else panic("only a rule can take a letter away")
  @destination(taker.start())
}

// A letter that turns into a mark goes to the letter before it, and its marks go with it. Any other
// mark that no rule names stays on its component, or else goes to a letter that's put before it.
fn Step.expect_marks_are_seated(self) {
  for at, shape in @run {
    goes_on = if @outcome.matches.first_where(found => found.named.has(at)) is some(naming) {
      naming.start() == at
        and @drafts[naming.rule].head is :to_mark | :below_form | :attach | :move | :move_back
          | :move_down
    } else {
      shape.is_mark()
    }

    if not goes_on { continue }
    seat = @destination(at)
    expect @outcome.shapes.any(mark => {
      mark.is_mark() and mark.characters.has(shape.characters[0]) and mark.seat == seat
    })
  }
}

// Going down the new shapes, one meets the glyphs that each `reorder` took in the order of its
// line.
fn Step.expect_reorders_hold(self) {
  for found in @outcome.matches {
    rule = @rule_of(found)
    :reorder(order) = @font.rule(rule).action else continue
    var next = 0
    for index in found.spell_out(order) {
      taken = @run[found.named[index]]
      row = @outcome.shapes[next..].find_where(shape => {
        shape.glyph == taken.glyph
          and shape.rules.has(rule)
          and taken.characters.all(character => shape.characters.has(character))
      }) else panic("the glyph isn't behind those that the rule puts before it")

      next += row + 1
    }
  }
}

// The match named the shape at `at`, or took its letter, or came before it while it had none. Or a
// `reorder` moved it among marks that had none, and the match made the letter that it's `now` on.
fn Step.affects(self, found: Match, at: Size, now: Shape) -> Bool {
  shape = @run[at]
  if found.named.has(at) { return true }
  if shape.seat is none { return shape.is_mark() and found.start() < at }

  took_its_letter = found.named.any(named => holds(@run[named], shape.seat))
    and not @outcome.shapes.any(letter => holds(letter, shape.seat))
  made_its_letter = found.start() < at and @maker_of(now.seat) == @rule_of(found)
  took_its_letter or (made_its_letter and @is_reordered_with_letterless(at))
}

// A `reorder` names the mark at `at`, and begins with one that has no letter.
fn Step.is_reordered_with_letterless(self, at: Size) -> Bool {
  naming = @outcome.matches.first_where(found => found.named.has(at)) else return false
  first = @run[naming.start()]
  @drafts[naming.rule].head.verb == "reorder" and first.is_mark() and first.seat is none
}

// A shape names a rule only if that rule did something to a shape that it came from.
fn Step.expect_no_rule_is_wrongly_blamed(self) {
  for shape in @outcome.shapes {
    sources = positions(0, @run.size)
      .filter(at => @run[at].characters.all(character => shape.characters.has(character)))
    for rule in shape.rules.filter(id => id.pass == @pass) {
      expect @outcome.matches.any(found => {
        found.rule == rule.index and sources.any(at => @affects(found, at, shape))
      })
    }
  }
}

// No mark offers an anchor here, so each is held by its letter's.
fn Step.expect_anchors_meet(self) {
  run = @outcome.shapes
  placements = layout.place(@font, run)
  for at, mark in run {
    if mark.anchor is none { continue }
    host = placements[at].host else continue
    name = @font.glyphs[run[host.letter].glyph].name
    if name == "i" {
      expect placements[at].attachment == :anchor_missing
      continue
    }

    (x, y) = if name != "f_i" {
      (100, 700)
    } else if host.component == 1 {
      (130, 720)
    } else {
      (400, 690)
    }

    letter = placements[host.letter].origin
    expect placements[at].origin.x - mark.shift.x + 10 == letter.x + x
    expect placements[at].origin.y - mark.shift.y + 400 == letter.y + y
  }
}

// The generated rules have no names, so the trace calls each "line N".
fn lines_named_in(row: Str) -> List<Int> {
  row.split_text("line ")[1..].map(rest => {
    rest[..rest.skip(0, ascii_set("0123456789"))].to_int() else panic("a line has a number")
  })
}

fn lines_of(font: Font, rules: [RuleId]) -> List<Int> { rules.map(id => font.rule(id).line) }

// Reads the trace back. Each match has a line, and each glyph's row has the rules behind it.
fn expect_rules_are_printed(trial: Trial, printed: Str) {
  Trial { font, shaped, .. } = trial
  sections = printed.split_text("\n\n")[2..].map(section => section.lines())
  expect sections.size == shaped.outcomes.size + 1
  for pass, outcome in shaped.outcomes {
    lines = sections[pass]
    changes = lines.filter(line => line.starts_with("  line "))
    expect changes.flat_map(line => lines_named_in(line))
      == lines_of(font, outcome.matches.map(found => RuleId { pass, index: found.rule }))

    for at, row in lines.last_items(outcome.shapes.size) {
      expect lines_named_in(row.cut_text("follows").0)
        == lines_of(font, outcome.shapes[at].rules.filter(id => id.pass == pass))
    }
  }

  expect sections[sections.size - 1][2..].map(row => lines_named_in(row))
    == shaped.finished().map(shape => lines_of(font, shape.rules))
}

fn Step.label(self, at: Int) -> Text { "{@font.glyphs[@run[at].glyph].name}#{at + 1}" }

// Returns what's printed for the pass, between its name and its table.
fn Step.lines_above_table(self, printed: Str) -> List<Text> {
  section = printed.cut_text("\npass p{@pass}\n").1 else panic("each pass is printed")
  section.cut_text("#  glyph").0.trim_end().lines().map(line => "{line}")
}

fn Step.expect_losses_are_reported(self, printed: Str) {
  lines = @lines_above_table(printed)
  @expect_losses_are_listed(lines)
  @expect_positioning_adds_up(lines)
}

// Right under a `replace`, a `join`, a `split` or a `delete`, each glyph that it took says what it
// had.
fn Step.expect_losses_are_listed(self, lines: [Text]) {
  var expected = List<Text>()
  deletions = @deletions()
  for found in @outcome.matches {
    expected.push("a match")
    is_replaced = @drafts[found.rule].head.verb is "replace" | "join" | "split"
    if not (is_replaced or deletions.has(found)) { continue }
    for at in found.named {
      shape = @run[at]
      had = (if shape.anchor is none { "" } else { " and attachment" })
        + (if shape.shift.x == 0 and shape.shift.y == 0 { "" } else { " and move" })
        + (if shape.kerning == 0 { "" } else { " and kerning" })
      if had.strip_prefix(" and ") is some(words) {
        expected.push("    {@label(at)} loses its {words}")
      }
    }
  }

  listed = lines
    .filter(line => not line.starts_with("  not ") and line != "  no rule applied")
    .map(line => if line.starts_with("  line ") { "a match" } else { "{line}" })
  expect listed == expected
}

// Whatever the rules are, the glyphs end up with all that they had or were given, less just what
// the trace says that they lost.
fn Step.expect_positioning_adds_up(self, lines: [Text]) {
  var left = copy @run
  for found in @outcome.matches {
    edit shape = left[found.start()]
    match @font.passes[@pass].rules[found.rule].action {
      :attach(anchor) => shape.anchor = anchor
      :move(offset) => shape.shift = shape.shift.plus(offset)
      :kern(space) => shape.kerning += space
      else => {}
    }
  }

  for at, edit shape in left {
    line = lines.first_where(each => each.starts_with("    {@label(at)} loses ")) else continue
    if line.contains(" attachment") { shape.anchor = none }
    if line.contains(" move") { shape.shift = Point { x: 0, y: 0 } }
    if line.contains(" kerning") { shape.kerning = 0 }
  }

  handed_on = @deletions().flat_map(found => @run[found.start()].characters)
  expect positioning_of(left, handed_on) == positioning_of(@outcome.shapes, handed_on)
}

// Lists the anchor, move and kerning of each shape that has any, with its characters. Those that
// the pass handed on can't tell one shape from another.
fn positioning_of(run: [Shape], handed_on: [Size]) -> List<Text> {
  run
    .map(
      shape => (
        shape.characters.filter(each => not handed_on.has(each)),
        shape.anchor else "",
        shape.shift,
        shape.kerning,
      )
    )
    .filter(((_, anchor, shift, kerning)) => {
      anchor != "" or shift != Point { x: 0, y: 0 } or kerning != 0
    })
    .map(entry => "{entry}")
    .sorted()
}

// Each rule that could begin at a glyph, but didn't, has a line. If it matches there, that names
// the rule which has the glyph.
fn Step.expect_misses_are_explained(self, printed: Str) {
  (names, hosts) = (@names(), @hosts())
  titles = @font.passes[@pass].rules.map(rule => "line {rule.line}")
  var expected = List<Text>()
  for at in 0..@run.size {
    for index, draft in @drafts {
      if not can_begin(draft, names[at]) { continue }
      miss = "  not {titles[index]} at {@label(at)}"
      if model_miss(draft, names, hosts, at) is some(reason) {
        expected.push("{miss}: {reason}")
        continue
      }

      winner = @outcome.matches.first_where(found => found.start() <= at < found.end())
        else panic("where a rule matches, some rule applies")
      if winner.start() < at {
        expected.push("{miss}: it matches, but inside the match of {titles[winner.rule]}")
      } else if winner.rule != index {
        expected.push("{miss}: it matches, but {titles[winner.rule]} comes first")
      }
    }
  }

  expect @lines_above_table(printed).filter(line => line.starts_with("  not ")) == expected
}

// Checks the shapes that each pass leaves.
fn expect_right_shapes(trial: Trial) {
  for pass in 0..trial.program.size {
    step = trial.step(pass)
    step.expect_model_matches()
    step.expect_marks_are_seated()
    step.expect_anchors_meet()
    step.expect_deletions_are_inherited()
    step.expect_changes_are_traced()
    step.expect_no_rule_is_wrongly_blamed()
    step.expect_reorders_hold()
  }
}

// Checks the shapes, and then what's printed about them with --why.
fn expect_right_trace(trial: Trial) {
  expect_right_shapes(trial)

  printed = report.trace(trial.font, trial.text, report.View { explains_misses: true })
  expect printed.contains("\nclusters\n")
  expect_rules_are_printed(trial, printed)
  for pass in 0..trial.program.size {
    step = trial.step(pass)
    step.expect_losses_are_reported(printed)
    step.expect_misses_are_explained(printed)
  }
}

test "each pass matches as the model does, and traces what it changes" (
  program: Program,
  typed: List<Typed>,
) {
  for_each_trial(program, [text_of(typed)], expect_right_trace)
}

test "however letters are joined, split and moved, each mark stays on the one it was typed on" (
  program: Program,
  typed: List<Typed>,
) {
  font = compile(program.map(drafts => drafts.filter(draft => draft.head.is_gentle)))
  run = samples.shaped(font, text_of(typed))
  placements = layout.place(font, run)
  for position, mark in typed {
    if not is_mark(mark.name) { continue }
    expect run.count(shape => shape.characters.has(position)) == 1
    at = run.find_where(shape => shape.characters == [position]) else panic("the mark is lost")
    expect font.glyphs[run[at].glyph].name == mark.name

    base = typed[..position].find_last_where(each => not is_mark(each.name)) else {
      expect placements[at].host is none
      continue
    }

    host = placements[at].host else panic("the mark has lost its letter")
    letter = run[host.letter]
    expect letter.characters.has(base)
    expect font.glyphs[letter.glyph].name.split('_').get(host.component - 1)
      == typed[base].name.split('_').last()
  }
}

// Two rules meet only in a few texts, which random programs seldom hit.
test "where any two rules meet, each mark has the right letter and names the right rules" {
  first = each(Head.all)
  texts = texts_of(3, Typed.all)
  for second in Head.all {
    for_each_trial([pass_of([first, second], :marks)], texts, expect_right_shapes)
  }
}

// What a deleted glyph's letter is depends on what the same pass does to the glyphs before it.
test "whatever else a pass does, a deleted glyph's characters and marks go to the right letter" {
  drafts = pass_of([each(Head.all), each(:drop_i, :drop_letter), :drop_acute], :dot)
  for_each_trial([drafts], texts_of(5), expect_right_shapes)
}

test "whatever else a pass does, the glyphs that a reorder took stand in its order" {
  drafts = pass_of([each(Head.all), :mark_ahead], :nothing)
  for_each_trial([drafts], texts_of(5), expect_right_shapes)
}

test "a mark that a reorder moves among letterless ones names no rule but its new letter's" {
  drafts = pass_of([:to_letter, :mark_ahead, each(Head.all)], :nothing)
  for_each_trial([drafts], texts_of(5), expect_right_shapes)
}

// Some of these undo others, in whole or in part.
const positioners: List<Head> = [:attach, :move, :move_back, :move_down, :kern, :unkern, :lift]

test "however the glyphs have been positioned, each kind of rule says just what they lose" {
  chosen = positioners.filter(_ => each(false, true))
  for last in Head.all {
    program = (chosen + [last]).map(head => pass_of([head], :marks))
    for_each_trial(program, ["'f'f,i,'fFi,f'i"], trial => {
      step = trial.step(chosen.size)

      // No character types the ligatures that those two begin with.
      expect step.outcome.matches.is_empty() == (last is :ff_i | :split_ffi)

      view = report.View { only_passes: ["p{step.pass}"] }
      step.expect_losses_are_reported(report.trace(trial.font, trial.text, view))
    })
  }
}

// The first pass makes the rules' positions in their pass differ from those in the file.
test "whichever of three rules wins, --why names it for the others" {
  heads: List<Head> = [:fi, :ff, :ffi, :kern, :attach, :swap_marks]
  rivals = pass_of([each(heads), each(heads), each(heads)], :marks)
  for_each_trial([pass_of([:keep], :nothing), rivals], ["ffi,'f'fff,'i"], expect_right_trace)
}

// A place with a sign needs a run of its glyphs, which random texts seldom have.
test "on every short text, rules and contexts with signs are read as the model reads them" {
  skipped = each(Skipped.all)
  head: Head = each(:keep_run, :syllable, :hook, :marks_back)
  var drafts = List<Draft>()
  for signed in Signed.all {
    for (is_after, is_negated) in [(true, true), (true, false), (false, true), (false, false)] {
      clause = Clause { is_after, is_negated, pattern: :signed(signed) }
      drafts.push(Draft { head, clause, skipped })
    }
  }

  for_each_trial([drafts + pass_of([head], skipped)], texts_of(5), expect_right_trace)
}
