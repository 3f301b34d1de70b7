// Reads passes and their rules.
part of parser

// pass NAME [skip MARKS]
fn Parser.pass_declaration(edit self) {
  name = @reader.next(:word, "a name")
  if @font.passes.any(pass => pass.name == name.text) {
    fail name.mistake("there's already a pass named {name.text}")
  }

  @pass_skip = if @reader.eat("skip") { @skip() } else { :nothing }
  @font.passes.push(Pass(name.text))
}

// NAME: RULE
fn Parser.named_rule(edit self, name: Token) {
  if not @rule_names.add(name.text) {
    fail name.mistake("there's already a rule named {name.text}")
  }

  @rule(name.text, @reader.next(:word, "a rule"))
}

// VERB ... CONTEXT... [skip MARKS]
fn Parser.rule(edit self, name: Str?, verb: Token) {
  (input, action) = match verb.text {
    "keep" => (@own_places(), Action.keep)
    "replace" | "join" | "split" => @substitution(verb)
    "reorder" => @reordering()
    "attach" => @attachment()
    "move" => @movement()
    "kern" => @kerning(verb)
    "delete" => @deletion()
    else => fail verb.mistake("`{verb.text}` doesn't begin a declaration or a rule")
  }

  var contexts = List<Context>()
  while @context() is some(context) { contexts.push(context) }
  skip = if @reader.eat("skip") { @skip() } else { @pass_skip }

  edit pass = @font.passes.last() else fail verb.mistake("a rule needs a `pass` line above it")
  pass.add(Rule { name, line: @lines.line_at(verb.offset), input, action, contexts, skip })
}

// [not] after GLYPHS..., or [not] before GLYPHS...
fn Parser.context(edit self) -> Context? {
  is_negated = @reader.eat("not")
  side = @side() else {
    if is_negated { fail @reader.expected("`after` or `before`") }
    return none
  }

  var written = @written_places()
  if side == :after { written.reverse() }
  Context { side, is_negated, places: checked_places(@font, written) }
}

fn Parser.side(edit self) -> Side? {
  if @reader.eat("after") { :after } else if @reader.eat("before") { :before } else { none }
}

fn Parser.skip(edit self) -> Skip {
  if @reader.eat("marks") { return :marks }
  if @reader.eat("nothing") { return :nothing }
  :only(@mark_set("skipped"))
}

// Reads a set of glyphs that all have to be marks, in order to be `treated` so.
fn Parser.mark_set(edit self, treated: Str) -> GlyphSet {
  start = copy @reader.peek()
  set = @glyph_set()
  for id in set.members.value {
    glyph = @font.glyphs[id]
    if not glyph.is_mark() {
      fail start.mistake("{glyph.name} isn't a mark, so it can't be {treated}")
    }
  }

  set
}

// Reads one or more lists of glyphs that stand side by side, each by `read_list`.
fn Parser.row<T>(edit self, read_list: fn(edit Parser) -> T fails Mistake) -> List<T> {
  var lists: List<T> = [read_list(edit self)]
  while begins_glyph_set(@reader.peek()) { lists.push(read_list(edit self)) }
  lists
}

// Refuses a row that has just been read, if it ended after one list.
fn Parser.demand_several<T>(self, row: [T]) {
  if row.size == 1 { fail @not_a_glyph() }
}

// A place as it's written, so that a mistake can be reported at its sign.
data WrittenPlace { glyphs: GlyphSet, sign: Token? }

fn Parser.written_places(edit self) -> List<WrittenPlace> {
  @row((edit parser) => WrittenPlace { glyphs: parser.glyph_set(), sign: parser.reader.eat_sign() })
}

// Reads the places of a `keep` or a `reorder`, which are matched in the order written.
fn Parser.own_places(edit self) -> List<Place> {
  written = @written_places()
  checked_places(@font, written)
}

// Takes the places in the order in which they're matched. If their signs are wrong, the mistake is
// at the one that's leftmost in the file.
fn checked_places(font: Font, take written: List<WrittenPlace>) -> List<Place> {
  var places = List<Place>(), signs = List<(Size, Token)>()
  for index, WrittenPlace { glyphs, sign } in take written {
    places.push(Place { glyphs, sign: sign.map(meaning_of) })
    if take sign is some(token) { signs.push((index, token)) }
  }

  signs.sort_by(((_, sign)) => sign.offset)
  if signs.size == places.size {
    fail signs[0].1.mistake("all of these places have signs, but at least one has to have none")
  }

  for (index, sign) in signs {
    check_overlap(font, sign, places[index].glyphs, upcoming(places[index + 1..]))
  }

  places
}

fn meaning_of(sign: Token) -> Sign {
  if sign.text == "*" { :repeated } else { :optional }
}

// Refuses a place with a sign if it would be unclear whether a glyph is for it or for a rival.
fn check_overlap(font: Font, sign: Token, glyphs: GlyphSet, rivals: [Place]) {
  for rival in rivals {
    for id in glyphs.members.value {
      if not rival.glyphs.has(id) { continue }
      shared = font.glyphs[id].name
      fail sign.mistake(
        "{glyphs.label}{sign.text} shares the glyph {shared} with {rival.glyphs.label}, which could come next"
      )
    }
  }
}

fn begins_glyph_set(token: Token) -> Bool {
  token.kind == :class or token.text == "[" or is_glyph_name(token.text)
}

// attach MARKS to ANCHOR
fn Parser.attachment(edit self) -> (List<Place>, Action) {
  marks = @mark_set("attached")
  @reader.demand("to")
  anchor = @reader.next(:word, "an anchor's name")
  for id in marks.members.value {
    mark = @font.glyphs[id]
    if mark.attachment_point(anchor.text) is none {
      fail anchor.mistake("no anchor _{anchor.text} is declared above for {mark.name}")
    }
  }

  ([Place { glyphs: marks }], :attach(anchor.text))
}

// move GLYPHS by X Y
fn Parser.movement(edit self) -> (List<Place>, Action) {
  glyphs = @glyph_set()
  @reader.demand("by")
  ([Place { glyphs }], :move(@point()))
}

// kern GLYPHS by N
fn Parser.kerning(edit self, verb: Token) -> (List<Place>, Action) {
  letters = @glyph_set()
  for id in letters.members.value {
    glyph = @font.glyphs[id]
    if glyph.is_mark() {
      fail verb.mistake("{glyph.name} is a mark, so it has no advance to kern")
    }
  }

  @reader.demand("by")
  ([Place { glyphs: letters }], :kern(@distance()))
}

// delete GLYPHS
fn Parser.deletion(edit self) -> (List<Place>, Action) {
  ([Place { glyphs: @glyph_set() }], :delete)
}

// reorder GLYPHS GLYPHS... -> N N...
fn Parser.reordering(edit self) -> (List<Place>, Action) {
  input = @own_places()
  @demand_several(input)
  @reader.demand("->")
  var order = Set<Size>()
  while order.size < input.size {
    token = copy @reader.peek()
    position = @reader.number("a position", 1, input.size)
    if not order.add(position - 1) { fail token.mistake("{position} is listed twice") }
  }

  (input, :reorder(order.keys()))
}

// replace GLYPHS -> GLYPHS
// join GLYPHS GLYPHS... -> GLYPHS
// split GLYPHS -> GLYPHS GLYPHS...
fn Parser.substitution(edit self, verb: Token) -> (List<Place>, Action) {
  input = @operands(verb.text == "join", (edit parser) => parser.glyph_set())
  @reader.demand("->")

  // Several letters may share one form, so these lists can repeat a glyph.
  outputs = @operands(verb.text == "split", (edit parser) => parser.glyph_list(may_repeat: true))

  // If nothing is paired, the results are all alike, and are listed by the first place's glyphs.
  place = paired_place(input, outputs) else 0
  results = pair_up(verb, input[place], outputs)
  check_components(@font, verb, input[..place] + input[place + 1..], results)
  (input.map(glyphs => Place { glyphs }), :substitute(Substitution { place, results }))
}

// A list on the right is paired with the first place that has several glyphs, if there are both.
fn paired_place(input: [GlyphSet], outputs: [GlyphList]) -> Size? {
  if outputs.all(list => list.entries.size == 1) { return none }
  input.find_where(set => set.members.size > 1)
}

// Reads one side of a substitution, which is either several lists or just one.
fn Parser.operands<T>(
  edit self,
  are_several: Bool,
  read_list: fn(edit Parser) -> T fails Mistake,
) -> List<T> {
  if not are_several { return [read_list(edit self)] }

  lists = @row(read_list)
  @demand_several(lists)
  lists
}

// Refuses a substitution that would leave it unclear which component a mark ends up on.
fn check_components(
  font: Font,
  verb: Token,
  other_places: [GlyphSet],
  results: Map<GlyphId, Replacement>,
) {
  counts = other_places.map(set => set.members.map(id => Int(font.glyphs[id].component_count)))
  fewest = counts.sum(each => each.min() else panic("no set is empty"))
  most = counts.sum(each => each.max() else panic("no set is empty"))
  for paired, glyphs in results {
    own = font.glyphs[paired].component_count
    given = font.component_count(glyphs)
    taken = unmatched_count(own + fewest, own + most, given) else continue
    fail verb.mistake(
      "{font.names(glyphs)} has {given.with_noun("component", "components")}, but takes the place of {taken}"
    )
  }
}

// A rule takes from `fewest` to `most` components. If that can be several, then it has to give just
// as many, unless they all turn into marks. Returns a number that it can take but doesn't give.
fn unmatched_count(fewest: Int, most: Int, given: Int) -> Int? {
  can_take_several = most > 1
  gives_only_marks = given == 0
  if gives_only_marks or not can_take_several { return none }
  if fewest != given { fewest } else if most != given { most } else { none }
}

// Returns what each glyph of `paired` turns into. An output of one entry serves them all, and a
// larger one is paired with `paired` by position.
fn pair_up(verb: Token, paired: GlyphSet, outputs: [GlyphList]) -> Map<GlyphId, Replacement> {
  size = paired.members.size
  if outputs.first_where(list => list.entries.size != 1 and list.entries.size != size)
      is some(odd) {
    fail verb.mistake(
      "{paired.label} has {size.with_noun("glyph", "glyphs")}, but {odd.label} has {odd.entries.size}"
    )
  }

  var results = Map<GlyphId, Replacement>()
  for index, glyph in paired.members.keys() {
    results[glyph] =
      outputs.map(list => list.entries[if list.entries.size == 1 { 0 } else { index }])
  }

  results
}
