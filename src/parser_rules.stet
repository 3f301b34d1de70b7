// Reads passes and their rules.
part of parser

// pass NAME [skip MARKS]
fn Parser.pass_declaration(edit self) {
  name = @reader.next(:word, "a name")
  if @font.passes.any(pass => pass.name == name.text) {
    fail name.mistake("there's already a pass named {name.text}")
  }

  @pass_skip = if @reader.eat("skip") { @skip() } else { :nothing }
  @font.passes.push(Pass(name.text))
}

// NAME: RULE
fn Parser.named_rule(edit self, name: Token) {
  if not @rule_names.add(name.text) {
    fail name.mistake("there's already a rule named {name.text}")
  }

  @rule(name.text, @reader.next(:word, "a rule"))
}

// VERB ... CONTEXT... [skip MARKS]
fn Parser.rule(edit self, name: Str?, verb: Token) {
  (input, action) = match verb.text {
    "keep" => (@places(), Action.keep)
    "replace" | "join" | "split" => @substitution(verb)
    "reorder" => @reordering()
    "attach" => @attachment()
    "move" => @movement()
    "kern" => @kerning(verb)
    "delete" => @deletion()
    else => fail verb.mistake("`{verb.text}` doesn't begin a declaration or a rule")
  }

  var contexts = List<Context>()
  while @context() is some(context) { contexts.push(context) }
  skip = if @reader.eat("skip") { @skip() } else { @pass_skip }

  edit pass = @font.passes.last() else fail verb.mistake("a rule needs a `pass` line above it")
  pass.add(Rule { name, line: @lines.line_at(verb.offset), input, action, contexts, skip })
}

// [not] after GLYPHS..., or [not] before GLYPHS...
fn Parser.context(edit self) -> Context? {
  is_negated = @reader.eat("not")
  side = @side() else {
    if is_negated { fail @reader.expected("`after` or `before`") }
    return none
  }

  Context { side, is_negated, places: @places(are_reversed: side == :after) }
}

fn Parser.side(edit self) -> Side? {
  if @reader.eat("after") { :after } else if @reader.eat("before") { :before } else { none }
}

fn Parser.skip(edit self) -> Skip {
  if @reader.eat("marks") { return :marks }
  if @reader.eat("nothing") { return :nothing }
  :only(@mark_set("skipped"))
}

// Reads a set of glyphs that all have to be marks, in order to be `treated` so.
fn Parser.mark_set(edit self, treated: Str) -> GlyphSet {
  start = copy @reader.peek()
  set = @glyph_set()
  for id in set.members.value {
    glyph = @font.glyphs[id]
    if not glyph.is_mark() {
      fail start.mistake("{glyph.name} isn't a mark, so it can't be {treated}")
    }
  }

  set
}

// Reads one or more sets of glyphs.
fn Parser.sequence(edit self) -> List<GlyphSet> {
  var sets: List<GlyphSet> = [@glyph_set()]
  while begins_glyph_set(@reader.peek()) { sets.push(@glyph_set()) }
  sets
}

// Reads one or more places, each of which may have a sign, and returns them in the order in which
// they're matched.
fn Parser.places(edit self, are_several: Bool = false, are_reversed: Bool = false) -> List<Place> {
  var places = List<Place>(), signs = List<(Size, Token)>()
  loop {
    var place = Place { glyphs: @glyph_set() }
    if @reader.eat_sign() is some(sign) {
      place.sign = if sign.text == "*" { Sign.repeated } else { Sign.optional }
      signs.push((places.size, sign))
    }

    places.push(place)

    // A lone place with a sign is refused below, at that sign.
    needs_more = are_several and places.size == 1 and signs.is_empty()
    if not (needs_more or begins_glyph_set(@reader.peek())) { break }
  }

  if signs.size == places.size {
    fail signs[0].1.mistake("all of these places have signs, but at least one has to have none")
  }

  if are_reversed { places.reverse() }
  for (written, sign) in signs {
    index = if are_reversed { places.size - 1 - written } else { written }
    check_overlap(@font, sign, places[index].glyphs, upcoming(places[index + 1..]))
  }

  places
}

// Refuses a place with a sign if it would be unclear whether a glyph is for it or for a rival.
fn check_overlap(font: Font, sign: Token, glyphs: GlyphSet, rivals: [Place]) {
  for rival in rivals {
    for id in glyphs.members.value {
      if not rival.glyphs.has(id) { continue }
      shared = font.glyphs[id].name
      fail sign.mistake(
        "{glyphs.label}{sign.text} shares the glyph {shared} with {rival.glyphs.label}, which could come next"
      )
    }
  }
}

fn begins_glyph_set(token: Token) -> Bool {
  token.kind == :class or token.text == "[" or is_glyph_name(token.text)
}

// attach MARKS to ANCHOR
fn Parser.attachment(edit self) -> (List<Place>, Action) {
  marks = @mark_set("attached")
  @reader.demand("to")
  anchor = @reader.next(:word, "an anchor's name")
  for id in marks.members.value {
    mark = @font.glyphs[id]
    if mark.attachment_point(anchor.text) is none {
      fail anchor.mistake("no anchor _{anchor.text} is declared above for {mark.name}")
    }
  }

  ([Place { glyphs: marks }], :attach(anchor.text))
}

// move GLYPHS by X Y
fn Parser.movement(edit self) -> (List<Place>, Action) {
  glyphs = @glyph_set()
  @reader.demand("by")
  ([Place { glyphs }], :move(@point()))
}

// kern GLYPHS by N
fn Parser.kerning(edit self, verb: Token) -> (List<Place>, Action) {
  letters = @glyph_set()
  for id in letters.members.value {
    glyph = @font.glyphs[id]
    if glyph.is_mark() {
      fail verb.mistake("{glyph.name} is a mark, so it has no advance to kern")
    }
  }

  @reader.demand("by")
  ([Place { glyphs: letters }], :kern(@distance()))
}

// delete GLYPHS
fn Parser.deletion(edit self) -> (List<Place>, Action) {
  ([Place { glyphs: @glyph_set() }], :delete)
}

// reorder GLYPHS GLYPHS... -> N N...
fn Parser.reordering(edit self) -> (List<Place>, Action) {
  input = @places(are_several: true)
  @reader.demand("->")
  var order = Set<Size>()
  while order.size < input.size {
    token = copy @reader.peek()
    position = @reader.number("a position", 1, input.size)
    if not order.add(position - 1) { fail token.mistake("{position} is listed twice") }
  }

  (input, :reorder(order.keys()))
}

// replace GLYPHS -> GLYPHS
// join GLYPHS GLYPHS... -> GLYPHS
// split GLYPHS -> GLYPHS GLYPHS...
fn Parser.substitution(edit self, verb: Token) -> (List<Place>, Action) {
  input = @operands(are_several: verb.text == "join")
  @reader.demand("->")
  outputs = @outputs(are_several: verb.text == "split")
  place = paired_place(input, outputs)
  results = pair_up(verb, input[place], outputs)
  check_components(@font, verb, input[..place] + input[place + 1..], results)
  (input.map(glyphs => Place { glyphs }), :substitute(Substitution { place, results }))
}

// A list on the right is paired with the first place that has several glyphs. If there's no such
// list or place, it's the first place whose glyphs are checked one by one.
fn paired_place(input: [GlyphSet], outputs: [GlyphList]) -> Size {
  if outputs.all(list => list.entries.size == 1) { return 0 }
  input.find_where(set => set.members.size > 1) else 0
}

fn Parser.operands(edit self, are_several: Bool) -> List<GlyphSet> {
  var sets: List<GlyphSet> = [@glyph_set()]
  if are_several { sets.append(@sequence()) }
  sets
}

// Several letters may share one form, so these lists can repeat a glyph.
fn Parser.outputs(edit self, are_several: Bool) -> List<GlyphList> {
  var lists: List<GlyphList> = [@glyph_list(may_repeat: true)]
  while are_several and (lists.size < 2 or begins_glyph_set(@reader.peek())) {
    lists.push(@glyph_list(may_repeat: true))
  }

  lists
}

// Refuses a substitution that would leave it unclear which component a mark ends up on. If several
// components go in, then just as many have to come out, unless they all turn into marks.
fn check_components(
  font: Font,
  verb: Token,
  other_places: [GlyphSet],
  results: Map<GlyphId, Replacement>,
) {
  counts = other_places.map(set => set.members.map(id => Int(font.glyphs[id].component_count)))
  fewest = counts.sum(each => each.min() else panic("no set is empty"))
  most = counts.sum(each => each.max() else panic("no set is empty"))
  for paired, glyphs in results {
    given = font.component_count(glyphs)
    for others in [fewest, most] {
      taken = font.glyphs[paired].component_count + others
      if taken == given or given == 0 or font.glyphs[paired].component_count + most <= 1 {
        continue
      }

      fail verb.mistake(
        "{font.names(glyphs)} has {given.with_noun("component", "components")}, but takes the place of {taken}"
      )
    }
  }
}

// Returns what each glyph of `paired` turns into. An output of one entry serves them all, and a
// larger one is paired with `paired` by position.
fn pair_up(verb: Token, paired: GlyphSet, outputs: [GlyphList]) -> Map<GlyphId, Replacement> {
  size = paired.members.size
  if outputs.first_where(list => list.entries.size != 1 and list.entries.size != size)
      is some(odd) {
    fail verb.mistake(
      "{paired.label} has {size.with_noun("glyph", "glyphs")}, but {odd.label} has {odd.entries.size}"
    )
  }

  var results = Map<GlyphId, Replacement>()
  for index, glyph in paired.members.keys() {
    results[glyph] =
      outputs.map(list => list.entries[if list.entries.size == 1 { 0 } else { index }])
  }

  results
}
