// Tries every reorder of up to four letters and marks, with a mark to look past behind each. That's
// done alone, and after other rules in its pass. Those with signs are compared with the same rules
// written out.
import ./layout
import ./report
import ./samples
import ./shapes { ComponentId, Shape }

// Every order of the positions below `size`.
fn orders(size: Size) -> List<List<Size>> {
  if size == 0 { return [[]] }
  orders(size - 1)
    .flat_map(order => List.filled_by(size, at => order[..at] + [size - 1] + order[at..]))
}

// A reorder whose places are each the letter a or the mark acute.
data Reorder { names: List<Str>, order: List<Size> }

fn reorders_of(size: Size) -> List<Reorder> {
  var reorders = List<Reorder>()
  for choice in 0..1 << size {
    names = List.filled_by(size, at => if ((choice >> at) & 1) == 0 { "a" } else { "acute" })
    for order in orders(size) { reorders.push(Reorder { names, order }) }
  }

  reorders
}

fn numbers_of(order: [Size]) -> Text { order.map(index => "{index + 1}").join(" ") }

fn Reorder.rule(self) -> Text { "reorder {@names.join(" ")} -> {numbers_of(@order)}" }

// The text that it matches, with a hat behind each glyph.
fn Reorder.text(self) -> Text {
  @names.map(name => if name == "a" { "a^" } else { "'^" }).join("")
}

// Of these glyphs, returns the nearest letter before `glyph`. A glyph is known by the position of
// its character.
fn letter_ahead_of(glyph: Size, glyphs: [Size], text: Str) -> Size? {
  at = glyphs.find(glyph) else panic("the glyph is listed")
  glyphs[..at].last_where(each => text[each].is_letter())
}

fn expect_reordered(reorder: Reorder) {
  font = samples.font_with("pass p\n{reorder.rule()} skip hat")
  text = "b^" + reorder.text()
  run = samples.shaped(font, text)
  typed: List<Size> = List.filled_by(text.size, at => at)
  drawn = run.map(shape => shape.characters[0])

  // The named glyphs come in the order that the rule gives.
  wanted: List<Size> = [typed[0]] + reorder.order.map(index => typed[2 + 2 * index])
  expect drawn.filter(glyph => wanted.has(glyph)) == wanted

  // A named mark is on the letter that it's now behind, and any other is still on its own.
  var staying = Map<Size, List<Size>>()
  for at, placement in layout.place(font, run) {
    mark = drawn[at]
    if text[mark].is_letter() { continue }
    letter = drawn[placement.host?.letter else panic("the text begins with a letter")]
    expect letter == letter_ahead_of(mark, if wanted.has(mark) { wanted } else { typed }, text)
    if letter == letter_ahead_of(mark, typed, text) { staying.get_or_insert(letter, []).push(mark) }
  }

  // The marks that stay on a letter are in the order typed, unless the rule swaps two of them.
  for _, marks in staying {
    expect marks.is_sorted() == marks.filter(mark => wanted.has(mark)).is_sorted()
  }
}

test "a reorder moves just the glyphs that it's told to, and their marks" {
  for reorder in reorders_of(each(2, 3, 4)) { expect_reordered(reorder) }
}

// What a pass does to the glyphs before a reorder's match. An earlier one has joined f and i.
table Prelude | rule: Str                  | text: Str {
  untouched   | ""                         | "bf,"
  moved       | "reorder b f_i -> 2 1"     | "bf,"
  split       | "split f_i -> f i"         | "bf,"
  to_mark     | "replace f_i -> hat_acute" | "bf,"
  into_mark   | "reorder ab b -> 2 1\njoin grave f_i -> hat_acute" | "Bb`f,"
  deleted     | "delete f_i"               | "bf,"
  none_left   | "delete [b f_i]"           | "bf,"
  no_letter   | ""                         | ","
}

// A text after a reorder, and after a `keep` in its place. A glyph is known by the position of its
// last character. `named` has those that the rule took, and `wanted` has them in its order.
data Trial {
  text: Text,
  named: List<Size>,
  wanted: List<Size>,
  run: List<Shape>,
  kept: List<Shape>,
}

fn positions_of(characters: Str, text: Str) -> List<Size> {
  all: List<Size> = List.filled_by(text.size, at => at)
  all.filter(at => characters.bytes.has(text[at]))
}

fn row_of(glyph: Size, run: [Shape]) -> Size {
  run.find_where(shape => shape.characters.last() == glyph) else panic("the glyph is there")
}

fn seat_of(glyph: Size, run: [Shape]) -> ComponentId? { run[row_of(glyph, run)].seat }

fn Trial.hats(self) -> List<Size> { positions_of("^", @text) }

// The row of the letter that has this component, or -1 for no letter.
fn Trial.letter_row(self, seat: ComponentId?) -> Int {
  id = seat else return -1
  @run.find_where(shape => shape.components.has(id)) else panic("a letter has the component")
}

// A named mark that's still behind the same letter of the match, or in front of them all, has the
// seat that it would have had anyway. Any other is on the letter that it's now behind.
fn Trial.own_seat(self, mark: Size) -> ComponentId? {
  letter = letter_ahead_of(mark, @wanted, @text)
  if letter == letter_ahead_of(mark, @named, @text) { return seat_of(mark, @kept) }
  if letter is some(glyph) { return @run[row_of(glyph, @run)].components.last() }

  first = @named.first_where(glyph => @text[glyph].is_letter()) else panic("the mark has left one")
  @kept[..row_of(first, @kept)].flat_map(shape => shape.components).last()
}

// The glyphs stand in the rule's order. A named mark has its own seat, unless that would bring it
// ahead of the mark before it, whose seat it then shares. No other mark's seat has changed.
fn Trial.expect_order_and_seats(self) {
  expect @wanted.map(glyph => row_of(glyph, @run)).is_sorted()

  for at, glyph in @wanted {
    if @text[glyph].is_letter() { continue }
    own = @own_seat(glyph)
    before = @wanted[..at].last_where(each => not @text[each].is_letter())
    earlier = if before is some(mark) { seat_of(mark, @run) } else { none }
    expect seat_of(glyph, @run)
      == if @letter_row(own) < @letter_row(earlier) { earlier } else { own }
  }

  for hat in @hats() { expect seat_of(hat, @run) == seat_of(hat, @kept) }
}

// Tries each reorder of this size after each prelude, in which the dot may also become a letter.
fn for_each_trial(size: Size, check: fn(Trial)) {
  prelude = each(Prelude.all)
  start = """
    mark grave "`"
    pass first
      join f i -> f_i skip marks
    pass second skip [hat grave]
      {prelude.rule}
      {each("", "replace dot -> b")}

    """
  for reorder in reorders_of(size) {
    font = samples.font_with(start + reorder.rule())
    keeping = samples.font_with("{start}keep {reorder.names.join(" ")}")
    for text in texts_for(prelude, reorder.text()) {
      named = positions_of("a'", text)
      check(Trial {
        text,
        named,
        wanted: reorder.order.map(index => named[index]),
        run: samples.shaped(font, text),
        kept: samples.shaped(keeping, text),
      })
    }
  }
}

// The marks before the match's first letter are shared out between f and i in each way.
fn texts_for(prelude: Prelude, matched: Str) -> List<Text> {
  if prelude == :no_letter { return [prelude.text + matched] }
  List.filled_by(
    matched.find_or_end('a') + 1,
    cut => "{prelude.text}{matched[..cut]}i{matched[cut..]}",
  )
}

test "whatever its pass does to the letters before it, a reorder's glyphs stand in its order" {
  for_each_trial(each(2, 3, 4), trial => trial.expect_order_and_seats())
}

// The glyph that a mark goes along with if it can't keep its order. That's the nearest one before
// it that the rule names, and doesn't send to another letter.
fn Trial.carrier_of(self, hat: Size) -> Size? {
  @named.last_where(glyph => glyph < hat and seat_of(glyph, @run) == seat_of(glyph, @kept))
}

// Each hat keeps its old order with the named marks on its letter, unless the rule swaps two of
// them from either side of it. The hats that can do so keep their order with each other too.
fn Trial.expect_hats_in_order(self) {
  var orderly = Map<Int, List<Size>>()
  for hat in @hats() {
    letter = @letter_row(seat_of(hat, @run))
    marks = @wanted.filter(
      glyph => not @text[glyph].is_letter() and @letter_row(seat_of(glyph, @run)) == letter
    )

    ahead = marks.filter(mark => row_of(mark, @run) < row_of(hat, @run))
    if marks.map(mark => mark > hat).is_sorted() {
      expect ahead == marks.filter(mark => mark < hat)
      orderly.get_or_insert(letter, []).push(row_of(hat, @run))
    } else {
      carried = @wanted[..(@wanted.find_where(glyph => glyph == @carrier_of(hat)) else -1) + 1]
      expect ahead == marks.filter(mark => carried.has(mark))
    }
  }

  for _, rows in orderly { expect rows.is_sorted() }
}

test "a mark that a reorder looks past keeps its order with those that end up on its letter" {
  for_each_trial(each(2, 3, 4), trial => trial.expect_hats_in_order())
}

// A place's sign, and how many glyphs the text has for it.
table Filling | sign: Str | count: Size {
  plain       | ""        | 1
  absent      | "?"       | 0
  present     | "?"       | 1
  empty       | "*"       | 0
  single      | "*"       | 1
  several     | "*"       | 3
}

// Each of the three places has a letter or a mark of its own, which is typed as this character.
const typed_letters: List<(Text, Text)> = [("a", "a"), ("b", "b"), ("f_i", "F")]
const typed_marks: List<(Text, Text)> = [("acute", "'"), ("dot", ","), ("grave", "`")]

// Traces the rule between passes that position its glyphs, so that each has something to lose.
fn trace_of(rule: Str, text: Str) -> Text {
  font = samples.font_with("""
    mark grave "`"
    anchor [a b f_i acute] top 200 500
    anchor [acute hat] _top 0 400
    pass first
      attach [acute hat] to top
      move dot by 3 4
      kern [a b] by -10
    pass second
      {rule} skip hat
    """)
  report.trace(font, text)
}

test "a rule with signs gives the same trace as if it were written out at that length" {
  glyphs =
    List.filled_by(3, at => if each(false, true) { typed_marks[at] } else { typed_letters[at] })
  first = each(Filling.all)
  for second in Filling.all {
    for third in Filling.all {
      fillings = [first, second, third]
      if fillings.any(filling => filling == :plain) { expect_as_written_out(glyphs, fillings) }
    }
  }
}

fn expect_as_written_out(glyphs: [(Text, Text)], fillings: [Filling]) {
  var signed = List<Text>(), written = List<Text>(), numbers = List<List<Text>>(), text = "i^"
  for at, (name, character) in glyphs {
    signed.push(name + fillings[at].sign)
    numbers.push([])
    for _ in 0..fillings[at].count {
      written.push(name)
      numbers[at].push("{written.size}")
      text += character + "^"
    }
  }

  kept = trace_of("keep {written.join(" ")}", text)
  expect kept.contains(" kept") and trace_of("keep {signed.join(" ")}", text) == kept

  for order in orders(3) {
    traced = trace_of("reorder {signed.join(" ")} -> {numbers_of(order)}", text)

    // A reorder of one glyph can't be written, and is like a keep.
    expect traced
      == if written.size == 1 {
        kept.replace(" kept", " -> {written[0]}#3")
      } else {
        positions = order.flat_map(index => numbers[index]).join(" ")
        trace_of("reorder {written.join(" ")} -> {positions}", text)
      }
  }
}
