// Tries every reorder of up to four letters and marks, with a mark to look past behind each.
import ./layout
import ./samples

// Every order of the positions below `size`.
fn orders(size: Size) -> List<List<Size>> {
  if size == 0 { return [[]] }
  orders(size - 1)
    .flat_map(order => List.filled_by(size, at => order[..at] + [size - 1] + order[at..]))
}

// Of these glyphs, returns the nearest letter before `glyph`. A glyph is known by the position of
// its character.
fn letter_ahead_of(glyph: Size, glyphs: [Size], text: Str) -> Size? {
  at = glyphs.find(glyph) else panic("the glyph is listed")
  glyphs[..at].last_where(each => text[each].is_letter())
}

fn expect_reordered(names: [Str], order: [Size]) {
  positions = order.map(index => "{index + 1}").join(" ")
  font = samples.font_with("pass p\nreorder {names.join(" ")} -> {positions} skip hat")
  text = "b^" + names.map(name => if name == "a" { "a^" } else { "'^" }).join("")
  run = samples.shaped(font, text)
  typed: List<Size> = List.filled_by(text.size, at => at)
  drawn = run.map(shape => shape.characters[0])

  // The named glyphs come in the order that the rule gives.
  wanted: List<Size> = [typed[0]] + order.map(index => typed[2 + 2 * index])
  expect drawn.filter(glyph => wanted.has(glyph)) == wanted

  // A named mark is on the letter that it's now behind, and any other is still on its own.
  var staying = Map<Size, List<Size>>()
  for at, placement in layout.place(font, run) {
    mark = drawn[at]
    if text[mark].is_letter() { continue }
    letter = drawn[placement.host?.letter else panic("the text begins with a letter")]
    expect letter == letter_ahead_of(mark, if wanted.has(mark) { wanted } else { typed }, text)
    if letter == letter_ahead_of(mark, typed, text) { staying.get_or_insert(letter, []).push(mark) }
  }

  // The marks that stay on a letter are in the order typed, unless the rule swaps two of them.
  for _, marks in staying {
    expect marks.is_sorted() == marks.filter(mark => wanted.has(mark)).is_sorted()
  }
}

test "a reorder moves just the glyphs that it's told to, and their marks" {
  size: Size = each(2, 3, 4)
  for choice in 0..1 << size {
    names = List.filled_by(size, at => if ((choice >> at) & 1) == 0 { "a" } else { "acute" })
    for order in orders(size) { expect_reordered(names, order) }
  }
}
