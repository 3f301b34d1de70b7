// A small font for the tests, which add their own passes to it. It takes up lines 1 to 20.
import ./font { Font }
import ./parser
import ./shapes { Shape }
import ./shaping

// The marks are typed as ' and , and ^ so that the samples are easy to read.
const declarations = """
  glyph a "a" width 500
  glyph b "b" width 600
  glyph f "f" width 300
  glyph i "i" width 250
  glyph space " " width 200
  glyph a.alt width 510
  glyph b.alt width 610
  glyph f_f width 580 components 2
  glyph f_i "F" width 520 components 2
  glyph f_i.alt width 540 components 2
  glyph f_f_i width 810 components 3
  glyph aacute "A" width 500
  glyph ab "B" width 900
  mark acute "'"
  mark dot ","
  mark hat "^"
  mark hat_acute
  mark acute.alt
  class @plain = [a b]
  class @alt = [a.alt b.alt]

  """

pub fn font_with(rules: Str) -> Font { parser.parse(declarations + rules) }

pub fn shaped(font: Font, text: Str) -> List<Shape> {
  shaping.shape(font, text.char_list()).finished()
}
