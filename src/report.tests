import ./samples

test "each pass lists its changes, and then the glyphs" {
  font = samples.font_with("""
    pass forms
      alt: replace b -> b.alt
      keep a
    pass empty
    """)
  expect trace(font, "abf").contains("""

    pass forms
      line 23: a#1 kept
      alt (line 22): b#2 -> b.alt
      #  glyph     x  y  advance  from  on  rule
      1  a         0  0      500  1         line 23
      2  b.alt   500  0      610  2         alt
      3  f      1110  0      300  3

    pass empty
      no rule applied
      #  glyph     x  y  advance  from  on  rule
      1  a         0  0      500  1
      2  b.alt   500  0      610  2
      3  f      1110  0      300  3

    """)
}
