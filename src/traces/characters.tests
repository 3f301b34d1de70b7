// Whole traces of samples that have unusual characters.
import server/scenarios { CommandResult }
import ../command { run_on }

test "a character with no glyph gets .notdef, and a tab is shown by its code point" with scenarios {
  source = """
    glyph .notdef width 600
    glyph a "a" width 500
    glyph a.alt width 520
    pass forms
      last: replace a -> a.alt not before .notdef

    """
  stdout = """
    text: a?a

    typed
      #  glyph       x  y  advance  from  on  character
      1  a           0  0      500  1         U+0061
      2  .notdef   500  0      600  2         U+003F has no glyph
      3  a        1100  0      500  3         U+0061

    pass forms
      last (line 5): a#3 -> a.alt
      #  glyph       x  y  advance  from  on  rule
      1  a           0  0      500  1
      2  .notdef   500  0      600  2
      3  a.alt    1100  0      520  3         last

    clusters
      characters  glyph      rules  text
      1           a#1               "a"
      2           .notdef#2         "?"
      3           a.alt#3    last   "a"

    text: <U+0009>a

    typed
      #  glyph      x  y  advance  from  on  character
      1  .notdef    0  0      600  1         U+0009 has no glyph
      2  a        600  0      500  2         U+0061

    pass forms
      last (line 5): a#2 -> a.alt
      #  glyph      x  y  advance  from  on  rule
      1  .notdef    0  0      600  1
      2  a.alt    600  0      520  2         last

    clusters
      characters  glyph      rules  text
      1           .notdef#1         "<U+0009>"
      2           a.alt#2    last   "a"

    """
  expect run_on(source, "rules.glyphs", input: "a?a\r\n\n\ta") == CommandResult { stdout }
}
