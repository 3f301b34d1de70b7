import ./samples

test "each pass lists its changes, and then the glyphs" {
  font = samples.font_with("""
    pass forms
      alt: replace b -> b.alt
      keep a
    pass empty
    """)
  expect trace(font, "abf").contains("""

    pass forms
      line 23: a#1 kept
      alt (line 22): b#2 -> b.alt
      #  glyph     x  y  advance  from  on  rule
      1  a         0  0      500  1         line 23
      2  b.alt   500  0      610  2         alt
      3  f      1110  0      300  3

    pass empty
      no rule applied
      #  glyph     x  y  advance  from  on  rule
      1  a         0  0      500  1
      2  b.alt   500  0      610  2
      3  f      1110  0      300  3

    """)
}

test "a join names the marks that it looked past, and they name the join" {
  font = samples.font_with("pass ligatures skip marks\nfi: join f i -> f_i")
  expect trace(font, "f'i^").contains("""
    pass ligatures
      fi (line 22): f#1 i#3 -> f_i, past acute#2
      #  glyph    x  y  advance  from  on                 rule
      1  f_i      0  0      520  1,3                      fi
      2  acute  260  0        0  2     f_i#1 component 1  follows fi
      3  hat    520  0        0  4     f_i#1 component 2  follows fi

    """)
}

test "a mark that loses its letter names the rule that took it" {
  font = samples.font_with("pass p\nhook: replace b -> hat\nnudge: move dot by 1 0\nkeep a")
  expect trace(font, "ab',").ends_with("""
      #  glyph    x  y  advance  from  on   rule
      1  a        0  0      500  1          line 24
      2  hat    500  0        0  2     a#1  hook
      3  acute  500  0        0  3     a#1  hook
      4  dot    501  0        0  4     a#1  nudge, hook

    clusters
      characters  glyph    rules        text
      1-4         a#1      line 24      "ab',"
                  hat#2    hook
                  acute#3  hook
                  dot#4    nudge, hook

    """)
}

test "a mark that had no letter names the rule that gives it one" {
  expect trace(samples.font_with("pass p\nbase: replace acute -> i"), "'^").ends_with("""
      #  glyph    x  y  advance  from  on   rule
      1  i        0  0      250  1          base
      2  hat    250  0        0  2     i#1  base

    clusters
      characters  glyph  rules  text
      1-2         i#1    base   "'^"
                  hat#2  base

    """)
}

test "a mark names a rule once, though the rule both names it and gives it a letter" {
  report = trace(samples.font_with("pass p\nswap: reorder acute a -> 2 1"), "'a")
  expect report.contains("a#1  swap\n") and not report.contains("swap, swap")
}

test "a mark doesn't name a rule that only gave some other mark a letter" {
  font = samples.font_with("pass p\nswap: reorder acute a -> 2 1\nhook: replace i -> hat")
  expect trace(font, "'ai").contains("""
      2  acute  500  0        0  1     a#1  swap
      3  hat    500  0        0  3     a#1  hook

    """)
}

test "a deleted glyph says what it loses, and its letter names each delete once, and no more" {
  font = samples.font_with("""
    anchor acute _top 0 0
    pass position
      attach acute to top
      move i by 1 2
    pass spacing
      kern i by 3
    pass clean
      bare: delete acute
      drop: delete i
    """)
  expect trace(font, "ai'i^").contains("""
    pass clean
      drop (line 29): i#2 deleted
        i#2 loses its move and kerning
      bare (line 28): acute#3 deleted
        acute#3 loses its attachment
      drop (line 29): i#4 deleted
        i#4 loses its move and kerning
      #  glyph    x  y  advance  from     on   rule
      1  a        0  0      500  1,2,3,4       drop, bare
      2  hat    500  0        0  5        a#1  drop

    clusters
      characters  glyph  rules       text
      1-5         a#1    drop, bare  "ai'i^"
                  hat#2  drop

    """)
}

test "a glyph that a delete has to keep says so, and loses nothing" {
  font = samples.font_with("pass spacing\nkern i by 3\npass clean\ndrop: delete i")
  expect trace(font, "ii").contains("""
    pass clean
      drop (line 24): i#1 kept, since no other glyph would be left
      drop (line 24): i#2 deleted
        i#2 loses its kerning
      #  glyph  x  y  advance  from  on  rule
      1  i      0  0      253  1,2       drop

    clusters
      characters  glyph  rules          text
      1-2         i#1    line 22, drop  "ii"

    """)
}

test "a rule that spans lines is known by its first line" {
  expect trace(samples.font_with("pass p\nkeep [a\nb]"), "b").contains("  line 22: b#1 kept\n")
}

test "a reorder shows the new order" {
  font = samples.font_with("pass order\nreorder a b f -> 3 1 2")
  expect trace(font, "abf").contains("  line 22: a#1 b#2 f#3 -> f#3 a#1 b#2\n")
}

test "a mark says which anchor holds it, or that there's none" {
  font = samples.font_with("""
    anchor [a acute] top 250 500
    anchor acute _top 0 400
    pass accents
      above: attach acute to top
    """)
  expect trace(font, "a''b'").contains("""
    pass accents
      above (line 24): acute#2 to top
      above (line 24): acute#3 to top
      above (line 24): acute#5 to top
      #  glyph     x    y  advance  from  on                            rule
      1  a         0    0      500  1
      2  acute   250  100        0  2     a#1, at top                   above
      3  acute   500  200        0  3     a#1, at top of acute#2        above
      4  b       500    0      600  4
      5  acute  1100    0        0  5     b#4, which has no top anchor  above

    """)
}

test "moves and kerning give their distances" {
  report = trace(samples.font_with("pass space\nkern a by -80\nmove b by 5 -6"), "ab")
  expect report.contains("  line 22: a#1 kerned by -80\n  line 23: b#2 moved by 5 -6\n")
}

test "the report ends with the clusters, and every rule behind each glyph" {
  font = samples.font_with("""
    pass forms
      dotless: replace b -> i
    pass ligatures skip marks
      fi: join f i -> f_i
    pass spacing
      kern f_i by 10
    """)
  expect trace(font, "af'b ").ends_with("""

    clusters
      characters  glyph    rules                 text
      1           a#1                            "a"
      2-4         f_i#2    dotless, fi, line 26  "f'b"
                  acute#3
      5           space#4                        " "

    """)
}

// Returns the lines that explain the near misses of these rules.
fn explained(rules: Str, text: Str) -> List<Text> {
  report = trace(samples.font_with("pass p\n{rules}"), text, View { explains_misses: true })
  report.lines().filter_map(line => line.strip_prefix("  not ").map(rest => "{rest}"))
}

test "a near miss says what the rule wanted, and what it found" {
  expect explained("fi: join f i -> f_i", "f'ifafif") == [
    "fi (line 22) at f#1: it wants i, but finds acute#2, a mark that the rule doesn't skip",
    "fi (line 22) at f#4: it wants i, but finds a#5",
    "fi (line 22) at f#8: it wants i, but reaches the edge of the text",
  ]
  expect explained("keep i after f @plain before [a f]", "i biabifaib") == [
    "line 22 at i#1: `after` wants @plain, but reaches the edge of the text",
    "line 22 at i#4: `after` wants f, but finds space#2",
    "line 22 at i#7: `after` wants f, but finds a#5",
    "line 22 at i#10: `before` wants [a f], but finds b#11",
  ]
  expect explained("keep i not after a b", "abi") == ["line 22 at i#3: `not after` finds a#1 b#2"]
}

test "--why says when a rule that matches loses to another" {
  expect explained("ff: join f f -> f_f\nffi: join f f i -> f_f_i\nfi: join f i -> f_i", "affi")
    == [
      "ffi (line 23) at f#2: it matches, but ff comes first",
      "fi (line 24) at f#2: it wants i, but finds f#3",
      "ff (line 22) at f#3: it wants f, but finds i#4",
      "ffi (line 23) at f#3: it wants f, but finds i#4",
      "fi (line 24) at f#3: it matches, but inside the match of ff",
    ]
}

test "--why says when a rule loses to its own earlier match" {
  expect explained("ff: join f f -> f_f", "fff") == [
    "ff (line 22) at f#2: it matches, but inside the match of ff",
    "ff (line 22) at f#3: it wants f, but reaches the edge of the text",
  ]
}

test "--why says when marks can't join because they're on different components" {
  expect explained("join f i -> f_i skip marks\npass q\njoin hat acute -> hat_acute", "f^i'")
    == ["line 24 at hat#2: the marks are on different components"]
}

test "a near miss names each place that could come next, in the order of reading" {
  expect explained("keep i before @plain* f? space", "iab'if") == [
    "line 22 at i#1: `before` wants @plain or f or space, but finds acute#4, a mark that the rule doesn't skip",
    "line 22 at i#5: `before` wants space, but reaches the edge of the text",
  ]
  expect explained("keep i after f [a b]?", "i")
    == ["line 22 at i#1: `after` wants [a b] or f, but reaches the edge of the text"]
}

test "a near miss lists every glyph that a negated context took" {
  expect explained("keep i not after a* b skip marks", "'aa'bi")
    == ["line 22 at i#6: `not after` finds a#2 a#3 b#5"]
}
