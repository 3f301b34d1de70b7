// Whole traces of the marks that a `reorder` moves or looks past.
import server/scenarios { CommandResult }
import ../command { run_on }

test "a reorder's marks stand in its order, though the pass has moved their letter" with scenarios {
  source = """
    glyph a "a" width 500
    glyph b "b" width 500
    glyph c "c" width 500
    glyph d "d" width 500
    mark m "m"
    mark n "n"
    pass p
      swap: reorder a b -> 2 1
      pull: reorder m c n -> 3 1 2
      turn: reorder m c d -> 1 3 2

    """
  stdout = """
    text: abmcn

    typed
      #  glyph     x  y  advance  from  on   character
      1  a         0  0      500  1          U+0061
      2  b       500  0      500  2          U+0062
      3  m      1000  0        0  3     b#2  U+006D
      4  c      1000  0      500  4          U+0063
      5  n      1500  0        0  5     c#4  U+006E

    pass p
      swap (line 8): a#1 b#2 -> b#2 a#1
      pull (line 9): m#3 c#4 n#5 -> n#5 m#3 c#4
      #  glyph     x  y  advance  from  on   rule
      1  b         0  0      500  2          swap
      2  a       500  0      500  1          swap
      3  n      1000  0        0  5     a#2  pull
      4  m      1000  0        0  3     a#2  pull
      5  c      1000  0      500  4          pull

    clusters
      characters  glyph  rules  text
      1-5         b#1    swap   "abmcn"
                  a#2    swap
                  n#3    pull
                  m#4    pull
                  c#5    pull

    text: abmcd

    typed
      #  glyph     x  y  advance  from  on   character
      1  a         0  0      500  1          U+0061
      2  b       500  0      500  2          U+0062
      3  m      1000  0        0  3     b#2  U+006D
      4  c      1000  0      500  4          U+0063
      5  d      1500  0      500  5          U+0064

    pass p
      swap (line 8): a#1 b#2 -> b#2 a#1
      turn (line 10): m#3 c#4 d#5 -> m#3 d#5 c#4
      #  glyph     x  y  advance  from  on   rule
      1  b         0  0      500  2          swap
      2  m       500  0        0  3     b#1  turn
      3  a       500  0      500  1          swap
      4  d      1000  0      500  5          turn
      5  c      1500  0      500  4          turn

    clusters
      characters  glyph  rules  text
      1-3         b#1    swap   "abm"
                  m#2    turn
                  a#3    swap
      4-5         d#4    turn   "cd"
                  c#5    turn

    """
  expect run_on(source, "rules.glyphs abmcn abmcd") == CommandResult { stdout }
}

test "a reorder's marks stand in its order after its own earlier match, or a split" with scenarios {
  source = """
    glyph a "a" width 500
    glyph b "b" width 500
    glyph c "c" width 500
    glyph d "d" width 500
    glyph c_d width 900 components 2
    mark m "m"
    mark n "n"
    pass ligatures
      join c d -> c_d skip marks
    pass p
      apart: split c_d -> c d
      swap: reorder m n -> 2 1
      one: reorder m? a b? n? -> 4 1 3 2

    """
  stdout = """
    text: abman

    typed
      #  glyph     x  y  advance  from  on   character
      1  a         0  0      500  1          U+0061
      2  b       500  0      500  2          U+0062
      3  m      1000  0        0  3     b#2  U+006D
      4  a      1000  0      500  4          U+0061
      5  n      1500  0        0  5     a#4  U+006E

    pass p
      one (line 13): a#1 b#2 -> b#2 a#1
      one (line 13): m#3 a#4 n#5 -> n#5 m#3 a#4
      #  glyph     x  y  advance  from  on   rule
      1  b         0  0      500  2          one
      2  a       500  0      500  1          one
      3  n      1000  0        0  5     a#2  one
      4  m      1000  0        0  3     a#2  one
      5  a      1000  0      500  4          one

    clusters
      characters  glyph  rules  text
      1-5         b#1    one    "abman"
                  a#2    one
                  n#3    one
                  m#4    one
                  a#5    one

    text: cmdn

    typed
      #  glyph     x  y  advance  from  on   character
      1  c         0  0      500  1          U+0063
      2  m       500  0        0  2     c#1  U+006D
      3  d       500  0      500  3          U+0064
      4  n      1000  0        0  4     d#3  U+006E

    pass p
      apart (line 11): c_d#1 -> c d
      swap (line 12): m#2 n#3 -> n#3 m#2
      #  glyph     x  y  advance  from  on   rule
      1  c         0  0      500  1,3        apart
      2  d       500  0      500  1,3        apart
      3  n      1000  0        0  4     d#2  swap
      4  m      1000  0        0  2     d#2  swap

    clusters
      characters  glyph  rules          text
      1-4         c#1    line 9, apart  "cmdn"
                  d#2    line 9, apart
                  n#3    swap
                  m#4    swap

    """
  expect run_on(source, "--pass p rules.glyphs abman cmdn") == CommandResult { stdout }
}

test "a reph keeps its order with a nukta, whatever follows their letter" with scenarios {
  source = """
    glyph ka "क" width 760
    glyph ra "र" width 410
    glyph i_matra U+093F width 260
    mark virama U+094D
    mark nukta U+093C
    mark reph
    pass conjuncts
      reph: join ra virama -> reph before ka
    pass syllable
      order: reorder reph ka i_matra? -> 3 2 1 skip nukta

    """
  stdout = """
    text: र्क़

    typed
      #  glyph      x  y  advance  from  on    character
      1  ra         0  0      410  1           U+0930
      2  virama   410  0        0  2     ra#1  U+094D
      3  ka       410  0      760  3           U+0915
      4  nukta   1170  0        0  4     ka#3  U+093C

    pass syllable
      order (line 10): reph#1 ka#2 -> ka#2 reph#1
      #  glyph    x  y  advance  from  on    rule
      1  ka       0  0      760  3           order
      2  reph   760  0        0  1,2   ka#1  order
      3  nukta  760  0        0  4     ka#1  follows order

    clusters
      characters  glyph    rules        text
      1-4         ka#1     order        "र्क़"
                  reph#2   reph, order
                  nukta#3

    text: र्क़ि

    typed
      #  glyph       x  y  advance  from  on    character
      1  ra          0  0      410  1           U+0930
      2  virama    410  0        0  2     ra#1  U+094D
      3  ka        410  0      760  3           U+0915
      4  nukta    1170  0        0  4     ka#3  U+093C
      5  i_matra  1170  0      260  5           U+093F

    pass syllable
      order (line 10): reph#1 ka#2 i_matra#4 -> i_matra#4 ka#2 reph#1, past nukta#3
      #  glyph       x  y  advance  from  on    rule
      1  i_matra     0  0      260  5           order
      2  ka        260  0      760  3           order
      3  reph     1020  0        0  1,2   ka#2  order
      4  nukta    1020  0        0  4     ka#2  follows order

    clusters
      characters  glyph      rules        text
      1-5         i_matra#1  order        "र्क़ि"
                  ka#2       order
                  reph#3     reph, order
                  nukta#4

    """
  expect run_on(source, "--pass syllable rules.glyphs र्क़ र्क़ि") == CommandResult { stdout }
}

test "a mark that a reorder looks past keeps its order with the named ones, where it can"
    with scenarios {
  source = """
    glyph a "a" width 500
    glyph b "b" width 500
    glyph c "c" width 500
    mark m "m"
    mark n "n"
    mark k "k"
    pass p skip k
      swap: reorder a m n b? -> 1 3 2 4
      pull: reorder b c n -> 1 3 2

    """
  stdout = """
    text: amnkb

    typed
      #  glyph    x  y  advance  from  on   character
      1  a        0  0      500  1          U+0061
      2  m      500  0        0  2     a#1  U+006D
      3  n      500  0        0  3     a#1  U+006E
      4  k      500  0        0  4     a#1  U+006B
      5  b      500  0      500  5          U+0062

    pass p
      swap (line 8): a#1 m#2 n#3 b#5 -> a#1 n#3 m#2 b#5, past k#4
      #  glyph    x  y  advance  from  on   rule
      1  a        0  0      500  1          swap
      2  n      500  0        0  3     a#1  swap
      3  m      500  0        0  2     a#1  swap
      4  k      500  0        0  4     a#1  follows swap
      5  b      500  0      500  5          swap

    clusters
      characters  glyph  rules  text
      1-4         a#1    swap   "amnk"
                  n#2    swap
                  m#3    swap
                  k#4
      5           b#5    swap   "b"

    text: amknb

    typed
      #  glyph    x  y  advance  from  on   character
      1  a        0  0      500  1          U+0061
      2  m      500  0        0  2     a#1  U+006D
      3  k      500  0        0  3     a#1  U+006B
      4  n      500  0        0  4     a#1  U+006E
      5  b      500  0      500  5          U+0062

    pass p
      swap (line 8): a#1 m#2 n#4 b#5 -> a#1 n#4 m#2 b#5, past k#3
      #  glyph    x  y  advance  from  on   rule
      1  a        0  0      500  1          swap
      2  n      500  0        0  4     a#1  swap
      3  m      500  0        0  2     a#1  swap
      4  k      500  0        0  3     a#1  follows swap
      5  b      500  0      500  5          swap

    clusters
      characters  glyph  rules  text
      1-4         a#1    swap   "amkn"
                  n#2    swap
                  m#3    swap
                  k#4
      5           b#5    swap   "b"

    text: bkcn

    typed
      #  glyph     x  y  advance  from  on   character
      1  b         0  0      500  1          U+0062
      2  k       500  0        0  2     b#1  U+006B
      3  c       500  0      500  3          U+0063
      4  n      1000  0        0  4     c#3  U+006E

    pass p
      pull (line 9): b#1 c#3 n#4 -> b#1 n#4 c#3, past k#2
      #  glyph    x  y  advance  from  on   rule
      1  b        0  0      500  1          pull
      2  k      500  0        0  2     b#1  follows pull
      3  n      500  0        0  4     b#1  pull
      4  c      500  0      500  3          pull

    clusters
      characters  glyph  rules  text
      1-4         b#1    pull   "bkcn"
                  k#2
                  n#3    pull
                  c#4    pull

    """
  expect run_on(source, "rules.glyphs amnkb amknb bkcn") == CommandResult { stdout }
}

test "a mark that a reorder moves among letterless ones names their new letter's rule"
    with scenarios {
  source = """
    glyph a "a" width 500
    glyph b "b" width 540
    mark m "m"
    mark n "n"
    mark k "k"
    pass p
      base: replace k -> b
      pull: reorder m a n -> 3 1 2

    """
  stdout = """
    text: kman

    typed
      #  glyph    x  y  advance  from  on         character
      1  k        0  0        0  1     no letter  U+006B
      2  m        0  0        0  2     no letter  U+006D
      3  a        0  0      500  3                U+0061
      4  n      500  0        0  4     a#3        U+006E

    pass p
      base (line 7): k#1 -> b
      pull (line 8): m#2 a#3 n#4 -> n#4 m#2 a#3
      #  glyph    x  y  advance  from  on   rule
      1  b        0  0      540  1          base
      2  n      540  0        0  4     b#1  pull, base
      3  m      540  0        0  2     b#1  pull, base
      4  a      540  0      500  3          pull

    clusters
      characters  glyph  rules       text
      1-4         b#1    base        "kman"
                  n#2    pull, base
                  m#3    pull, base
                  a#4    pull

    """
  expect run_on(source, "rules.glyphs kman") == CommandResult { stdout }
}
