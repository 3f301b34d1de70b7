// Whole traces of `replace`, `join` and `split`.
import server/scenarios { CommandResult }
import ../command { run_on }

test "several letters can share one form" with scenarios {
  source = """
    glyph a "a" width 500
    glyph b "b" width 510
    glyph c "c" width 520
    glyph d "d" width 530
    glyph x width 400
    glyph y width 450
    class @forms = [x y]
    pass forms
      shared: replace [a b c d] -> [x x @forms]

    """
  stdout = """
    text: dcba

    typed
      #  glyph     x  y  advance  from  on  character
      1  d         0  0      530  1         U+0064
      2  c       530  0      520  2         U+0063
      3  b      1050  0      510  3         U+0062
      4  a      1560  0      500  4         U+0061

    pass forms
      shared (line 9): d#1 -> y
      shared (line 9): c#2 -> x
      shared (line 9): b#3 -> x
      shared (line 9): a#4 -> x
      #  glyph     x  y  advance  from  on  rule
      1  y         0  0      450  1         shared
      2  x       450  0      400  2         shared
      3  x       850  0      400  3         shared
      4  x      1250  0      400  4         shared

    clusters
      characters  glyph  rules   text
      1           y#1    shared  "d"
      2           x#2    shared  "c"
      3           x#3    shared  "b"
      4           x#4    shared  "a"

    """
  expect run_on(source, "rules.glyphs dcba") == CommandResult { stdout }
}

test "a join's list is paired with the first place that has several glyphs" with scenarios {
  source = """
    glyph f "f" width 300
    glyph i "i" width 250
    glyph l "l" width 250
    glyph f_i width 520 components 2
    glyph f_l width 530 components 2
    glyph a "a" width 500
    glyph b "b" width 500
    glyph f_f_i width 800 components 3
    glyph f_f_l width 810 components 3
    glyph aacute width 500
    glyph a_b width 900 components 2
    mark acute "'"
    class @tall = [i l]
    pass ligatures
      three: join [f] f @tall -> [f_f_i f_f_l]
      two: join f [i l] -> [f_i f_l] skip marks
      mixed: join a [acute b] -> [aacute a_b]

    """
  stdout = """
    text: f'l

    typed
      #  glyph    x  y  advance  from  on   character
      1  f        0  0      300  1          U+0066
      2  acute  300  0        0  2     f#1  U+0027
      3  l      300  0      250  3          U+006C

    pass ligatures
      two (line 16): f#1 l#3 -> f_l, past acute#2
      #  glyph    x  y  advance  from  on                 rule
      1  f_l      0  0      530  1,3                      two
      2  acute  265  0        0  2     f_l#1 component 1  follows two

    clusters
      characters  glyph    rules  text
      1-3         f_l#1    two    "f'l"
                  acute#2

    text: ffi

    typed
      #  glyph    x  y  advance  from  on  character
      1  f        0  0      300  1         U+0066
      2  f      300  0      300  2         U+0066
      3  i      600  0      250  3         U+0069

    pass ligatures
      three (line 15): f#1 f#2 i#3 -> f_f_i
      #  glyph  x  y  advance  from   on  rule
      1  f_f_i  0  0      800  1,2,3      three

    clusters
      characters  glyph    rules  text
      1-3         f_f_i#1  three  "ffi"

    text: a'ab

    typed
      #  glyph     x  y  advance  from  on   character
      1  a         0  0      500  1          U+0061
      2  acute   500  0        0  2     a#1  U+0027
      3  a       500  0      500  3          U+0061
      4  b      1000  0      500  4          U+0062

    pass ligatures
      mixed (line 17): a#1 acute#2 -> aacute
      mixed (line 17): a#3 b#4 -> a_b
      #  glyph     x  y  advance  from  on  rule
      1  aacute    0  0      500  1,2       mixed
      2  a_b     500  0      900  3,4       mixed

    clusters
      characters  glyph     rules  text
      1-2         aacute#1  mixed  "a'"
      3-4         a_b#2     mixed  "ab"

    """
  expect run_on(source, "rules.glyphs \"f'l\" ffi \"a'ab\"") == CommandResult { stdout }
}

test "a letter that turns into a mark takes its marks along, and a new letter takes none"
    with scenarios {
  source = """
    glyph a "a" width 500
    glyph h "h" width 520
    glyph ring width 400
    mark hook
    mark hat "^"
    mark acute "'"
    pass forms
      small: replace h -> hook
      base: split hat -> ring hat

    """
  stdout = """
    text: ah'

    typed
      #  glyph     x  y  advance  from  on   character
      1  a         0  0      500  1          U+0061
      2  h       500  0      520  2          U+0068
      3  acute  1020  0        0  3     h#2  U+0027

    pass forms
      small (line 8): h#2 -> hook
      #  glyph    x  y  advance  from  on   rule
      1  a        0  0      500  1
      2  hook   500  0        0  2     a#1  small
      3  acute  500  0        0  3     a#1  small

    clusters
      characters  glyph    rules  text
      1-3         a#1             "ah'"
                  hook#2   small
                  acute#3  small

    text: h'a

    typed
      #  glyph    x  y  advance  from  on   character
      1  h        0  0      520  1          U+0068
      2  acute  520  0        0  2     h#1  U+0027
      3  a      520  0      500  3          U+0061

    pass forms
      small (line 8): h#1 -> hook
      #  glyph  x  y  advance  from  on         rule
      1  hook   0  0        0  1     no letter  small
      2  acute  0  0        0  2     no letter  small
      3  a      0  0      500  3

    clusters
      characters  glyph    rules  text
      1-2         hook#1   small  "h'"
                  acute#2  small
      3           a#3             "a"

    text: a^'

    typed
      #  glyph    x  y  advance  from  on   character
      1  a        0  0      500  1          U+0061
      2  hat    500  0        0  2     a#1  U+005E
      3  acute  500  0        0  3     a#1  U+0027

    pass forms
      base (line 9): hat#2 -> ring hat
      #  glyph    x  y  advance  from  on      rule
      1  a        0  0      500  1
      2  acute  500  0        0  3     a#1
      3  ring   500  0      400  2             base
      4  hat    900  0        0  2     ring#3  base

    clusters
      characters  glyph    rules  text
      1-3         a#1             "a^'"
                  acute#2
                  ring#3   base
                  hat#4    base

    """
  expect run_on(source, "rules.glyphs \"ah'\" \"h'a\" \"a^'\"") == CommandResult { stdout }
}
