// Whole traces of `delete`.
import server/scenarios { CommandResult }
import ../command { run_on }

test "a vowel is reordered past the place where a joiner was deleted" with scenarios {
  source = """
    glyph ka "क" width 760
    glyph ma "म" width 600
    glyph ka.half width 580
    glyph i_matra U+093F width 260
    glyph zwj U+200D width 0
    glyph zwnj U+200C width 0
    mark virama U+094D
    pass conjuncts
      half: join ka virama -> ka.half before [ka ma zwj]
    pass joiners
      drop: delete [zwj zwnj]
    pass vowel
      vowel: reorder ka.half* [ka ma] i_matra -> 3 1 2

    """
  stdout = """
    text: क्\u{200d}मि

    typed
      #  glyph       x  y  advance  from  on    character
      1  ka          0  0      760  1           U+0915
      2  virama    760  0        0  2     ka#1  U+094D
      3  zwj       760  0        0  3           U+200D
      4  ma        760  0      600  4           U+092E
      5  i_matra  1360  0      260  5           U+093F

    pass joiners
      drop (line 11): zwj#2 deleted
      #  glyph       x  y  advance  from   on  rule
      1  ka.half     0  0      580  1,2,3      drop
      2  ma        580  0      600  4
      3  i_matra  1180  0      260  5

    pass vowel
      vowel (line 13): ka.half#1 ma#2 i_matra#3 -> i_matra#3 ka.half#1 ma#2
      #  glyph      x  y  advance  from   on  rule
      1  i_matra    0  0      260  5          vowel
      2  ka.half  260  0      580  1,2,3      vowel
      3  ma       840  0      600  4          vowel

    clusters
      characters  glyph      rules              text
      1-5         i_matra#1  vowel              "क्\u{200d}मि"
                  ka.half#2  half, drop, vowel
                  ma#3       vowel

    """
  expect run_on(source, "--pass joiners --pass vowel rules.glyphs क्\u{200d}मि")
    == CommandResult { stdout }
}

test "a deleted glyph is still seen by the other rules of its pass" with scenarios {
  source = """
    glyph f "f" width 300
    glyph i "i" width 250
    glyph shy "-" width 200
    glyph f_i width 520 components 2
    pass first
      early: join f i -> f_i
      drop: delete shy
    pass second
      late: join f i -> f_i

    """
  stdout = """
    text: f-i

    typed
      #  glyph    x  y  advance  from  on  character
      1  f        0  0      300  1         U+0066
      2  shy    300  0      200  2         U+002D
      3  i      500  0      250  3         U+0069

    pass first
      drop (line 7): shy#2 deleted
      not early (line 6) at f#1: it wants i, but finds shy#2
      #  glyph    x  y  advance  from  on  rule
      1  f        0  0      300  1,2       drop
      2  i      300  0      250  3

    pass second
      late (line 9): f#1 i#2 -> f_i
      #  glyph  x  y  advance  from   on  rule
      1  f_i    0  0      520  1,2,3      late

    clusters
      characters  glyph  rules       text
      1-3         f_i#1  drop, late  "f-i"

    """
  expect run_on(source, "--why rules.glyphs f-i") == CommandResult { stdout }
}

test "a delete has contexts and a skip, and --why treats it like any rule" with scenarios {
  source = """
    glyph a "a" width 500
    glyph b "b" width 540
    glyph delete "d" width 100
    mark acute "'"
    pass clean skip marks
      last: keep delete before b
      delete delete after a delete*

    """
  stdout = """
    text: a'dddb

    typed
      #  glyph     x  y  advance  from  on   character
      1  a         0  0      500  1          U+0061
      2  acute   500  0        0  2     a#1  U+0027
      3  delete  500  0      100  3          U+0064
      4  delete  600  0      100  4          U+0064
      5  delete  700  0      100  5          U+0064
      6  b       800  0      540  6          U+0062

    pass clean
      line 7: delete#3 deleted
      line 7: delete#4 deleted
      last (line 6): delete#5 kept
      not last (line 6) at delete#3: `before` wants b, but finds delete#4
      not last (line 6) at delete#4: `before` wants b, but finds delete#5
      not line 7 at delete#5: it matches, but last comes first
      #  glyph     x  y  advance  from   on   rule
      1  a         0  0      500  1,3,4       line 7
      2  acute   500  0        0  2      a#1  follows line 7
      3  delete  500  0      100  5           last
      4  b       600  0      540  6

    clusters
      characters  glyph     rules   text
      1-4         a#1       line 7  "a'dd"
                  acute#2
      5           delete#3  last    "d"
      6           b#4               "b"

    text: bd

    typed
      #  glyph     x  y  advance  from  on  character
      1  b         0  0      540  1         U+0062
      2  delete  540  0      100  2         U+0064

    pass clean
      no rule applied
      not last (line 6) at delete#2: `before` wants b, but reaches the edge of the text
      not line 7 at delete#2: `after` wants delete or a, but finds b#1
      #  glyph     x  y  advance  from  on  rule
      1  b         0  0      540  1
      2  delete  540  0      100  2

    clusters
      characters  glyph     rules  text
      1           b#1              "b"
      2           delete#2         "d"

    """
  expect run_on(source, "--why rules.glyphs \"a'dddb\" bd") == CommandResult { stdout }
}

test "a deleted mark's characters go to its own letter, which names the rule once" with scenarios {
  source = """
    direction rtl
    glyph lam "l" width 240
    glyph alef "a" width 280
    glyph lam_alef width 600 components 2
    mark fatha "'"
    mark shadda "w"
    anchor lam_alef top 460 780 component 1
    anchor shadda _top 100 0
    pass ligatures skip marks
      lam_alef: join lam alef -> lam_alef
    pass plain
      bare: delete fatha
    pass position
      above: attach shadda to top

    """
  stdout = """
    text: lw'a'

    typed
      #  glyph     x  y  advance  from  on      character
      1  lam     280  0      240  1             U+006C
      2  shadda  280  0        0  2     lam#1   U+0077
      3  fatha   280  0        0  3     lam#1   U+0027
      4  alef      0  0      280  4             U+0061
      5  fatha     0  0        0  5     alef#4  U+0027

    pass ligatures
      lam_alef (line 10): lam#1 alef#4 -> lam_alef, past shadda#2 fatha#3
      #  glyph       x  y  advance  from  on                      rule
      1  lam_alef    0  0      600  1,4                           lam_alef
      2  shadda    300  0        0  2     lam_alef#1 component 1  follows lam_alef
      3  fatha     300  0        0  3     lam_alef#1 component 1  follows lam_alef
      4  fatha       0  0        0  5     lam_alef#1 component 2  follows lam_alef

    pass plain
      bare (line 12): fatha#3 deleted
      bare (line 12): fatha#4 deleted
      #  glyph       x  y  advance  from     on                      rule
      1  lam_alef    0  0      600  1,3,4,5                          bare
      2  shadda    300  0        0  2        lam_alef#1 component 1  follows bare

    pass position
      above (line 14): shadda#2 to top
      #  glyph       x    y  advance  from     on                              rule
      1  lam_alef    0    0      600  1,3,4,5
      2  shadda    360  780        0  2        lam_alef#1 component 1, at top  above

    clusters
      characters  glyph       rules           text
      1-5         lam_alef#1  lam_alef, bare  "lw'a'"
                  shadda#2    above

    """
  expect run_on(source, "rules.glyphs \"lw'a'\"") == CommandResult { stdout }
}

test "the letter before a deleted one keeps its move and kerning, and gets its marks"
    with scenarios {
  source = """
    glyph a "a" width 500
    glyph b "b" width 540
    glyph j "j" width 100
    mark acute "'"
    pass position
      lift: move a by 0 30
    pass spacing
      tight: kern a by -40
    pass clean
      drop: delete j

    """
  stdout = """
    text: ajj'b

    typed
      #  glyph    x  y  advance  from  on   character
      1  a        0  0      500  1          U+0061
      2  j      500  0      100  2          U+006A
      3  j      600  0      100  3          U+006A
      4  acute  700  0        0  4     j#3  U+0027
      5  b      700  0      540  5          U+0062

    pass clean
      drop (line 10): j#2 deleted
      drop (line 10): j#3 deleted
      #  glyph    x   y  advance  from   on   rule
      1  a        0  30      460  1,2,3       drop
      2  acute  500  30        0  4      a#1  drop
      3  b      460   0      540  5

    clusters
      characters  glyph    rules              text
      1-4         a#1      lift, tight, drop  "ajj'"
                  acute#2  drop
      5           b#3                         "b"

    """
  expect run_on(source, "--pass clean rules.glyphs \"ajj'b\"") == CommandResult { stdout }
}

test "a deleted glyph's characters go to a letter as the pass leaves them" with scenarios {
  source = """
    glyph a "a" width 500
    glyph b "b" width 540
    glyph j "j" width 100
    mark acute "'"
    pass both
      swap: reorder a b -> 2 1
      drop: delete [j acute]

    """
  stdout = """
    text: abj

    typed
      #  glyph     x  y  advance  from  on  character
      1  a         0  0      500  1         U+0061
      2  b       500  0      540  2         U+0062
      3  j      1040  0      100  3         U+006A

    pass both
      swap (line 6): a#1 b#2 -> b#2 a#1
      drop (line 7): j#3 deleted
      #  glyph    x  y  advance  from  on  rule
      1  b        0  0      540  2         swap
      2  a      540  0      500  1,3       swap, drop

    clusters
      characters  glyph  rules       text
      1-3         b#1    swap        "abj"
                  a#2    swap, drop

    text: ab'

    typed
      #  glyph     x  y  advance  from  on   character
      1  a         0  0      500  1          U+0061
      2  b       500  0      540  2          U+0062
      3  acute  1040  0        0  3     b#2  U+0027

    pass both
      swap (line 6): a#1 b#2 -> b#2 a#1
      drop (line 7): acute#3 deleted
      #  glyph    x  y  advance  from  on  rule
      1  b        0  0      540  2,3       swap, drop
      2  a      540  0      500  1         swap

    clusters
      characters  glyph  rules       text
      1-3         b#1    swap, drop  "ab'"
                  a#2    swap

    """
  expect run_on(source, "rules.glyphs abj \"ab'\"") == CommandResult { stdout }
}

test "with no letter before a deleted glyph, its characters go to a later glyph, or it stays"
    with scenarios {
  source = """
    glyph a "a" width 500
    glyph j "j" width 100
    mark acute "'"
    pass clean
      drop: delete j

    """
  stdout = """
    text: jj

    typed
      #  glyph    x  y  advance  from  on  character
      1  j        0  0      100  1         U+006A
      2  j      100  0      100  2         U+006A

    pass clean
      drop (line 5): j#1 kept, since no other glyph would be left
      drop (line 5): j#2 deleted
      #  glyph  x  y  advance  from  on  rule
      1  j      0  0      100  1,2       drop

    clusters
      characters  glyph  rules  text
      1-2         j#1    drop   "jj"

    text: j'a

    typed
      #  glyph    x  y  advance  from  on   character
      1  j        0  0      100  1          U+006A
      2  acute  100  0        0  2     j#1  U+0027
      3  a      100  0      500  3          U+0061

    pass clean
      drop (line 5): j#1 deleted
      #  glyph  x  y  advance  from  on         rule
      1  acute  0  0        0  2     no letter  drop
      2  a      0  0      500  1,3              drop

    clusters
      characters  glyph    rules  text
      1-3         acute#1  drop   "j'a"
                  a#2      drop

    text: j'

    typed
      #  glyph    x  y  advance  from  on   character
      1  j        0  0      100  1          U+006A
      2  acute  100  0        0  2     j#1  U+0027

    pass clean
      drop (line 5): j#1 deleted
      #  glyph  x  y  advance  from  on         rule
      1  acute  0  0        0  1,2   no letter  drop

    clusters
      characters  glyph    rules  text
      1-2         acute#1  drop   "j'"

    """
  expect run_on(source, "rules.glyphs jj \"j'a\" \"j'\"") == CommandResult { stdout }
}
