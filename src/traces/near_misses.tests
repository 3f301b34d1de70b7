// Whole traces with --why.
import server/scenarios { CommandResult }
import ../command { run_on }

test "--why names the rule that won, though it isn't the pass's first" with scenarios {
  source = """
    glyph f "f" width 300
    glyph i "i" width 250
    glyph f.alt width 310
    glyph i.alt width 260
    glyph f_i width 520 components 2
    pass ligatures
      lone: keep i after i
      fi: join f i -> f_i
      wide: replace f -> f.alt
      tall: replace i -> i.alt

    """
  stdout = """
    text: fi

    typed
      #  glyph    x  y  advance  from  on  character
      1  f        0  0      300  1         U+0066
      2  i      300  0      250  2         U+0069

    pass ligatures
      fi (line 8): f#1 i#2 -> f_i
      not wide (line 9) at f#1: it matches, but fi comes first
      not lone (line 7) at i#2: `after` wants i, but finds f#1
      not tall (line 10) at i#2: it matches, but inside the match of fi
      #  glyph  x  y  advance  from  on  rule
      1  f_i    0  0      520  1,2       fi

    clusters
      characters  glyph  rules  text
      1-2         f_i#1  fi     "fi"

    """
  expect run_on(source, "--why rules.glyphs fi") == CommandResult { stdout }
}

test "--why tries a rule at each glyph that it could begin with" with scenarios {
  source = """
    glyph a "a" width 500
    glyph b "b" width 510
    glyph c "c" width 520
    mark acute U+0301
    mark dot U+0323
    pass p
      one: keep a? b c
      two: reorder a* b -> 2 1
      three: kern c by -10 after b a* skip marks
      four: kern c by -20 not after a* b skip marks
      five: kern c by -30 before a* b

    """
  stdout = """
    text: aab\u{301}caa

    typed
      #  glyph     x  y  advance  from  on   character
      1  a         0  0      500  1          U+0061
      2  a       500  0      500  2          U+0061
      3  b      1000  0      510  3          U+0062
      4  acute  1510  0        0  4     b#3  U+0301
      5  c      1510  0      520  5          U+0063
      6  a      2030  0      500  6          U+0061
      7  a      2530  0      500  7          U+0061

    pass p
      two (line 8): a#1 a#2 b#3 -> b#3 a#1 a#2
      three (line 9): c#5 kerned by -10
      not one (line 7) at a#1: it wants b, but finds a#2
      not one (line 7) at a#2: it wants c, but finds acute#4, a mark that the rule doesn't skip
      not two (line 8) at a#2: it matches, but inside the match of two
      not one (line 7) at b#3: it wants c, but finds acute#4, a mark that the rule doesn't skip
      not two (line 8) at b#3: it matches, but inside the match of two
      not four (line 10) at c#5: `not after` finds a#1 a#2 b#3
      not five (line 11) at c#5: `before` wants a or b, but reaches the edge of the text
      not one (line 7) at a#6: it wants b, but finds a#7
      not two (line 8) at a#6: it wants a or b, but reaches the edge of the text
      not one (line 7) at a#7: it wants b, but reaches the edge of the text
      not two (line 8) at a#7: it wants a or b, but reaches the edge of the text
      #  glyph     x  y  advance  from  on   rule
      1  b         0  0      510  3          two
      2  acute   510  0        0  4     b#1  follows two
      3  a       510  0      500  1          two
      4  a      1010  0      500  2          two
      5  c      1510  0      510  5          three
      6  a      2020  0      500  6
      7  a      2520  0      500  7

    clusters
      characters  glyph    rules  text
      1-4         b#1      two    "aab\u{301}"
                  acute#2
                  a#3      two
                  a#4      two
      5           c#5      three  "c"
      6           a#6             "a"
      7           a#7             "a"

    """
  expect run_on(source, "--why rules.glyphs aab\u{301}caa") == CommandResult { stdout }
}

test "--why says that marks on different components don't join" with scenarios {
  source = """
    glyph f "f" width 300
    glyph i "i" width 250
    glyph f_i width 520 components 2
    mark hat "^"
    mark acute "'"
    mark hat_acute
    pass ligatures
      fi: join f i -> f_i skip marks
    pass accents
      both: join hat acute -> hat_acute

    """
  stdout = """
    text: f^i'

    typed
      #  glyph    x  y  advance  from  on   character
      1  f        0  0      300  1          U+0066
      2  hat    300  0        0  2     f#1  U+005E
      3  i      300  0      250  3          U+0069
      4  acute  550  0        0  4     i#3  U+0027

    pass accents
      no rule applied
      not both (line 10) at hat#2: the marks are on different components
      #  glyph    x  y  advance  from  on                 rule
      1  f_i      0  0      520  1,3
      2  hat    260  0        0  2     f_i#1 component 1
      3  acute  520  0        0  4     f_i#1 component 2

    clusters
      characters  glyph    rules  text
      1-4         f_i#1    fi     "f^i'"
                  hat#2
                  acute#3

    text: f^'i

    typed
      #  glyph    x  y  advance  from  on   character
      1  f        0  0      300  1          U+0066
      2  hat    300  0        0  2     f#1  U+005E
      3  acute  300  0        0  3     f#1  U+0027
      4  i      300  0      250  4          U+0069

    pass accents
      both (line 10): hat#2 acute#3 -> hat_acute
      #  glyph        x  y  advance  from  on                 rule
      1  f_i          0  0      520  1,4
      2  hat_acute  260  0        0  2,3   f_i#1 component 1  both

    clusters
      characters  glyph        rules  text
      1-4         f_i#1        fi     "f^'i"
                  hat_acute#2  both

    """
  expect run_on(source, "--why --pass accents rules.glyphs \"f^i'\" \"f^'i\"")
    == CommandResult { stdout }
}
