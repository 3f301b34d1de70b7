// Runs the real main on small rule files, and compares all that it prints.
import server/scenarios { CommandResult }
import ./command { run_on }

test "a replaced glyph says that it loses its kerning or its attachment" with scenarios {
  source = """
    glyph A "A" width 680
    glyph V "V" width 660
    glyph A.alt width 700
    mark acute U+0301
    mark acute.cap
    anchor [A A.alt] top 335 700
    anchor [acute acute.cap] _top 0 500
    pass position skip marks
      above: attach acute to top
      av: kern A by -80 before V
    pass alternates
      swash: replace A -> A.alt
      cap: replace acute -> acute.cap after A

    """
  stdout = """
    text: A\u{301}V

    typed
      #  glyph    x  y  advance  from  on   character
      1  A        0  0      680  1          U+0041
      2  acute  680  0        0  2     A#1  U+0301
      3  V      680  0      660  3          U+0056

    pass position
      av (line 10): A#1 kerned by -80
      above (line 9): acute#2 to top
      #  glyph    x    y  advance  from  on           rule
      1  A        0    0      600  1                  av
      2  acute  335  200        0  2     A#1, at top  above
      3  V      600    0      660  3

    pass alternates
      swash (line 12): A#1 -> A.alt
        A#1 loses its kerning
      cap (line 13): acute#2 -> acute.cap
        acute#2 loses its attachment
      #  glyph        x  y  advance  from  on       rule
      1  A.alt        0  0      700  1              swash
      2  acute.cap  700  0        0  2     A.alt#1  cap
      3  V          700  0      660  3

    clusters
      characters  glyph        rules       text
      1-2         A.alt#1      av, swash   "A\u{301}"
                  acute.cap#2  above, cap
      3           V#3                      "V"

    """
  expect run_on(source, "rules.glyphs A\u{301}V") == CommandResult { stdout }
}

test "a join and a split say what each glyph that they take loses" with scenarios {
  source = """
    glyph f "f" width 300
    glyph i "i" width 250
    glyph f_i width 520 components 2
    mark acute U+0301
    mark tick
    anchor acute _top 0 500
    pass first
      lift: move f by 0 10
      tight: kern i by -20
      above: attach acute to top
    pass second
      gap: kern f by 15
      undo: kern i by 20
      nudge: move acute by 5 0
    pass third
      raise: move i by 0 30
    pass ligatures skip marks
      fi: join f i -> f_i
    pass ticks
      double: split acute -> tick tick

    """
  stdout = """
    text: f\u{301}i

    typed
      #  glyph    x  y  advance  from  on   character
      1  f        0  0      300  1          U+0066
      2  acute  300  0        0  2     f#1  U+0301
      3  i      300  0      250  3          U+0069

    pass ligatures
      fi (line 18): f#1 i#3 -> f_i, past acute#2
        f#1 loses its move and kerning
        i#3 loses its move
      #  glyph    x  y  advance  from  on                                          rule
      1  f_i      0  0      520  1,3                                               fi
      2  acute  265  0        0  2     f_i#1 component 1, which has no top anchor  follows fi

    pass ticks
      double (line 20): acute#2 -> tick tick
        acute#2 loses its attachment and move
      #  glyph    x  y  advance  from  on                 rule
      1  f_i      0  0      520  1,3
      2  tick   260  0        0  2     f_i#1 component 1  double
      3  tick   260  0        0  2     f_i#1 component 1  double

    clusters
      characters  glyph   rules                              text
      1-3         f_i#1   lift, tight, gap, undo, raise, fi  "f\u{301}i"
                  tick#2  above, nudge, double
                  tick#3  above, nudge, double

    """
  expect run_on(source, "--pass ligatures --pass ticks rules.glyphs f\u{301}i")
    == CommandResult { stdout }
}

// The place is a line and a column.
fn expect_refused(source: Str, text: Str, place: Str) {
  outcome = run_on(source, "rules.glyphs {text}")
  expect outcome.exit_code == 1 and outcome.stdout == ""
  expect outcome.stderr.starts_with("rules.glyphs:{place}: ")
}

test "a glyph or a mark whose name was forgotten is a mistake" with scenarios {
  expect_refused("glyph a \"a\" width 500\nmark U+0301\n", "a\u{301}", "2:6")
  expect_refused("glyph U+0061 width 500\n", "a", "1:7")
}

test "a file whose lines end with CR is a mistake" with scenarios {
  expect_refused("# Latin\rglyph a \"a\" width 500\r", "a", "1:8")
}

test "--why names the rule that won, though it isn't the pass's first" with scenarios {
  source = """
    glyph f "f" width 300
    glyph i "i" width 250
    glyph f.alt width 310
    glyph i.alt width 260
    glyph f_i width 520 components 2
    pass ligatures
      lone: keep i after i
      fi: join f i -> f_i
      wide: replace f -> f.alt
      tall: replace i -> i.alt

    """
  stdout = """
    text: fi

    typed
      #  glyph    x  y  advance  from  on  character
      1  f        0  0      300  1         U+0066
      2  i      300  0      250  2         U+0069

    pass ligatures
      fi (line 8): f#1 i#2 -> f_i
      not wide (line 9) at f#1: it matches, but fi comes first
      not lone (line 7) at i#2: `after` wants i, but finds f#1
      not tall (line 10) at i#2: it matches, but inside the match of fi
      #  glyph  x  y  advance  from  on  rule
      1  f_i    0  0      520  1,2       fi

    clusters
      characters  glyph  rules  text
      1-2         f_i#1  fi     "fi"

    """
  expect run_on(source, "--why rules.glyphs fi") == CommandResult { stdout }
}

test "each mark of an attach needs the anchor" with scenarios {
  source = """
    glyph a "a" width 500
    mark acute U+0301
    mark grave U+0300
    anchor a top 250 500
    anchor acute _top 0 500
    pass position
      attach [acute grave] to top

    """
  expect_refused(source, "a\u{300}", "7:27")
}

test "a paired list can't be shorter than the one on the left" with scenarios {
  source = """
    glyph a "a" width 500
    glyph b "b" width 500
    glyph c "c" width 500
    glyph a.sc width 450
    glyph b.sc width 450
    pass caps
      replace [a b c] -> [a.sc b.sc]

    """
  expect_refused(source, "a", "7:3")
}

test "several letters can share one form" with scenarios {
  source = """
    glyph a "a" width 500
    glyph b "b" width 510
    glyph c "c" width 520
    glyph d "d" width 530
    glyph x width 400
    glyph y width 450
    class @forms = [x y]
    pass forms
      shared: replace [a b c d] -> [x x @forms]

    """
  stdout = """
    text: dcba

    typed
      #  glyph     x  y  advance  from  on  character
      1  d         0  0      530  1         U+0064
      2  c       530  0      520  2         U+0063
      3  b      1050  0      510  3         U+0062
      4  a      1560  0      500  4         U+0061

    pass forms
      shared (line 9): d#1 -> y
      shared (line 9): c#2 -> x
      shared (line 9): b#3 -> x
      shared (line 9): a#4 -> x
      #  glyph     x  y  advance  from  on  rule
      1  y         0  0      450  1         shared
      2  x       450  0      400  2         shared
      3  x       850  0      400  3         shared
      4  x      1250  0      400  4         shared

    clusters
      characters  glyph  rules   text
      1           y#1    shared  "d"
      2           x#2    shared  "c"
      3           x#3    shared  "b"
      4           x#4    shared  "a"

    """
  expect run_on(source, "rules.glyphs dcba") == CommandResult { stdout }
}

test "one rule covers a numerator of any length, and one a denominator" with scenarios {
  source = """
    glyph space " " width 250
    glyph slash "/" width 300
    glyph one "1" width 500
    glyph two "2" width 520
    glyph one.numr width 300
    glyph two.numr width 310
    glyph one.dnom width 320
    glyph two.dnom width 330
    class @digit = [one two]
    pass fractions
      upper: replace @digit -> [one.numr two.numr] before @digit* slash @digit
      lower: replace @digit -> [one.dnom two.dnom] after @digit slash @digit*

    """
  stdout = """
    text: 12/212 21

    typed
      #  glyph     x  y  advance  from  on  character
      1  one       0  0      500  1         U+0031
      2  two     500  0      520  2         U+0032
      3  slash  1020  0      300  3         U+002F
      4  two    1320  0      520  4         U+0032
      5  one    1840  0      500  5         U+0031
      6  two    2340  0      520  6         U+0032
      7  space  2860  0      250  7         U+0020
      8  two    3110  0      520  8         U+0032
      9  one    3630  0      500  9         U+0031

    pass fractions
      upper (line 11): one#1 -> one.numr
      upper (line 11): two#2 -> two.numr
      lower (line 12): two#4 -> two.dnom
      lower (line 12): one#5 -> one.dnom
      lower (line 12): two#6 -> two.dnom
      #  glyph        x  y  advance  from  on  rule
      1  one.numr     0  0      300  1         upper
      2  two.numr   300  0      310  2         upper
      3  slash      610  0      300  3
      4  two.dnom   910  0      330  4         lower
      5  one.dnom  1240  0      320  5         lower
      6  two.dnom  1560  0      330  6         lower
      7  space     1890  0      250  7
      8  two       2140  0      520  8
      9  one       2660  0      500  9

    clusters
      characters  glyph       rules  text
      1           one.numr#1  upper  "1"
      2           two.numr#2  upper  "2"
      3           slash#3            "/"
      4           two.dnom#4  lower  "2"
      5           one.dnom#5  lower  "1"
      6           two.dnom#6  lower  "2"
      7           space#7            " "
      8           two#8              "2"
      9           one#9              "1"

    """
  expect run_on(source, "rules.glyphs '12/212 21'") == CommandResult { stdout }
}

test "a mistake with a sign is reported at that sign" with scenarios {
  source = """
    glyph a "a" width 500
    glyph b "b" width 510
    glyph c "c" width 520
    mark acute U+0301
    mark dot U+0323
    glyph a_b width 900 components 2
    pass p

    """
  expect_refused(source + "  kern c by -10 after [a b] c? a*\n", "ab", "8:33")
  expect_refused(source + "  join a acute? b -> a_b\n", "ab", "8:15")
  expect_refused(source + "  keep a not before b* c?\n", "ab", "8:22")
}

test "one rule moves a reph past any number of half forms, and one the vowel" with scenarios {
  source = """
    glyph ka "क" width 760
    glyph ta "त" width 570
    glyph ma "म" width 600
    glyph ra "र" width 410
    glyph sa "स" width 680
    glyph ka.half width 580
    glyph ta.half width 320
    glyph sa.half width 430
    glyph i_matra U+093F width 260
    mark virama U+094D
    mark nukta U+093C
    mark reph
    class @half = [ka.half ta.half sa.half]
    class @consonant = [ka ta ma ra sa]
    pass conjuncts skip nukta
      reph: join ra virama -> reph before @consonant
      half: join [ka ta sa] virama -> @half before @consonant
    pass hook skip nukta
      hook: reorder reph @half* @consonant -> 2 3 1
    pass vowel skip [nukta reph]
      vowel: reorder @half* @consonant i_matra -> 3 1 2

    """
  stdout = """
    text: र\u{94d}क\u{93c}\u{94d}स\u{94d}त\u{94d}म\u{93f}

    typed
       #  glyph       x  y  advance  from  on    character
       1  ra          0  0      410  1           U+0930
       2  virama    410  0        0  2     ra#1  U+094D
       3  ka        410  0      760  3           U+0915
       4  nukta    1170  0        0  4     ka#3  U+093C
       5  virama   1170  0        0  5     ka#3  U+094D
       6  sa       1170  0      680  6           U+0938
       7  virama   1850  0        0  7     sa#6  U+094D
       8  ta       1850  0      570  8           U+0924
       9  virama   2420  0        0  9     ta#8  U+094D
      10  ma       2420  0      600  10          U+092E
      11  i_matra  3020  0      260  11          U+093F

    pass hook
      hook (line 19): reph#1 ka.half#2 sa.half#4 ta.half#5 ma#6 -> ka.half#2 sa.half#4 ta.half#5 ma#6 reph#1, past nukta#3
      #  glyph       x  y  advance  from  on         rule
      1  ka.half     0  0      580  3,5              hook
      2  nukta     580  0        0  4     ka.half#1  follows hook
      3  sa.half   580  0      430  6,7              hook
      4  ta.half  1010  0      320  8,9              hook
      5  ma       1330  0      600  10               hook
      6  reph     1930  0        0  1,2   ma#5       hook
      7  i_matra  1930  0      260  11

    pass vowel
      vowel (line 21): ka.half#1 sa.half#3 ta.half#4 ma#5 i_matra#7 -> i_matra#7 ka.half#1 sa.half#3 ta.half#4 ma#5, past nukta#2 reph#6
      #  glyph       x  y  advance  from  on         rule
      1  i_matra     0  0      260  11               vowel
      2  ka.half   260  0      580  3,5              vowel
      3  nukta     840  0        0  4     ka.half#2  follows vowel
      4  sa.half   840  0      430  6,7              vowel
      5  ta.half  1270  0      320  8,9              vowel
      6  ma       1590  0      600  10               vowel
      7  reph     2190  0        0  1,2   ma#6       follows vowel

    clusters
      characters  glyph      rules              text
      1-11        i_matra#1  vowel              "र\u{94d}क\u{93c}\u{94d}स\u{94d}त\u{94d}म\u{93f}"
                  ka.half#2  half, hook, vowel
                  nukta#3
                  sa.half#4  half, hook, vowel
                  ta.half#5  half, hook, vowel
                  ma#6       hook, vowel
                  reph#7     reph, hook

    text: क\u{93f}

    typed
      #  glyph      x  y  advance  from  on  character
      1  ka         0  0      760  1         U+0915
      2  i_matra  760  0      260  2         U+093F

    pass hook
      no rule applied
      #  glyph      x  y  advance  from  on  rule
      1  ka         0  0      760  1
      2  i_matra  760  0      260  2

    pass vowel
      vowel (line 21): ka#1 i_matra#2 -> i_matra#2 ka#1
      #  glyph      x  y  advance  from  on  rule
      1  i_matra    0  0      260  2         vowel
      2  ka       260  0      760  1         vowel

    clusters
      characters  glyph      rules  text
      1-2         i_matra#1  vowel  "क\u{93f}"
                  ka#2       vowel

    """
  expect run_on(
    source,
    "--pass hook --pass vowel rules.glyphs र\u{94d}क\u{93c}\u{94d}स\u{94d}त\u{94d}म\u{93f} क\u{93f}",
  ) == CommandResult { stdout }
}

test "a match ends at the last glyph taken, and wins though a later rule would take more"
    with scenarios {
  source = """
    glyph a "a" width 500
    glyph b "b" width 510
    glyph c "c" width 520
    mark acute U+0301
    mark dot U+0323
    pass p skip marks
      run: keep a b*
      longer: keep a b* c
      lift: move acute by 0 40
      pair: keep b? c

    """
  stdout = """
    text: ab\u{301}b\u{301}cc

    typed
      #  glyph     x  y  advance  from  on   character
      1  a         0  0      500  1          U+0061
      2  b       500  0      510  2          U+0062
      3  acute  1010  0        0  3     b#2  U+0301
      4  b      1010  0      510  4          U+0062
      5  acute  1520  0        0  5     b#4  U+0301
      6  c      1520  0      520  6          U+0063
      7  c      2040  0      520  7          U+0063

    pass p
      run (line 7): a#1 b#2 b#4 kept, past acute#3
      lift (line 9): acute#5 moved by 0 40
      pair (line 10): c#6 kept
      pair (line 10): c#7 kept
      #  glyph     x   y  advance  from  on   rule
      1  a         0   0      500  1          run
      2  b       500   0      510  2          run
      3  acute  1010   0        0  3     b#2  follows run
      4  b      1010   0      510  4          run
      5  acute  1520  40        0  5     b#4  lift
      6  c      1520   0      520  6          pair
      7  c      2040   0      520  7          pair

    clusters
      characters  glyph    rules  text
      1           a#1      run    "a"
      2-3         b#2      run    "b\u{301}"
                  acute#3
      4-5         b#4      run    "b\u{301}"
                  acute#5  lift
      6           c#6      pair   "c"
      7           c#7      pair   "c"

    """
  expect run_on(source, "rules.glyphs ab\u{301}b\u{301}cc") == CommandResult { stdout }
}

test "a place with a sign takes a mark that the rule skips, or is empty" with scenarios {
  source = """
    glyph a "a" width 500
    glyph b "b" width 510
    glyph c "c" width 520
    mark acute U+0301
    mark dot U+0323
    pass p skip marks
      hop: reorder a acute? b -> 1 3 2
      more: keep a acute* b

    """
  stdout = """
    text: a\u{323}\u{301}\u{301}b

    typed
      #  glyph    x  y  advance  from  on   character
      1  a        0  0      500  1          U+0061
      2  dot    500  0        0  2     a#1  U+0323
      3  acute  500  0        0  3     a#1  U+0301
      4  acute  500  0        0  4     a#1  U+0301
      5  b      500  0      510  5          U+0062

    pass p
      hop (line 7): a#1 acute#3 b#5 -> a#1 b#5 acute#3, past dot#2 acute#4
      #  glyph     x  y  advance  from  on   rule
      1  a         0  0      500  1          hop
      2  dot     500  0        0  2     a#1  follows hop
      3  acute   500  0        0  4     a#1  follows hop
      4  b       500  0      510  5          hop
      5  acute  1010  0        0  3     b#4  hop

    clusters
      characters  glyph    rules  text
      1-5         a#1      hop    "a\u{323}\u{301}\u{301}b"
                  dot#2
                  acute#3
                  b#4      hop
                  acute#5  hop

    text: ab

    typed
      #  glyph    x  y  advance  from  on  character
      1  a        0  0      500  1         U+0061
      2  b      500  0      510  2         U+0062

    pass p
      hop (line 7): a#1 b#2 -> a#1 b#2
      #  glyph    x  y  advance  from  on  rule
      1  a        0  0      500  1         hop
      2  b      500  0      510  2         hop

    clusters
      characters  glyph  rules  text
      1           a#1    hop    "a"
      2           b#2    hop    "b"

    """
  expect run_on(source, "rules.glyphs a\u{323}\u{301}\u{301}b ab") == CommandResult { stdout }
}

test "--why tries a rule at each glyph that it could begin with" with scenarios {
  source = """
    glyph a "a" width 500
    glyph b "b" width 510
    glyph c "c" width 520
    mark acute U+0301
    mark dot U+0323
    pass p
      one: keep a? b c
      two: reorder a* b -> 2 1
      three: kern c by -10 after b a* skip marks
      four: kern c by -20 not after a* b skip marks
      five: kern c by -30 before a* b

    """
  stdout = """
    text: aab\u{301}caa

    typed
      #  glyph     x  y  advance  from  on   character
      1  a         0  0      500  1          U+0061
      2  a       500  0      500  2          U+0061
      3  b      1000  0      510  3          U+0062
      4  acute  1510  0        0  4     b#3  U+0301
      5  c      1510  0      520  5          U+0063
      6  a      2030  0      500  6          U+0061
      7  a      2530  0      500  7          U+0061

    pass p
      two (line 8): a#1 a#2 b#3 -> b#3 a#1 a#2
      three (line 9): c#5 kerned by -10
      not one (line 7) at a#1: it wants b, but finds a#2
      not one (line 7) at a#2: it wants c, but finds acute#4, a mark that the rule doesn't skip
      not two (line 8) at a#2: it matches, but inside the match of two
      not one (line 7) at b#3: it wants c, but finds acute#4, a mark that the rule doesn't skip
      not two (line 8) at b#3: it matches, but inside the match of two
      not four (line 10) at c#5: `not after` finds a#1 a#2 b#3
      not five (line 11) at c#5: `before` wants a or b, but reaches the edge of the text
      not one (line 7) at a#6: it wants b, but finds a#7
      not two (line 8) at a#6: it wants a or b, but reaches the edge of the text
      not one (line 7) at a#7: it wants b, but reaches the edge of the text
      not two (line 8) at a#7: it wants a or b, but reaches the edge of the text
      #  glyph     x  y  advance  from  on   rule
      1  b         0  0      510  3          two
      2  acute   510  0        0  4     b#1  follows two
      3  a       510  0      500  1          two
      4  a      1010  0      500  2          two
      5  c      1510  0      510  5          three
      6  a      2020  0      500  6
      7  a      2520  0      500  7

    clusters
      characters  glyph    rules  text
      1-4         b#1      two    "aab\u{301}"
                  acute#2
                  a#3      two
                  a#4      two
      5           c#5      three  "c"
      6           a#6             "a"
      7           a#7             "a"

    """
  expect run_on(source, "--why rules.glyphs aab\u{301}caa") == CommandResult { stdout }
}

test "a vowel is reordered past the place where a joiner was deleted" with scenarios {
  source = """
    glyph ka "क" width 760
    glyph ma "म" width 600
    glyph ka.half width 580
    glyph i_matra U+093F width 260
    glyph zwj U+200D width 0
    glyph zwnj U+200C width 0
    mark virama U+094D
    pass conjuncts
      half: join ka virama -> ka.half before [ka ma zwj]
    pass joiners
      drop: delete [zwj zwnj]
    pass vowel
      vowel: reorder ka.half* [ka ma] i_matra -> 3 1 2

    """
  stdout = """
    text: क्\u{200d}मि

    typed
      #  glyph       x  y  advance  from  on    character
      1  ka          0  0      760  1           U+0915
      2  virama    760  0        0  2     ka#1  U+094D
      3  zwj       760  0        0  3           U+200D
      4  ma        760  0      600  4           U+092E
      5  i_matra  1360  0      260  5           U+093F

    pass joiners
      drop (line 11): zwj#2 deleted
      #  glyph       x  y  advance  from   on  rule
      1  ka.half     0  0      580  1,2,3      drop
      2  ma        580  0      600  4
      3  i_matra  1180  0      260  5

    pass vowel
      vowel (line 13): ka.half#1 ma#2 i_matra#3 -> i_matra#3 ka.half#1 ma#2
      #  glyph      x  y  advance  from   on  rule
      1  i_matra    0  0      260  5          vowel
      2  ka.half  260  0      580  1,2,3      vowel
      3  ma       840  0      600  4          vowel

    clusters
      characters  glyph      rules              text
      1-5         i_matra#1  vowel              "क्\u{200d}मि"
                  ka.half#2  half, drop, vowel
                  ma#3       vowel

    """
  expect run_on(source, "--pass joiners --pass vowel rules.glyphs क्\u{200d}मि")
    == CommandResult { stdout }
}

test "a deleted mark's characters go to its own letter, which names the rule once" with scenarios {
  source = """
    direction rtl
    glyph lam "l" width 240
    glyph alef "a" width 280
    glyph lam_alef width 600 components 2
    mark fatha "'"
    mark shadda "w"
    anchor lam_alef top 460 780 component 1
    anchor shadda _top 100 0
    pass ligatures skip marks
      lam_alef: join lam alef -> lam_alef
    pass plain
      bare: delete fatha
    pass position
      above: attach shadda to top

    """
  stdout = """
    text: lw'a'

    typed
      #  glyph     x  y  advance  from  on      character
      1  lam     280  0      240  1             U+006C
      2  shadda  280  0        0  2     lam#1   U+0077
      3  fatha   280  0        0  3     lam#1   U+0027
      4  alef      0  0      280  4             U+0061
      5  fatha     0  0        0  5     alef#4  U+0027

    pass ligatures
      lam_alef (line 10): lam#1 alef#4 -> lam_alef, past shadda#2 fatha#3
      #  glyph       x  y  advance  from  on                      rule
      1  lam_alef    0  0      600  1,4                           lam_alef
      2  shadda    300  0        0  2     lam_alef#1 component 1  follows lam_alef
      3  fatha     300  0        0  3     lam_alef#1 component 1  follows lam_alef
      4  fatha       0  0        0  5     lam_alef#1 component 2  follows lam_alef

    pass plain
      bare (line 12): fatha#3 deleted
      bare (line 12): fatha#4 deleted
      #  glyph       x  y  advance  from     on                      rule
      1  lam_alef    0  0      600  1,3,4,5                          bare
      2  shadda    300  0        0  2        lam_alef#1 component 1  follows bare

    pass position
      above (line 14): shadda#2 to top
      #  glyph       x    y  advance  from     on                              rule
      1  lam_alef    0    0      600  1,3,4,5
      2  shadda    360  780        0  2        lam_alef#1 component 1, at top  above

    clusters
      characters  glyph       rules           text
      1-5         lam_alef#1  lam_alef, bare  "lw'a'"
                  shadda#2    above

    """
  expect run_on(source, "rules.glyphs \"lw'a'\"") == CommandResult { stdout }
}

test "a deleted glyph is still seen by the other rules of its pass" with scenarios {
  source = """
    glyph f "f" width 300
    glyph i "i" width 250
    glyph shy "-" width 200
    glyph f_i width 520 components 2
    pass first
      early: join f i -> f_i
      drop: delete shy
    pass second
      late: join f i -> f_i

    """
  stdout = """
    text: f-i

    typed
      #  glyph    x  y  advance  from  on  character
      1  f        0  0      300  1         U+0066
      2  shy    300  0      200  2         U+002D
      3  i      500  0      250  3         U+0069

    pass first
      drop (line 7): shy#2 deleted
      not early (line 6) at f#1: it wants i, but finds shy#2
      #  glyph    x  y  advance  from  on  rule
      1  f        0  0      300  1,2       drop
      2  i      300  0      250  3

    pass second
      late (line 9): f#1 i#2 -> f_i
      #  glyph  x  y  advance  from   on  rule
      1  f_i    0  0      520  1,2,3      late

    clusters
      characters  glyph  rules       text
      1-3         f_i#1  drop, late  "f-i"

    """
  expect run_on(source, "--why rules.glyphs f-i") == CommandResult { stdout }
}

test "the letter before a deleted one keeps its move and kerning, and gets its marks"
    with scenarios {
  source = """
    glyph a "a" width 500
    glyph b "b" width 540
    glyph j "j" width 100
    mark acute "'"
    pass position
      lift: move a by 0 30
    pass spacing
      tight: kern a by -40
    pass clean
      drop: delete j

    """
  stdout = """
    text: ajj'b

    typed
      #  glyph    x  y  advance  from  on   character
      1  a        0  0      500  1          U+0061
      2  j      500  0      100  2          U+006A
      3  j      600  0      100  3          U+006A
      4  acute  700  0        0  4     j#3  U+0027
      5  b      700  0      540  5          U+0062

    pass clean
      drop (line 10): j#2 deleted
      drop (line 10): j#3 deleted
      #  glyph    x   y  advance  from   on   rule
      1  a        0  30      460  1,2,3       drop
      2  acute  500  30        0  4      a#1  drop
      3  b      460   0      540  5

    clusters
      characters  glyph    rules              text
      1-4         a#1      lift, tight, drop  "ajj'"
                  acute#2  drop
      5           b#3                         "b"

    """
  expect run_on(source, "--pass clean rules.glyphs \"ajj'b\"") == CommandResult { stdout }
}

test "a delete has contexts and a skip, and --why treats it like any rule" with scenarios {
  source = """
    glyph a "a" width 500
    glyph b "b" width 540
    glyph delete "d" width 100
    mark acute "'"
    pass clean skip marks
      last: keep delete before b
      delete delete after a delete*

    """
  stdout = """
    text: a'dddb

    typed
      #  glyph     x  y  advance  from  on   character
      1  a         0  0      500  1          U+0061
      2  acute   500  0        0  2     a#1  U+0027
      3  delete  500  0      100  3          U+0064
      4  delete  600  0      100  4          U+0064
      5  delete  700  0      100  5          U+0064
      6  b       800  0      540  6          U+0062

    pass clean
      line 7: delete#3 deleted
      line 7: delete#4 deleted
      last (line 6): delete#5 kept
      not last (line 6) at delete#3: `before` wants b, but finds delete#4
      not last (line 6) at delete#4: `before` wants b, but finds delete#5
      not line 7 at delete#5: it matches, but last comes first
      #  glyph     x  y  advance  from   on   rule
      1  a         0  0      500  1,3,4       line 7
      2  acute   500  0        0  2      a#1  follows line 7
      3  delete  500  0      100  5           last
      4  b       600  0      540  6

    clusters
      characters  glyph     rules   text
      1-4         a#1       line 7  "a'dd"
                  acute#2
      5           delete#3  last    "d"
      6           b#4               "b"

    text: bd

    typed
      #  glyph     x  y  advance  from  on  character
      1  b         0  0      540  1         U+0062
      2  delete  540  0      100  2         U+0064

    pass clean
      no rule applied
      not last (line 6) at delete#2: `before` wants b, but reaches the edge of the text
      not line 7 at delete#2: `after` wants delete or a, but finds b#1
      #  glyph     x  y  advance  from  on  rule
      1  b         0  0      540  1
      2  delete  540  0      100  2

    clusters
      characters  glyph     rules  text
      1           b#1              "b"
      2           delete#2         "d"

    """
  expect run_on(source, "--why rules.glyphs \"a'dddb\" bd") == CommandResult { stdout }
}

test "a deleted glyph's characters go to a letter as the pass leaves them" with scenarios {
  source = """
    glyph a "a" width 500
    glyph b "b" width 540
    glyph j "j" width 100
    mark acute "'"
    pass both
      swap: reorder a b -> 2 1
      drop: delete [j acute]

    """
  stdout = """
    text: abj

    typed
      #  glyph     x  y  advance  from  on  character
      1  a         0  0      500  1         U+0061
      2  b       500  0      540  2         U+0062
      3  j      1040  0      100  3         U+006A

    pass both
      swap (line 6): a#1 b#2 -> b#2 a#1
      drop (line 7): j#3 deleted
      #  glyph    x  y  advance  from  on  rule
      1  b        0  0      540  2         swap
      2  a      540  0      500  1,3       swap, drop

    clusters
      characters  glyph  rules       text
      1-3         b#1    swap        "abj"
                  a#2    swap, drop

    text: ab'

    typed
      #  glyph     x  y  advance  from  on   character
      1  a         0  0      500  1          U+0061
      2  b       500  0      540  2          U+0062
      3  acute  1040  0        0  3     b#2  U+0027

    pass both
      swap (line 6): a#1 b#2 -> b#2 a#1
      drop (line 7): acute#3 deleted
      #  glyph    x  y  advance  from  on  rule
      1  b        0  0      540  2,3       swap, drop
      2  a      540  0      500  1         swap

    clusters
      characters  glyph  rules       text
      1-3         b#1    swap, drop  "ab'"
                  a#2    swap

    """
  expect run_on(source, "rules.glyphs abj \"ab'\"") == CommandResult { stdout }
}

test "a delete with a second place, or a sign on its own, is a mistake" with scenarios {
  start = "glyph a \"a\" width 500\nglyph b \"b\" width 540\npass clean\n"
  expect_refused("{start}  delete a b\n", "ab", "4:12")
  expect_refused("{start}  delete a* after b\n", "ab", "4:11")
}

test "a line that ends too soon is reported where its CR LF begins" with scenarios {
  expect_refused("glyph b \"b\" width 500\r\nglyph a\r\npass p\r\n", "a", "2:8")
}

test "a join's list is paired with the first place that has several glyphs" with scenarios {
  source = """
    glyph f "f" width 300
    glyph i "i" width 250
    glyph l "l" width 250
    glyph f_i width 520 components 2
    glyph f_l width 530 components 2
    glyph a "a" width 500
    glyph b "b" width 500
    glyph f_f_i width 800 components 3
    glyph f_f_l width 810 components 3
    glyph aacute width 500
    glyph a_b width 900 components 2
    mark acute "'"
    class @tall = [i l]
    pass ligatures
      three: join [f] f @tall -> [f_f_i f_f_l]
      two: join f [i l] -> [f_i f_l] skip marks
      mixed: join a [acute b] -> [aacute a_b]

    """
  stdout = """
    text: f'l

    typed
      #  glyph    x  y  advance  from  on   character
      1  f        0  0      300  1          U+0066
      2  acute  300  0        0  2     f#1  U+0027
      3  l      300  0      250  3          U+006C

    pass ligatures
      two (line 16): f#1 l#3 -> f_l, past acute#2
      #  glyph    x  y  advance  from  on                 rule
      1  f_l      0  0      530  1,3                      two
      2  acute  265  0        0  2     f_l#1 component 1  follows two

    clusters
      characters  glyph    rules  text
      1-3         f_l#1    two    "f'l"
                  acute#2

    text: ffi

    typed
      #  glyph    x  y  advance  from  on  character
      1  f        0  0      300  1         U+0066
      2  f      300  0      300  2         U+0066
      3  i      600  0      250  3         U+0069

    pass ligatures
      three (line 15): f#1 f#2 i#3 -> f_f_i
      #  glyph  x  y  advance  from   on  rule
      1  f_f_i  0  0      800  1,2,3      three

    clusters
      characters  glyph    rules  text
      1-3         f_f_i#1  three  "ffi"

    text: a'ab

    typed
      #  glyph     x  y  advance  from  on   character
      1  a         0  0      500  1          U+0061
      2  acute   500  0        0  2     a#1  U+0027
      3  a       500  0      500  3          U+0061
      4  b      1000  0      500  4          U+0062

    pass ligatures
      mixed (line 17): a#1 acute#2 -> aacute
      mixed (line 17): a#3 b#4 -> a_b
      #  glyph     x  y  advance  from  on  rule
      1  aacute    0  0      500  1,2       mixed
      2  a_b     500  0      900  3,4       mixed

    clusters
      characters  glyph     rules  text
      1-2         aacute#1  mixed  "a'"
      3-4         a_b#2     mixed  "ab"

    """
  expect run_on(source, "rules.glyphs \"f'l\" ffi \"a'ab\"") == CommandResult { stdout }
}

test "a join whose list doesn't fit names the paired place, or the entry that's wrong"
    with scenarios {
  start = """
    glyph f "f" width 300
    glyph i "i" width 250
    glyph l "l" width 250
    glyph f_i width 520 components 2
    glyph f_l width 530 components 2
    pass ligatures

    """
  (rule, message) = each(
    ("join f [i l] [f i l] -> [f f f]", "[i l] has 2 glyphs, but [f f f] has 3"),
    ("join f [i f_i] -> [f_i f_l]", "f_l has 2 components, but takes the place of 3"),
  )
  expect run_on("{start}  {rule}\n", "rules.glyphs fi")
    == CommandResult { exit_code: 1, stderr: "rules.glyphs:7:3: {message}\n  {rule}\n" }
}

test "a reorder's marks stand in its order, though the pass has moved their letter" with scenarios {
  source = """
    glyph a "a" width 500
    glyph b "b" width 500
    glyph c "c" width 500
    glyph d "d" width 500
    mark m "m"
    mark n "n"
    pass p
      swap: reorder a b -> 2 1
      pull: reorder m c n -> 3 1 2
      turn: reorder m c d -> 1 3 2

    """
  stdout = """
    text: abmcn

    typed
      #  glyph     x  y  advance  from  on   character
      1  a         0  0      500  1          U+0061
      2  b       500  0      500  2          U+0062
      3  m      1000  0        0  3     b#2  U+006D
      4  c      1000  0      500  4          U+0063
      5  n      1500  0        0  5     c#4  U+006E

    pass p
      swap (line 8): a#1 b#2 -> b#2 a#1
      pull (line 9): m#3 c#4 n#5 -> n#5 m#3 c#4
      #  glyph     x  y  advance  from  on   rule
      1  b         0  0      500  2          swap
      2  a       500  0      500  1          swap
      3  n      1000  0        0  5     a#2  pull
      4  m      1000  0        0  3     a#2  pull
      5  c      1000  0      500  4          pull

    clusters
      characters  glyph  rules  text
      1-5         b#1    swap   "abmcn"
                  a#2    swap
                  n#3    pull
                  m#4    pull
                  c#5    pull

    text: abmcd

    typed
      #  glyph     x  y  advance  from  on   character
      1  a         0  0      500  1          U+0061
      2  b       500  0      500  2          U+0062
      3  m      1000  0        0  3     b#2  U+006D
      4  c      1000  0      500  4          U+0063
      5  d      1500  0      500  5          U+0064

    pass p
      swap (line 8): a#1 b#2 -> b#2 a#1
      turn (line 10): m#3 c#4 d#5 -> m#3 d#5 c#4
      #  glyph     x  y  advance  from  on   rule
      1  b         0  0      500  2          swap
      2  m       500  0        0  3     b#1  turn
      3  a       500  0      500  1          swap
      4  d      1000  0      500  5          turn
      5  c      1500  0      500  4          turn

    clusters
      characters  glyph  rules  text
      1-3         b#1    swap   "abm"
                  m#2    turn
                  a#3    swap
      4-5         d#4    turn   "cd"
                  c#5    turn

    """
  expect run_on(source, "rules.glyphs abmcn abmcd") == CommandResult { stdout }
}

test "a reorder's marks stand in its order after its own earlier match, or a split" with scenarios {
  source = """
    glyph a "a" width 500
    glyph b "b" width 500
    glyph c "c" width 500
    glyph d "d" width 500
    glyph c_d width 900 components 2
    mark m "m"
    mark n "n"
    pass ligatures
      join c d -> c_d skip marks
    pass p
      apart: split c_d -> c d
      swap: reorder m n -> 2 1
      one: reorder m? a b? n? -> 4 1 3 2

    """
  stdout = """
    text: abman

    typed
      #  glyph     x  y  advance  from  on   character
      1  a         0  0      500  1          U+0061
      2  b       500  0      500  2          U+0062
      3  m      1000  0        0  3     b#2  U+006D
      4  a      1000  0      500  4          U+0061
      5  n      1500  0        0  5     a#4  U+006E

    pass p
      one (line 13): a#1 b#2 -> b#2 a#1
      one (line 13): m#3 a#4 n#5 -> n#5 m#3 a#4
      #  glyph     x  y  advance  from  on   rule
      1  b         0  0      500  2          one
      2  a       500  0      500  1          one
      3  n      1000  0        0  5     a#2  one
      4  m      1000  0        0  3     a#2  one
      5  a      1000  0      500  4          one

    clusters
      characters  glyph  rules  text
      1-5         b#1    one    "abman"
                  a#2    one
                  n#3    one
                  m#4    one
                  a#5    one

    text: cmdn

    typed
      #  glyph     x  y  advance  from  on   character
      1  c         0  0      500  1          U+0063
      2  m       500  0        0  2     c#1  U+006D
      3  d       500  0      500  3          U+0064
      4  n      1000  0        0  4     d#3  U+006E

    pass p
      apart (line 11): c_d#1 -> c d
      swap (line 12): m#2 n#3 -> n#3 m#2
      #  glyph     x  y  advance  from  on   rule
      1  c         0  0      500  1,3        apart
      2  d       500  0      500  1,3        apart
      3  n      1000  0        0  4     d#2  swap
      4  m      1000  0        0  2     d#2  swap

    clusters
      characters  glyph  rules          text
      1-4         c#1    line 9, apart  "cmdn"
                  d#2    line 9, apart
                  n#3    swap
                  m#4    swap

    """
  expect run_on(source, "--pass p rules.glyphs abman cmdn") == CommandResult { stdout }
}

test "a reph keeps its order with a nukta, whatever follows their letter" with scenarios {
  source = """
    glyph ka "क" width 760
    glyph ra "र" width 410
    glyph i_matra U+093F width 260
    mark virama U+094D
    mark nukta U+093C
    mark reph
    pass conjuncts
      reph: join ra virama -> reph before ka
    pass syllable
      order: reorder reph ka i_matra? -> 3 2 1 skip nukta

    """
  stdout = """
    text: र्क़

    typed
      #  glyph      x  y  advance  from  on    character
      1  ra         0  0      410  1           U+0930
      2  virama   410  0        0  2     ra#1  U+094D
      3  ka       410  0      760  3           U+0915
      4  nukta   1170  0        0  4     ka#3  U+093C

    pass syllable
      order (line 10): reph#1 ka#2 -> ka#2 reph#1
      #  glyph    x  y  advance  from  on    rule
      1  ka       0  0      760  3           order
      2  reph   760  0        0  1,2   ka#1  order
      3  nukta  760  0        0  4     ka#1  follows order

    clusters
      characters  glyph    rules        text
      1-4         ka#1     order        "र्क़"
                  reph#2   reph, order
                  nukta#3

    text: र्क़ि

    typed
      #  glyph       x  y  advance  from  on    character
      1  ra          0  0      410  1           U+0930
      2  virama    410  0        0  2     ra#1  U+094D
      3  ka        410  0      760  3           U+0915
      4  nukta    1170  0        0  4     ka#3  U+093C
      5  i_matra  1170  0      260  5           U+093F

    pass syllable
      order (line 10): reph#1 ka#2 i_matra#4 -> i_matra#4 ka#2 reph#1, past nukta#3
      #  glyph       x  y  advance  from  on    rule
      1  i_matra     0  0      260  5           order
      2  ka        260  0      760  3           order
      3  reph     1020  0        0  1,2   ka#2  order
      4  nukta    1020  0        0  4     ka#2  follows order

    clusters
      characters  glyph      rules        text
      1-5         i_matra#1  order        "र्क़ि"
                  ka#2       order
                  reph#3     reph, order
                  nukta#4

    """
  expect run_on(source, "--pass syllable rules.glyphs र्क़ र्क़ि") == CommandResult { stdout }
}

test "a mark that a reorder looks past keeps its order with the named ones, where it can"
    with scenarios {
  source = """
    glyph a "a" width 500
    glyph b "b" width 500
    glyph c "c" width 500
    mark m "m"
    mark n "n"
    mark k "k"
    pass p skip k
      swap: reorder a m n b? -> 1 3 2 4
      pull: reorder b c n -> 1 3 2

    """
  stdout = """
    text: amnkb

    typed
      #  glyph    x  y  advance  from  on   character
      1  a        0  0      500  1          U+0061
      2  m      500  0        0  2     a#1  U+006D
      3  n      500  0        0  3     a#1  U+006E
      4  k      500  0        0  4     a#1  U+006B
      5  b      500  0      500  5          U+0062

    pass p
      swap (line 8): a#1 m#2 n#3 b#5 -> a#1 n#3 m#2 b#5, past k#4
      #  glyph    x  y  advance  from  on   rule
      1  a        0  0      500  1          swap
      2  n      500  0        0  3     a#1  swap
      3  m      500  0        0  2     a#1  swap
      4  k      500  0        0  4     a#1  follows swap
      5  b      500  0      500  5          swap

    clusters
      characters  glyph  rules  text
      1-4         a#1    swap   "amnk"
                  n#2    swap
                  m#3    swap
                  k#4
      5           b#5    swap   "b"

    text: amknb

    typed
      #  glyph    x  y  advance  from  on   character
      1  a        0  0      500  1          U+0061
      2  m      500  0        0  2     a#1  U+006D
      3  k      500  0        0  3     a#1  U+006B
      4  n      500  0        0  4     a#1  U+006E
      5  b      500  0      500  5          U+0062

    pass p
      swap (line 8): a#1 m#2 n#4 b#5 -> a#1 n#4 m#2 b#5, past k#3
      #  glyph    x  y  advance  from  on   rule
      1  a        0  0      500  1          swap
      2  n      500  0        0  4     a#1  swap
      3  m      500  0        0  2     a#1  swap
      4  k      500  0        0  3     a#1  follows swap
      5  b      500  0      500  5          swap

    clusters
      characters  glyph  rules  text
      1-4         a#1    swap   "amkn"
                  n#2    swap
                  m#3    swap
                  k#4
      5           b#5    swap   "b"

    text: bkcn

    typed
      #  glyph     x  y  advance  from  on   character
      1  b         0  0      500  1          U+0062
      2  k       500  0        0  2     b#1  U+006B
      3  c       500  0      500  3          U+0063
      4  n      1000  0        0  4     c#3  U+006E

    pass p
      pull (line 9): b#1 c#3 n#4 -> b#1 n#4 c#3, past k#2
      #  glyph    x  y  advance  from  on   rule
      1  b        0  0      500  1          pull
      2  k      500  0        0  2     b#1  follows pull
      3  n      500  0        0  4     b#1  pull
      4  c      500  0      500  3          pull

    clusters
      characters  glyph  rules  text
      1-4         b#1    pull   "bkcn"
                  k#2
                  n#3    pull
                  c#4    pull

    """
  expect run_on(source, "rules.glyphs amnkb amknb bkcn") == CommandResult { stdout }
}
