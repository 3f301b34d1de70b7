// Whole traces of rules and contexts that have signs.
import server/scenarios { CommandResult }
import ../command { run_on }

test "one rule covers a numerator of any length, and one a denominator" with scenarios {
  source = """
    glyph space " " width 250
    glyph slash "/" width 300
    glyph one "1" width 500
    glyph two "2" width 520
    glyph one.numr width 300
    glyph two.numr width 310
    glyph one.dnom width 320
    glyph two.dnom width 330
    class @digit = [one two]
    pass fractions
      upper: replace @digit -> [one.numr two.numr] before @digit* slash @digit
      lower: replace @digit -> [one.dnom two.dnom] after @digit slash @digit*

    """
  stdout = """
    text: 12/212 21

    typed
      #  glyph     x  y  advance  from  on  character
      1  one       0  0      500  1         U+0031
      2  two     500  0      520  2         U+0032
      3  slash  1020  0      300  3         U+002F
      4  two    1320  0      520  4         U+0032
      5  one    1840  0      500  5         U+0031
      6  two    2340  0      520  6         U+0032
      7  space  2860  0      250  7         U+0020
      8  two    3110  0      520  8         U+0032
      9  one    3630  0      500  9         U+0031

    pass fractions
      upper (line 11): one#1 -> one.numr
      upper (line 11): two#2 -> two.numr
      lower (line 12): two#4 -> two.dnom
      lower (line 12): one#5 -> one.dnom
      lower (line 12): two#6 -> two.dnom
      #  glyph        x  y  advance  from  on  rule
      1  one.numr     0  0      300  1         upper
      2  two.numr   300  0      310  2         upper
      3  slash      610  0      300  3
      4  two.dnom   910  0      330  4         lower
      5  one.dnom  1240  0      320  5         lower
      6  two.dnom  1560  0      330  6         lower
      7  space     1890  0      250  7
      8  two       2140  0      520  8
      9  one       2660  0      500  9

    clusters
      characters  glyph       rules  text
      1           one.numr#1  upper  "1"
      2           two.numr#2  upper  "2"
      3           slash#3            "/"
      4           two.dnom#4  lower  "2"
      5           one.dnom#5  lower  "1"
      6           two.dnom#6  lower  "2"
      7           space#7            " "
      8           two#8              "2"
      9           one#9              "1"

    """
  expect run_on(source, "rules.glyphs '12/212 21'") == CommandResult { stdout }
}

test "one rule moves a reph past any number of half forms, and one the vowel" with scenarios {
  source = """
    glyph ka "क" width 760
    glyph ta "त" width 570
    glyph ma "म" width 600
    glyph ra "र" width 410
    glyph sa "स" width 680
    glyph ka.half width 580
    glyph ta.half width 320
    glyph sa.half width 430
    glyph i_matra U+093F width 260
    mark virama U+094D
    mark nukta U+093C
    mark reph
    class @half = [ka.half ta.half sa.half]
    class @consonant = [ka ta ma ra sa]
    pass conjuncts skip nukta
      reph: join ra virama -> reph before @consonant
      half: join [ka ta sa] virama -> @half before @consonant
    pass hook skip nukta
      hook: reorder reph @half* @consonant -> 2 3 1
    pass vowel skip [nukta reph]
      vowel: reorder @half* @consonant i_matra -> 3 1 2

    """
  stdout = """
    text: र\u{94d}क\u{93c}\u{94d}स\u{94d}त\u{94d}म\u{93f}

    typed
       #  glyph       x  y  advance  from  on    character
       1  ra          0  0      410  1           U+0930
       2  virama    410  0        0  2     ra#1  U+094D
       3  ka        410  0      760  3           U+0915
       4  nukta    1170  0        0  4     ka#3  U+093C
       5  virama   1170  0        0  5     ka#3  U+094D
       6  sa       1170  0      680  6           U+0938
       7  virama   1850  0        0  7     sa#6  U+094D
       8  ta       1850  0      570  8           U+0924
       9  virama   2420  0        0  9     ta#8  U+094D
      10  ma       2420  0      600  10          U+092E
      11  i_matra  3020  0      260  11          U+093F

    pass hook
      hook (line 19): reph#1 ka.half#2 sa.half#4 ta.half#5 ma#6 -> ka.half#2 sa.half#4 ta.half#5 ma#6 reph#1, past nukta#3
      #  glyph       x  y  advance  from  on         rule
      1  ka.half     0  0      580  3,5              hook
      2  nukta     580  0        0  4     ka.half#1  follows hook
      3  sa.half   580  0      430  6,7              hook
      4  ta.half  1010  0      320  8,9              hook
      5  ma       1330  0      600  10               hook
      6  reph     1930  0        0  1,2   ma#5       hook
      7  i_matra  1930  0      260  11

    pass vowel
      vowel (line 21): ka.half#1 sa.half#3 ta.half#4 ma#5 i_matra#7 -> i_matra#7 ka.half#1 sa.half#3 ta.half#4 ma#5, past nukta#2 reph#6
      #  glyph       x  y  advance  from  on         rule
      1  i_matra     0  0      260  11               vowel
      2  ka.half   260  0      580  3,5              vowel
      3  nukta     840  0        0  4     ka.half#2  follows vowel
      4  sa.half   840  0      430  6,7              vowel
      5  ta.half  1270  0      320  8,9              vowel
      6  ma       1590  0      600  10               vowel
      7  reph     2190  0        0  1,2   ma#6       follows vowel

    clusters
      characters  glyph      rules              text
      1-11        i_matra#1  vowel              "र\u{94d}क\u{93c}\u{94d}स\u{94d}त\u{94d}म\u{93f}"
                  ka.half#2  half, hook, vowel
                  nukta#3
                  sa.half#4  half, hook, vowel
                  ta.half#5  half, hook, vowel
                  ma#6       hook, vowel
                  reph#7     reph, hook

    text: क\u{93f}

    typed
      #  glyph      x  y  advance  from  on  character
      1  ka         0  0      760  1         U+0915
      2  i_matra  760  0      260  2         U+093F

    pass hook
      no rule applied
      #  glyph      x  y  advance  from  on  rule
      1  ka         0  0      760  1
      2  i_matra  760  0      260  2

    pass vowel
      vowel (line 21): ka#1 i_matra#2 -> i_matra#2 ka#1
      #  glyph      x  y  advance  from  on  rule
      1  i_matra    0  0      260  2         vowel
      2  ka       260  0      760  1         vowel

    clusters
      characters  glyph      rules  text
      1-2         i_matra#1  vowel  "क\u{93f}"
                  ka#2       vowel

    """
  expect run_on(
    source,
    "--pass hook --pass vowel rules.glyphs र\u{94d}क\u{93c}\u{94d}स\u{94d}त\u{94d}म\u{93f} क\u{93f}",
  ) == CommandResult { stdout }
}

test "a match ends at the last glyph taken, and wins though a later rule would take more"
    with scenarios {
  source = """
    glyph a "a" width 500
    glyph b "b" width 510
    glyph c "c" width 520
    mark acute U+0301
    mark dot U+0323
    pass p skip marks
      run: keep a b*
      longer: keep a b* c
      lift: move acute by 0 40
      pair: keep b? c

    """
  stdout = """
    text: ab\u{301}b\u{301}cc

    typed
      #  glyph     x  y  advance  from  on   character
      1  a         0  0      500  1          U+0061
      2  b       500  0      510  2          U+0062
      3  acute  1010  0        0  3     b#2  U+0301
      4  b      1010  0      510  4          U+0062
      5  acute  1520  0        0  5     b#4  U+0301
      6  c      1520  0      520  6          U+0063
      7  c      2040  0      520  7          U+0063

    pass p
      run (line 7): a#1 b#2 b#4 kept, past acute#3
      lift (line 9): acute#5 moved by 0 40
      pair (line 10): c#6 kept
      pair (line 10): c#7 kept
      #  glyph     x   y  advance  from  on   rule
      1  a         0   0      500  1          run
      2  b       500   0      510  2          run
      3  acute  1010   0        0  3     b#2  follows run
      4  b      1010   0      510  4          run
      5  acute  1520  40        0  5     b#4  lift
      6  c      1520   0      520  6          pair
      7  c      2040   0      520  7          pair

    clusters
      characters  glyph    rules  text
      1           a#1      run    "a"
      2-3         b#2      run    "b\u{301}"
                  acute#3
      4-5         b#4      run    "b\u{301}"
                  acute#5  lift
      6           c#6      pair   "c"
      7           c#7      pair   "c"

    """
  expect run_on(source, "rules.glyphs ab\u{301}b\u{301}cc") == CommandResult { stdout }
}

test "a place with a sign takes a mark that the rule skips, or is empty" with scenarios {
  source = """
    glyph a "a" width 500
    glyph b "b" width 510
    glyph c "c" width 520
    mark acute U+0301
    mark dot U+0323
    pass p skip marks
      hop: reorder a acute? b -> 1 3 2
      more: keep a acute* b

    """
  stdout = """
    text: a\u{323}\u{301}\u{301}b

    typed
      #  glyph    x  y  advance  from  on   character
      1  a        0  0      500  1          U+0061
      2  dot    500  0        0  2     a#1  U+0323
      3  acute  500  0        0  3     a#1  U+0301
      4  acute  500  0        0  4     a#1  U+0301
      5  b      500  0      510  5          U+0062

    pass p
      hop (line 7): a#1 acute#3 b#5 -> a#1 b#5 acute#3, past dot#2 acute#4
      #  glyph     x  y  advance  from  on   rule
      1  a         0  0      500  1          hop
      2  dot     500  0        0  2     a#1  follows hop
      3  acute   500  0        0  4     a#1  follows hop
      4  b       500  0      510  5          hop
      5  acute  1010  0        0  3     b#4  hop

    clusters
      characters  glyph    rules  text
      1-5         a#1      hop    "a\u{323}\u{301}\u{301}b"
                  dot#2
                  acute#3
                  b#4      hop
                  acute#5  hop

    text: ab

    typed
      #  glyph    x  y  advance  from  on  character
      1  a        0  0      500  1         U+0061
      2  b      500  0      510  2         U+0062

    pass p
      hop (line 7): a#1 b#2 -> a#1 b#2
      #  glyph    x  y  advance  from  on  rule
      1  a        0  0      500  1         hop
      2  b      500  0      510  2         hop

    clusters
      characters  glyph  rules  text
      1           a#1    hop    "a"
      2           b#2    hop    "b"

    """
  expect run_on(source, "rules.glyphs a\u{323}\u{301}\u{301}b ab") == CommandResult { stdout }
}
