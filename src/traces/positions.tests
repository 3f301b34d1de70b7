// Whole traces of attachments, moves and kerning, and of the rules that discard them.
import server/scenarios { CommandResult }
import ../command { run_on }

test "a replaced glyph says that it loses its kerning or its attachment" with scenarios {
  source = """
    glyph A "A" width 680
    glyph V "V" width 660
    glyph A.alt width 700
    mark acute U+0301
    mark acute.cap
    anchor [A A.alt] top 335 700
    anchor [acute acute.cap] _top 0 500
    pass position skip marks
      above: attach acute to top
      av: kern A by -80 before V
    pass alternates
      swash: replace A -> A.alt
      cap: replace acute -> acute.cap after A

    """
  stdout = """
    text: A\u{301}V

    typed
      #  glyph    x  y  advance  from  on   character
      1  A        0  0      680  1          U+0041
      2  acute  680  0        0  2     A#1  U+0301
      3  V      680  0      660  3          U+0056

    pass position
      av (line 10): A#1 kerned by -80
      above (line 9): acute#2 to top
      #  glyph    x    y  advance  from  on           rule
      1  A        0    0      600  1                  av
      2  acute  335  200        0  2     A#1, at top  above
      3  V      600    0      660  3

    pass alternates
      swash (line 12): A#1 -> A.alt
        A#1 loses its kerning
      cap (line 13): acute#2 -> acute.cap
        acute#2 loses its attachment
      #  glyph        x  y  advance  from  on       rule
      1  A.alt        0  0      700  1              swash
      2  acute.cap  700  0        0  2     A.alt#1  cap
      3  V          700  0      660  3

    clusters
      characters  glyph        rules       text
      1-2         A.alt#1      av, swash   "A\u{301}"
                  acute.cap#2  above, cap
      3           V#3                      "V"

    """
  expect run_on(source, "rules.glyphs A\u{301}V") == CommandResult { stdout }
}

test "a join and a split say what each glyph that they take loses" with scenarios {
  source = """
    glyph f "f" width 300
    glyph i "i" width 250
    glyph f_i width 520 components 2
    mark acute U+0301
    mark tick
    anchor acute _top 0 500
    pass first
      lift: move f by 0 10
      tight: kern i by -20
      above: attach acute to top
    pass second
      gap: kern f by 15
      undo: kern i by 20
      nudge: move acute by 5 0
    pass third
      raise: move i by 0 30
    pass ligatures skip marks
      fi: join f i -> f_i
    pass ticks
      double: split acute -> tick tick

    """
  stdout = """
    text: f\u{301}i

    typed
      #  glyph    x  y  advance  from  on   character
      1  f        0  0      300  1          U+0066
      2  acute  300  0        0  2     f#1  U+0301
      3  i      300  0      250  3          U+0069

    pass ligatures
      fi (line 18): f#1 i#3 -> f_i, past acute#2
        f#1 loses its move and kerning
        i#3 loses its move
      #  glyph    x  y  advance  from  on                                          rule
      1  f_i      0  0      520  1,3                                               fi
      2  acute  265  0        0  2     f_i#1 component 1, which has no top anchor  follows fi

    pass ticks
      double (line 20): acute#2 -> tick tick
        acute#2 loses its attachment and move
      #  glyph    x  y  advance  from  on                 rule
      1  f_i      0  0      520  1,3
      2  tick   260  0        0  2     f_i#1 component 1  double
      3  tick   260  0        0  2     f_i#1 component 1  double

    clusters
      characters  glyph   rules                              text
      1-3         f_i#1   lift, tight, gap, undo, raise, fi  "f\u{301}i"
                  tick#2  above, nudge, double
                  tick#3  above, nudge, double

    """
  expect run_on(source, "--pass ligatures --pass ticks rules.glyphs f\u{301}i")
    == CommandResult { stdout }
}

test "right to left, marks stack on a component's own anchor and on a shared one" with scenarios {
  source = """
    direction rtl
    glyph lam "l" width 240
    glyph alef "a" width 280
    glyph beh "b" width 900
    glyph lam_alef width 600 components 2
    mark shadda "w"
    mark fatha "'"
    mark kasra "."
    anchor lam_alef top 460 780 component 1
    anchor lam_alef bottom 300 -60
    anchor [shadda fatha] _top 100 0
    anchor shadda top 100 220
    anchor kasra _bottom 100 0
    anchor kasra bottom 100 -150
    pass ligatures skip marks
      join lam alef -> lam_alef
    pass position skip marks
      above: attach [shadda fatha] to top
      below: attach kasra to bottom
      tight: kern lam_alef by -50 before beh

    """
  stdout = """
    text: lw'.a.b

    typed
      #  glyph      x  y  advance  from  on      character
      1  lam     1180  0      240  1             U+006C
      2  shadda  1180  0        0  2     lam#1   U+0077
      3  fatha   1180  0        0  3     lam#1   U+0027
      4  kasra   1180  0        0  4     lam#1   U+002E
      5  alef     900  0      280  5             U+0061
      6  kasra    900  0        0  6     alef#5  U+002E
      7  beh        0  0      900  7             U+0062

    pass position
      tight (line 20): lam_alef#1 kerned by -50
      above (line 18): shadda#2 to top
      above (line 18): fatha#3 to top
      below (line 19): kasra#4 to bottom
      below (line 19): kasra#5 to bottom
      #  glyph        x     y  advance  from  on                                            rule
      1  lam_alef   850     0      550  1,5                                                 tight
      2  shadda    1210   780        0  2     lam_alef#1 component 1, at top                above
      3  fatha     1210  1000        0  3     lam_alef#1 component 1, at top of shadda#2    above
      4  kasra     1050   -60        0  4     lam_alef#1 component 1, at bottom             below
      5  kasra     1050  -210        0  6     lam_alef#1 component 2, at bottom of kasra#4  below
      6  beh          0     0      900  7

    clusters
      characters  glyph       rules           text
      1-6         lam_alef#1  line 16, tight  "lw'.a."
                  shadda#2    above
                  fatha#3     above
                  kasra#4     below
                  kasra#5     below
      7           beh#6                       "b"

    """
  expect run_on(source, "--pass position rules.glyphs \"lw'.a.b\"") == CommandResult { stdout }
}
