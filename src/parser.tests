import ./report

const declarations = """
  glyph a "a" width 500
  glyph b "b" U+42 width 600
  glyph a_b width 900 components 2
  mark acute U+0301
  class @letter = [a b]

  """

// Returns the mistake in `source`, which follows the declarations above, and the rest of its line.
fn mistake_in(source: Str) -> Text {
  file = declarations + source
  _ = parse(file) catch mistake {
    return "{mistake.message} <{file[mistake.offset..].cut('\n').0}>"
  }

  "no mistake"
}

test "glyphs have characters, a width and components" {
  font = parse(declarations)
  expect font.glyphs.map(glyph => (glyph.name, Int(glyph.width), Int(glyph.component_count)))
    == [("a", 500, 1), ("b", 600, 1), ("a_b", 900, 2), ("acute", 0, 0), (".notdef", 0, 1)]
  expect "abB\u{301}?".char_list().map(character => Int(font.glyph_for(character)))
    == [0, 1, 1, 3, 4]
}

test "a font may declare its own .notdef" {
  font = parse("glyph a width 1\nglyph .notdef width 700")
  expect font.glyphs.size == 2 and font.glyphs[font.glyph_for('?')].width == 700
}

test "mistakes in a glyph" {
  expect mistake_in("glif c") == "`glif` doesn't begin a declaration or a rule <glif c>"
  expect mistake_in("glyph a width 1") == "a is already declared <a width 1>"
  expect mistake_in("mark after") == "`after` can't be a glyph's name <after>"
  expect mistake_in("mark 1") == "`1` can't be a glyph's name <1>"
  expect mistake_in("mark U+0302")
    == "expected a name before `U+0302`, since U+ begins a character <U+0302>"
  expect mistake_in("glyph c") == "expected `width`, but the line ends <>"
  expect mistake_in("mark c width 1") == "expected the end of the line, but found `width` <width 1>"
  expect mistake_in("glyph c width -1")
    == "expected a width from 0 to 1,000,000,000, but found `-1` <-1>"
  expect mistake_in("glyph c width 1 components 0")
    == "expected a count from 1 to 255, but found `0` <0>"
  expect mistake_in("mark c U+61") == "U+0061 already has the glyph a <U+61>"
}

test "the first mistake is reported, even if a later line has a stray character" {
  expect mistake_in("glif c\nkeep $") == "`glif` doesn't begin a declaration or a rule <glif c>"
}

// It has each kind of place where a line could end, and no mistake.
const sample = """
  # Comment

  glyph a "a" "#" width 500 # note
  \tmark acute U+0301
  class @x = [a  # one
    acute]
  pass p
    r: replace a -> a
  """

test "a CR with no LF after it is a mistake wherever it is, and is reported at that CR" {
  file = sample.replace("\n", each("\n", "\r\n"))
  expect parse(file) succeeds
  for at in 0..=file.size {
    // There, it would cut a token in two, which is an earlier mistake.
    if file[..at].ends_with("@") or file[at..].starts_with(">") { continue }

    // Before an LF, it takes two for one to be alone.
    inserted = if file[at..].starts_with("\n") { "\r\r" } else { "\r" }
    offset = if file[..at].ends_with("\r") { at - 1 } else { at }
    expect parse("{file[..at]}{inserted}{file[at..]}") fails Mistake {
      offset,
      message: "lines end with LF or CR LF, but this CR has no LF after it",
    }
  }
}

test "a glyph's character is exactly one code point" {
  bad = each("\"\"", "\"e\u{301}\"", "U+D800", "U+110000", "U+FFFFFFFFFFFFFFFFFF", "U+", "U+x")
  expect mistake_in("mark c {bad}") == "expected one character, such as \"a\" or U+0301 <{bad}>"
}

// These are written as characters, though not all of them are valid ones.
const characters: List<Text> = [
  "\"c\"", "\"cd\"", "U+63", "U+0063", "U+1f600", "U+D800", "U+", "U+x", "U+0063.alt",
]

test "what's written as a character is never taken for a name" {
  (keyword, ending) = each(("glyph", " width 1"), ("mark", ""))
  rest = each("", " U+64", " \"d\"") + ending
  for word in characters {
    expect mistake_in("{keyword} {word}{rest}").ends_with(" <{word}{rest}>")
  }

  for name in ["U", "U0063", "U.alt", "U-63", "u+0063", "V+0063", "_U+0063", "UU+"] {
    expect mistake_in("{keyword} {name}{rest}") == "no mistake"
  }
}

test "an anchor's name may begin with U+, since no character can stand there" {
  expect mistake_in("anchor a U+1 0 0") == "no mistake"
}

test "mistakes in a class" {
  expect mistake_in("class @all = [@letter\n  a_b]") == "no mistake"
  expect mistake_in("class @letter = a") == "@letter is already declared <@letter = a>"
  expect mistake_in("class @x = [a c]") == "no glyph c is declared above <c]>"
  expect mistake_in("class @x = @x") == "no class @x is declared above <@x>"
  expect mistake_in("class @x = [@letter b]") == "b is listed twice <b]>"
  expect mistake_in("class @x = []") == "expected a glyph or a class, but found `]` <]>"
}

test "mistakes in a pass or a rule" {
  expect mistake_in("keep a") == "a rule needs a `pass` line above it <keep a>"
  expect mistake_in("pass p\npass p") == "there's already a pass named p <p>"
  expect mistake_in("pass p\nr: keep a\nr: keep b") == "there's already a rule named r <r: keep b>"
  expect mistake_in("pass p\nkeep") == "expected a glyph or a class, but the line ends <>"
  expect mistake_in("pass p\nreplace a b -> a") == "expected `->`, but found `b` <b -> a>"
  expect mistake_in("pass p\nreplace a -> @letter")
    == "a has 1 glyph, but @letter has 2 <replace a -> @letter>"
}

test "mistakes in a context or a skip" {
  expect mistake_in("pass p\nkeep a not b") == "expected `after` or `before`, but found `b` <b>"
  expect mistake_in("pass p\nkeep a after") == "expected a glyph or a class, but the line ends <>"
  expect mistake_in("pass p skip [acute a]") == "a isn't a mark, so it can't be skipped <[acute a]>"
}

test "a substitution has to say where each component goes" {
  expect mistake_in("pass p\njoin a b -> a")
    == "a has 1 component, but takes the place of 2 <join a b -> a>"
  expect mistake_in("pass p\njoin a [b a_b] -> a_b").starts_with("a_b has 2 components, but takes")
  expect mistake_in("pass p\nsplit a_b -> a a b").starts_with("a a b has 3 components, but takes")
  expect mistake_in("pass p\nreplace a_b -> a").starts_with("a has 1 component, but takes")
  expect mistake_in("pass p\njoin a -> b") == "expected a glyph or a class, but found `->` <-> b>"
  expect mistake_in("pass p\nsplit a -> b") == "expected a glyph or a class, but the line ends <>"
}

test "a class that mixes marks and letters has to fit with each of them" {
  expect mistake_in("pass p\njoin a [acute b] -> a_b")
    == "a_b has 2 components, but takes the place of 1 <join a [acute b] -> a_b>"
  expect mistake_in("pass p\njoin a [acute b] -> a")
    == "a has 1 component, but takes the place of 2 <join a [acute b] -> a>"
}

// Each class that's made of a mark, a letter and a ligature, as its glyphs' numbers of components.
const classes: List<List<Int>> = [[0], [1], [2], [0, 1], [0, 2], [1, 2], [0, 1, 2]]

// Each of these glyphs is typed as its number of components.
const typed_glyphs = """
  mark g0 "0"
  glyph g1 "1" width 1
  glyph g2 "2" width 1 components 2
  glyph g3 "3" width 1 components 3
  glyph g4 "4" width 1 components 4
  pass p skip marks

  """

fn spelled(class: [Int]) -> Text { "[{class.map(count => "g{count}").join(" ")}]" }

fn join_of(places: [List<Int>], right: [Int]) -> Text {
  "join {places.map(place => spelled(place)).join(" ")} -> {spelled(right)}"
}

test "a join is accepted just if every choice of its glyphs leaves each mark a component" {
  (first, second) = (classes[each(0..7)], classes[each(0..7)])
  for third in classes {
    for given in 0..=4 {
      rule = join_of([first, second, third], [given])
      is_clear = first.all(count => {
        totals = second.flat_map(other => third.map(last => count + other + last))
        given == 0 or totals.all(total => total <= 1) or totals.all(total => total == given)
      })

      expect (mistake_in(typed_glyphs + rule) == "no mistake") == is_clear
    }
  }
}

// Every way to take one item from each list.
fn choices(lists: [List<Int>]) -> List<List<Int>> {
  var chosen: List<List<Int>> = [[]]
  for list in lists {
    chosen = chosen.flat_map(earlier => list.map(item => earlier + [item]))
  }

  chosen
}

// Returns the trace of the text, or none if the rules are refused.
fn trace_with(rules: Str, text: Str) -> Text? {
  font = parse(typed_glyphs + rules) catch _ { return none }
  report.trace(font, text)
}

test "a join with a list on the right is like a rule for each entry, whichever place is paired" {
  (first, second) = (classes[each(0..7)], classes[each(0..7)])
  two: List<List<Int>> = [first, second]
  for places in classes.map(third => two + [third]) + [two] {
    paired = places.find_where(place => place.size > 1) else 0
    size = places[paired].size
    for wrong in [2, 3, 4].filter(count => count != size) {
      expect mistake_in(typed_glyphs + join_of(places, List.filled(wrong, 0)))
        .starts_with("{spelled(places[paired])} has {size} glyph")
    }

    for right in choices(List.filled(size, [0, 1, 2, 3])) {
      entries = List.filled_by(size, at => {
        join_of(places[..paired] + [[places[paired][at]]] + places[paired + 1..], [right[at]])
      })

      rule = join_of(places, right)
      is_accepted = entries.all(entry => trace_with(entry, "") is not none)
      expect (trace_with(rule, "") is not none) == is_accepted
      if not is_accepted { continue }

      for glyphs in choices(places) {
        entry = entries[places[paired].find(glyphs[paired]) else panic("it was chosen from there")]

        // If the rule doesn't name the mark, it has to look past one between each two places.
        gap = if places.any(place => place.has(0)) { "" } else { "0" }
        text = glyphs.map(count => "{count}").join(gap)
        expect trace_with(rule, text) == trace_with(entry, text)
      }
    }
  }
}

test "a reorder has to list each position once" {
  expect mistake_in("pass p\nreorder a b -> 1 1") == "1 is listed twice <1>"
  expect mistake_in("pass p\nreorder a b -> 2")
    == "expected a position from 1 to 2, but the line ends <>"
  expect mistake_in("pass p\nreorder a b -> 3 1")
    == "expected a position from 1 to 2, but found `3` <3 1>"
  expect mistake_in("pass p\nreorder a b -> 2 1 3")
    == "expected the end of the line, but found `3` <3>"
}

test "mistakes in an anchor or an attachment" {
  expect mistake_in("anchor a 1 2") == "`1` can't be an anchor's name <1 2>"
  expect mistake_in("anchor a top 1").starts_with("expected a distance from -1,000,000,000 to")
  expect mistake_in("anchor [a_b a] top 1 2 component 2").starts_with("a has no component 2")
  expect mistake_in("anchor a top 1 2\nanchor @letter top 3 4")
    == "a already has this anchor <top 3 4>"
  expect mistake_in("pass p\nattach a to top")
    == "a isn't a mark, so it can't be attached <a to top>"
  expect mistake_in("pass p\nattach acute to top")
    == "no anchor _top is declared above for acute <top>"
}

test "a delete has just one place" {
  expect mistake_in("pass p\ndelete a b") == "expected the end of the line, but found `b` <b>"
  expect mistake_in("pass p\ndelete") == "expected a glyph or a class, but the line ends <>"
}

test "a glyph, a pass or a rule may be named delete" {
  expect mistake_in("mark delete\npass delete\ndelete: delete delete after a delete*")
    == "no mistake"
}

test "mistakes in a direction, a move or a kern" {
  expect mistake_in("direction up") == "expected `ltr` or `rtl`, but found `up` <up>"
  expect mistake_in("direction rtl\ndirection ltr")
    == "the direction is already declared <direction ltr>"
  expect mistake_in("pass p\nmove a 1 2") == "expected `by`, but found `1` <1 2>"
  expect mistake_in("pass p\nkern acute by 1").starts_with("acute is a mark, so it has no advance")
  expect mistake_in("pass p\nkern a by 1000000001").starts_with("expected a distance")
}

// The letters l1 to l3, the ligatures j1 to j3, the marks m1 to m3, which have a `_top`, and a
// pass.
fn triples() -> Text {
  [1, 2, 3].map(n => "glyph l{n} width 1\nglyph j{n} width 1 components 2\nmark m{n}\n").join("")
    + "anchor [m1 m2 m3] _top 0 0\nanchor b top 0 0\npass p\n"
}

// Each check on the glyphs of a list, which goes in place of the `*`. The three whose names begin
// with `good` pass it, and `bad` doesn't.
table Check | statement: Str               | good: Str | bad: Str | message: Str {
  own_point | "attach * to top"            | "m"       | "acute"  | "no anchor _top"
  attached  | "attach * to top"            | "m"       | "a"      | "a isn't a mark"
  kerned    | "kern * by -20"              | "l"       | "acute"  | "acute is a mark"
  skipped   | "keep a skip *"              | "m"       | "a"      | "a isn't a mark"
  pass_skip | "pass q skip *"              | "m"       | "a"      | "a isn't a mark"
  component | "anchor * x 0 0 component 2" | "j"       | "a"      | "a has no component 2"
  anchored  | "anchor * top 0 0"           | "l"       | "b"      | "b already has"
  replaced  | "replace * -> a"             | "l"       | "a_b"    | "a has 1 component"
  result    | "replace [j1 j2 j3] -> *"    | "j"       | "a"      | "a has 1 component"
  joined    | "join * a -> a_b"            | "l"       | "a_b"    | "a_b has 2 components"
  too_many  | "join a * -> a_b"            | "l"       | "a_b"    | "a_b has 2 components"
  too_few   | "join a * -> a_b"            | "l"       | "acute"  | "a_b has 2 components"
  split     | "split * -> a b a"           | "l"       | "a_b"    | "a b a has 3 components"
  piece     | "split [j1 j2 j3] -> a *"    | "l"       | "acute"  | "a acute has 1 component"
}

// Tries three glyphs in a list, as a class, and in a list with a class at either end.
fn mistakes_with(statement: Str, names: [Text]) -> List<Text> {
  [first, second, third] = names else panic("there are three names")
  [
    ("{first} {second} {third}", "[{first} {second} {third}]"),
    ("{first} {second} {third}", "@x"),
    ("{first} {second}", "[@x {third}]"),
    ("{second} {third}", "[{first} @x]"),
  ].map(((class, list)) => {
    mistake_in("{triples()}class @x = [{class}]\n{statement.replace("*", list)}")
  })
}

test "each glyph of a list is checked, wherever it stands and however the list is written" {
  check = each(Check.all)
  var names = [1, 2, 3].map(n => "{check.good}{n}")
  expect mistakes_with(check.statement, names).all(mistake => mistake == "no mistake")

  names[each(0..3)] = check.bad
  expect mistakes_with(check.statement, names).all(mistake => mistake.starts_with(check.message))
}

// The second set of a join is as long as only some of the right lists. It isn't paired, unless the
// first has one glyph.
table Pairing  | rule: Str                    | before: Str | after: Str {
  replace      | "replace LEFT -> RIGHT"      | ""          | ""
  join         | "join LEFT [m1 m2] -> RIGHT" | ""          | ""
  first_piece  | "split LEFT -> RIGHT m1"     | ""          | " m1"
  middle_piece | "split LEFT -> m1 RIGHT m2"  | "m1 "       | " m2"
  last_piece   | "split LEFT -> m1 m2 RIGHT"  | "m1 m2 "    | ""
}

// The rule has to be accepted just if the lists are equally long or the right one has one entry,
// and then each glyph on the left turns into the entry at its position.
fn expect_paired(pairing: Pairing, left: [Text], right: [Text]) {
  rule = pairing.rule.replace("LEFT", "[{left.join(" ")}]").replace("RIGHT", "[{right.join(" ")}]")
  is_second = pairing == :join and left.size == 1 and right.size > 1
  paired: List<Text> = if is_second { ["m1", "m2"] } else { left }
  if right.size != paired.size and right.size != 1 {
    expect mistake_in(triples() + rule).ends_with("] has {right.size} <{rule}>")
    return
  }

  font = parse(declarations + triples() + rule)
  :substitute(substitution) = font.passes[0].rules[0].action else panic("the rule makes new glyphs")
  expect substitution.results.map(
    (first, glyphs) => "{font.glyphs[first].name}: {font.names(glyphs)}"
  )
    == List.filled_by(paired.size, at => {
      "{paired[at]}: {pairing.before}{right[if right.size == 1 { 0 } else { at }]}{pairing.after}"
    })
}

const letters: List<Text> = ["l2", "a", "l3", "b", "l1"]

test "paired lists are equally long, unless the right one has one entry" {
  (left, right) = (letters[..each(1..=5)], letters.reversed()[..each(1..=5)])
  expect_paired(each(Pairing.all), left, right)
}

test "a list to the right of -> may repeat a glyph, and each entry counts as a position" {
  pairing = each(Pairing.all)
  right = List.filled_by(each(2..=4), _ => letters[each(0..2)])
  for size in 1..=5 { expect_paired(pairing, letters[..size], right) }
}

test "the classes in a list to the right of -> may overlap" {
  font = parse("{declarations}{triples()}replace [l1 l2 l3 a b] -> [@letter b @letter]")
  :substitute(substitution) = font.passes[0].rules[0].action else panic("the rule makes new glyphs")
  expect substitution.results.map((_, glyphs) => font.names(glyphs)) == ["a", "b", "b", "a", "b"]
  expect mistake_in("pass p\nreplace @letter -> [@letter @letter]")
    .starts_with("@letter has 2 glyphs, but [@letter @letter] has 4")
}

test "a list that isn't to the right of -> can't repeat a glyph" {
  statement = each(
    "class @y = *",
    "anchor * top 0 0",
    "pass q skip *",
    "replace * -> m1",
    "join * m1 -> m1",
    "join m1 * -> m1",
    "join m1 m1 * -> m1",
    "split * -> m1 m1",
    "reorder * m1 -> 2 1",
    "reorder m1 * -> 2 1",
    "attach * to top",
    "move * by 1 1",
    "kern * by 1",
    "keep m1 *",
    "replace m1 -> m2 after *",
    "split m1 -> m2 m2 not before m1 *",
    "split m1 -> m2 m2 skip *",
  )
  list = each("[m2 m2]", "[m2 m1 m2]", "[@x m2]", "[m2 @x]", "[@x @x]")
  expect mistake_in("{triples()}class @x = [m2 m3]\n{statement.replace("*", list)}")
    .starts_with("m2 is listed twice")
}

// Each statement is right as it stands, and allows no sign at any `|`.
const signless: List<Text> = [
  "|direction| rtl|",
  "glyph| c| \"c\"| U+43| width| 1| components| 2|",
  "mark| c| U+43|",
  "class| @x| =| @letter|",
  "anchor| b| top| 0| 0| component| 1|",
  "pass| q| skip| [m1 m2]|",
  "r|:| replace| a| ->| b|",
  "join| a| acute| [l1 l2]| ->| a_b|",
  "split| a_b| ->| a| acute| b|",
  "attach| m1| to| top|",
  "move| a| by| 1| 2|",
  "kern| @letter| by| 1| skip| acute|",
  "delete| [a acute]| after| b skip| marks|",
  "keep| a not| after| b before| b skip| marks|",
  "reorder| a b ->| 2| 1| skip| nothing|",
]

test "a sign that follows no place of a reorder, a keep or a context is refused, at the sign" {
  sign = each("*", "?")
  for statement in signless {
    parts = statement.split('|').list()
    expect mistake_in(triples() + parts.join("")) == "no mistake"
    for cut in 1..parts.size {
      rest = sign + parts[cut..].join("")
      expect mistake_in(triples() + parts[..cut].join("") + rest)
        == "`{sign}` can only follow a place of a `reorder`, a `keep` or a context <{rest}>"
    }
  }
}

test "a sign inside brackets is refused, at the sign" {
  expect mistake_in("pass p\nkeep a [b* a]") == "`*` can't be inside brackets <* a]>"
  expect mistake_in("pass p\nkeep [a] before [a_b\n@letter?]")
    == "`?` can't be inside brackets <?]>"
  expect mistake_in("class @x = [* a]") == "`*` can't be inside brackets <* a]>"
}

test "a bracket that's never closed isn't blamed on a later line's sign" {
  expect mistake_in("class @x = [a b\npass p\nkeep a b*") == "this [ is never closed <[a b>"
}

test "a place has at most one sign" {
  second = each("*", "?")
  expect mistake_in("pass p\nkeep a before b a{each("*", "?", " * ")}{second}")
    == "a place can have only one sign <{second}>"
}

test "a context needs a place with no sign" {
  expect mistake_in("pass p\nkeep a {each("after", "not before")} b? a* b*")
    == "all of these places have signs, but at least one has to have none <? a* b*>"
  expect mistake_in("pass p\nkeep a after a before b*").ends_with(" to have none <*>")
}

test "a place with a sign can't share a glyph with one that could come next" {
  expect mistake_in("pass p\nkeep a before @letter* acute? [a_b b]")
    == "@letter* shares the glyph b with [a_b b], which could come next <* acute? [a_b b]>"
  expect mistake_in("pass p\nkeep a after a a?")
    == "a? shares the glyph a with a, which could come next <?>"
  expect mistake_in("pass p\nkeep a after a* a before a a*") == "no mistake"
}

// The places of a rule, or of a context, go in place of the `%`.
table Site   | rule: Str              | step: Int {
  keep       | "keep %"               | 1
  after      | "keep a after %"       | -1
  not_after  | "keep a not after %"   | -1
  before     | "kern a by 1 before %" | 1
  not_before | "keep a not before %"  | 1
}

// Says whether the place at `from` shares a glyph with one that could come next after it.
fn is_ambiguous(places: [(Text, Text)], from: Int, step: Int) -> Bool {
  var at = from + step
  while places.get(at) is some((glyphs, sign)) {
    own = places[from].0
    if glyphs == own or glyphs == "@letter" or own == "@letter" { return true }
    if sign == "" { break }
    at += step
  }

  false
}

test "up to four places are refused just if their signs are wrong, and at the leftmost such sign" {
  site = each(Site.all)
  var rows: List<List<(Text, Text)>> = [[]]
  for size in 1..=4 {
    rows = rows.flat_map(row => ["a", "b", "@letter"].flat_map(glyphs => {
      ["", if size % 2 == 0 { "*" } else { "?" }].map(sign => row + [("{glyphs}", "{sign}")])
    }))

    for row in rows {
      words = row.map(((glyphs, sign)) => glyphs + sign)
      mistake = mistake_in("pass p\n{site.rule.replace("%", words.join(" "))}")
      is_all_signed = row.all(((_, sign)) => sign != "")
      wrong = List
        .filled_by(size, at => at)
        .find_where(at => row[at].1 != "" and (is_all_signed or is_ambiguous(row, at, site.step)))
      if wrong is some(at) {
        expect mistake.starts_with(
          if is_all_signed { "all of these" } else { "{words[at]} shares" }
        )
        expect mistake.ends_with(" <{([row[at].1] + words[at + 1..]).join(" ")}>")
      } else {
        expect mistake == "no mistake"
      }
    }
  }
}

test "a reorder needs two places, and its signs are checked as a keep's are" {
  expect mistake_in("pass p\nreorder b a* a -> 3 2 1").starts_with("a* shares the glyph a with a,")
  expect mistake_in("pass p\nreorder a* b? -> 2 1").ends_with(" to have none <* b? -> 2 1>")
  expect mistake_in("pass p\nreorder a* -> 1").ends_with(" to have none <* -> 1>")
  expect mistake_in("pass p\nreorder a -> 1")
    == "expected a glyph or a class, but found `->` <-> 1>"
}

test "a rule's own places may share a glyph with its contexts" {
  expect mistake_in("pass p\nkeep a? b acute* after a before acute") == "no mistake"
}
