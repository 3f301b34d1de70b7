import ./samples

const anchors = """
  anchor a top 250 500
  anchor a bottom 240 0
  anchor f_i top 130 720 component 1
  anchor f_i top 400 700 component 2
  anchor f_i bottom 260 0
  anchor [acute hat] _top 10 450
  anchor acute top 20 650
  anchor dot _bottom 0 -20
  anchor dot bottom 0 -120

  """

const passes = """
  pass ligatures skip marks
    join f i -> f_i
  pass accents
    attach [acute hat] to top
    attach dot to bottom

  """

// Returns where each shape is drawn.
fn origins(rules: Str, text: Str) -> Text {
  font = samples.font_with(anchors + rules)
  place(font, samples.shaped(font, text)).map(each => "{each.origin.x},{each.origin.y}").join(" ")
}

test "a mark's anchor lands on its letter's" {
  expect origins(passes, "ba',") == "0,0 600,0 840,50 840,20"
}

test "each component of a ligature has its own anchor" {
  expect origins(passes, "f'i^") == "0,0 120,270 390,250"
}

test "marks stack where they offer an anchor, on one component of one letter" {
  expect origins(passes, "a',^") == "0,0 240,50 240,20 250,250"
  expect origins(passes, "a^'") == "0,0 240,50 240,50"
  expect origins(passes, "a'a'") == "0,0 240,50 500,0 740,50"
  expect origins(passes, "f''i'") == "0,0 120,270 130,470 390,250"
}

test "components that share an anchor stack their marks, so that they don't collide" {
  expect origins(passes, "f,i,") == "0,0 260,20 260,-80"
}

test "a component's own anchor beats the one that its ligature shares" {
  rules = "anchor f_i bottom 100 -5 component 1\n{passes}"
  expect origins(rules, "f,i,") == "0,0 100,15 260,20"
  expect origins(rules, "f,,i,,") == "0,0 100,15 100,-85 260,20 260,-80"
}

test "a mark without an anchor is drawn at the end of its component" {
  expect origins("pass p skip marks\njoin f i -> f_i", "f'i'") == "0,0 260,0 520,0"
  expect origins(passes, "'b'") == "0,0 0,0 600,0"
}

test "an attached mark follows a letter that's replaced later, but a new mark starts afresh" {
  expect origins(passes + "pass late\nreplace b -> a", "b'") == "0,0 240,50"
  expect origins(passes + "pass late\nreplace acute -> acute.alt", "a'") == "0,0 500,0"
}

test "kerning changes a letter's advance, and adds up over passes" {
  kern = "kern a by -80 before b skip marks"
  expect origins("pass p\n{kern}", "abaa") == "0,0 420,0 1020,0 1520,0"
  expect origins("{passes}pass p\n{kern}\npass q\nkern a by 5", "a'b") == "0,0 240,50 425,0"
}

test "a move takes along what's attached, and leaves the advance alone" {
  expect origins(passes + "move a by 5 -30", "a'b") == "5,-30 245,20 500,0"
  expect origins(passes + "pass p\nmove acute by 1 2\npass q\nmove acute by 0 10", "a'^")
    == "0,0 241,62 251,262"
  expect origins("pass p\nmove acute by -200 7", "'a'") == "-200,7 0,0 300,7"
}

test "right to left, the first glyph and the first component are on the right" {
  expect origins("direction rtl\n" + passes, "a'b") == "600,0 840,50 0,0"
  expect origins("direction rtl\npass p\nkern a by -80", "ab") == "520,0 0,0"
  expect origins("direction rtl\npass p skip marks\njoin f i -> f_i", "'f'i'")
    == "520,0 0,0 260,0 0,0"
}
