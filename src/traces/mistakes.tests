// Rule files and options that the command refuses, and where it says that the mistake is.
import server/scenarios { CommandResult }
import ../command { run_on }

// The place is a line and a column.
fn expect_refused(source: Str, text: Str, place: Str) {
  outcome = run_on(source, "rules.glyphs {text}")
  expect outcome.exit_code == 1 and outcome.stdout == ""
  expect outcome.stderr.starts_with("rules.glyphs:{place}: ")
}

test "a file whose lines end with CR is a mistake" with scenarios {
  expect_refused("# Latin\rglyph a \"a\" width 500\r", "a", "1:8")
}

test "a line that ends too soon is reported where its CR LF begins" with scenarios {
  expect_refused("glyph b \"b\" width 500\r\nglyph a\r\npass p\r\n", "a", "2:8")
}

test "a glyph or a mark whose name was forgotten is a mistake" with scenarios {
  expect_refused("glyph a \"a\" width 500\nmark U+0301\n", "a\u{301}", "2:6")
  expect_refused("glyph U+0061 width 500\n", "a", "1:7")
}

test "each mark of an attach needs the anchor" with scenarios {
  source = """
    glyph a "a" width 500
    mark acute U+0301
    mark grave U+0300
    anchor a top 250 500
    anchor acute _top 0 500
    pass position
      attach [acute grave] to top

    """
  expect_refused(source, "a\u{300}", "7:27")
}

test "a paired list can't be shorter than the one on the left" with scenarios {
  source = """
    glyph a "a" width 500
    glyph b "b" width 500
    glyph c "c" width 500
    glyph a.sc width 450
    glyph b.sc width 450
    pass caps
      replace [a b c] -> [a.sc b.sc]

    """
  expect_refused(source, "a", "7:3")
}

test "a join whose list doesn't fit names the paired place, or the entry that's wrong"
    with scenarios {
  start = """
    glyph f "f" width 300
    glyph i "i" width 250
    glyph l "l" width 250
    glyph f_i width 520 components 2
    glyph f_l width 530 components 2
    pass ligatures

    """
  (rule, message) = each(
    ("join f [i l] [f i l] -> [f f f]", "[i l] has 2 glyphs, but [f f f] has 3"),
    ("join f [i f_i] -> [f_i f_l]", "f_l has 2 components, but takes the place of 3"),
  )
  expect run_on("{start}  {rule}\n", "rules.glyphs fi")
    == CommandResult { exit_code: 1, stderr: "rules.glyphs:7:3: {message}\n  {rule}\n" }
}

test "a mistake with a sign is reported at that sign" with scenarios {
  source = """
    glyph a "a" width 500
    glyph b "b" width 510
    glyph c "c" width 520
    mark acute U+0301
    mark dot U+0323
    glyph a_b width 900 components 2
    pass p

    """
  expect_refused(source + "  kern c by -10 after [a b] c? a*\n", "ab", "8:33")
  expect_refused(source + "  join a acute? b -> a_b\n", "ab", "8:15")
  expect_refused(source + "  keep a not before b* c?\n", "ab", "8:22")
}

test "a delete with a second place, or a sign on its own, is a mistake" with scenarios {
  start = "glyph a \"a\" width 500\nglyph b \"b\" width 540\npass clean\n"
  expect_refused("{start}  delete a b\n", "ab", "4:12")
  expect_refused("{start}  delete a* after b\n", "ab", "4:11")
}

test "a join is a mistake if one choice of its glyphs has too few components" with scenarios {
  source = """
    glyph a "a" width 500
    glyph b "b" width 540
    glyph a_b width 900 components 2
    mark acute "'"
    pass ligatures
      join a [acute b] -> a_b

    """
  stderr = """
    rules.glyphs:6:3: a_b has 2 components, but takes the place of 1
      join a [acute b] -> a_b

    """
  expect run_on(source, "rules.glyphs ab") == CommandResult { exit_code: 1, stderr }
}

test "--pass has to name a pass of the rule file" with scenarios {
  source = """
    glyph a "a" width 500
    pass forms
      keep a

    """
  stderr = "glyphs: rules.glyphs has no pass named kerning\n"
  expect run_on(source, "--pass kerning rules.glyphs a") == CommandResult { exit_code: 2, stderr }
}
