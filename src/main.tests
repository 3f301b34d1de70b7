// These tests run the real main on a simulated machine.
import server/scenarios { CommandResult, run_command, start_command, write_file }
import ./command { run_on, with_tool }
import ./samples

const rules = """
  glyph f "f" width 300
  glyph i "i" width 250
  glyph f_i U+FB01 width 520 components 2
  mark acute U+0301
  pass ligatures
    fi: join f i -> f_i
  pass spacing
    kern f_i by 10

  """

test "each character gets its glyph, and each mark its letter" with scenarios {
  with_tool("font", rules, () => {
    expect run_command("font '\u{301}i\u{301}\u{fb01}\u{301}\t'").stdout.contains("""
      text: \u{301}i\u{301}\u{fb01}\u{301}<U+0009>

      typed
        #  glyph      x  y  advance  from  on                 character
        1  acute      0  0        0  1     no letter          U+0301
        2  i          0  0      250  2                        U+0069
        3  acute    250  0        0  3     i#2                U+0301
        4  f_i      250  0      520  4                        U+FB01
        5  acute    770  0        0  5     f_i#4 component 2  U+0301
        6  .notdef  770  0        0  6                        U+0009 has no glyph

      """)
  })
}

test "each line of standard input is a sample, like each operand" with scenarios {
  with_tool("font", rules, () => {
    expected = run_command("font fi").stdout + "\n" + run_command("font if").stdout
    expect run_command("font fi if") == CommandResult { stdout: expected }
    expect run_command("font", input: "\u{feff}fi\r\n\nif") == CommandResult { stdout: expected }
    expect run_command("font") == CommandResult {}
    expect run_command("font ''").exit_code == 0
  })
}

test "a CR in a sample is a character like any other" with scenarios {
  with_tool("font", rules, () => {
    outcome = run_command("font", input: "f\ri\n")
    expect outcome.exit_code == 0 and outcome.stdout.starts_with("text: f<U+000D>i\n")
    expect run_command("font 'f\ri'") == outcome
  })
}

test "--why explains near misses, and --pass hides the other passes" with scenarios {
  with_tool("font", rules, () => {
    miss = "not fi (line 6) at f#1: it wants i, but finds f#2"
    expect not run_command("font ffi").stdout.contains(miss)
    expect run_command("font ffi --why").stdout.contains(miss)

    spacing = run_command("--pass spacing font ffi").stdout
    expect spacing.contains("line 8: f_i#2 kerned by 10") and not spacing.contains("pass ligatures")
    expect run_command("--pass spacing --pass ligatures font ffi") == run_command("font ffi")
    expect run_command("--pass x font ffi")
      == CommandResult { exit_code: 2, stderr: "glyphs: font has no pass named x\n" }
  })
}

test "a mistake in the rules is shown with its line, and nothing is shaped" with scenarios {
  with_tool("bad", "\u{feff}glyph f \"f\" width 300\r\n\tclass @x = [f g]\r\n", () => {
    stderr = "bad:2:16: no glyph g is declared above\n  class @x = [f g]\n"
    expect run_command("bad f") == CommandResult { exit_code: 1, stderr }
  })
}

test "a file whose lines end with CR is shown only as far as the first" with scenarios {
  with_tool("bad", rules.replace("\n", "\r"), () => {
    stderr = """
      bad:1:22: lines end with LF or CR LF, but this CR has no LF after it
        glyph f "f" width 300

      """
    expect run_command("bad f") == CommandResult { exit_code: 1, stderr }
  })
}

test "a byte that isn't UTF-8 is a mistake, and is shown with its line" with scenarios {
  latin_1 = concat(["glyph e \"e\" width 480\nglyph eacute \"", [0xe9], "\" width 480\n"])
  with_tool("bad", latin_1, () => {
    stderr = """
      bad:2:15: a rule file has to be UTF-8, but the byte 0xE9 here isn't
        glyph eacute "\u{fffd}" width 480

      """
    expect run_command("bad e") == CommandResult { exit_code: 1, stderr }
  })
}

test "wrong options and input that can't be read exit with 2" with scenarios {
  with_tool("font", rules, () => {
    expect run_command("").exit_code == 2
    expect run_command("x f")
      == CommandResult { exit_code: 2, stderr: "glyphs: \"x\": no such file or folder\n" }
    expect run_command("font", input: [0xff])
      == CommandResult { exit_code: 2, stderr: "glyphs: standard input isn't UTF-8\n" }
    expect run_command("--help").stdout.contains("usage")
  })
}

test "a reader that goes away ends the tool with 141" with scenarios {
  with_tool("font", rules, () => {
    process = start_command("font fi")
    process.close_output()
    expect process.wait_for_exit(1m) == 141
  })
}

// The rule files in examples/.
const fi: [u8] = embed "../examples/fi.glyphs"
const latin: [u8] = embed "../examples/latin.glyphs"
const arabic: [u8] = embed "../examples/arabic.glyphs"
const devanagari: [u8] = embed "../examples/devanagari.glyphs"

// Wrong statements that the tokenizer, the parser and the checks on a rule each have to find.
table Wrong | statement: Str        | column: Int {
  character | "keep $"              | 6
  quote     | "mark x \"x"          | 8
  cr        | "# note\r\r"          | 7
  keyword   | "  glif x"            | 3
  cut_short | "glyph x # no width"  | 9
  unknown   | "class @x = [nobody]" | 13
  trailing  | "pass x y"            | 8
  lost      | "join f f -> f"       | 1
}

test "a mistake on any line of a real file is shown with that line" (
  wrong: Wrong,
  place: u16,
  is_crlf: Bool,
) with scenarios {
  var lines = latin.utf8_lossy().lines().map(line => "{line}")
  first = 1 + (lines.find_where(line => line.starts_with("glyph f ")) else panic("Latin has an f"))
  at = first + Int(place) % (lines.size + 1 - first)
  lines.insert(at, wrong.statement)
  with_tool("bad", lines.join(if is_crlf { "\r\n" } else { "\n" }), () => {
    outcome = run_command("bad fi")
    expect outcome.exit_code == 1 and outcome.stdout == ""
    expect outcome.stderr.starts_with("bad:{at + 1}:{wrong.column}: ")
    expect outcome.stderr.ends_with("\n  {wrong.statement.trim()}\n")
  })
}

test "of two mistakes, the one on the earlier line is shown" with scenarios {
  first = each(Wrong.all)
  source = "{rules}{first.statement}\n"
  with_tool("bad", source, () => {
    alone = run_command("bad fi")
    expect alone.stderr.starts_with("bad:9:{first.column}: ")
    for second in Wrong.all.map(wrong => wrong.statement) + ["class @y = [f"] {
      write_file("bad", "{source}{second}\n")
      expect run_command("bad fi") == alone
    }
  })
}

// Each kind of statement, token and line, and no mistake.
const every_statement = """
  direction rtl
  # Comment

  glyph f "f" "é" U+46 width 300
  \tglyph f_f width 580 components 2
  mark acute U+0301
  class @x = [f  # one
    f_f]
  anchor f_f top 0 -5 component 1
  anchor acute _top 0 0
  pass p skip marks
    ff: join f f -> f_f not after f
    reorder f_f* f -> 2 1 before @x skip nothing
    attach acute to top
    kern @x by 10

  """

test "wherever a line is cut short, LF and CR LF give the same trace or mistake" with scenarios {
  ending = each("", " \t", " # note", " $")
  with_tool("whole", every_statement, () => {
    expect run_command("whole fff").exit_code == 0

    var before = ""
    for character in every_statement.chars {
      after = every_statement[before.size..].cut('\n').1 else panic("each line has an end")
      source = "{before}{ending}\n{after}"
      write_file("cut", source)
      with_lf = run_command("cut fff")
      write_file("cut", source.replace("\n", "\r\n"))
      expect run_command("cut fff") == with_lf
      before.push_char(character)
    }
  })
}

// Latin-1, a stray continuation, a character cut short, an overlong form, a surrogate, one beyond
// U+10FFFF, and UTF-16's byte order mark.
const bad_sequences: List<List<u8>> = [
  [0xe9],
  [0x80],
  [0xe2, 0x82],
  [0xc0, 0xaf],
  [0xed, 0xa0, 0x80],
  [0xf4, 0x90, 0x80, 0x80],
  [0xff, 0xfe],
]

test "the first bad byte is reported wherever it is, ahead of any other mistake" with scenarios {
  bad = each(bad_sequences)
  later: List<u8> = each([], [0xff])
  (start, source) = each(
    ("", "{every_statement}"),
    ("\u{feff}", "glif \r$\n{every_statement}".replace("\n", "\r\n")),
  )

  with_tool("bad", source, () => {
    var at = 0, line = 1, column = 1
    for character in "{source}\n".chars {
      write_file("bad", concat([start, source[..at], bad, source[at..], later]))
      outcome = run_command("bad f")
      expect outcome.exit_code == 1 and outcome.stdout == ""
      expect outcome.stderr.starts_with("bad:{line}:{column}: a rule file has to be UTF-8")
      at += character.utf8_size()
      line += if character == '\n' { 1 } else { 0 }
      column = if character == '\n' { 1 } else { column + 1 }
    }
  })
}

const readme: [u8] = embed "../README.md"

test "README.md shows its first rule file whole, and just what that prints" with scenarios {
  expect readme.contains(concat(["```text\n", fi, "```"]))
  expect readme.contains("```text\n{run_on(fi, "rules.glyphs \"f'i\"").stdout}```")
}

// Checks the name and position of each glyph in the table of the last pass.
fn expect_glyphs(example: [u8], text: Str, expected: Str) {
  outcome = run_on(example, "--why rules.glyphs", input: text)
  expect outcome.exit_code == 0

  passes = outcome.stdout.cut_text("\n\nclusters\n").0
  table = passes.split_text("  #  glyph").last() else panic("there's a table")
  rows = table.lines()[1..].map(row => row.words().list()[1..4].join(" "))
  expect rows.join(", ") == expected
}

test "the Latin example kerns, joins and stacks accents" with scenarios {
  expect_glyphs(latin, "AVé\u{308}", "A 0 0, V 600 0, e 1260 0, acute 1510 0, dieresis 1510 180")
  expect_glyphs(latin, "ff\u{323}i", "f_f_i 0 0, dotbelow 400 0")
  expect_glyphs(latin, "fi\u{301}", "f 0 0, dotlessi 300 0, acute 425 0")
}

test "the Arabic example shapes seen, fatha, lam, fatha, shadda, alef and meem" with scenarios {
  expect_glyphs(
    arabic,
    "\u{633}\u{64e}\u{644}\u{64e}\u{651}\u{627}\u{645}",
    "seen.init 1160 0, fatha 1200 760, lam_alef.fina 520 0, shadda 880 780, fatha 880 1000, meem 0 0",
  )
}

test "the Devanagari example puts the vowel i before its consonants, and a reph on them"
    with scenarios {
  expect_glyphs(devanagari, "कर्मि", "ka 0 0, i_matra 760 0, ma 1020 0, reph 1420 0")
  expect_glyphs(devanagari, "स्ति", "i_matra 0 0, sa.half 260 0, ta 690 0")
}

test "Devanagari: a reph lands on its own syllable, past a half form" with scenarios {
  expect_glyphs(devanagari, "कर्त्म", "ka 0 0, ta.half 760 0, ma 1080 0, reph 1480 0")
}

// The finished letters, each with its marks.
fn drawn_letters(text: Str) -> Text {
  font = parser.parse(devanagari.utf8_lossy())
  samples.shaped(font, text)
    .map(shape => "{if shape.is_mark() { "+" } else { " " }}{font.glyphs[shape.glyph].name}")
    .join("")
    .trim()
}

test "Devanagari: each syllable has its i first, and its reph and nuktas on their own letters" {
  (has_reph, has_i, halves) = (each(false, true), each(false, true), each(0..=5))
  (typed_nukta, nukta) = each(("", ""), ("\u{93c}", "+nukta"))
  typed = (if has_reph { "र्" } else { "" })
    + "त{typed_nukta}\u{094d}".repeat(halves)
    + "म{typed_nukta}"
    + if has_i { "ि" } else { "" }
  drawn = (if has_i { "i_matra " } else { "" })
    + "ta.half{nukta} ".repeat(halves)
    + "ma{if has_reph { "+reph" } else { "" }}{nukta}"
  expect drawn_letters(typed) == drawn
  expect drawn_letters("क{typed}क{typed}") == "ka {drawn} ka {drawn}"
}

test "Devanagari: a reph lands on the last of four consonants" {
  expect drawn_letters("र्क्स्त्मि") == "i_matra ka.half sa.half ta.half ma+reph"
}

test "Devanagari: only a plain ra that leads its syllable becomes a reph" {
  expect drawn_letters("कर\u{93c}\u{094d}म") == "ka ra+nukta+virama ma"
  expect drawn_letters("कत्र्म") == "ka ta.half ra+virama ma"
}
