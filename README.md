# Glyphs in Context

This command shows a type designer why a combination of letters takes the form that it does. You
write a font's rules in a small language, and it runs them over sample text, one pass at a time. It
prints the glyphs and their positions after each pass, with the rule behind every change, and traces
each finished glyph back to the characters typed.

## A first run

This is all of examples/fi.glyphs. It joins f and i, even past an accent, and then attaches the
accent. No real font file is read or written, so it also declares the glyphs and their widths. Its
accent is typed as an apostrophe.

```text
glyph f "f" width 300
glyph i "i" width 250
glyph f_i width 520 components 2
mark acute "'"
anchor f_i top 150 720 component 1
anchor acute _top 0 500

pass ligatures
  fi: join f i -> f_i skip marks

pass accents
  above: attach acute to top
```

Build the command, and run it on an f, an accent and an i:

```sh
stet build -o tmp/glyphs
tmp/glyphs examples/fi.glyphs "f'i"
```

It prints this trace, in which the accent stays on the f of the ligature:

```text
text: f'i

typed
  #  glyph    x  y  advance  from  on   character
  1  f        0  0      300  1          U+0066
  2  acute  300  0        0  2     f#1  U+0027
  3  i      300  0      250  3          U+0069

pass ligatures
  fi (line 9): f#1 i#3 -> f_i, past acute#2
  #  glyph    x  y  advance  from  on                 rule
  1  f_i      0  0      520  1,3                      fi
  2  acute  260  0        0  2     f_i#1 component 1  follows fi

pass accents
  above (line 12): acute#2 to top
  #  glyph    x    y  advance  from  on                         rule
  1  f_i      0    0      520  1,3
  2  acute  150  220        0  2     f_i#1 component 1, at top  above

clusters
  characters  glyph    rules  text
  1-3         f_i#1    fi     "f'i"
              acute#2  above
```

## Reading a trace

A trace has a table of the glyphs as they were typed, and another after each pass. Above a pass's
table, there's a line for each time that a rule applied, which ends with any marks that it looked
`past`. `f#1` is the glyph f in row 1, and those lines number the glyphs as they were before that
pass.

- `x` and `y` are in font units, from the text's left edge and its baseline. `advance` is how far
  the glyph moves the next letter along.
- `from` numbers the typed characters that a glyph came from.
- `on` gives the letter that a mark belongs to, and the anchor that holds it.
- `rule` names the rules of that pass that took or changed the glyph. `follows fi` means that no
  rule of the pass did, but that the glyph is a mark on a letter which names `fi`, and goes wherever
  that letter goes.

The trace ends with the clusters, and with all the rules behind each glyph. A cluster is the
smallest stretch of characters that became one stretch of glyphs, with each letter's marks.

A character that isn't safe to print is shown by its code point, so `<U+0009>` in a text stands for
one tab. A character that has no glyph gets `.notdef`, which has no width unless the file declares
it.

A glyph made by `replace`, `join` or `split` starts with no attachment, move or kerning, so passes
that position should come last. Under the rule's line, each glyph that it took says which of those
it loses, as in `f#1 loses its move and kerning`. A deleted glyph says so too.

## Samples and options

Each operand after the rule file is a sample. If there's none, each line of standard input is one.
There are larger rule files for three scripts in examples/:

```sh
tmp/glyphs examples/latin.glyphs 'AVé'
echo 'سَلام' | tmp/glyphs examples/arabic.glyphs
tmp/glyphs --why --pass vowel examples/devanagari.glyphs 'कर्मि'
```

- `--why` also lists each rule that could begin at a glyph but didn't apply. It says what the rule
  wanted and found, or which rule won. With the first file, on `ffi`, it says
  `not fi (line 9) at f#1: it wants i, but finds f#2`.
- `--pass NAME` prints only that pass, though all of them run. It can be repeated.

The exit code is 1 for a mistake in the rule file, which is shown with its line and column, 2 for a
wrong option or input that can't be read, and 3 if output was lost. A byte that isn't UTF-8 is a
mistake if it's in the rule file, and exits with 2 if it's in a sample.

## The language

A file has one statement on each line, and `#` begins a comment. Names are declared before they're
used. Wherever GLYPHS stands below, write a glyph, a `@class`, or a list of those in brackets, which
may span lines. Any glyph that isn't a mark is called a letter.

| Declaration | What it does |
|-|-|
| `direction rtl` | Lays the text out from right to left. The default is `ltr`. |
| `glyph f "f" width 300` | Declares a letter, with any number of characters that type it, as `"f"` or `U+0066`. |
| `glyph f_i width 520 components 2` | Declares a ligature of two letters. |
| `mark acute U+0301` | Declares a mark. It has no width, and belongs to the letter typed before it. |
| `class @vowel = GLYPHS` | Names a list of glyphs. |
| `anchor GLYPHS top 250 500` | Gives a point for marks to attach to. A mark's own point for `top` is `_top`. |
| `anchor f_i top 150 720 component 1` | Gives such a point to one component. They count in the order typed. |
| `pass NAME` | Begins a pass. Passes run in the order written. |

A text has one direction, even for digits. So with `direction rtl`, a number's first digit is drawn
on the right.

A pass goes through the glyphs in the order of the text. At each position the first rule that
matches applies, and the pass goes on after the last glyph that it took. So the marks that it looked
past wait for a later pass. All the rules of a pass see the glyphs as that pass found them, whereas
in OpenType the context on the left has already been changed.

| Rule | What it does |
|-|-|
| `replace GLYPHS -> GLYPHS` | Puts one glyph in place of another. |
| `join GLYPHS GLYPHS... -> GLYPHS` | Puts one glyph in place of several. Each mark stays on its own component. |
| `split GLYPHS -> GLYPHS GLYPHS...` | Puts several glyphs in place of one. |
| `reorder GLYPHS GLYPHS... -> 2 1` | Lists the places' old positions in their new order. |
| `attach GLYPHS to top` | Puts a mark's `_top` on its letter's `top`. If an earlier attached mark there has a `top`, it stacks on that. |
| `move GLYPHS by 10 -20` | Shifts a glyph, and whatever is on it. |
| `kern GLYPHS by -80` | Changes the space after a letter. |
| `delete GLYPHS` | Takes one letter or mark out of the text, and gives its characters to a letter. |
| `keep GLYPHS...` | Changes nothing, so it makes an exception to the rules below it. |

A list to the right of `->` is paired, by position, with the first place on the left that has more
than one glyph, as in `join f [i l] -> [f_i f_l]`. They have to be equally long, unless the right
one has one entry. Only a list to the right of `->` may repeat a glyph, whether by name or through
classes that overlap. Each entry counts, as in `replace [a b c] -> [x x y]`.

A rule may begin with a name and end with any number of contexts, and then a `skip`:

    medial: replace @dual -> @medi after @dual before @joining skip marks

- `after GLYPHS...` and `before GLYPHS...` give the glyphs that have to be next to the rule's own,
  in the order of the text. `not after` and `not before` rule them out, and hold at the text's
  edges.
- `skip marks` lets the rule and its contexts look past any mark, and `skip GLYPHS` past just those
  marks. On a `pass` line, it's for each rule that has no `skip`, and `skip nothing` turns it off.
  If a rule both skips a mark and names it, the mark is matched, though in OpenType it never is.

A rule can't tell which component of a ligature a mark is on. `join f_i acute -> f_iacute` takes the
accent whether it was typed on the f or the i, and a context sees the marks of both. So such rules
belong in a pass before the letters join.

### Deleting

    drop: delete [zwj zwnj]

The trace says `drop (line 9): zwj#2 deleted`. The other rules of that pass still see the glyph, and
later passes see its neighbors side by side.

- Its characters are added to the `from` of a deleted mark's own letter, or of the letter before a
  deleted letter, as the pass leaves them. That letter names the rule, and is otherwise unchanged.
- The marks of a deleted letter stay. They go to the letter before it, and name the rule.
- If there's no such letter, the characters go to the first letter, or else to the first mark. If a
  pass would delete every glyph, the first one stays, and gets the others' characters. Its rule has
  still applied, and its line says `zwj#1 kept, since no other glyph would be left`.

### Signs

A place is one GLYPHS of a rule. In `reorder`, `keep` and any context, it may be followed by one
sign: `*` takes any number of its glyphs, including none, and `?` takes one or none. So one rule can
cover a syllable or a number of any length:

    vowel: reorder @half* @consonant i_matra -> 3 1 2
    lower: replace @digit -> @dnom after slash @digit*

- Places are read from first to last, but those of an `after` from last to first. The places that
  *could come next* are a `*` place that has just taken a glyph, and the unread ones up to and
  including the first with no sign.
- If one of them has the next glyph, it takes it, even a mark that the rule skips. Otherwise the
  rule looks past that glyph if it skips it. Otherwise, or at the text's edge, reading ends, and
  fails if a place with no sign is left. Nothing is given back, even to a context.
- A match can begin with any glyph that could come first, and ends at the last glyph taken. The
  first rule that matches wins, even if a later one would take more.
- A `reorder`'s numbers count places. Each moves whole, with its glyphs in their order, and an empty
  one moves nothing.
- The trace lists every glyph that a rule took. Where reading fails, `--why` names each place that
  could have come next: `wants @half or @consonant, but finds space#3`.

A sign is a mistake in three cases, which are reported at that sign:

- It stands anywhere else, such as in a `join`, inside brackets or after another sign.
- Its place shares a glyph with one that could come next after it. So `keep a* a` and `after a a*`
  are mistakes, but `keep a a*` and `after a* a` are fine.
- All of a rule's own places have signs, or all of one context's do.

NOTES.md has the finer points.

## What's proved

The compiler proves the following for every font and text on which the passes run to their end. The
proofs begin after the rule file is read, and stop before the trace is printed. A glyph that's
"unchanged" may still be drawn somewhere else, if a glyph near it has changed.

- **Characters.** No pass loses a character or invents one. Each ends up in exactly one cluster,
  which holds just the glyphs that came from its characters. No mark is cut off from its letter, and
  no cluster could be cut in two.
- **Matching.** A rule matches just when its glyphs are there and its contexts hold, except that
  marks on different components don't join without a letter. The rule and its contexts look past
  only the marks that it was told to skip. At each position outside an earlier match, the first rule
  that matches applies, and no other.
- **Signs.** A rule and its contexts are read as "Signs" says, so they never stop short of a glyph
  that they could take next. Where a rule matches, it would take the same glyphs if its own places
  were written out at that length.
- **What a rule does.** Each match is replaced, joined, split, attached, moved, kerned or kept, as
  its rule says. A glyph that no rule takes is unchanged, unless it's a mark that loses its letter
  or had none, or it gets a deleted glyph's characters. Only a `reorder` changes the letters' order.
- **Reordering.** A `reorder` puts the glyphs that it took in the order of their places, and those
  of one place keep their order. That's proved only for letters, and tested for marks.
- **Deleting.** A `delete` takes away the glyph that it matched, and no other. But if a pass would
  delete every glyph, the first one stays. A deleted glyph's characters go to just one glyph, which
  names the rule once and is otherwise unchanged. A deleted mark's go to its own letter, if that
  letter stays.
- **Accents.** Each mark starts on the last component typed before it, and after each pass it's
  among the marks right behind its letter. A ligature with as many components as its letters gets
  theirs, in order, and the marks that the join looked past stay on them. So a typed accent ends up
  on the component that it was typed on, however letters are joined, split and reordered. That
  leaves out two cases:
  - The accent is itself replaced, joined, split, reordered or deleted.
  - A rule takes its letter and gives back fewer components, as when the letter is deleted or turns
    into a mark.
- **Rules behind changes.** After a pass, each glyph either records a rule that matched in that
  pass, or is unchanged and, if it's a mark, on the same component. A glyph that a rule takes or
  makes records that very rule, unless it's deleted.
- **Anchors.** Before any `move` of its own, an attached mark's point is exactly on the anchor of
  that name, on its letter or on an earlier mark of that letter. On the letter, a component's own
  anchor comes before a shared one. The mark is only left off an anchor if its component has
  neither, or if it has no letter.
- **Winners.** If `--why` finds that a rule lost to another, that one did apply. Either it's an
  earlier rule, and its match begins at that glyph, or its match begins earlier and reaches over it.
- **Mistakes.** If the parser finds a mistake, nothing is shaped, and the exit code is 1. If
  writing a trace or the help fails, it's 3.

The main claims are on `shaping.shape`, `layout.place`, `why.near_misses` and `main`, and in
`matching`. `stet prove --thorough` proves them.

## What's only tested

Tests check the rest, but no proof covers it. `stet test --thorough --scripts` runs them.

- **Reading the rule file.** Tests check that the lists on the two sides of `->` are paired, that
  the places of an `after` are reversed, and that LF and CR LF are treated alike. They check that
  each mistake is found at its line and column, including a rule that would lose some of its
  components but not all.
- **Signs.** Tests check that a rule with signs leaves each mark and position just as the rule
  written out would.
- **A mark's new letter.** Tests check which letter a mark goes to if it loses its own, had none, or
  is named by a `reorder`. They check that it records the very rule that sent it there, and no
  other.
- **Deleted characters.** Tests check which glyph gets the characters of a deleted letter, or of a
  deleted mark that loses its letter or had none.
- **The order of marks.** Tests check the order of the marks on one letter, even after a `reorder`
  or a `delete`, and which earlier mark each one stacks on, if any. One step of that is proved: told
  which letter each mark will be on, a `reorder` picks a place for a mark that it looks past which
  keeps its order with the named ones there, if any place does.
- **Positions.** Tests check where letters and unattached marks are drawn, and their advances.
- **Output.** Tests check all that's printed. That includes what a glyph loses, which rules `--why`
  lists, its other reasons and the name of a rule that won. They also check that all output goes
  through the writes whose failure makes the exit code 3.
- **Helpers.** The claims share a few short helpers with the code, such as `Shape.is_mark` and
  `Shaping.before`, so only tests would find a slip in those.
- **Panics.** Only tests show that the passes end without a panic. A few things are checked at run
  time, such as that a `reorder` lists each position once, and that a mark's component either comes
  before it or was taken away by a rule.

Generated rule files are run against separate models of matching, of each mark's letter and of where
a deleted glyph's characters go, and their traces are read back to check the rules in each row and
the losses under each rule. Every `reorder` of up to four letters and marks is tried, alone and
after its pass has moved, split or removed the letter before it. Each `reorder` and `keep` of three
places, with each choice of signs, has to give the same trace as the rule written out. A `join` with
a list on the right has to act like a rule for each entry. Generated fonts are laid out against a
model of positions, in both directions.
