# Glyphs in Context

A small language for a font's rules, and a command that shows them at work. It runs a rule file's
passes over sample text, prints the glyphs and positions after each pass with the rule behind every
change, and traces each finished glyph back to the characters typed.

## Running it

    stet build -o tmp/glyphs
    tmp/glyphs examples/latin.glyphs 'AVé'
    echo 'سَلام' | tmp/glyphs examples/arabic.glyphs
    tmp/glyphs --why examples/devanagari.glyphs 'कर्मि'

Each operand after the rule file is a sample. If there's none, each line of standard input is one.

- `--why` also lists each rule that could begin at a glyph but didn't apply, with the reason: what
  it wanted and found, or which rule won.
- `--pass NAME` prints only that pass, though all of them run. It can be repeated.

The exit code is 1 for a mistake in the rule file, which is shown with its line and column, 2 for a
wrong option or input that can't be read, and 3 if output was lost.

## Reading a trace

Here a dot is typed between f and i, and the two letters join past it:

    tmp/glyphs --why --pass ligatures --pass position examples/latin.glyphs 'f̣i'

```text
text: f̣i

typed
  #  glyph       x  y  advance  from  on   character
  1  f           0  0      300  1          U+0066
  2  dotbelow  300  0        0  2     f#1  U+0323
  3  i         300  0      250  3          U+0069

pass ligatures
  fi (line 51): f#1 i#3 -> f_i, past dotbelow#2
  not ffi (line 50) at f#1: it wants f, but finds i#3
  not fl (line 52) at f#1: it wants l, but finds i#3
  #  glyph       x  y  advance  from  on                 rule
  1  f_i         0  0      520  1,3                      fi
  2  dotbelow  260  0        0  2     f_i#1 component 1  follows fi

pass position
  below (line 56): dotbelow#2 to bottom
  #  glyph       x  y  advance  from  on                            rule
  1  f_i         0  0      520  1,3
  2  dotbelow  125  0        0  2     f_i#1 component 1, at bottom  below

clusters
  characters  glyph       rules  text
  1-3         f_i#1       fi     "f̣i"
              dotbelow#2  below
```

`f#1` is the glyph f in row 1. The lines above a table number the glyphs as they were before that
pass. `x` and `y` are in font units, from the text's left edge and its baseline. `from` numbers the
typed characters that a glyph came from, and `on` is the letter that a mark belongs to. A cluster is
the smallest stretch of characters that became one stretch of glyphs, with each letter's marks.

## The language

A file has one statement on each line, and `#` begins a comment. Names are declared before they're
used. Wherever GLYPHS stands below, write a glyph, a `@class`, or a list of those in brackets, which
may span lines. Any glyph that isn't a mark is called a letter.

| Declaration | Meaning |
|-|-|
| `direction rtl` | Lays the text out from right to left. The default is `ltr`. |
| `glyph f "f" width 300` | A letter, with any number of characters that type it, as `"f"` or `U+0066`. |
| `glyph f_i width 520 components 2` | A ligature of two letters. |
| `mark acute U+0301` | A mark. It has no width, and belongs to the letter typed before it. |
| `class @vowel = GLYPHS` | Names a list of glyphs. |
| `anchor GLYPHS top 250 500` | A point for marks to attach to. A mark's own point for `top` is `_top`. |
| `anchor f_i top 150 720 component 1` | The same, for one component. They count in the order typed. |
| `pass NAME` | Begins a pass. Passes run in the order written. |

A pass goes through the glyphs in the order of the text. At each position the first rule that
matches applies, and the pass goes on after the last glyph that it took. All the rules of a pass see
the glyphs as that pass found them.

| Rule | Meaning |
|-|-|
| `replace GLYPHS -> GLYPHS` | One glyph for another. |
| `join GLYPHS GLYPHS... -> GLYPHS` | One glyph for several. Each mark stays on its own component. |
| `split GLYPHS -> GLYPHS GLYPHS...` | Several glyphs for one. |
| `reorder GLYPHS GLYPHS... -> 2 1` | Lists the glyphs' old positions in their new order. |
| `attach GLYPHS to top` | Puts a mark's `_top` on its letter's `top`. If an earlier attached mark there has a `top`, it stacks on that. |
| `move GLYPHS by 10 -20` | Shifts a glyph, and whatever is on it. |
| `kern GLYPHS by -80` | Changes the space after a letter. |
| `keep GLYPHS...` | Changes nothing, so it makes an exception to the rules below it. |

A list to the right of `->` is paired, by position, with the first list on the left.

A rule may begin with a name and end with any number of contexts, and then a `skip`:

    medial: replace @dual -> @medi after @dual before @joining skip marks

- `after GLYPHS...` and `before GLYPHS...` give the glyphs that have to be next to the rule's own, in
  the order of the text. `not after` and `not before` rule them out, and hold at the text's edges.
- `skip marks` lets the rule and its contexts look past any mark, and `skip GLYPHS` past just those
  marks. On a `pass` line, it's for each rule that has no `skip`, and `skip nothing` turns it off.

NOTES.md has the finer points.

## What's proved, and what's tested

Proved, for every font and text on which the passes run to their end:

- No pass loses a character or invents one. Each character ends up in exactly one cluster, and that
  cluster holds just the glyphs that came from its characters.
- The search for a pass's matches picks the first matching rule at a position, lets no two matches
  overlap, and passes over a position outside them only if no rule matches there. Deciding whether
  one rule matches is only tested, apart from the next point.
- A match's glyphs are those that the rule asks for, and anything between them is a mark that it
  was told to skip.
- A glyph that no match names is still there after the pass, so a skipped mark is kept. Such a mark
  stays on its component as long as some letter has that component.
- The step that makes a ligature gives it the components of the glyphs that it's handed, in order,
  if it's declared with that many. Handing it the right glyphs, and seating each mark on the letter
  that it was typed after, are only tested.

Reading the rule file, contexts, what each rule does to its own glyphs, positions, `--why` and the
printed report are only tested. Generated rule files are run against a separate model of matching,
and checked for untraced changes, stray marks and anchors that don't meet.
