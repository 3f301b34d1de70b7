# Reviews

## 2027-01-09, after `delete` was added

One small bug was found. None was found in `delete`, and no input caused a panic.

### Bug: a `reorder` can leave two marks in the opposite order to the one that it reports

```text
glyph a "a" width 500
glyph b "b" width 500
glyph c "c" width 500
mark m "m"
mark n "n"
pass p
  swap: reorder a b -> 2 1
  pull: reorder m c n -> 3 1 2
```

Run that on `abmcn`.

- **Right answer:** `n` comes before `m`, as in `b a n m c`. README.md says that a `reorder` puts
  the glyphs that it took in the order of their places, and NOTES.md that a named mark goes to the
  letter that it ends up behind. On `bmcn`, the same rule does give `n m c`.
- **What it did:** the line is `pull (line 8): m#3 c#4 n#5 -> n#5 m#3 c#4`, but the table under it
  has `b m a n c`, with `m` on `b` and `n` on `a`. It exits with 0, and `--why` adds nothing.

The same happens on `anmcn` with `replace n -> b after a` in place of `swap`. Few fonts will have
two such rules in one pass.

### For the owner to decide

These are known or look deliberate, but could hurt a user. Each was tried. `m` is a mark.

- **A `delete` misses a mark that another rule of its pass looks past.** With `join a b -> a_b skip
  marks` and `delete m` in one pass, `ambm` keeps its first `m`. So a text "without its vowels" can
  still have some, unless the `delete` has a pass of its own.
- **A join takes an accent from the wrong component.** After `a` and `b` have joined past marks,
  `join a_b m -> a_bm` gives the same glyph for `amb` as for `abm`, with no warning.
- **A deleted letter's attached mark can come off its anchor with no `loses` line.** After `attach m
  to top`, `delete j` moves the mark of `jma` from 50,700 to 0,0. Its row says `no letter`, though
  the characters of `j` go to `a`.
- **A text that's wholly deleted keeps its first glyph,** with its width. The trace says so.
- **A long run of deleted glyphs makes the tables grow with the square,** since every mark's row is
  padded to the widest `from`. One line with 20,000 deleted in a row and 20,000 marks left took 10 s
  and 6.3 GB of memory, and printed 2.2 GB. With 5,000 of each, it's 0.7 s and 356 MB.
- **A rule file that isn't UTF-8 is refused without a line,** even if the one bad byte is in a
  comment. The exit code is 2.

### What was tried

- 12,000 generated fonts with 25 texts each, against a second model, written for this review after
  reading the code. They had every kind of rule, signs, contexts, skips, ligatures, stacked anchors
  and both directions. Each pass's lines, losses and table, and the clusters, all agreed. That model
  seats marks as the program does, so it has the bug above too.
- 30,000 damaged copies of the examples, and about 40 slips by hand. Each either ran, or was refused
  with a line and a column.
- Every Unicode character, as an operand (but for NUL) and on standard input (but for NUL and LF).
  NUL in a sample, lone CRs, byte order marks, an empty sample and an empty rule file.
- A rule file through a link or a pipe, the trace piped back in, and closed input and output.
- A font of 60,000 glyphs, 500 passes, 20,000 lines of vowelled text, and a line of 450,000
  characters. Each took under 6 s. A `*` in a context, over 50,000 glyphs in a row, took 11 s.
