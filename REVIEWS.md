# Reviews

## 2027-01-09, after `delete` was added

One small bug was found. None was found in `delete`, and no input caused a panic.

### Bug: a `reorder` can leave two marks in the opposite order to the one that it reports

```text
glyph a "a" width 500
glyph b "b" width 500
glyph c "c" width 500
mark m "m"
mark n "n"
pass p
  swap: reorder a b -> 2 1
  pull: reorder m c n -> 3 1 2
```

Run that on `abmcn`.

- **Right answer:** `n` comes before `m`, as in `b a n m c`. README.md says that a `reorder` puts
  the glyphs that it took in the order of their places, and NOTES.md that a named mark goes to the
  letter that it ends up behind. On `bmcn`, the same rule does give `n m c`.
- **What it did:** the line is `pull (line 8): m#3 c#4 n#5 -> n#5 m#3 c#4`, but the table under it
  has `b m a n c`, with `m` on `b` and `n` on `a`. It exits with 0, and `--why` adds nothing.

The same happens on `anmcn` with `replace n -> b after a` in place of `swap`. Few fonts will have
two such rules in one pass.

### For the owner to decide

These are known or look deliberate, but could hurt a user. Each was tried. `m` is a mark.

- **A `delete` misses a mark that another rule of its pass looks past.** With `join a b -> a_b skip
  marks` and `delete m` in one pass, `ambm` keeps its first `m`. So a text "without its vowels" can
  still have some, unless the `delete` has a pass of its own.
- **A join takes an accent from the wrong component.** After `a` and `b` have joined past marks,
  `join a_b m -> a_bm` gives the same glyph for `amb` as for `abm`, with no warning.
- **A deleted letter's attached mark can come off its anchor with no `loses` line.** After `attach m
  to top`, `delete j` moves the mark of `jma` from 50,700 to 0,0. Its row says `no letter`, though
  the characters of `j` go to `a`.
- **A text that's wholly deleted keeps its first glyph,** with its width. The trace says so.
- **A long run of deleted glyphs makes the tables grow with the square,** since every mark's row is
  padded to the widest `from`. One line with 20,000 deleted in a row and 20,000 marks left took 10 s
  and 6.3 GB of memory, and printed 2.2 GB. With 5,000 of each, it's 0.7 s and 356 MB.
- **A rule file that isn't UTF-8 is refused without a line,** even if the one bad byte is in a
  comment. The exit code is 2.

### What was tried

- 12,000 generated fonts with 25 texts each, against a second model, written for this review after
  reading the code. They had every kind of rule, signs, contexts, skips, ligatures, stacked anchors
  and both directions. Each pass's lines, losses and table, and the clusters, all agreed. That model
  seats marks as the program does, so it has the bug above too.
- 30,000 damaged copies of the examples, and about 40 slips by hand. Each either ran, or was refused
  with a line and a column.
- Every Unicode character, as an operand (but for NUL) and on standard input (but for NUL and LF).
  NUL in a sample, lone CRs, byte order marks, an empty sample and an empty rule file.
- A rule file through a link or a pipe, the trace piped back in, and closed input and output.
- A font of 60,000 glyphs, 500 passes, 20,000 lines of vowelled text, and a line of 450,000
  characters. Each took under 6 s. A `*` in a context, over 50,000 glyphs in a row, took 11 s.

## 2027-01-09, a second look

This one looked at `--why`, the options, the language as README.md gives it, and marks where two
rules meet. It found one small new bug, and a shorter way into the one above, which is still open.
No input caused a panic. Each case below adds its rules to this file:

```text
glyph a "a" width 500
glyph b "b" width 500
glyph c "c" width 500
glyph a_b width 900 components 2
glyph a_c width 900 components 2
mark m "m"
mark n "n"
pass p
```

### Bug: one `reorder` is enough for the bug above

Add `reorder m? a b? n? -> 4 1 3 2`, and run it on `abman`.

- **Right answer:** `n` comes before `m`, as the rule and its line say. On `bman`, it does.
- **What it did:** the second match's line is `m#3 a#4 n#5 -> n#5 m#3 a#4`, but the table has
  `b m a n a`. So a font needn't have two such rules in a pass. It's still rare: 3 of about 130,000
  generated `reorder` matches had it. In the other two, the match before was a `join` of two marks
  into a letter.

### Bug: a `join` that README.md allows is refused

Add `join a [b c] -> [a_b a_c]`, and run it on `ac`. It's the natural way to write fi and fl.

- **Right answer:** `a_c`. README.md says that a list to the right of `->` is paired "with the first
  list on the left". The only list there is `[b c]`, and the two are equally long.
- **What it did:** it exits with 1, saying `a has 1 glyph, but [a_b a_c] has 2`. If the first
  *place* was meant, then it's README.md that's wrong.

### For the owner to decide

These are known or look deliberate, but could hurt a user. Each was tried.

- **The order of two accents depends on what follows their letter.** `reorder m a b? -> 2 1 3 skip
  n` moves `m` onto `a`, as with a reph onto a consonant that has a nukta. `cman` gives `c a m n`,
  but `cmanb` gives `c a n m b`. So they stack the other way up, and a later `join a n -> c` applies
  only to the second text.
- **A letter put in front of a mark gets the following marks only at the start of a text.** With
  `split m -> c m`, as for a dotted circle, `mn` gives `c m n`. But `amn` gives `a n c m`: `n` stays
  on `a`, so it passes `m`, and its row names no rule.
- **A context sees the accent of another component.** After `join a b -> a_b skip marks`, a later
  pass's `delete n after m` deletes the `n` of `ambn`, though `m` is on the other letter.
- **Accents of two components pile up on a shared anchor.** If that `a_b` has only one `top`, the
  `n` of `ambn` is stacked on the `m`. The trace says so.
- **`mark u+0301` is accepted,** with a small `u`, as a mark of that name that nothing types. The
  accent then "has no glyph". With `U+`, the forgotten name is reported.
- **Digits in a right-to-left text are drawn backward,** since a text has one direction.

### What was tried

- 12,000 generated fonts with 25 texts each, against a model of `--why`, written after reading the
  code. All 1.8 million of its lines agreed. Each `reorder`'s line was also checked against the
  table under it, where its glyphs could be told apart.
- On the same fonts, `--pass` and `--why` changed nothing but their own lines, and operands gave the
  same traces as standard input.
- The last build before `delete`, on the 6,000 of those fonts that have none. The traces were the
  same to the byte. On 10,000 lines of Arabic, so was the time, to within 5%.
- Options in odd places, samples that look like options, odd file names and a full disk. Odd numbers
  and code points, and a mistake's line and column after tabs, emoji and Unicode's line breaks.
- The three examples, on conjuncts, nuktas, rephs, lam-alef and stacked accents.
- 490,000 kerning pairs, 500,000 samples, a `reorder` of 50,000 glyphs, and 20,000 marks on one
  letter. None took much over 6 s. Two unlikely fonts took a lot of memory: 4.1 GB for 2,000
  `replace` rules on a class of 20,000, and 2.2 GB for 500 passes that each move 1,000 glyphs.
