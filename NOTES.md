# Notes

## Open questions

- A `reorder` can move a mark from its letter to the front of a text, among marks that had none. If
  another rule of that pass puts a letter before those, should this mark name that rule too? For now
  it does, like the others, though it had a letter.

## Rules that must always hold

1. Every character that I typed is in exactly one cluster, with the glyphs that came from it.
2. When letters join past an accent, the accent is kept, on the component that I typed it on.
3. At each position of a pass, the first rule that matches applies, and no other.
4. A rule looks past only the marks that I told it to, and never past a letter.
5. No glyph is changed unless the trace names the rule that did it.
6. An attached accent's anchor lands exactly on the anchor that it's attached to.
7. A mistake in my rule file is reported with its line, and nothing is shaped from that file.
8. Whenever a rule discards an attachment, a move or kerning, that pass's trace says so, and it
   never reports a loss that didn't happen.
9. Where a rule with signs applies, every glyph, mark, position and cluster comes out as if I'd
   written that rule out at the length that it matched.
10. A rule with signs never stops short of a glyph that it could take next, and looks past only the
    marks that I told it to.
11. A `delete` takes away only the glyph that it matched. Every other glyph stays, in its order.
12. The glyphs that a `reorder` took stand in that pass's table in the order that its line gives.
13. A rule file is read, and its mistakes are reported, the same way whether its lines end with LF
    or CR LF.

## Other rules

- Every rule of a pass reads the glyphs as the pass found them, so each match can be checked against
  the table printed above it. In OpenType, the context on the left has already been changed.
- No rule applies inside another rule's match. The pass goes on after the last glyph that a rule
  took, so the marks that it looked past wait for a later pass.
- If a rule both skips a mark and names it, the name wins, and the mark is matched. In OpenType such
  a rule never matches. With signs, that goes for each place that could come next.
- A place gives nothing back, so `keep a b* before b` never matches. That isn't a mistake.
- A `reorder` with signs applies even if its empty places leave nothing to move. It then has a line
  in the trace, and shields its glyphs as `keep` does.
- There's no limit on how much a `*` takes. A syllable of a thousand half forms takes about a second
  at most.
- Real font files aren't read or written. The rule file declares the glyphs and their widths.
- Text isn't normalized. A rule file can `split` or `join` accented letters.
- A character with no glyph gets `.notdef`, which has no width unless the file declares it.
- A line ends with LF or CR LF. In a rule file, a CR with no LF right after it is a mistake, even in
  a comment or in quotes. In a sample, it's a character like any other.
- Empty lines of standard input are left out. Put `--` before an operand that begins with `-`.
- A deleted glyph's characters go to the letter that it would be on if it had turned into a mark. So
  if a deleted mark's letter is split, they go to the piece with its component, and if that letter
  is deleted or turns into a mark, they go to the letter before.
- If there's no letter before, as with a joiner at the start of a text, they go to the first letter
  that the pass leaves, or to the first mark if it leaves no letter.
- If a pass would delete every glyph of a text, the first stays, and gets the others' characters.
  Its rule has still applied, and its line says `zwj#1 kept, since no other glyph would be left`.
- The letter that gets a deleted glyph's characters names each `delete` once, after its own rule of
  that pass. It doesn't take over the rules that made the deleted glyph.
- A deleted glyph loses its attachment, move and kerning, and the trace lists them. The marks of a
  deleted letter keep theirs.
- A mark typed after a ligature's own character, such as U+FB01, is on its last component.
- If several components can go into a `replace`, `join` or `split`, just as many have to come out,
  unless they all turn into marks. That has to hold for each choice of the glyphs after the first,
  so `join a [acute b] -> a_b` is a mistake in the rule file. Each entry of a paired list is checked
  as if it were a rule of its own, so `join a [acute b] -> [aacute a_b]` is fine.
- Splitting a ligature gives each mark back to its component's piece. The marks of a plain letter go
  to its last piece that's a letter. Every piece traces to all the characters of the whole.
- A mark that a split makes is on the last component of the pieces before it. If there's none, it's
  on the component of the mark that was split, or else on the letter before.
- If a letter turns into a mark, then it and its marks go to the letter before it, and so do the
  marks of a deleted letter. If there's none, they have no letter. Each of those marks names that
  rule in the trace. So does a mark that had no letter, if a rule puts one before it.
- A glyph that only shifts because its neighbor, or the mark under it, has changed names no rule.
- Marks on different components of a ligature don't join each other, unless the rule takes a letter
  too.
- In a `reorder`, a named mark goes to the letter that it ends up behind. If it's in front of the
  match's letters both before and after, it follows its own letter, wherever the pass puts that. But
  if that would bring it ahead of the mark that the rule puts right before it, it goes to that
  mark's letter and component. It then doesn't name a rule that took its own letter away.
- A mark that a `reorder` only looks past keeps its letter, or its lack of one, and its old order
  with each named mark that ends up there. If it can't, because the rule swaps two of those from
  either side of it, it goes along with the nearest named glyph before it that the rule doesn't send
  to another letter.
- A glyph made by `replace`, `join` or `split` starts with no attachment, move or kerning, so passes
  that position should come last. Moves and kerning add up over passes.
- Moves or kerning that add up to zero aren't listed as lost. An attachment is, even if the letter
  lacked the anchor. A mark that the rule only looked past loses nothing.
- A second `attach` of a mark lists no loss. The mark is still attached, and the rule's own line
  says to which anchor.
- A mark that's not attached is drawn at the end of its component's equal share of the letter. So is
  one whose letter lacks the anchor, and the trace says so. The `attach` rule has still applied.
- An anchor with no component serves each component that lacks its own, and their marks stack on it.
- Names are ASCII. A glyph's or an anchor's begins with a letter, `_` or `.`, and isn't `after`,
  `before`, `not`, `skip`, `marks` or `nothing`. A glyph's or a mark's doesn't begin with `U+`.
- A list to the right of `->` may repeat a glyph, also through classes that overlap. Each entry
  counts as a position, so `replace [a b c] -> [x x]` is a mistake. No glyph may be twice in a class
  or in any other list.
- Distances are whole numbers within a billion units, and a ligature has at most 255 components.
- A sign belongs to the place before it, with or without blanks between them. `+` isn't a sign, but
  a character of names.
- Only one mistake is reported. It's the first byte that isn't UTF-8, even in a comment. Otherwise
  it's from the first statement that has any. If several places share a glyph with one that could
  come next, it's at the leftmost of their signs.
