# Notes

## Open questions

None.

## Rules that must always hold

1. Every character that I typed is in exactly one cluster, with the glyphs that came from it.
2. When letters join past an accent, the accent is kept, on the component that I typed it on.
3. At each position of a pass, the first rule that matches applies, and no other.
4. A rule looks past only the marks that I told it to, and never past a letter. It never stops short
   of a glyph that it could take next.
5. Where a rule with signs applies, every glyph, mark, position and cluster comes out as if I'd
   written that rule out at the length that it matched.
6. A `delete` takes away only the glyph that it matched. Every other glyph stays, in its order.
7. The glyphs that a `reorder` took stand in that pass's table in the order that its line gives.
8. An attached accent's anchor lands exactly on the anchor that it's attached to.
9. No glyph is changed unless the trace names the rule that did it. Whenever a rule discards an
   attachment, a move or kerning, that pass's trace says so, and it never reports a loss that didn't
   happen.
10. A mistake in my rule file is reported with its line, and nothing is shaped from that file. The
    file is read, and its mistakes are reported, the same way whether its lines end with LF or
    CR LF.

## Other rules

### Samples

- Text isn't normalized. A rule file can `split` or `join` accented letters.
- A line of standard input ends with LF or CR LF, and an empty one is left out. Any other CR in a
  sample is a character.
- Put `--` before an operand that begins with `-`.

### Rule files

- A name is made of ASCII letters and digits, `_`, `.`, `+` and `-`. A glyph's or an anchor's begins
  with a letter, `_` or `.`, and isn't `after`, `before`, `not`, `skip`, `marks` or `nothing`. A
  glyph's or a mark's doesn't begin with `U+`.
- Distances are whole numbers within a billion units, and a ligature has at most 255 components.
- There may be blanks between a place and its sign.
- A CR with no LF right after it is a mistake, even in a comment or in quotes.
- If several components can go into a `replace`, `join` or `split`, just as many have to come out,
  unless they all turn into marks. That has to hold for each choice of the glyphs after the first,
  so `join a [acute b] -> a_b` is a mistake. Each entry of a paired list is checked as if it were a
  rule of its own, so `join a [acute b] -> [aacute a_b]` is fine.
- Only one mistake is reported. It's the first byte that isn't UTF-8, even in a comment. Otherwise
  it's from the first statement that has any. If several places share a glyph with one that could
  come next, it's at the leftmost of their signs.

### Matching

- Marks on different components of a ligature don't join each other, unless the rule takes a letter
  too.
- `keep a b* before b` never matches, but it isn't a mistake.
- A syllable of a thousand half forms takes about a second at most.

### Which letter a mark is on

- Splitting a ligature gives each mark back to its component's piece. The marks of a plain letter go
  to its last piece that's a letter.
- A mark that a split makes is on the last component of the pieces before it. If there's none, it's
  on the component of the mark that was split, or else on the letter before.
- If a letter turns into a mark, then it and its marks go to the letter before it. If there's none,
  they have no letter, and nor do the marks of a deleted letter. Either way, they name that rule.
- If a rule puts a letter before marks that had none, they go to that letter and name that rule. So
  does a mark that a `reorder` of the same pass moves in among them, though it had a letter.

### Reordering

- A named mark goes to the letter that it ends up behind. If it's in front of the match's letters
  both before and after, it follows its own letter, wherever the pass puts that. But if that would
  bring it ahead of the mark that the rule puts right before it, it goes to that mark's letter and
  component. It then doesn't name a rule that took its own letter away.
- A mark that the rule only looks past keeps its letter, or its lack of one, and its old order with
  each named mark that ends up there. If it can't, because the rule swaps two of those from either
  side of it, it goes along with the nearest named glyph before it that the rule doesn't send to
  another letter.
- A `reorder` with signs applies even if its empty places leave nothing to move. It then has a line
  in the trace, and shields its glyphs as `keep` does.

### Where characters go

- Every piece of a split traces to all the characters of the whole.
- If a deleted mark's letter is split, the mark's characters go to the piece with its component. If
  that letter is deleted or turns into a mark, they go to the letter before.
- The letter that gets a deleted glyph's characters names each `delete` once, after its own rule of
  that pass. It doesn't take over the rules that made the deleted glyph.

### Positions

- Moves and kerning add up over passes. Those that add up to zero aren't listed as lost.
- A mark that's not attached is drawn at the end of its component's equal share of the letter. So is
  one whose letter lacks the anchor, and the trace says so. The `attach` rule has still applied, so
  that attachment can be listed as lost.
- An anchor with no component serves each component that lacks its own, and their marks stack on it.
- A second `attach` of a mark lists no loss, and the rule's own line gives the new anchor.
- A mark loses nothing because a rule looks past it or deletes its letter.
- A glyph that only shifts because its neighbor, or the mark under it, has changed names no rule.
