# Notes

## Open questions

SPEC.md is a brief, so these were decided here. The owner may want them otherwise.

- **Does a rule see what the same pass has already changed?** No. Every rule of a pass reads the
  glyphs as the pass found them, so each match can be checked against the table printed above it.
  OpenType differs: there, the context on the left has already been changed.
- **May a rule apply inside another rule's match?** No. The pass goes on after the last glyph that a
  rule took, so the marks that it looked past wait for a later pass.
- **What if a rule both skips a mark and names it?** The name wins, and the mark is matched. In
  OpenType such a rule never matches.
- **Are real font files read or written?** No. The rule file declares the glyphs and their widths.

## Rules that must always hold

1. Every character that I typed is in exactly one cluster, with the glyphs that came from it.
2. When letters join past an accent, the accent is kept, on the component that I typed it on.
3. At each position of a pass, the first rule that matches applies, and no other.
4. A rule looks past only the marks that I told it to, and never past a letter.
5. No glyph is changed unless the trace names the rule that did it.
6. An attached accent's anchor lands exactly on the anchor that it's attached to.
7. A mistake in my rule file is reported with its line, and nothing is shaped from that file.
