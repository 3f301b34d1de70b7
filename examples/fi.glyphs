glyph f "f" width 300
glyph i "i" width 250
glyph f_i width 520 components 2
mark acute "'"
anchor f_i top 150 720 component 1
anchor acute _top 0 500

pass ligatures
  fi: join f i -> f_i skip marks

pass accents
  above: attach acute to top
