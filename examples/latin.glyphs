# A little Latin font, with ligatures, stacked accents and kerning.

glyph space " " width 250
glyph A "A" width 680
glyph V "V" width 660
glyph a "a" width 500
glyph c "c" width 440
glyph e "e" width 480
glyph f "f" width 300
glyph i "i" width 250
glyph l "l" width 250
glyph n "n" width 540
glyph o "o" width 520
glyph eacute "é" width 480
glyph dotlessi "ı" width 250
glyph f_i U+FB01 width 520 components 2
glyph f_l U+FB02 width 530 components 2
glyph f_f_i U+FB03 width 800 components 3

mark acute U+0301
mark dieresis U+0308
mark dotbelow U+0323

class @capital = [A V]
class @above = [acute dieresis]

anchor @capital top 335 700
anchor @capital bottom 335 0
anchor [a c e n o] top 250 500
anchor [a c e n o] bottom 250 0
anchor [f i l] top 125 720
anchor dotlessi top 125 500
anchor [f i l dotlessi] bottom 125 0
anchor [f_i f_l f_f_i] top 150 720 component 1
anchor [f_i f_l f_f_i] top 400 720 component 2
anchor f_f_i top 680 720 component 3
anchor [f_i f_l f_f_i] bottom 125 0 component 1
anchor [f_i f_l f_f_i] bottom 400 0 component 2
anchor f_f_i bottom 680 0 component 3

anchor @above _top 0 500
anchor @above top 0 680       # where the next accent stacks
anchor dotbelow _bottom 0 0

pass prepare
  decompose: split eacute -> e acute
  dotless: replace i -> dotlessi before @above skip marks

pass ligatures skip marks
  ffi: join f f i -> f_f_i    # the longest first, since the first match wins
  fi: join f i -> f_i
  fl: join f l -> f_l

pass position skip marks
  above: attach @above to top
  below: attach dotbelow to bottom
  kern A by -80 before V
  kern V by -80 before A
