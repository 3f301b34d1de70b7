# A few Arabic letters, which take their forms from their neighbors and look past the vowel marks.
direction rtl

glyph space " " width 250
glyph alef U+0627 width 240
glyph alef.fina width 280
glyph beh U+0628 width 900
glyph beh.init width 260
glyph beh.medi width 300
glyph beh.fina width 940
glyph seen U+0633 width 1100
glyph seen.init width 760
glyph seen.medi width 800
glyph seen.fina width 1140
glyph lam U+0644 width 680
glyph lam.init width 240
glyph lam.medi width 280
glyph lam.fina width 720
glyph meem U+0645 width 520
glyph meem.init width 500
glyph meem.medi width 540
glyph meem.fina width 560
glyph lam_alef width 600 components 2
glyph lam_alef.fina width 640 components 2

mark fatha U+064E
mark kasra U+0650
mark shadda U+0651

class @dual = [beh seen lam meem]   # these join on both sides
class @init = [beh.init seen.init lam.init meem.init]
class @medi = [beh.medi seen.medi lam.medi meem.medi]
class @fina = [beh.fina seen.fina lam.fina meem.fina]
class @joining = [@dual alef]

anchor [@joining @init @medi @fina alef.fina] top 140 760
anchor [@joining @init @medi @fina alef.fina] bottom 140 -240
anchor [lam_alef lam_alef.fina] top 460 780 component 1
anchor [lam_alef lam_alef.fina] top 120 740 component 2
anchor [lam_alef lam_alef.fina] bottom 300 -60
anchor [fatha shadda] _top 100 0
anchor shadda top 100 220
anchor kasra _bottom 100 0

pass forms skip marks
  medial: replace @dual -> @medi after @dual before @joining
  initial: replace @dual -> @init before @joining
  final: replace @joining -> [@fina alef.fina] after @dual

pass ligatures skip marks
  lam_alef: join [lam.init lam.medi] alef.fina -> [lam_alef lam_alef.fina]

# Text often has the vowel first, but it's drawn above the shadda.
pass mark_order
  shadda_first: reorder fatha shadda -> 2 1

pass vowels
  above: attach [fatha shadda] to top
  below: attach kasra to bottom
