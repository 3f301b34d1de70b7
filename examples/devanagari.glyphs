# A few Devanagari letters. The vowel i is typed after its consonants but drawn before them, and a
# leading ra becomes a hook above the last of them. A syllable may have any number of half forms.

glyph space " " width 250
glyph ka "क" width 760
glyph ta "त" width 570
glyph ma "म" width 600
glyph ra "र" width 410
glyph sa "स" width 680
glyph ka.half width 580
glyph ta.half width 320
glyph ma.half width 350
glyph sa.half width 430
glyph i_matra U+093F width 260

mark virama U+094D
mark nukta U+093C
mark reph

class @full = [ka ta ma sa]
class @half = [ka.half ta.half ma.half sa.half]
class @consonant = [@full ra]

anchor @consonant top 400 620
anchor [@consonant @half] bottom 260 0
anchor reph _top 0 620
anchor [virama nukta] _bottom 0 0

pass conjuncts skip nukta
  reph: join ra virama -> reph not after virama before @consonant skip nothing
  half: join @full virama -> @half before @consonant

pass hook skip nukta
  hook: reorder reph @half* @consonant -> 2 3 1

pass vowel skip [nukta reph]
  vowel: reorder @half* @consonant i_matra -> 3 1 2

pass position
  above: attach reph to top
  below: attach [virama nukta] to bottom
