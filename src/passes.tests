import ./layout
import ./samples

// Runs the rules as a pass, which they may follow with others, and returns the glyphs' names.
fn glyphs(rules: Str, text: Str) -> Text {
  font = samples.font_with("pass first\n{rules}")
  samples.shaped(font, text).map(shape => font.glyphs[shape.glyph].name).join(" ")
}

// Like `glyphs`, but a mark also says which glyph and component it's on, as in acute/1.2, and each
// shape gives its characters, as in f_i(1,3).
fn details(rules: Str, text: Str) -> Text {
  font = samples.font_with("pass first\n{rules}")
  run = samples.shaped(font, text)
  var words = List<Text>()
  for at, placement in layout.place(font, run) {
    host = if placement.host is some(on) { "/{on.letter + 1}.{on.component}" } else { "" }
    characters = run[at].characters.map(position => "{position + 1}").join(",")
    words.push("{font.glyphs[run[at].glyph].name}({characters}){host}")
  }

  words.join(" ")
}

test "classes are paired by position, or all become one glyph" {
  expect glyphs("replace @plain -> @alt", "bfa") == "b.alt f a.alt"
  expect glyphs("replace @plain -> f", "bia") == "f i f"
  expect glyphs("split @plain -> f @alt", "ba") == "f b.alt f a.alt"
  expect glyphs("replace a -> b", "") == ""
}

test "only the first rule that matches applies" {
  expect glyphs("replace a -> b\nreplace a -> f\nreplace b -> i", "ab") == "b i"
  expect glyphs("replace a -> f\nkeep a b", "ab") == "f b"
}

test "keep shields its glyphs from the rest of the pass" {
  expect glyphs("keep a b\nreplace @plain -> @alt", "abba") == "a b b.alt a.alt"
}

test "a pass works on what the one before it left" {
  expect glyphs("replace a -> b\npass second\nreplace b -> f", "ab") == "f f"
}

test "a context is read in the order of the text" {
  expect glyphs("replace i -> a after f b", "fbibfi") == "f b a b f i"
  expect glyphs("replace i -> a after f b a", "fbaiabfi") == "f b a a a b f i"
  expect glyphs("replace i -> a before f b", "ifbibf") == "a f b i b f"
  expect glyphs("replace i -> a after f before b", "fibifi") == "f a b i f i"
}

test "a negated context also holds at the edge of the text" {
  expect glyphs("replace a -> a.alt not before @plain", "aa a") == "a a.alt space a.alt"
  expect glyphs("replace a -> a.alt not after f not after i i", "afaiaiia")
    == "a.alt f a i a.alt i i a"
}

test "a context is read as the pass found it" {
  expect glyphs("replace a -> b after a", "aaa") == "a b b"
}

test "a rule looks past marks only where it's told to" {
  expect glyphs("replace a -> f before b", "a'b") == "a acute b"
  expect glyphs("replace a -> f before b skip marks", "a',b") == "f acute dot b"
  expect glyphs("replace b -> f after a skip marks", "a',b") == "a acute dot f"
  expect glyphs("replace a -> f before b skip dot", "a,ba'b") == "f dot b a acute b"
  expect glyphs("replace a -> f before b skip marks", "aib") == "a i b"
}

test "a pass's skip is for its own rules, unless they have one" {
  rule = "replace a -> f before b"
  expect glyphs("pass p skip marks\n{rule}", "a'b") == "f acute b"
  expect glyphs("pass p skip marks\n{rule} skip nothing", "a'b") == "a acute b"
  expect glyphs("pass p skip marks\npass q\n{rule}", "a'b") == "a acute b"
}

test "a mark that a rule names is matched, though it could be skipped" {
  expect glyphs("replace i -> f before acute skip marks", "i,'i,") == "f dot acute i dot"
}

test "a skipped mark waits for the next pass" {
  rules = "keep a b skip marks\nreplace acute -> hat"
  expect glyphs(rules, "a'b'") == "a acute b hat"
}

const ligate = "join f i -> f_i skip marks"

test "marks stay on their own components when letters join" {
  expect details(ligate, "fi") == "f_i(1,2)"
  expect details(ligate, "f',i^a") == "f_i(1,4) acute(2)/1.1 dot(3)/1.1 hat(5)/1.2 a(6)"
  expect details("join f i -> f_i", "f'i") == "f(1) acute(2)/1.1 i(3)"
}

test "marks stay on their own components when a ligature joins again, or is replaced" {
  rules = "{ligate}\npass second\njoin f f_i -> f_f_i skip marks"
  expect details(rules, "f,f'i^") == "f_f_i(1,3,5) dot(2)/1.1 acute(4)/1.2 hat(6)/1.3"
  expect details(rules, "f,F^") == "f_f_i(1,3) dot(2)/1.1 hat(4)/1.3"
  expect details("{ligate}\npass second\nreplace f_i -> f_i.alt\nreplace acute -> hat", "f'i")
    == "f_i.alt(1,3) hat(2)/1.1"
}

test "splitting a ligature gives each mark back to its letter" {
  expect details("{ligate}\npass second\nsplit f_i -> f i", "f'i^")
    == "f(1,3) acute(2)/1.1 i(1,3) hat(4)/3.1"
}

test "a glyph lists each of its characters once, in the order typed" {
  expect details("split f_i -> f i\npass second\n{ligate}", "F") == "f_i(1)"
  expect details("reorder i f -> 2 1\npass second\n{ligate}", "if") == "f_i(1,2)"
}

test "the marks of a plain letter go to its last piece" {
  expect details("split ab -> a b", "B'") == "a(1) b(1) acute(2)/2.1"
  expect details("split aacute -> a acute", "A^") == "a(1) acute(1)/1.1 hat(2)/1.1"
}

test "a mark that a split makes is on the piece before it" {
  expect details("split ab -> a b acute", "B") == "a(1) b(1) acute(1)/2.1"
  expect details("split ab -> a dot f_i acute b", "B") == "a(1) dot(1)/1.1 f_i(1) acute(1)/3.2 b(1)"
  expect details("split f_i -> f hat i acute", "F") == "f(1) hat(1)/1.1 i(1) acute(1)/3.1"
}

test "a split's leading mark is on the split mark's component, or else on the letter before" {
  expect details("{ligate}\npass second\nsplit hat -> dot acute", "f^i")
    == "f_i(1,3) dot(2)/1.1 acute(2)/1.1"
  expect details("split ab -> dot b", "FB") == "f_i(1) dot(2)/1.2 b(2)"
}

test "a letter can absorb a mark" {
  expect details("join a acute -> aacute skip marks", "a,'") == "aacute(1,3) dot(2)/1.1"
}

test "marks join only if they're on the same component" {
  rules = "{ligate}\npass second\njoin hat acute -> hat_acute"
  expect details(rules, "f^'i") == "f_i(1,4) hat_acute(2,3)/1.1"
  expect details(rules, "f^i'") == "f_i(1,3) hat(2)/1.1 acute(4)/1.2"
}

test "if a letter turns into a mark, its marks go to the letter before it" {
  expect details("replace i -> hat", "Fi'") == "f_i(1) hat(2)/1.2 acute(3)/1.2"
  expect details("replace i -> hat", "i'a") == "hat(1) acute(2) a(3)"
}

test "a letter that turns into a mark takes its marks along, even past a new letter" {
  expect details("replace i -> hat\nreplace acute -> b", "ai',")
    == "a(1) hat(2)/1.1 dot(4)/1.1 b(3)"
  expect details("replace i -> hat\njoin acute b -> b.alt skip dot", "ai',b")
    == "a(1) hat(2)/1.1 dot(4)/1.1 b.alt(3,5)"
}

test "if a mark turns into a letter, the other marks stay where they were" {
  expect details("replace acute -> i", "a'^") == "a(1) hat(3)/1.1 i(2)"
}

test "a join's list is paired with its first place, if that has several glyphs" {
  expect glyphs("join @plain dot -> @alt", "b,a,") == "b.alt a.alt"
}

test "reorder lists the old positions in their new order" {
  expect details("reorder a b f -> 3 1 2", "abfi") == "f(3) a(1) b(2) i(4)"
}

test "marks that a reorder doesn't name travel with their letters" {
  expect details("reorder a b -> 2 1 skip marks", "a',b^")
    == "b(4) hat(5)/1.1 a(1) acute(2)/3.1 dot(3)/3.1"
  expect details("reorder a b -> 2 1\nreplace hat -> dot", "ab^") == "b(2) dot(3)/1.1 a(1)"
}

test "a named mark goes to the letter that it now follows" {
  expect details("reorder acute b -> 2 1", "a'b") == "a(1) b(3) acute(2)/2.1"
  expect details("reorder b acute -> 2 1", "ab'") == "a(1) acute(3)/1.1 b(2)"
  expect details("reorder a b acute -> 2 1 3", "ab'") == "b(2) a(1) acute(3)/2.1"
}

test "a named mark that still follows its ligature keeps its component" {
  expect details("{ligate}\npass second\nreorder f_i acute a -> 3 1 2", "f'ia")
    == "a(4) f_i(1,3) acute(2)/2.1"
  expect details("{ligate}\npass second\nreorder acute dot -> 2 1", "f'i,")
    == "f_i(1,3) dot(4)/1.2 acute(2)/1.1"
}

test "a reorder that moves a letter with one of its accents leaves the accents in their order" {
  expect glyphs("reorder a acute b -> 3 1 2 skip marks", "a'^b") == "b a acute hat"
  expect glyphs("reorder a b acute -> 2 3 1 skip marks", "ab^'") == "b hat acute a"
}

test "a mark that a reorder looks past keeps its order with a mark that comes to its letter" {
  expect glyphs("reorder acute b dot -> 2 1 3 skip hat", "a'b^,") == "a b acute hat dot"
}

test "a skipped mark between two that a reorder swaps stays behind the glyph that it followed" {
  expect glyphs("reorder acute dot -> 2 1 skip hat", "a'^,") == "a dot acute hat"
}

test "a skipped mark keeps its letter when a reorder sends the mark before it to another" {
  expect details("reorder acute b -> 2 1 skip hat", "a'^b") == "a(1) hat(3)/1.1 b(4) acute(2)/3.1"
  expect details("reorder acute b -> 2 1 skip hat", "'^b") == "hat(2) b(3) acute(1)/2.1"
}

test "in a context, a * takes any number of glyphs, and a ? takes one or none" {
  expect glyphs("replace i -> f before a* b", "ibiaaabiaa") == "f b f a a a b i a a"
  expect glyphs("replace i -> f before a? b", "ibiabiaab") == "f b f a b i a a b"
  expect glyphs("replace i -> f after b a*", "aibibaai") == "a i b f b a a f"
  expect glyphs("replace i -> f not after b a?", "aibaibaai") == "a f b a i b a a f"
}

test "a place takes a mark that the rule skips, if it could come next" {
  expect glyphs("replace i -> f before a? acute b skip marks", "ia,'bi'a'b")
    == "f a dot acute b i acute a acute b"
}

test "a reorder moves each place whole, and an empty one moves nothing" {
  rule = "reorder @plain* f? i -> 3 1 2"
  expect details(rule, "abafi") == "i(5) a(1) b(2) a(3) f(4)"
  expect details(rule, "biifi") == "i(2) b(1) i(3) i(5) f(4)"
}

test "a place gives nothing back, even to a context" {
  expect glyphs("reorder a b* -> 2 1 before b", "abbb") == "a b b b"
}

test "a `before` is read from the last glyph taken, though the rule looked further" {
  expect glyphs("reorder a b* -> 2 1 before acute skip marks", "ab'i") == "b acute a i"
}

test "a deleted letter's characters go to the letter before it, and its marks follow" {
  expect details("delete i", "aiib") == "a(1,2,3) b(4)"
  expect details("delete i", "F^i'i,b") == "f_i(1,3,5) hat(2)/1.2 acute(4)/1.2 dot(6)/1.2 b(7)"
  expect details("{ligate}\npass second\ndelete f_i", "af'i^") == "a(1,2,4) acute(3)/1.1 hat(5)/1.1"
}

test "a deleted letter's characters go to the letter that the pass leaves before it" {
  expect details("delete i\nreorder a b -> 2 1", "abi'") == "b(2) a(1,3) acute(4)/2.1"
  expect details("delete i\nsplit ab -> a b acute", "Bi") == "a(1) b(1,2) acute(1)/2.1"
  expect details("delete i\nreplace b -> hat", "abi") == "a(1,3) hat(2)/1.1"
  expect details("delete i\nreplace acute -> b", "a'i") == "a(1) b(2,3)"
}

test "a deleted mark's characters go to its own letter, wherever that goes" {
  expect details("delete acute", "a'^'b") == "a(1,2,4) hat(3)/1.1 b(5)"
  expect details("delete acute\nreorder a b -> 2 1", "ab'") == "b(2,3) a(1)"
  expect details("delete acute\nreplace hat -> b", "a^'") == "a(1,3) b(2)"
  expect details("{ligate}\npass second\ndelete acute\nsplit f_i -> f i", "f'i")
    == "f(1,2,3) i(1,3)"
}

test "if a deleted mark's letter is gone, its characters go to the letter before" {
  expect details("delete [i acute]", "ai'") == "a(1,2,3)"
  expect details("delete acute\nreplace i -> hat", "ai'") == "a(1,3) hat(2)/1.1"
}

test "with no letter before, deleted characters go to the first letter, but marks don't" {
  expect details("delete i", "iiab") == "a(1,2,3) b(4)"
  expect details("delete i", "i'a") == "acute(2) a(1,3)"
  expect details("delete acute", "'^a") == "hat(2) a(1,3)"
  expect details("delete i\nreorder a b -> 2 1", "iab") == "b(1,3) a(2)"
}

test "with no letter at all, deleted characters go to the first mark that's left" {
  expect details("delete [i acute]", "i'^,i") == "hat(1,2,3,5) dot(4)"
  expect details("delete i\nreplace a -> hat", "ai") == "hat(1,2)"
}

test "a pass that would delete every glyph keeps the first" {
  expect details("delete [i acute]", "i") == "i(1)"
  expect details("delete [i acute]", "i'i") == "i(1,2,3)"
  expect details("delete [i acute]", "'i") == "acute(1,2)"
  expect details("delete i", "") == ""
}

test "a letter lists a character once, though a deleted piece had it too" {
  expect details("split aacute -> a acute\npass second\ndelete acute", "A") == "a(1)"
}

test "only later passes see a deleted glyph's neighbors side by side" {
  expect glyphs("delete a\n{ligate}", "fai") == "f i"
  expect glyphs("delete a\nreplace i -> b after a", "fai") == "f b"
  expect glyphs("delete a\npass second\n{ligate}", "fai") == "f_i"
}
