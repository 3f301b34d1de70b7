import ./samples

// Runs the rules as a pass, which they may follow with others, and returns the glyphs' names.
fn glyphs(rules: Str, text: Str) -> Text {
  font = samples.font_with("pass first\n{rules}")
  samples.shaped(font, text).map(shape => font.glyphs[shape.glyph].name).join(" ")
}

test "classes are paired by position, or all become one glyph" {
  expect glyphs("replace @plain -> @alt", "bfa") == "b.alt f a.alt"
  expect glyphs("replace @plain -> f", "bia") == "f i f"
  expect glyphs("replace a -> b", "") == ""
}

test "only the first rule that matches applies" {
  expect glyphs("replace a -> b\nreplace a -> f\nreplace b -> i", "ab") == "b i"
  expect glyphs("replace a -> f\nkeep a b", "ab") == "f b"
}

test "keep shields its glyphs from the rest of the pass" {
  expect glyphs("keep a b\nreplace @plain -> @alt", "abba") == "a b b.alt a.alt"
}

test "a pass works on what the one before it left" {
  expect glyphs("replace a -> b\npass second\nreplace b -> f", "ab") == "f f"
}

test "a context is read in the order of the text" {
  expect glyphs("replace i -> a after f b", "fbibfi") == "f b a b f i"
  expect glyphs("replace i -> a before f b", "ifbibf") == "a f b i b f"
  expect glyphs("replace i -> a after f before b", "fibifi") == "f a b i f i"
}

test "a negated context also holds at the edge of the text" {
  expect glyphs("replace a -> a.alt not before @plain", "aa a") == "a a.alt space a.alt"
  expect glyphs("replace a -> a.alt not after f not after i i", "afaiaiia")
    == "a.alt f a i a.alt i i a"
}

test "a context is read as the pass found it" {
  expect glyphs("replace a -> b after a", "aaa") == "a b b"
}

test "a rule looks past marks only where it's told to" {
  expect glyphs("replace a -> f before b", "a'b") == "a acute b"
  expect glyphs("replace a -> f before b skip marks", "a',b") == "f acute dot b"
  expect glyphs("replace b -> f after a skip marks", "a',b") == "a acute dot f"
  expect glyphs("replace a -> f before b skip dot", "a,ba'b") == "f dot b a acute b"
  expect glyphs("replace a -> f before b skip marks", "aib") == "a i b"
}

test "a pass's skip is for its own rules, unless they have one" {
  rule = "replace a -> f before b"
  expect glyphs("pass p skip marks\n{rule}", "a'b") == "f acute b"
  expect glyphs("pass p skip marks\n{rule} skip nothing", "a'b") == "a acute b"
  expect glyphs("pass p skip marks\npass q\n{rule}", "a'b") == "a acute b"
}

test "a mark that a rule names is matched, though it could be skipped" {
  expect glyphs("replace i -> f before acute skip marks", "i,'i,") == "f dot acute i dot"
}

test "a skipped mark waits for the next pass" {
  rules = "keep a b skip marks\nreplace acute -> hat"
  expect glyphs(rules, "a'b'") == "a acute b hat"
}
