import ./samples

// Runs the rules as a pass, which they may follow with others, and returns the glyphs' names.
fn glyphs(rules: Str, text: Str) -> Text {
  font = samples.font_with("pass first\n{rules}")
  samples.shaped(font, text).map(shape => font.glyphs[shape.glyph].name).join(" ")
}

test "classes are paired by position, or all become one glyph" {
  expect glyphs("replace @plain -> @alt", "bfa") == "b.alt f a.alt"
  expect glyphs("replace @plain -> f", "bia") == "f i f"
  expect glyphs("replace a -> b", "") == ""
}

test "only the first rule that matches applies" {
  expect glyphs("replace a -> b\nreplace a -> f\nreplace b -> i", "ab") == "b i"
  expect glyphs("replace a -> f\nkeep a b", "ab") == "f b"
}

test "keep shields its glyphs from the rest of the pass" {
  expect glyphs("keep a b\nreplace @plain -> @alt", "abba") == "a b b.alt a.alt"
}

test "a pass works on what the one before it left" {
  expect glyphs("replace a -> b\npass second\nreplace b -> f", "ab") == "f f"
}
