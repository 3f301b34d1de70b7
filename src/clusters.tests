import ./samples

// Shows each cluster as its characters and its glyphs.
fn clustered(rules: Str, text: Str) -> Text {
  font = samples.font_with("pass first\n{rules}")
  run = samples.shaped(font, text)
  find(run)
    .map(cluster => {
      glyphs = run[cluster.shapes.start..cluster.shapes.end].map(shape => shape.glyph)
      "{text[cluster.characters.start..cluster.characters.end]}={font.names(glyphs)}"
    })
    .join("; ")
}

test "a cluster is a letter and its marks" {
  expect clustered("", "") == ""
  expect clustered("", "',a'b?") == "',=acute dot; a'=a acute; b=b; ?=.notdef"
}

test "joined, split and reordered letters share a cluster" {
  expect clustered("join f i -> f_i skip marks", "af'i^b") == "a=a; f'i^=f_i acute hat; b=b"
  expect clustered("split ab -> a b", "iBi") == "i=i; B=a b; i=i"
  expect clustered("reorder a b f -> 3 2 1", "iabfi") == "i=i; abf=f b a; i=i"
}

test "a letter that a reorder leaves in its place keeps its own cluster" {
  expect clustered("reorder a b f -> 1 3 2", "abf") == "a=a; bf=f b"
}

test "clusters merge when a later pass reaches across them" {
  expect clustered("split ab -> a b\npass second\nreorder b i -> 2 1", "Bif") == "Bi=a i b; f=f"
}
