// Shapes a sample text, and writes out what happened. Glyphs and characters are numbered from 1.
import unicode
import ./font { Font, code_point }
import ./layout { Host, Placement }
import ./shapes { ComponentIds, Shape }

pub fn trace(font: Font, text: Str) -> Text {
  characters = text.char_list()
  var ids = ComponentIds()
  typed = shapes.from_text(font, characters, edit ids)
  "text: {printable(characters)}\n\ntyped\n" + typed_table(font, characters, typed)
}

fn printable(characters: [Char]) -> Text {
  characters
    .map(each => if each.is_unsafe_to_print() { "<{code_point(each)}>" } else { "{each}" })
    .join("")
}

fn typed_table(font: Font, characters: [Char], typed: [Shape]) -> Text {
  glyph_table(font, typed, "character", at => {
    character = characters[at]
    missing = if font.by_character.has(character) { "" } else { " has no glyph" }
    code_point(character) + missing
  })
}

// Lists the shapes with their positions, and a last column of the caller's choice.
fn glyph_table(font: Font, run: [Shape], heading: Str, last_cell: fn(Size) -> Text) -> Text {
  var rows: List<List<Text>> = [["#", "glyph", "x", "y", "advance", "from", "on", heading]]
  for at, placement in layout.place(font, run) {
    rows.push([
      "{at + 1}",
      font.glyphs[run[at].glyph].name,
      "{placement.origin.x}",
      "{placement.origin.y}",
      "{placement.advance}",
      run[at].characters.map(position => "{position + 1}").join(","),
      if placement.host is some(host) { host_name(font, run, host) } else { "" },
      last_cell(at),
    ])
  }

  indented(unicode.format_table(rows, [:right, :left, :right, :right, :right]))
}

fn host_name(font: Font, run: [Shape], host: Host) -> Text {
  name = glyph_at(font, run, host.letter)
  if run[host.letter].components.size == 1 { name } else { "{name} component {host.component}" }
}

fn glyph_at(font: Font, run: [Shape], at: Size) -> Text {
  "{font.glyphs[run[at].glyph].name}#{at + 1}"
}

fn indented(lines: Str) -> Text { lines.lines().map(line => "  {line.trim_end()}\n").join("") }
