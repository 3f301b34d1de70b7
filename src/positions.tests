// Lays out generated texts in generated fonts, and compares each position with that of a plain
// model, written from README.md and NOTES.md.
import random
import ./font { Direction }
import ./layout { Attachment }
import ./samples

// x and y are the mark's own point for its anchor.
table Mark | typed: Str | anchor: Str | x: Int | y: Int {
  acute    | "'"        | "top"       | 10     | 450
  hat      | "^"        | "top"       | -7     | 430
  dot      | ","        | "bottom"    | 3      | -20
}

// Each component of a letter is typed with one character.
table Letter | typed: Str | width: Int {
  a          | "a"        | 500
  f_i        | "fi"       | 520
  f_f_i      | "ffi"      | 810
}

// A letter, and the marks that are typed on each of its components.
data Syllable { letter: Letter, marks: List<List<Mark>> }

data Design {
  direction: Direction,
  // by glyph, name and component, which is 0 if shared
  anchors: Map<(Text, Text, Int), (Int, Int)>,
  shifts: Map<Text, (Int, Int)>,
  kerning: Map<Text, Int>,
  attached: List<Mark>,
}

fn any_point(edit rng: random.Rng) -> (Int, Int) { (rng.below(900) - 200, rng.below(900) - 200) }

// Declares about half of the anchors that each glyph could have.
fn any_design(edit rng: random.Rng) -> Design {
  var design = Design {
    direction: Direction.all[rng.below(2)],
    anchors: Map(),
    shifts: Map(),
    kerning: Map(),
    attached: [],
  }

  glyphs = Letter.all.map(letter => (letter.name, Int(letter.typed.size)))
    + Mark.all.map(mark => (mark.name, 0))
  for (glyph, components) in glyphs {
    design.shifts["{glyph}"] = any_point(edit rng)
    if components > 0 { design.kerning["{glyph}"] = rng.below(200) - 100 }
    for name in ["top", "bottom"] {
      for component in 0..=components {
        if rng.below(2) == 0 {
          design.anchors[("{glyph}", "{name}", component)] = any_point(edit rng)
        }
      }
    }
  }

  for mark in Mark.all {
    if rng.below(5) > 0 { design.attached.push(mark) }
  }

  design
}

fn any_syllable(edit rng: random.Rng) -> Syllable {
  letter = Letter.all[rng.below(Letter.all.size)]
  var marks = List<List<Mark>>()
  for _ in 0..letter.typed.size {
    marks.push(List.filled_by(rng.below(4), _ => Mark.all[rng.below(Mark.all.size)]))
  }

  Syllable { letter, marks }
}

fn Design.source(self) -> Text {
  var source = "direction {@direction.name}\n"
  for mark in Mark.all {
    source += "anchor {mark.name} _{mark.anchor} {mark.x} {mark.y}\n"
  }

  for (glyph, name, component), (x, y) in @anchors {
    suffix = if component == 0 { "" } else { " component {component}" }
    source += "anchor {glyph} {name} {x} {y}{suffix}\n"
  }

  source += "pass ligatures skip marks\njoin f f i -> f_f_i\njoin f i -> f_i\npass anchors\n"
  for mark in @attached { source += "attach {mark.name} to {mark.anchor}\n" }
  for glyph, space in @kerning { source += "kern {glyph} by {space}\n" }
  source += "pass moves\n"
  for glyph, (x, y) in @shifts { source += "move {glyph} by {x} {y}\n" }
  source
}

fn Syllable.text(self) -> Text {
  var text = ""
  for index, marks in @marks {
    text += @letter.typed[index..index + 1] + marks.map(mark => mark.typed).join("")
  }

  text
}

fn Design.anchor(self, glyph: Str, name: Str, component: Int) -> (Int, Int)? {
  @anchors.get(("{glyph}", "{name}", component))
}

fn Design.advance(self, letter: Letter) -> Int { letter.width + @kerning[letter.name] }

// A glyph that the model has drawn. A letter's component is 0.
data Drawn { glyph: Text, component: Int, x: Int, y: Int, attachment: Attachment? = none }

// Finds the anchor for a mark on the letter at `base`, by looking back through the marks on that
// letter. Returns the glyph that has it, and its place in that glyph.
fn Design.find_anchor(
  self,
  drawn: [Drawn],
  base: Size,
  name: Str,
  component: Int,
) -> (Size, (Int, Int))? {
  letter = drawn[base].glyph
  shares = List.filled_by(4, each => {
    @anchor(letter, name, each) is none and @anchor(letter, name, 0) is not none
  })

  for at in reverse base + 1..drawn.size {
    earlier = drawn[at]
    is_below = earlier.component == component or (shares[component] and shares[earlier.component])
    if is_below and earlier.attachment is some(:anchored(_)) {
      if @anchor(earlier.glyph, name, 0) is some(point) { return (at, point) }
    }
  }

  (base, try (@anchor(letter, name, component) else @anchor(letter, name, 0)))
}

fn Design.draw_mark(
  self,
  drawn: [Drawn],
  base: Size,
  letter: Letter,
  component: Int,
  mark: Mark,
) -> Drawn {
  (dx, dy) = @shifts[mark.name]
  is_attached = @attached.has(mark)
  if is_attached and @find_anchor(drawn, base, mark.anchor, component) is some((owner, (x, y))) {
    return Drawn {
      glyph: mark.name,
      component,
      x: drawn[owner].x + x - mark.x + dx,
      y: drawn[owner].y + y - mark.y + dy,
      attachment: :anchored(owner),
    }
  }

  count = letter.typed.size
  shares_on_the_left = if @direction == :ltr { component } else { count - component }
  Drawn {
    glyph: mark.name,
    component,
    x: drawn[base].x + letter.width * shares_on_the_left / count + dx,
    y: drawn[base].y + dy,
    attachment: if is_attached { :anchor_missing } else { none },
  }
}

fn Design.draw(self, syllables: [Syllable]) -> List<Drawn> {
  var drawn = List<Drawn>()
  for index, syllable in syllables {
    letter = syllable.letter

    // Kerning is on the side of a letter where the text goes on.
    left_edge = if @direction == :ltr {
      syllables[..index].sum(each => @advance(each.letter))
    } else {
      syllables[index + 1..].sum(each => @advance(each.letter)) + @kerning[letter.name]
    }

    (dx, dy) = @shifts[letter.name]
    base = drawn.size
    drawn.push(Drawn { glyph: letter.name, component: 0, x: left_edge + dx, y: dy })
    for component, marks in syllable.marks {
      for mark in marks {
        drawn.push(@draw_mark(drawn, base, letter, component + 1, mark))
      }
    }
  }

  drawn
}

test "each letter and mark is drawn where the model draws it" (seed: u64) {
  var rng = random.new(seed)
  design = any_design(edit rng)
  syllables = List.filled_by(4, _ => any_syllable(edit rng))
  font = samples.font_with(design.source())
  run = samples.shaped(font, syllables.map(syllable => syllable.text()).join(""))
  var drawn = List<Drawn>()
  for at, placement in layout.place(font, run) {
    drawn.push(Drawn {
      glyph: font.glyphs[run[at].glyph].name,
      component: placement.host?.component else 0,
      x: placement.origin.x,
      y: placement.origin.y,
      attachment: placement.attachment,
    })
  }

  expect drawn == design.draw(syllables)
}
