// Works out where each shape is drawn. x grows to the right of the text's left edge, and y grows
// upward from the baseline.
part layout_spec

import ./font { AnchorKey, Font, Glyph, Point }
import ./shapes { Shape, letter_before }

// The letter that a mark is on, by its position among the shapes. Components count from 1.
pub data Host { letter: Size, component: Int }

// What became of an `attach` rule.
pub type Attachment =
  | anchored(owner: Size)  // to an anchor of the letter, or of an earlier mark on it
  | anchor_missing

pub data Placement {
  origin: Point,
  advance: Int = 0,
  host: Host? = none,
  attachment: Attachment? = none,
}

// An anchor's place in the line, and the shape that it belongs to.
data Anchor { point: Point, owner: Size }

// The latest letter, and the anchors that its next mark can use. An attached mark's anchors take
// over from those of the same name, which is how marks stack.
data Stack { letter: Size, origin: Point, anchors: Map<AnchorKey, Anchor> = Map() }

// Returns a placement for each shape. Each mark has to follow the letter that it's seated on.
pub fn place(font: Font, shapes: [Shape]) -> List<Placement> {
  claim result.size == shapes.size
  claim every at in 0..shapes.size { is_held(font, shapes, result, at) }

  var placements = List<Placement>()
  var pen = if font.direction == :ltr { 0 } else { shapes.sum(shape => advance_of(font, shape)) }
  var stack: Stack? = none
  for at, shape in shapes {
    invariant placements.size == at and stack?.letter == letter_before(shapes, at)
    invariant every done in 0..at { is_held(font, shapes, placements, done) }
    invariant if stack is some(current) { is_current(current, font, shapes, placements) }

    glyph = font.glyphs[shape.glyph]
    left_edge = if font.direction == :ltr { pen } else { pen - glyph.width }
    origin = Point { x: left_edge, y: 0 }.plus(shape.shift)
    if not shape.is_mark() {
      advance = advance_of(font, shape)
      placements.push(Placement { origin, advance })
      pen += if font.direction == :ltr { advance } else { -advance }
      stack = Stack(glyph, at, origin)
    } else if edit stack is some(current) {
      placements.push(current.place_mark(font, shapes, at))
    } else {
      placements.push(Placement { origin })
    }
  }

  placements
}

fn advance_of(font: Font, shape: Shape) -> Int { font.glyphs[shape.glyph].width + shape.kerning }

fn Stack.new(glyph: Glyph, letter: Size, origin: Point) -> Stack {
  claim result.letter == letter
  claim every key, _ in glyph.anchors { result.anchors.has(key) }
  claim every key, anchor in result.anchors {
    anchor.owner == letter
      and glyph.anchors.get(key) is some(point)
      and is_sum(anchor.point, origin, point)
  }

  var stack = Stack { letter, origin }
  for key, point in glyph.anchors {
    stack.anchors[key] = Anchor { point: origin.plus(point), owner: letter }
  }

  stack
}

fn Stack.place_mark(edit self, font: Font, shapes: [Shape], at: Size) -> Placement {
  claim every placed: List<Placement> {
    if placed.size == at
        and letter_before(shapes, at) == old @letter
        and is_current(old self, font, shapes, placed) {
      is_held(font, shapes, placed + [result], at)
    }
  }

  claim @letter == old @letter
  claim every key, _ in old @anchors { @anchors.has(key) }
  claim every key, anchor in @anchors {
    (old @anchors).get(key) == anchor
      or (anchor.owner == at and any own, point in anchors_of(font, shapes[at]) {
        own.name == key.name and is_sum(anchor.point, result.origin, point)
      })
  }

  mark = shapes[at]
  host = Host { letter: @letter, component: component_number(shapes[@letter], mark) }
  loose = @origin.plus(component_end(font, shapes[@letter], host.component)).plus(mark.shift)
  name = mark.anchor else return Placement { origin: loose, host }
  anchor = copy @anchors.get(@key_for(name, host.component))
    else return Placement { origin: loose, host, attachment: :anchor_missing }

  glyph = font.glyphs[mark.glyph]
  own_point = glyph.attachment_point(name) else panic("the parser checks each attached mark")
  origin = anchor.point.minus(own_point).plus(mark.shift)
  for key, point in glyph.anchors {
    offered = @key_for(key.name, host.component)
    @anchors[offered] = Anchor { point: origin.plus(point), owner: at }
  }

  Placement { origin, host, attachment: :anchored(anchor.owner) }
}

fn Stack.key_for(self, name: Str, component: Int) -> AnchorKey {
  own = AnchorKey { name, component }
  shared = AnchorKey { name }
  if @anchors.has(shared) and not @anchors.has(own) { shared } else { own }
}

fn component_number(letter: Shape, mark: Shape) -> Int {
  index = letter.components.find_where(id => id == mark.seat)
    else panic("a mark follows the letter that it's seated on")
  index + 1
}

// A mark that no anchor holds is drawn where the pen would be after its component, if all of the
// letter's components were equally wide.
fn component_end(font: Font, letter: Shape, component: Int) -> Point {
  count = letter.components.size
  on_the_left = if font.direction == :ltr { component } else { count - component }
  Point { x: font.glyphs[letter.glyph].width * on_the_left / count, y: 0 }
}
