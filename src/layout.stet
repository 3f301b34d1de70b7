// Works out where each shape is drawn. x grows to the right of the text's left edge, and y grows
// upward from the baseline.
import ./font { Font, Point }
import ./shapes { Shape }

// The letter that a mark is on, by its position among the shapes. Components count from 1.
pub data Host { letter: Size, component: Int }

pub data Placement { origin: Point, advance: Int = 0, host: Host? = none }

// Returns a placement for each shape. Each mark has to follow the letter that it's seated on.
pub fn place(font: Font, shapes: [Shape]) -> List<Placement> {
  var placements = List<Placement>(), pen = 0
  var last_letter: Size? = none
  for at, shape in shapes {
    if not shape.is_mark() {
      advance: Int = font.glyphs[shape.glyph].width
      placements.push(Placement { origin: Point { x: pen, y: 0 }, advance })
      pen += advance
      last_letter = at
    } else if last_letter is some(letter) {
      host = Host { letter, component: component_number(shapes[letter], shape) }
      offset = component_end(font, shapes[letter], host.component)
      placements.push(Placement { origin: placements[letter].origin.plus(offset), host })
    } else {
      placements.push(Placement { origin: Point { x: pen, y: 0 } })
    }
  }

  placements
}

fn component_number(letter: Shape, mark: Shape) -> Int {
  index = letter.components.find_where(id => id == mark.seat)
    else panic("a mark follows the letter that it's seated on")
  index + 1
}

// A mark that no anchor holds is drawn where the pen would be after its component, if all of the
// letter's components were equally wide.
fn component_end(font: Font, letter: Shape, component: Int) -> Point {
  Point { x: font.glyphs[letter.glyph].width * component / letter.components.size, y: 0 }
}
