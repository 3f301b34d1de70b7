// Says where an attached mark has to be drawn.
part of layout

// If the shape at `at` is a mark with a letter before it, then its host is its own component of
// that letter. If it has been attached, it's held by an anchor, unless that component has none.
spec fn is_held(font: Font, run: [Shape], placements: [Placement], at: Int) -> Bool {
  mark = run.get(at) else return false
  placement = placements.get(at) else return false
  letter = letter_before(run, at) else return true
  if not mark.is_mark() { return true }
  host = placement.host else return false
  if host.letter != letter or run[letter].components.get(host.component - 1) != mark.seat {
    return false
  }

  name = mark.anchor else return placement.attachment is none
  on_letter = letter_anchor(font, run[letter], name, host.component)
  match placement.attachment {
    none => false
    some(:anchor_missing) => on_letter is none
    some(:anchored(owner)) => letter <= owner < at
      and if owner == letter {
        on_letter is some(point)
          and meets(font, mark, placement.origin, placements[owner].origin, point)
      } else {
        any key, point in anchors_of(font, run[owner]) {
          key.name == name and meets(font, mark, placement.origin, placements[owner].origin, point)
        }
      }
  }
}

// A component's own anchor comes before the one that its letter shares.
spec fn letter_anchor(font: Font, letter: Shape, name: Text, component: Int) -> Point? {
  anchors = anchors_of(font, letter)
  anchors.get(AnchorKey { name, component }) else anchors.get(AnchorKey { name })
}

spec fn anchors_of(font: Font, shape: Shape) -> Map<AnchorKey, Point> {
  font.glyphs.get(shape.glyph)?.anchors else Map()
}

// But for any `move` of the mark, its own point is exactly on `point` of the glyph at `base`.
spec fn meets(font: Font, mark: Shape, origin: Point, base: Point, point: Point) -> Bool {
  mark.anchor is some(name) and any key, own in anchors_of(font, mark) {
    is_own_point(key, name)
      and origin.x - mark.shift.x + own.x == base.x + point.x
      and origin.y - mark.shift.y + own.y == base.y + point.y
  }
}

spec fn is_own_point(key: AnchorKey, name: Str) -> Bool {
  key.component is none and key.name.bytes == ['_'] + name.bytes
}

spec fn is_sum(sum: Point, a: Point, b: Point) -> Bool { sum.x == a.x + b.x and sum.y == a.y + b.y }

// The stack has each anchor of its letter, or a later mark's in its place, where they were drawn.
spec fn is_current(stack: Stack, font: Font, run: [Shape], placements: [Placement]) -> Bool {
  stack.letter < placements.size <= run.size
    and (every key, _ in anchors_of(font, run[stack.letter]) { stack.anchors.has(key) })
    and every key, anchor in stack.anchors {
      stack.letter <= anchor.owner < placements.size
        and any own, point in anchors_of(font, run[anchor.owner]) {
          (if anchor.owner == stack.letter { own == key } else { own.name == key.name })
            and is_sum(anchor.point, placements[anchor.owner].origin, point)
        }
    }
}
