// Takes one text through every pass of a font.
import ./clusters { Cluster }
import ./font { Font }
import ./passes { Outcome }
import ./shapes { ComponentIds, Shape }

// There's an outcome for each of the font's passes. The clusters refer to the finished shapes.
pub data Shaping { typed: List<Shape>, outcomes: List<Outcome>, clusters: List<Cluster> }

pub fn shape(font: Font, text: [Char]) -> Shaping {
  var ids = ComponentIds()
  var shaping = Shaping {
    typed: shapes.from_text(font, text, edit ids),
    outcomes: [],
    clusters: [],
  }

  for pass in 0..font.passes.size {
    outcome = passes.run_pass(font, pass, shaping.finished(), edit ids)
    shaping.outcomes.push(outcome)
  }

  shaping.clusters = clusters.find(shaping.finished())
  shaping
}

// Returns the shapes that a pass began with.
pub fn Shaping.before(self, pass: Size) -> [Shape] {
  if pass == 0 { @typed } else { @outcomes[pass - 1].shapes }
}

pub fn Shaping.finished(self) -> [Shape] { @before(@outcomes.size) }
