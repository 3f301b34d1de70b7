// Runs a program on a text, and holds what each pass did for the models to check.
import ../font { Font, RuleId }
import ../layout
import ../matching { Match }
import ../passes { Outcome }
import ../shapes { Shape }
import ../shaping { Shaping }
import ./drafts { Draft, compile }

// A program, and what it made of one text.
pub data Trial { program: [List<Draft>], font: read Font, text: Str, shaped: Shaping }

pub fn for_each_trial(program: [List<Draft>], texts: [Text], check: fn(Trial)) {
  font = compile(program)
  for text in texts {
    check(Trial { program, font, text, shaped: shaping.shape(font, text.char_list()) })
  }
}

// One pass of a trial, with the drafts of its rules and the shapes that it began with.
pub data Step { font: read Font, pass: Size, drafts: [Draft], run: [Shape], outcome: read Outcome }

pub fn Trial.step(self, pass: Size) -> Step {
  Step {
    font: @font,
    pass,
    drafts: @program[pass],
    run: @shaped.before(pass),
    outcome: @shaped.outcomes[pass],
  }
}

pub fn Step.rule_of(self, found: Match) -> RuleId { RuleId { pass: @pass, index: found.rule } }

pub fn Step.names(self) -> List<Text> { @run.map(shape => @font.glyphs[shape.glyph].name) }

pub fn Step.hosts(self) -> List<layout.Host?> {
  layout.place(@font, @run).map(placement => placement.host)
}

pub fn Step.deletes(self, rule: Size) -> Bool { @drafts[rule].head.verb == "delete" }

// The matches that delete their glyph. If that would be every glyph, the first one stays.
pub fn Step.deletions(self) -> List<Match> {
  matches = @outcome.matches.filter(found => @deletes(found.rule))
  matches.filter(found => matches.size < @run.size or found.start() > 0)
}

pub fn holds(letter: Shape, seat: Size?) -> Bool { seat is some(id) and letter.components.has(id) }

pub fn positions(from: Int, to: Int) -> List<Int> {
  List.filled_by(to - from, index => from + index)
}
