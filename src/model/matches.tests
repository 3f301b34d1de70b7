// A plain model of where rules match and why they don't, written from README.md.
import ../layout
import ./drafts { Draft, Skipped, is_mark }
import ./trials { Step, positions }

fn unsigned(word: Str) -> Str { word.trim_chars(ascii_set("*?")) }

fn has_sign(word: Str) -> Bool { word != unsigned(word) }

fn accepts(word: Str, name: Str) -> Bool {
  unsigned(word) == name or unsigned(word) == (if is_mark(name) { "@mark" } else { "@letter" })
}

// Returns the words that could come next, by their positions, after the one that last took a glyph.
fn candidates(words: [Str], latest: Int?) -> List<Int> {
  var next = List<Int>()
  if latest is some(index) and words[index].ends_with("*") { next.push(index) }
  for unread in (latest else -1) + 1..words.size {
    next.push(unread)
    if not has_sign(words[unread]) { break }
  }

  next
}

// Where a walk met its words and, if it fell short, what --why says about that.
data Reading { met: List<Int>, failure: Text? }

fn walk(words: [Str], skipped: Skipped, names: [Text], path: [Int]) -> Reading {
  var met = List<Int>(), latest: Int? = none, ending = "reaches the edge of the text"
  for at in path {
    if candidates(words, latest).first_where(each => accepts(words[each], names[at]))
        is some(taker) {
      met.push(at)
      latest = taker
    } else if not (is_mark(names[at]) and (skipped == :marks or skipped.name == names[at])) {
      ending = "finds {names[at]}#{at + 1}"
      if is_mark(names[at]) { ending += ", a mark that the rule doesn't skip" }
      break
    }
  }

  if words[(latest else -1) + 1..].all(has_sign) { return Reading { met, failure: none } }
  wanted = candidates(words, latest).map(each => unsigned(words[each])).join(" or ")
  Reading { met, failure: "wants {wanted}, but {ending}" }
}

pub fn can_begin(draft: Draft, name: Str) -> Bool {
  words = draft.head.input.words().list()
  candidates(words, none).any(each => accepts(words[each], name))
}

fn read_input(draft: Draft, names: [Text], start: Int) -> Reading {
  walk(draft.head.input.words().list(), draft.skipped, names, positions(start, names.size))
}

// Returns why a rule that could begin at `start` doesn't match there, or none if it does.
pub fn model_miss(draft: Draft, names: [Text], hosts: [layout.Host?], start: Int) -> Text? {
  input = read_input(draft, names, start)
  if input.failure is some(failure) { return "it {failure}" }

  met = input.met
  if draft.clause is some(clause) {
    (side, found) = if clause.is_after {
      (
        "after",
        walk(clause.words().reversed(), draft.skipped, names, positions(0, start).reversed()),
      )
    } else {
      (
        "before",
        walk(clause.words(), draft.skipped, names, positions(met[met.size - 1] + 1, names.size)),
      )
    }

    if not clause.is_negated and found.failure is some(failure) { return "`{side}` {failure}" }
    if clause.is_negated and found.failure is none {
      return "`not {side}` finds {found.met.sorted().map(at => "{names[at]}#{at + 1}").join(" ")}"
    }
  }

  are_apart = draft.head == :join_marks and hosts[met[0]] != hosts[met[1]]
  if are_apart { "the marks are on different components" } else { none }
}

pub fn expect_model_matches(step: Step) {
  (names, hosts) = (step.names(), step.hosts())
  var expected = List<(Int, List<Int>)>(), taken = -1
  for start in 0..step.run.size {
    for index, draft in step.drafts {
      if start <= taken or not can_begin(draft, names[start]) { continue }
      if model_miss(draft, names, hosts, start) is none {
        met = read_input(draft, names, start).met
        taken = met[met.size - 1]
        expected.push((index, met))
      }
    }
  }

  expect step.outcome.matches.map(found => (Int(found.rule), found.named.map(at => Int(at))))
    == expected
}
