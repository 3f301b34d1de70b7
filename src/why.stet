// Explains why rules didn't apply, where they could have begun.
import ./font { Pass }
import ./matching { Match, Miss }
import ./shapes { Shape }

// `rule` is a position in the pass.
pub type Reason =
  | missed(Miss)
  | comes_second(rule: Size)   // it matches, but so does an earlier rule
  | already_taken(rule: Size)  // it matches, but inside a match that began earlier

pub data NearMiss { at: Size, rule: Size, reason: Reason }

// Lists each rule that didn't apply at a shape which its first set accepts. `matches` are the ones
// that did apply.
pub fn near_misses(pass: Pass, run: [Shape], matches: [Match]) -> List<NearMiss> {
  var misses = List<NearMiss>()
  for at in 0..run.size {
    for index in pass.rules_for(run[at].glyph) {
      reason: Reason = match matching.attempt(pass.rules[index], run, at) {
        :missed(miss) => :missed(miss)
        :matched(_) => {
          winner = matches[matches.partition_point(found => found.end() <= at)]
          if winner.start() == at and winner.rule == index { continue }
          if winner.start() == at {
            :comes_second(winner.rule)
          } else {
            :already_taken(winner.rule)
          }
        }
      }

      misses.push(NearMiss { at, rule: index, reason })
    }
  }

  misses
}
