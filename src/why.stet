// Explains why rules didn't apply, where they could have begun.
import ./font { Pass }
import ./matching { Match, Miss }
import ./shapes { Shape }

// `rule` is a position in the pass.
pub type Reason =
  | missed(Miss)
  | comes_second(rule: Size)   // it matches, but so does an earlier rule
  | already_taken(rule: Size)  // it matches, but inside a match that began earlier

pub data NearMiss { at: Size, rule: Size, reason: Reason }

// Lists each rule that didn't apply at a shape which it could begin with. `matches` are the ones
// that did apply.
pub fn near_misses(pass: Pass, run: [Shape], matches: [Match]) -> List<NearMiss> {
  proved require matching.are_the_matches(pass.rules, run, matches)
  claim every miss in result { names_the_winner(miss, matches) }

  var misses = List<NearMiss>()
  for at in 0..run.size {
    invariant every miss in misses { names_the_winner(miss, matches) }

    for index in pass.rules_for(run[at].glyph) {
      reason: Reason = match matching.attempt(pass.rules[index], run, at) {
        :missed(miss) => :missed(miss)
        :matched(_) => {
          winner = match_over(matches, at)
          if winner.start() == at and winner.rule == index { continue }
          if winner.start() == at {
            :comes_second(winner.rule)
          } else {
            :already_taken(winner.rule)
          }
        }
      }

      misses.push(NearMiss { at, rule: index, reason })
    }
  }

  misses
}

fn match_over(matches: [Match], at: Size) -> read Match {
  proved require every i in 1..matches.size { matches[i - 1].end() <= matches[i].start() }
  proved require any found in matches { found.start() <= at < found.end() }
  claim matches.has(result) and result.start() <= at < result.end()

  matches[matches.partition_point(found => found.end() <= at)]
}

// A rule is only said to have won if it did apply, over the shape where the other one matches.
spec fn names_the_winner(miss: NearMiss, matches: [Match]) -> Bool {
  match miss.reason {
    :missed(_) => true
    :comes_second(winner) => winner < miss.rule
      and any found in matches { found.rule == winner and found.start() == miss.at }
    :already_taken(winner) => any found in matches {
      found.rule == winner and found.start() < miss.at < found.end()
    }
  }
}
