// The layouts that are worth a look, out of those that have been tried.
import ./figures { Score }
import ./plan { Layout }

pub data Candidate { layout: Layout, score: Score }

fn Candidate.is_as_good_as(self, other: Candidate) -> Bool {
  @score.wait <= other.score.wait and @score.crossings <= other.score.crossings
}

pub type Frontier { pub readonly kept: List<Candidate> }
  // No suggestion leaves a driver without a lane.
  claim every one in @kept { one.score.stranded == 0 }
  // Of any two suggestions, each has an advantage over the other.
  claim every one in @kept {
    every other in @kept {
      one == other
        or one.score.wait < other.score.wait
        or one.score.crossings < other.score.crossings
    }
  }

pub fn Frontier.new() -> Frontier { Frontier { kept: [] } }

pub fn Frontier.offer(edit self, candidate: Candidate) {
  // A layout that serves everyone is only passed over, or dropped, for one that's as good.
  claim if candidate.score.stranded == 0 { @kept.any(it => it.is_as_good_as(candidate)) }
  claim every before in old @kept { @kept.any(it => it.is_as_good_as(before)) }
  claim every one in @kept { one == candidate or (old @kept).has(one) }

  if candidate.score.stranded != 0 or @kept.any(it => it.is_as_good_as(candidate)) { return }
  @kept.retain(it => not candidate.is_as_good_as(it))
  @kept.push(candidate)
}

// The kept layouts from the fewest crossings up. One that asks for more crossings has to cut the
// wait by a tenth, and by two seconds, or it isn't worth listing.
pub fn Frontier.shortlist(self) -> List<Candidate> {
  claim every one in result { @kept.has(one) }

  // The safest layout is never left out, and comes first.
  claim every one in @kept {
    result.first() is some(safest) and safest.score.crossings <= one.score.crossings
  }

  var listed = List<Candidate>()
  for next in @kept.sorted_by(it => it.score.crossings) {
    if listed.last() is some(last)
        and last.score.wait - next.score.wait < max(2, last.score.wait / 10) {
      continue
    }

    listed.push(next)
  }

  listed
}
