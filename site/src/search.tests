import ./figures { Figures }
import ./plan { Plan, sample }
import ./traffic { Mix }

fn best_for(lane_count: LaneCount, traffic: Traffic) -> List<Candidate> {
  var search = Search(lane_count, traffic, sample.shift, sample.access)
  while search.advance(100) {}
  search.best.kept.sorted_by(it => it.score.crossings)
}

test "with only cash to take, each booth that's added costs crossings and saves waiting" {
  best = best_for(4, Traffic { vehicles: 300, mix: Mix { cash: 100, card: 0, tag: 0 } })
  expect best.map(it => (it.score.crossings, it.score.wait)) == [(0, 598), (10, 1), (30, 0)]
}

test "on a small plaza, none of the 256 layouts beats what the search finds" {
  traffic = Traffic { ..sample.traffic, vehicles: 900 }
  best = best_for(4, traffic)
  for number in 0..256 {
    layout = List.filled_by(4, lane => Marker.all[(number >> (2 * lane)) % 4])
    score = Figures(Plan { ..sample, traffic, layout }).score()
    expect score.stranded > 0
      or best.any(it => it.score.wait <= score.wait and it.score.crossings <= score.crossings)
  }
}

test "on a wider plaza, each suggestion has that many lanes, and the figures that trying it gives" {
  traffic = Traffic { ..sample.traffic, vehicles: 1500 }
  best = best_for(6, traffic)
  expect best.size > 1
  for one in best {
    expect one.layout.size == 6
    expect one.score == Figures(Plan { ..sample, traffic, layout: one.layout }).score()
  }
}
