import ./plan { sample }

test "the shortlist leaves out what strands, what's beaten and what gains too little" {
  var frontier = Frontier()
  for (wait, crossings, stranded) in [
    (50, 30, 0), (0, 0, 9), (100, 10, 0), (95, 20, 0), (40, 30, 0),
  ] {
    frontier.offer(Candidate { layout: sample.layout, score: Score { wait, crossings, stranded } })
  }

  expect frontier.shortlist().map(it => (it.score.wait, it.score.crossings))
    == [(100, 10), (40, 30)]
}
