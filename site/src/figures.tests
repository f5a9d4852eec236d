import ./plan { sample }
import ./traffic { Mix, Traffic }

test "a score has the average wait and everyone's crossings" {
  traffic = Traffic { vehicles: 300, mix: Mix { cash: 100, card: 0, tag: 0 } }
  figures = Figures(Plan { ..sample, traffic, layout: [:card, :closed, :cash, :card] })
  expect figures.score() == Score { wait: 598, crossings: 10 + 12, stranded: 0 }
  expect figures.refused_payments().is_empty()
}

test "vehicles whose payment has no lane are stranded" {
  traffic = Traffic { vehicles: 1000, mix: Mix { cash: 10, card: 25, tag: 65 } }
  figures = Figures(Plan { ..sample, traffic, layout: [:card, :card, :closed, :closed] })
  expect figures.score().stranded == 750
  expect figures.refused_payments() == [:cash, :tag]
}
