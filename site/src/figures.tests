import ./helpers { cash_drivers }
import ./plan { Layout, Marker, sample }
import ./traffic { Mix, Traffic, VehicleCount }

test "a score has the average wait and everyone's crossings" {
  figures =
    Figures(Plan { ..sample, traffic: cash_drivers, layout: [:card, :closed, :cash, :card] })
  expect figures.score() == Score { wait: 598, crossings: 10 + 12, stranded: 0 }
  expect figures.refused_payments().is_empty()
}

test "vehicles whose payment has no lane are stranded" {
  traffic = Traffic { vehicles: 1000, mix: Mix { cash: 10, card: 25, tag: 65 } }
  figures = Figures(Plan { ..sample, traffic, layout: [:card, :card, :closed, :closed] })
  expect figures.score().stranded == 750
  expect figures.refused_payments() == [:cash, :tag]
}

fn waits_to_pay(vehicles: VehicleCount, mix: Mix, layout: Layout) -> List<Int?> {
  figures = Figures(Plan { ..sample, traffic: Traffic { vehicles, mix }, layout })
  Payment.all.map(it => figures.wait_to_pay(it))
}

test "cards at a cash booth have a wait, and the payments that nobody brings have none" {
  // One comes every 9 seconds and takes 10, so the waits run from 0 to 399 and average 199.5.
  all_cards = Mix { cash: 0, card: 100, tag: 0 }
  expect waits_to_pay(400, all_cards, [:tag, :closed, :cash, :closed]) == [none, 200, none]
}

test "a share that comes to no vehicle has no wait, and needs no lane" {
  expect waits_to_pay(2, sample.traffic.mix, [:card, :tag, :closed, :closed]) == [none, 0, 0]
}

test "a plan that strands anyone has no wait for any payment" {
  layout = [each(Marker.cash, Marker.card, Marker.tag), :closed, :closed, :closed]
  expect waits_to_pay(100, sample.traffic.mix, layout) == [none, none, none]
}
