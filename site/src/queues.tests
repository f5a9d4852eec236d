import ./traffic { Mix, Payment, Traffic, ms_per_hour }

fn all_at_once(payments: [Payment]) -> List<Vehicle> {
  payments.map(payment => Vehicle { arrives_ms: 0, road_lane: 0, payment })
}

test "an overloaded booth falls four seconds further behind with each vehicle" {
  // One arrives every 12 seconds, and takes 16 to pay.
  vehicles = Traffic { vehicles: 300, mix: Mix { cash: 100, card: 0, tag: 0 } }.arrivals()
  flow = run([:closed, :cash, :tag], vehicles, ms_per_hour)
  expect (flow.served(), flow.queued(), flow.stranded) == (225, 75, 0)
  expect flow.average_wait() == 299 * 4 / 2
  expect flow.worst_lane() == 1
  expect flow.queues[1].longest_wait() == 299 * 4
}

test "a cash booth also takes cards, and the other lanes take only their own payment" {
  vehicles = all_at_once([:cash, :card, :card, :tag, :tag, :tag, :tag])
  expect Marker.all.map(it => run([it], vehicles, ms_per_hour).stranded) == [4, 5, 3, 7]
}

test "drivers only cut across when it saves more than 18 seconds a lane" {
  vehicles = all_at_once([:cash, :cash, :cash])
  expect run([:cash, :cash, :cash], vehicles, 0).queues.map(it => it.queued) == [2, 1, 0]
  expect run([:cash, :tag, :cash], vehicles, 0).queues.map(it => it.queued) == [3, 0, 0]
}

test "with no queues, drivers go straight ahead" {
  vehicles = Traffic { vehicles: 30, mix: Mix { cash: 0, card: 0, tag: 100 } }.arrivals()
  flow = run(List.filled(9, Marker.tag), vehicles, ms_per_hour)
  expect flow.queues.map(it => it.served) == [0, 10, 0, 0, 10, 0, 0, 10, 0]
  expect flow.worst_lane() is none
}

test "stranded vehicles don't water down the average wait" {
  expect run([:cash], all_at_once([:cash, :cash, :tag, :tag]), ms_per_hour).average_wait() == 8
  expect run([:closed], all_at_once([:cash]), ms_per_hour).average_wait() == 0
}
