import ./helpers { cash_drivers }
import ./plan { Layout }
import ./traffic { Mix, Traffic, ms_per_hour }

fn all_at_once(payments: [Payment]) -> List<Vehicle> {
  payments.map(payment => Vehicle { arrives_ms: 0, road_lane: 0, payment })
}

test "an overloaded booth falls four seconds further behind with each vehicle" {
  flow = run([:closed, :cash, :tag], cash_drivers.arrivals(), ms_per_hour)
  expect (flow.served(), flow.queued(), flow.stranded) == (225, 75, 0)
  expect flow.average_wait() == 299 * 4 / 2
  expect flow.worst_lane() == 1
  expect flow.queues[1].longest_wait() == 299 * 4
}

test "a cash booth also takes cards, and the other lanes take only their own payment" {
  vehicles = all_at_once([:cash, :card, :card, :tag, :tag, :tag, :tag])
  expect Marker.all.map(it => run([it], vehicles, ms_per_hour).stranded) == [4, 5, 3, 7]
}

test "drivers only cut across when it saves more than 18 seconds a lane" {
  vehicles = all_at_once([:cash, :cash, :cash])
  expect run([:cash, :cash, :cash], vehicles, 0).queues.map(it => it.queued) == [2, 1, 0]
  expect run([:cash, :tag, :cash], vehicles, 0).queues.map(it => it.queued) == [3, 0, 0]
}

test "with no queues, drivers go straight ahead" {
  vehicles = Traffic { vehicles: 30, mix: Mix { cash: 0, card: 0, tag: 100 } }.arrivals()
  flow = run(List.filled(9, Marker.tag), vehicles, ms_per_hour)
  expect flow.queues.map(it => it.served) == [0, 10, 0, 0, 10, 0, 0, 10, 0]
  expect flow.worst_lane() is none
}

test "stranded vehicles don't water down the average wait" {
  expect run([:cash], all_at_once([:cash, :cash, :tag, :tag]), ms_per_hour).average_wait() == 8
  expect run([:closed], all_at_once([:cash]), ms_per_hour).average_wait() == 0
}

test "a driver's wait counts under her payment, and not under her lane's marker" {
  // The cards wait 16 and 26 seconds at the cash booth, behind the only driver with cash.
  flow = run([:cash, :tag], all_at_once([:cash, :card, :card, :tag, :tag]), 0)
  expect Payment.all.map(it => flow.paying(it).drivers) == [1, 2, 2]

  // The tags' second and a half rounds up.
  expect Payment.all.map(it => flow.paying(it).average_wait()) == [0, 21, 2]
}

test "each payment takes its own time, and a vehicle is served the moment that it has paid" {
  vehicles = all_at_once([:cash, :card, :tag])
  times_ms = [2999, 3000, 15_999, 16_000, 25_999, 26_000]
  expect times_ms.map(it => run([:cash, :tag], vehicles, it).served()) == [0, 1, 1, 2, 2, 3]
}

test "the worst queue has the longest wait, though another has more cars" {
  flow = run([:tag, :cash], all_at_once([:tag, :tag, :tag, :cash, :cash]), 0)
  expect flow.queues.map(it => (it.queued, it.longest_wait())) == [(3, 6), (2, 16)]
  expect flow.worst_lane() == 1
}

type Gap = Int where 0 <= it <= 12
type RoadLane = Int where 0 <= it < 3
data Arrival { seconds_after: Gap, road_lane: RoadLane, payment: Payment }

// The model moves a second at a time, and keeps each car in its line with the seconds that it still
// needs to pay. It adds up the waiting by counting the cars that stand behind the first.
data Car { payment: Payment, needs: Int }
data Booth { line: List<Car> = [], served: Int = 0, waited: Int = 0, longest: Int = 0 }

fn Booth.backlog(self) -> Int { @line.sum(it => it.needs) }

fn tick(edit booths: List<Booth>, edit waited: Map<Payment, Int>) {
  for edit booth in booths {
    if booth.line.is_empty() { continue }
    booth.waited += booth.line.size - 1
    for car in booth.line[1..] { waited.get_or_insert(car.payment, 0) += 1 }

    booth.line[0].needs -= 1
    if booth.line[0].needs == 0 {
      booth.line.remove(0)
      booth.served += 1
    }
  }
}

test "the counts and waits agree with a plaza that's watched second by second" (
  layout: Layout,
  arrivals: List<Arrival>,
) {
  var booths = List.filled(layout.size, Booth {})
  var vehicles = List<Vehicle>(), now = 0, stranded = 0
  var joined = List<Payment>(), waited = Map<Payment, Int>()

  // The arrivals are repeated so that even a short list builds queues.
  for arrival in arrivals + arrivals + arrivals + arrivals {
    for _ in 0..arrival.seconds_after { tick(edit booths, edit waited) }
    now += arrival.seconds_after
    payment = arrival.payment
    vehicles.push(Vehicle { arrives_ms: now * 1000, road_lane: arrival.road_lane, payment })

    var choices = List<(Int, Int)>()
    for lane, marker in layout {
      if marker.name != payment.name and not (marker == :cash and payment == :card) { continue }
      detour = (18 * lane + 9 - (6 * arrival.road_lane + 3) * layout.size).abs()
      choices.push((booths[lane].backlog() + detour, lane))
    }

    if choices.min() is some((_, lane)) {
      booths[lane].longest = max(booths[lane].longest, booths[lane].backlog())
      booths[lane].line.push(Car { payment, needs: payment.seconds })
      joined.push(payment)
    } else {
      stranded += 1
    }
  }

  flow = run(layout, vehicles, now * 1000)
  expect flow.stranded == stranded
  expect flow.queues.map(it => (it.served, it.queued))
    == booths.map(it => (it.served, Int(it.line.size)))

  while booths.any(it => not it.line.is_empty()) { tick(edit booths, edit waited) }
  expect flow.queues.map(it => (it.total_wait_ms, it.longest_wait()))
    == booths.map(it => (it.waited * 1000, it.longest))
  for payment in Payment.all {
    expect flow.paying(payment).drivers == joined.count(it => it == payment)
    expect flow.paying(payment).total_wait_ms == (waited.get(payment) else 0) * 1000
  }
}
