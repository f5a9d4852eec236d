// What the counts under the lanes can never show, however drivers choose. Only proofs read this
// file. It names the markers itself, so a slip in `takes` would be caught here.
import ./plan { Marker }
import ./queues { Flow }
import ./traffic { Payment, Traffic, Vehicle }
import ./visits { Visit }

// The vehicles that are served or queued in the lanes with this marker.
spec fn shown_under(marker: Marker, layout: [Marker], flow: Flow) -> Int {
  range_list(0, flow.queues.size).sum(lane => {
    queue = flow.queues[lane]
    if layout.get(lane) == marker { queue.served + queue.queued } else { 0 }
  })
}

spec fn paying(payment: Payment, vehicles: [Vehicle]) -> Int {
  vehicles.count(it => it.payment == payment)
}

// Nobody is counted in a lane that doesn't take their payment, or as stranded when one does.
spec fn fit_payments(flow: Flow, layout: [Marker], cash: Int, card: Int, tag: Int) -> Bool {
  cash_taken = if layout.has(:cash) { cash } else { 0 }
  card_taken = if layout.has(:cash) or layout.has(:card) { card } else { 0 }
  tag_taken = if layout.has(:tag) { tag } else { 0 }
  in_card_lanes = shown_under(:card, layout, flow)
  in_card_lanes <= card_taken
    and shown_under(:cash, layout, flow) == cash_taken + card_taken - in_card_lanes
    and shown_under(:tag, layout, flow) == tag_taken
    and flow.stranded == (cash - cash_taken) + (card - card_taken) + (tag - tag_taken)
}

pub spec fn fit_vehicles(flow: Flow, layout: [Marker], came: [Vehicle]) -> Bool {
  fit_payments(flow, layout, paying(:cash, came), paying(:card, came), paying(:tag, came))
}

pub spec fn fit_traffic(flow: Flow, layout: [Marker], hour: Traffic) -> Bool {
  fit_payments(flow, layout, hour.paying(:cash), hour.paying(:card), hour.paying(:tag))
}

spec fn quickest_ms(marker: Marker) -> Int {
  at_a_booth = min(Payment.cash.seconds, Payment.card.seconds)
  1000 * (if marker == :tag { Payment.tag.seconds } else { at_a_booth })
}

// No lane has served more vehicles than it has had time for.
pub spec fn fit_time(flow: Flow, layout: [Marker], elapsed_ms: Int) -> Bool {
  flow.queues.size == layout.size
    and every lane, queue in flow.queues { queue.served * quickest_ms(layout[lane]) <= elapsed_ms }
}

pub proof fn always_fit(flow: Flow, layout: [Marker], vehicles: [Vehicle], count_at_ms: Int) {
  require flow.queues.size == layout.size, count_at_ms >= 0
  require flow.counts(visits.of(layout, vehicles), count_at_ms)
  require flow.stranded == vehicles.size - visits.of(layout, vehicles).size
  claim fit_vehicles(flow, layout, vehicles)
  claim fit_time(flow, layout, count_at_ms)

  made = visits.of(layout, vehicles)
  prove every marker: Marker {
    shown_under(marker, layout, flow) == visits_under(marker, layout, made)
  } by {
    shows_its_visits(marker, layout, flow, made, count_at_ms)
  }

  visits_fit_payments(layout, vehicles)
  prove every lane, queue in flow.queues {
    queue.served * quickest_ms(layout[lane]) <= count_at_ms
  } by {
    visits_fit_time(layout, vehicles, lane, count_at_ms)
  }
}

spec fn visits_under(marker: Marker, layout: [Marker], made: [Visit]) -> Int {
  made.count(it => 0 <= it.lane < layout.size and layout[it.lane] == marker)
}

spec fn visits_if_under(marker: Marker, layout: [Marker], made: [Visit], lane: Int) -> Int {
  if 0 <= lane < layout.size and layout[lane] == marker {
    visits.in_lane(made, lane).size
  } else {
    0
  }
}

proof fn shows_its_visits(marker: Marker, layout: [Marker], flow: Flow, made: [Visit], at_ms: Int) {
  require flow.queues.size == layout.size, flow.counts(made, at_ms)
  claim shown_under(marker, layout, flow) == visits_under(marker, layout, made)

  prove every lane, queue in flow.queues {
    queue.served + queue.queued == visits.in_lane(made, lane).size
  }

  lanes_add_up(marker, layout, made)
}

proof fn lanes_add_up(marker: Marker, layout: [Marker], made: [Visit]) {
  claim range_list(0, layout.size).sum(lane => visits_if_under(marker, layout, made, lane))
    == visits_under(marker, layout, made)

  if made.last() is some(last) {
    earlier = made[..made.size - 1]
    lanes_add_up(marker, layout, earlier)
    if 0 <= last.lane < layout.size {
      sum_differs_at(
        range_list(0, layout.size),
        last.lane,
        lane => visits_if_under(marker, layout, made, lane),
        lane => visits_if_under(marker, layout, earlier, lane),
      )
    }
  }
}

proof fn visits_fit_payments(layout: [Marker], vehicles: [Vehicle]) {
  spec made = visits.of(layout, vehicles)
  spec cash = if layout.has(:cash) { paying(:cash, vehicles) } else { 0 }
  spec card = if layout.has(:cash) or layout.has(:card) { paying(:card, vehicles) } else { 0 }
  spec tag = if layout.has(:tag) { paying(:tag, vehicles) } else { 0 }
  claim visits_under(:card, layout, made) <= card
  claim visits_under(:cash, layout, made) + visits_under(:card, layout, made) == cash + card
  claim visits_under(:tag, layout, made) == tag
  claim made.size == cash + card + tag

  if vehicles.size > 0 { visits_fit_payments(layout, vehicles[..vehicles.size - 1]) }
}

proof fn visits_fit_time(layout: [Marker], vehicles: [Vehicle], lane: Int, at_ms: Int) {
  require 0 <= lane < layout.size, at_ms >= 0

  spec made = visits.of(layout, vehicles)
  claim visits.in_lane(made, lane).count(it => it.ends_ms() <= at_ms) * quickest_ms(layout[lane])
    <= min(at_ms, visits.free_at_ms(made, lane))

  if vehicles.size > 0 {
    visits_fit_time(layout, vehicles[..vehicles.size - 1], lane, at_ms)
  }
}
