// What happens to each vehicle, as the page's small print tells it. Only proofs read this file.
// `queues` keeps running totals instead, and is proved to agree, so the two share no arithmetic.
import ./plan { Marker, takes }
import ./traffic { Payment, Vehicle }

// One vehicle's turn at a booth, which it reaches at `starts_ms`.
pub spec data Visit { vehicle: Vehicle, lane: Int, starts_ms: Int }

pub spec fn Visit.wait_ms(self) -> Int { @starts_ms - @vehicle.arrives_ms }
pub spec fn Visit.ends_ms(self) -> Int { @starts_ms + @vehicle.payment.seconds * 1000 }

pub spec fn has_a_lane(layout: [Marker], vehicle: Vehicle) -> Bool {
  layout.any(marker => takes(marker, vehicle.payment))
}

pub spec fn in_lane(visits: [Visit], lane: Int) -> [Visit] { visits.filter(it => it.lane == lane) }

pub spec fn paid_by(visits: [Visit], payment: Payment) -> [Visit] {
  visits.filter(it => it.vehicle.payment == payment)
}

pub spec fn free_at_ms(visits: [Visit], lane: Int) -> Int {
  last = in_lane(visits, lane).last() else return 0
  last.ends_ms()
}

// The wait in a lane, and 18 seconds for each lane that the driver would cut across to get there.
// She starts in the middle of her third of the plaza, so places are counted in sixths of a lane.
pub spec fn cost_ms(earlier: [Visit], vehicle: Vehicle, lane: Int, lanes: Int) -> Int {
  sixths = (6 * lane + 3 - (2 * vehicle.road_lane + 1) * lanes).abs()
  max(0, free_at_ms(earlier, lane) - vehicle.arrives_ms) + sixths * 3000
}

// A tie goes to the lane with the lower number.
pub spec fn prefers(earlier: [Visit], vehicle: Vehicle, lane: Int, other: Int, lanes: Int) -> Bool {
  saving = cost_ms(earlier, vehicle, other, lanes) - cost_ms(earlier, vehicle, lane, lanes)
  saving > 0 or (saving == 0 and lane <= other)
}

pub spec fn best_lane(layout: [Marker], earlier: [Visit], vehicle: Vehicle) -> Int? {
  opaque

  claim (result is not none) == has_a_lane(layout, vehicle)
  claim if result is some(lane) {
    0 <= lane < layout.size and takes(layout[lane], vehicle.payment)
  }

  claim if result is some(lane) {
    every other, marker in layout {
      if takes(marker, vehicle.payment) { prefers(earlier, vehicle, lane, other, layout.size) }
    }
  }

  var best: Int? = none
  for lane, marker in layout {
    invariant if best is some(found) { 0 <= found < lane and takes(layout[found], vehicle.payment) }
    invariant every other in 0..lane {
      if takes(layout[other], vehicle.payment) {
        best is some(found) and prefers(earlier, vehicle, found, other, layout.size)
      }
    }

    if not takes(marker, vehicle.payment) { continue }
    if best is some(found) and prefers(earlier, vehicle, found, lane, layout.size) { continue }
    best = some(lane)
  }

  best
}

// A driver pays as soon as she has arrived and the one ahead of her has finished.
pub spec fn next_in(earlier: [Visit], vehicle: Vehicle, lane: Int) -> Visit {
  Visit { vehicle, lane, starts_ms: max(vehicle.arrives_ms, free_at_ms(earlier, lane)) }
}

// Each vehicle in turn joins the lane that's best for it.
pub spec fn of(layout: [Marker], vehicles: [Vehicle]) -> [Visit] {
  // Each vehicle that has a lane makes one visit, to a lane that takes its payment.
  claim result.map(it => it.vehicle) == vehicles.filter(it => has_a_lane(layout, it))
  claim every visit in result {
    0 <= visit.lane < layout.size and takes(layout[visit.lane], visit.vehicle.payment)
  }

  // Nobody pays before arriving.
  claim every visit in result { visit.wait_ms() >= 0 }

  vehicle = vehicles.last() else return []
  earlier = of(layout, vehicles[..vehicles.size - 1])
  lane = best_lane(layout, earlier, vehicle) else return earlier
  earlier + [next_in(earlier, vehicle, lane)]
}

// If everyone has a lane, all who bring a payment make a visit.
pub proof fn include_all_who_pay(layout: [Marker], vehicles: [Vehicle], payment: Payment) {
  claim if vehicles.all(it => has_a_lane(layout, it)) {
    paid_by(of(layout, vehicles), payment).size == vehicles.count(it => it.payment == payment)
  }

  if vehicles.size > 0 {
    include_all_who_pay(layout, vehicles[..vehicles.size - 1], payment)
  }
}

// Each visit counts under just one payment.
pub proof fn split_by_payment(visits: [Visit]) {
  claim Payment.all.sum(payment => paid_by(visits, payment).size) == visits.size
  claim Payment.all.sum(payment => paid_by(visits, payment).sum(it => it.wait_ms()))
    == visits.sum(it => it.wait_ms())

  if visits.size > 0 { split_by_payment(visits[..visits.size - 1]) }
}

// Whether that's the average to the nearest second. With nobody to wait, it's zero.
pub spec fn is_average(seconds: Int, total_ms: Int, count: Int) -> Bool {
  if count == 0 { return seconds == 0 }
  (seconds * 1000 - 500) * count <= total_ms < (seconds * 1000 + 500) * count
}
