// Sends vehicles through the plaza one at a time, and counts where each has got to.
import ./plan { Marker, takes }
import ./traffic { Payment, Vehicle, road_lanes }
import ./visits { Visit }

// A driver only cuts across the plaza if that saves this much waiting for each lane that she cuts.
pub const reluctance_ms = 18_000

pub data Queue {
  served: Int = 0,
  // This includes a vehicle that's at the booth but hasn't finished paying.
  queued: Int = 0,
  // A wait runs until the vehicle reaches the booth, even if that's after the count is taken.
  total_wait_ms: Int = 0,
  longest_wait_ms: Int = 0,
  clear_at_ms: Int = 0,
}

// The drivers who pay one way, whichever lanes they join.
pub data Payers { drivers: Int = 0, total_wait_ms: Int = 0 }

// `payers` is in the order of `Payment.all`. It leaves out the `stranded`, who found no lane to
// take their payment.
pub data Flow { queues: List<Queue>, payers: List<Payers>, stranded: Int }

spec fn Queue.counts(self, line: [Visit], count_at_ms: Int) -> Bool {
  @served == line.count(it => it.ends_ms() <= count_at_ms)
    and @queued == line.count(it => it.ends_ms() > count_at_ms)
    and @total_wait_ms == line.sum(it => it.wait_ms())
    and line.all(it => it.wait_ms() <= @longest_wait_ms)
    and (@longest_wait_ms == 0 or line.any(it => it.wait_ms() == @longest_wait_ms))
}

// Whether these are the figures for just those visits, in each lane and in all.
pub spec fn Flow.counts(self, made: [Visit], count_at_ms: Int) -> Bool {
  @queues.sum(it => it.served) == made.count(it => it.ends_ms() <= count_at_ms)
    and @queues.sum(it => it.queued) == made.count(it => it.ends_ms() > count_at_ms)
    and @queues.sum(it => it.total_wait_ms) == made.sum(it => it.wait_ms())
    and every lane, queue in @queues { queue.counts(visits.in_lane(made, lane), count_at_ms) }
}

spec fn Payers.counts(self, theirs: [Visit]) -> Bool {
  @drivers == theirs.size and @total_wait_ms == theirs.sum(it => it.wait_ms())
}

// Whether each payment has the figures for just its own visits.
pub spec fn Flow.counts_payers(self, made: [Visit]) -> Bool {
  @payers.size == Payment.all.size
    and every payment: Payment { @payers[Int(payment)].counts(visits.paid_by(made, payment)) }
}

// Counts the vehicles as they stand at `count_at_ms`.
pub fn run(layout: [Marker], vehicles: [Vehicle], count_at_ms: Int) -> Flow {
  claim result.queues.size == layout.size
  claim result.served() + result.queued() + result.stranded == vehicles.size
  claim result.stranded == vehicles.count(it => not layout.any(marker => takes(marker, it.payment)))
  claim every lane in 0..layout.size {
    if layout[lane] == :closed { result.queues[lane] == Queue {} }
  }

  claim result.counts(visits.of(layout, vehicles), count_at_ms)
  claim result.counts_payers(visits.of(layout, vehicles))

  spec var made: [Visit] = []
  var queues = List.filled(layout.size, Queue {})
  var payers = List.filled(Payment.all.size, Payers {})
  var stranded = 0
  for arrived, vehicle in vehicles {
    invariant queues.sum(it => it.served) + queues.sum(it => it.queued) + stranded == arrived
    invariant made == visits.of(layout, vehicles[..arrived])
    invariant queues.sum(it => it.served) == made.count(it => it.ends_ms() <= count_at_ms)
    invariant queues.sum(it => it.queued) == made.count(it => it.ends_ms() > count_at_ms)
    invariant queues.sum(it => it.total_wait_ms) == made.sum(it => it.wait_ms())
    invariant every lane, queue in queues { queue.clear_at_ms == visits.free_at_ms(made, lane) }
    invariant every lane, queue in queues { queue.counts(visits.in_lane(made, lane), count_at_ms) }
    invariant every payment: Payment { payers[Int(payment)].counts(visits.paid_by(made, payment)) }

    match choose_lane(layout, queues, vehicle, proof_only(made)) {
      some(lane) => {
        spec made = made + [visits.next_in(made, vehicle, lane)]
        payers[Int(vehicle.payment)].add(queues[lane].wait_for(vehicle))
        queues[lane].join(vehicle, count_at_ms)
      }
      none => stranded += 1
    }
  }

  Flow { queues, payers, stranded }
}

// A tie goes to the lane with the lower number.
fn choose_lane(
  layout: [Marker],
  queues: [Queue],
  vehicle: Vehicle,
  earlier: ProofOnly<List<Visit>>,
) -> Int? {
  proved require every lane, queue in queues {
    queue.clear_at_ms == visits.free_at_ms(earlier, lane)
  }

  claim (result is none) == not layout.any(marker => takes(marker, vehicle.payment))
  claim if result is some(lane) {
    0 <= lane < layout.size and takes(layout[lane], vehicle.payment)
  }

  claim result == visits.best_lane(layout, earlier, vehicle)

  var best: Int? = none
  var best_cost = 0
  for lane, marker in layout {
    invariant if best is some(found) {
      0 <= found < lane
        and takes(layout[found], vehicle.payment)
        and best_cost == visits.cost_ms(earlier, vehicle, found, layout.size)
    }

    invariant every other in 0..lane {
      if takes(layout[other], vehicle.payment) {
        best is some(found) and visits.prefers(earlier, vehicle, found, other, layout.size)
      }
    }

    if not takes(marker, vehicle.payment) { continue }
    cost = queues[lane].wait_for(vehicle) + swerve_ms(vehicle.road_lane, lane, layout.size)
    if best is none or cost < best_cost { (best, best_cost) = (some(lane), cost) }
  }

  best
}

// Each lane of the road points at the middle of its own third of the plaza.
fn swerve_ms(road_lane: Int, lane: Int, lane_count: Int) -> Int {
  straight_ahead = (2 * road_lane + 1) * lane_count * reluctance_ms / (2 * road_lanes)
  ((2 * lane + 1) * reluctance_ms / 2 - straight_ahead).abs()
}

fn Queue.wait_for(self, vehicle: Vehicle) -> Int { max(0, @clear_at_ms - vehicle.arrives_ms) }

fn Queue.join(edit self, vehicle: Vehicle, count_at_ms: Int) {
  wait_ms = @wait_for(vehicle)
  @total_wait_ms += wait_ms
  @longest_wait_ms = max(@longest_wait_ms, wait_ms)
  @clear_at_ms = vehicle.arrives_ms + wait_ms + vehicle.payment.seconds * 1000
  if @clear_at_ms <= count_at_ms { @served += 1 } else { @queued += 1 }
}

fn Payers.add(edit self, wait_ms: Int) {
  @drivers += 1
  @total_wait_ms += wait_ms
}

pub fn Queue.longest_wait(self) -> Int {
  claim if @longest_wait_ms >= 0 { -500 <= @longest_wait_ms - result * 1000 < 500 }

  (@longest_wait_ms + 500) / 1000
}

pub fn Flow.served(self) -> Int { @queues.sum(it => it.served) }
pub fn Flow.queued(self) -> Int { @queues.sum(it => it.queued) }

// The average, in whole seconds, over the vehicles that found a lane.
pub fn Flow.average_wait(self) -> Int {
  spec joined = @queues.sum(it => it.served) + @queues.sum(it => it.queued)
  spec total_ms = @queues.sum(it => it.total_wait_ms)
  claim if joined >= 0 and total_ms >= 0 { visits.is_average(result, total_ms, joined) }

  average_seconds(@queues.sum(it => it.total_wait_ms), @served() + @queued())
}

pub fn Flow.paying(self, payment: Payment) -> Payers { @payers[Int(payment)] }

pub fn Payers.average_wait(self) -> Int { average_seconds(@total_wait_ms, @drivers) }

fn average_seconds(total_ms: Int, count: Int) -> Int {
  claim if count >= 0 and total_ms >= 0 { visits.is_average(result, total_ms, count) }

  if count == 0 { 0 } else { (total_ms / count + 500) / 1000 }
}

// The lane in which someone waits longest, or none if nobody waits at all.
pub fn Flow.worst_lane(self) -> Int? {
  claim match result {
    some(lane) => @queues.all(it => it.longest_wait() <= @queues[lane].longest_wait())
    none => @queues.all(it => it.longest_wait() <= 0)
  }

  claim if result is some(lane) { @queues[lane].longest_wait() != 0 }

  longest = try @queues.map(it => it.longest_wait()).max()
  if longest == 0 { return none }
  @queues.find_where(it => it.longest_wait() == longest)
}
