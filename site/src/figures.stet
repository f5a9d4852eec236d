// All that the page reports about one plan.
import ./counts
import ./distances
import ./plan { Layout, Plan, Shift, takes }
import ./queues { Flow }
import ./traffic { Payment, Vehicle, ms_per_hour }
import ./visits
import ./walks { Walk }
import ./ways

pub const whole_hour = 60
pub type Minute = Int where 0 <= it <= whole_hour

// Other files can't build or change one, so what `Figures.new` claims holds of all that's shown.
pub type Figures {
  pub readonly plan: Plan,
  pub readonly minute: Minute,
  pub readonly arrived: Int,
  pub readonly flow: Flow,
  pub readonly walks: List<Walk>,
}
  claim if @minute == whole_hour { are_totals_of(@plan, @flow, @walks) }
  claim if @minute == whole_hour { counts.fit_traffic(@flow, @plan.layout, @plan.traffic) }
  claim if @minute == whole_hour {
    @flow.counts_payers(visits.of(@plan.layout, @plan.traffic.arrivals()))
  }

// What two plans are compared by. `wait` is the average in seconds, and `crossings` is for a shift.
pub data Score { wait: Int, crossings: Int, stranded: Int }

// `uses nothing` has the compiler rule out the clock, chance and storage, so the same plan always
// gives the same figures.
pub fn Figures.new(plan: Plan, minute: Minute = whole_hour) -> Figures uses nothing {
  spec came = plan.traffic.arrivals()[..result.arrived]
  spec made = visits.of(plan.layout, came)
  claim identical(result.plan, plan) and result.minute == minute
  claim result.flow.served() + result.flow.queued() + result.flow.stranded == result.arrived
  claim if minute == whole_hour { result.arrived == plan.traffic.vehicles }
  claim every lane in 0..plan.layout.size {
    if plan.layout[lane] == :closed { result.flow.queues[lane] == queues.Queue {} }
  }

  // The vehicles that are counted are just those that came before this minute.
  claim 0 <= result.arrived <= plan.traffic.vehicles
  claim every i, vehicle in plan.traffic.arrivals() {
    (i < result.arrived) == (vehicle.arrives_ms < minute * 60_000)
  }

  // They're stranded if no lane takes their payment, and otherwise counted where they pay.
  claim result.flow.stranded == came.count(it => not visits.has_a_lane(plan.layout, it))
  claim result.flow.counts(made, minute * 60_000)
  claim result.flow.served() == made.count(it => it.ends_ms() <= minute * 60_000)
  claim counts.fit_time(result.flow, plan.layout, minute * 60_000)
  claim counts.fit_vehicles(result.flow, plan.layout, came)
  claim if minute == whole_hour { counts.fit_traffic(result.flow, plan.layout, plan.traffic) }

  claim ways.are_right(result.walks, plan.layout, plan.shift, plan.access)

  // A closed lane is never a live crossing. This doesn't use `ways`, so it alone catches a slip
  // that's made both there and in `walks`, and lists a closed lane in place of an open one.
  claim every walk in result.walks {
    every lane in walk.crossed { plan.layout[lane] != :closed }
  }

  // No collector has a way to her booth over fewer live lanes.
  claim every walk in result.walks {
    every edge in ways.edges_in(plan.layout, plan.access) {
      walk.crossed.size <= ways.open_between(plan.layout, edge, walk.booth).size
    }
  }

  arrived = (plan.traffic.vehicles * minute).ceil_div(whole_hour)
  count_at_ms = minute * ms_per_hour / whole_hour
  vehicles = plan.traffic.arrivals()
  flow = queues.run(plan.layout, vehicles[..arrived], count_at_ms)
  proof counts.always_fit(flow, plan.layout, vehicles[..arrived], count_at_ms)
  Figures {
    plan,
    minute,
    arrived,
    flow,
    walks: walks.to_booths(plan.layout, plan.shift, plan.access),
  }
}

// What a score has to be, in terms of the plan alone.
pub spec fn Score.is_right_for(self, plan: Plan) -> Bool {
  vehicles = plan.traffic.arrivals()
  made = visits.of(plan.layout, vehicles)
  visits.is_average(@wait, made.sum(it => it.wait_ms()), made.size)
    and @crossings == distances.total_crossings(plan.layout, plan.shift, plan.access)
    and @stranded == vehicles.count(it => not visits.has_a_lane(plan.layout, it))
}

// The building and stairs change no queue, and holds and collectors change no figure at all.
pub proof fn depend_on_no_more(one: Plan, other: Plan, minute: Minute) {
  require one.layout == other.layout, one.traffic == other.traffic
  claim if Figures(one, minute: minute) returns first
      and Figures(other, minute: minute) returns second {
    first.flow == second.flow
      and if one.shift == other.shift and one.access == other.access { first.walks == second.walks }
  }
}

pub spec fn are_totals_of(plan: Plan, flow: Flow, all_walks: [Walk]) -> Bool {
  vehicles = plan.traffic.arrivals()
  flow.counts(visits.of(plan.layout, vehicles), ms_per_hour)
    and flow.stranded == vehicles.count(it => not visits.has_a_lane(plan.layout, it))
    and all_walks.sum(it => 2 * it.trips * it.crossed.size)
      == distances.total_crossings(plan.layout, plan.shift, plan.access)
}

pub fn Figures.score(self) -> Score {
  claim if @minute == whole_hour { result.is_right_for(@plan) }

  Score(@flow, @walks)
}

pub fn Score.new(flow: Flow, all_walks: [Walk]) -> Score {
  claim every plan: Plan {
    if are_totals_of(plan, flow, all_walks) { result.is_right_for(plan) }
  }

  Score {
    wait: flow.average_wait(),
    crossings: all_walks.sum(it => it.crossings()),
    stranded: flow.stranded,
  }
}

// The average wait, in whole seconds, of the drivers who pay this way. It's none if nobody does,
// and for every payment if anyone is stranded, since that would flatter the plan as its average
// would.
pub fn Figures.wait_to_pay(self, payment: Payment) -> Int? {
  spec vehicles = @plan.traffic.arrivals()
  spec theirs = visits.paid_by(visits.of(@plan.layout, vehicles), payment)
  spec brought = @plan.traffic.paying(payment)
  claim if @minute == whole_hour {
    (result is none)
      == (brought == 0 or vehicles.any(it => not visits.has_a_lane(@plan.layout, it)))
  }

  // A wait that's given leaves out nobody who brings the payment.
  claim if @minute == whole_hour and result is some(seconds) {
    theirs.size == brought and visits.is_average(seconds, theirs.sum(it => it.wait_ms()), brought)
  }

  proof visits.include_all_who_pay(@plan.layout, vehicles, payment)
  prove theirs.sum(it => it.wait_ms()) >= 0
  payers = @flow.paying(payment)
  if payers.drivers == 0 or @flow.stranded > 0 { return none }
  payers.average_wait()
}

// Before rounding, the payments' waits make up exactly the plan's average: between them they have
// the same drivers, and the same waiting, as the lanes do.
pub proof fn payments_make_up_the_average(figures: Figures) {
  require figures.minute == whole_hour

  spec flow = figures.flow
  claim Payment.all.sum(it => flow.paying(it).drivers) == flow.served() + flow.queued()
  claim Payment.all.sum(it => flow.paying(it).total_wait_ms)
    == flow.queues.sum(it => it.total_wait_ms)

  visits.split_by_payment(visits.of(figures.plan.layout, figures.plan.traffic.arrivals()))
}

// The payments that someone brings and no lane takes.
pub fn Figures.refused_payments(self) -> List<Payment> {
  // The note that names these accounts for all who are stranded.
  claim if @minute == whole_hour { result.sum(it => @plan.traffic.paying(it)) == @flow.stranded }
  claim every payment in result { @plan.traffic.paying(payment) > 0 }
  claim every payment: Payment {
    if @plan.traffic.paying(payment) > 0 {
      result.has(payment) == every marker in @plan.layout { not takes(marker, payment) }
    }
  }

  plan.refused_payments(@plan.layout, @plan.traffic)
}
