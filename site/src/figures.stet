// All that the page reports about one plan.
import ./plan { Layout, Plan, Shift, takes }
import ./queues { Flow }
import ./traffic { Payment, Vehicle, ms_per_hour }
import ./walks { Walk }

pub const whole_hour = 60
pub type Minute = Int where 0 <= it <= whole_hour

pub data Figures { plan: Plan, arrived: Int, flow: Flow, walks: List<Walk> }

// What two plans are compared by. `wait` is the average in seconds, and `crossings` is for a shift.
pub data Score { wait: Int, crossings: Int, stranded: Int }

// `uses nothing` has the compiler rule out the clock, chance and storage, so the same plan always
// gives the same figures.
pub fn Figures.new(plan: Plan, minute: Minute = whole_hour) -> Figures uses nothing {
  claim result.plan == plan
  claim result.flow.served() + result.flow.queued() + result.flow.stranded == result.arrived
  claim if minute == whole_hour { result.arrived == plan.traffic.vehicles }
  claim every lane in 0..plan.layout.size {
    if plan.layout[lane] == :closed { result.flow.queues[lane] == queues.Queue {} }
  }

  claim every walk in result.walks {
    every lane in walk.crossed { plan.layout[lane] != :closed }
  }

  arrived = (plan.traffic.vehicles * minute).ceil_div(whole_hour)
  count_at_ms = minute * ms_per_hour / whole_hour
  Figures {
    plan,
    arrived,
    flow: queues.run(plan.layout, plan.traffic.arrivals()[..arrived], count_at_ms),
    walks: walks.to_booths(plan.layout, plan.shift),
  }
}

pub fn Figures.score(self) -> Score { Score(@flow, @walks) }

pub fn Score.new(flow: Flow, all_walks: [Walk]) -> Score {
  Score {
    wait: flow.average_wait(),
    crossings: all_walks.sum(it => it.crossings()),
    stranded: flow.stranded,
  }
}

// The payments that someone brings and no lane takes.
pub fn Figures.refused_payments(self) -> List<Payment> {
  Payment.all.filter(
    payment => @plan.traffic.paying(payment) > 0 and not @plan.layout.any(it => takes(it, payment))
  )
}
