// All that the page reports about one plan.
import ./plan { Layout, Plan, Shift, takes }
import ./queues { Flow }
import ./traffic { Payment, Vehicle, ms_per_hour }
import ./walks { Walk }

pub data Figures { plan: Plan, flow: Flow, walks: List<Walk> }

// What two plans are compared by. `wait` is the average in seconds, and `crossings` is for a shift.
pub data Score { wait: Int, crossings: Int, stranded: Int }

// `uses nothing` has the compiler rule out the clock, chance and storage, so the same plan always
// gives the same figures.
pub fn Figures.new(plan: Plan) -> Figures uses nothing {
  claim result.plan == plan
  claim result.flow.served() + result.flow.queued() + result.flow.stranded == plan.traffic.vehicles

  Figures {
    plan,
    flow: queues.run(plan.layout, plan.traffic.arrivals(), ms_per_hour),
    walks: walks.to_booths(plan.layout, plan.shift),
  }
}

pub fn Figures.score(self) -> Score {
  Score {
    wait: @flow.average_wait(),
    crossings: @walks.sum(it => it.crossings()),
    stranded: @flow.stranded,
  }
}

// The payments that someone brings and no lane takes.
pub fn Figures.refused_payments(self) -> List<Payment> {
  Payment.all.filter(
    payment => @plan.traffic.paying(payment) > 0 and not @plan.layout.any(it => takes(it, payment))
  )
}
