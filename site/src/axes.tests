import ./figures { Figures }
import ./plan { Access, Marker, Plan, Shift, max_lanes, max_trips }
import ./traffic { Mix, Traffic, max_vehicles }

test "the emptiest, the slowest and the most walked plans all fit on the chart" {
  booths = each(0, 1, max_lanes)
  extreme = Plan {
    layout: List.filled_by(max_lanes, lane => if lane < booths { Marker.cash } else { :closed }),
    traffic: Traffic { vehicles: max_vehicles, mix: Mix { cash: 100, card: 0, tag: 0 } },
    shift: Shift { breaks: max_trips, cash_drops: max_trips },
    access: Access { building: each(:left, :right) },
  }

  score = Figures(extreme).score()
  point = Axes.fitting([score]).point(score)
  expect left <= point.x < right and top < point.y <= bottom
}
