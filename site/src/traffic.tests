const mix = Mix { cash: 20, card: 30, tag: 50 }

test "tags make up the difference first, and cards when tags are set" {
  expect mix.with_share(:cash, 35) == Mix { cash: 35, card: 30, tag: 35 }
  expect mix.with_share(:card, 10) == Mix { cash: 20, card: 10, tag: 70 }
  expect mix.with_share(:tag, 60) == Mix { cash: 20, card: 20, tag: 60 }
}

test "the third share gives way when the second runs out" {
  expect mix.with_share(:cash, 90) == Mix { cash: 90, card: 10, tag: 0 }
  expect mix.with_share(:card, 95) == Mix { cash: 5, card: 95, tag: 0 }
  expect mix.with_share(:tag, 100) == Mix { cash: 0, card: 0, tag: 100 }
}

test "vehicles are spread over the hour and across the road" {
  arrivals = Traffic { vehicles: 4, mix }.arrivals()
  expect arrivals.map(it => it.arrives_ms / 60_000) == [0, 15, 30, 45]
  expect arrivals.map(it => it.road_lane) == [0, 1, 2, 0]
  expect Traffic { vehicles: 0, mix }.arrivals().is_empty()
}

test "each payment gets its share, to within a vehicle" (
  vehicles: VehicleCount,
  cash: Percent,
  card: Percent,
) {
  traffic = Traffic { vehicles, mix: mix.with_share(:cash, cash).with_share(:card, card) }
  arrivals = traffic.arrivals()
  for payment in Payment.all {
    count = arrivals.count(it => it.payment == payment)
    expect (count * 100 - vehicles * traffic.mix.share(payment)).abs() < 100
  }
}
