// The traffic that the supervisor expects, and the hour of vehicles that stands for it.
import json { Json }
import random

pub const ms_per_hour = 3_600_000

// The road has three lanes before it fans out, and each can bring 2,000 vehicles an hour.
pub const road_lanes = 3
pub const max_vehicles = road_lanes * 2000

// `seconds` is how long a vehicle takes to pay.
pub table Payment | label: Str | seconds: Int {
  cash            | "Cash"     | 16
  card            | "Card"     | 10
  tag             | "Tag"      | 3
}

pub type Percent = Int where 0 <= it <= 100
pub type VehicleCount = Int where 0 <= it <= max_vehicles

pub data Mix { cash: Percent, card: Percent, tag: Percent } where cash + card + tag == 100
pub Mix is Json

// `vehicles` is how many arrive in the hour.
pub data Traffic { vehicles: VehicleCount, mix: Mix }
pub Traffic is Json

pub data Vehicle { arrives_ms: Int, road_lane: Int, payment: Payment }

pub fn Mix.share(self, payment: Payment) -> Percent {
  match payment {
    :cash => @cash
    :card => @card
    :tag => @tag
  }
}

// Sets one share. Tags make up the difference, or cards if it's the tags that were set, and the
// third share only gives way when that one runs out.
pub fn Mix.with_share(self, payment: Payment, share: Percent) -> Mix {
  claim result.share(payment) == share

  rest = 100 - share
  kept = min(if payment == :cash { @card } else { @cash }, rest)
  match payment {
    :cash => Mix { cash: share, card: kept, tag: rest - kept }
    :card => Mix { cash: kept, card: share, tag: rest - kept }
    :tag => Mix { cash: kept, card: rest - kept, tag: share }
  }
}

// Someone who types a whole mix from top to bottom gets that mix, whatever was there before.
pub proof fn typing_a_mix_gives_it(before: Mix, wanted: Mix) {
  claim before
      .with_share(:cash, wanted.cash)
      .with_share(:card, wanted.card)
      .with_share(:tag, wanted.tag)
    == wanted
}

// How many vehicles pay this way. Rounding the running totals, and not each share, loses none.
pub fn Traffic.paying(self, payment: Payment) -> Int {
  claim if @mix.share(payment) == 0 { result == 0 }
  claim -100 < result * 100 - @vehicles * @mix.share(payment) < 100

  cash = (@vehicles * @mix.cash + 50) / 100
  cash_or_card = (@vehicles * (@mix.cash + @mix.card) + 50) / 100
  match payment {
    :cash => cash
    :card => cash_or_card - cash
    :tag => @vehicles - cash_or_card
  }
}

// The hour's vehicles, in order. They're evenly spaced, but their payments come in bunches.
pub fn Traffic.arrivals(self) -> List<Vehicle> {
  claim result.size == @vehicles
  claim every payment: Payment {
    result.count(it => it.payment == payment) == @paying(payment)
  }

  claim every i, vehicle in result { vehicle.arrives_ms == i * ms_per_hour / @vehicles }
  claim never panics

  payments = @dealt_payments()
  List.filled_by(@vehicles, i => Vehicle {
    arrives_ms: i * ms_per_hour / @vehicles,
    road_lane: i % road_lanes,
    payment: payments[i],
  })
}

// Payments are always dealt in this one shuffled order. So the figures can be repeated, and a small
// change to the traffic changes only a few vehicles.
const dealing_order = Shuffle()

// The order has a type of its own so that proofs know that no position is missing or repeated.
type Shuffle { positions: List<Int> }
  claim is_permutation(@positions, range_list(0, max_vehicles))

fn Shuffle.new() -> Shuffle {
  var positions: List<Int> = List.filled_by(max_vehicles, i => i)
  var generator = random.new(1)
  generator.shuffle(edit positions)
  Shuffle { positions }
}

fn Shuffle.below(self, count: VehicleCount) -> List<Int> {
  claim result.size == count and result.all_distinct(it => it)
  claim every position in result { 0 <= position < count }

  proof {
    range_list_join(0, count, max_vehicles)
    filter_all(range_list(0, count), it => it < count)
    filter_none(range_list(count, max_vehicles), it => it < count)
    permutation_filter(@positions, range_list(0, max_vehicles), it => it < count)
  }

  // Leaving out the high positions gives a shuffle of the low ones.
  prove is_permutation(@positions.filter(it => it < count), range_list(0, count))
  @positions.filter(it => it < count)
}

fn Traffic.dealt_payments(self) -> List<Payment> {
  claim result.size == @vehicles
  claim every payment: Payment { result.count(it => it == payment) == @paying(payment) }
  claim never panics

  (cash, card) = (@paying(:cash), @paying(:card))
  order = dealing_order.below(@vehicles)
  var payments = List.filled(@vehicles, Payment.tag)
  for turn, position in order[..cash + card] {
    invariant every later in turn..order.size { payments[order[later]] == :tag }
    invariant payments.count(it => it == :cash) == min(turn, cash)
    invariant payments.count(it => it == :card) == max(turn - cash, 0)
    invariant payments.count(it => it == :tag) == @vehicles - turn

    payments[position] = if turn < cash { :cash } else { :card }
  }

  payments
}
