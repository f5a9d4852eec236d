// The traffic that the supervisor expects, and the hour of vehicles that stands for it.
import json { Json }
import random

pub const ms_per_hour = 3_600_000

// The road has three lanes before it fans out, and each can bring 2,000 vehicles an hour.
pub const road_lanes = 3
pub const max_vehicles = road_lanes * 2000

// `seconds` is how long a vehicle takes to pay.
pub table Payment | label: Str | seconds: Int {
  cash            | "Cash"     | 16
  card            | "Card"     | 10
  tag             | "Tag"      | 3
}

pub type Percent = Int where 0 <= it <= 100
pub type VehicleCount = Int where 0 <= it <= max_vehicles

pub data Mix { cash: Percent, card: Percent, tag: Percent } where cash + card + tag == 100
pub Mix is Json

// `vehicles` is how many arrive in the hour.
pub data Traffic { vehicles: VehicleCount, mix: Mix }
pub Traffic is Json

pub data Vehicle { arrives_ms: Int, road_lane: Int, payment: Payment }

pub fn Mix.share(self, payment: Payment) -> Percent {
  match payment {
    :cash => @cash
    :card => @card
    :tag => @tag
  }
}

// Sets one share. Tags make up the difference, or cards if it's the tags that were set, and the
// third share only gives way when that one runs out.
pub fn Mix.with_share(self, payment: Payment, share: Percent) -> Mix {
  claim result.share(payment) == share

  rest = 100 - share
  kept = min(if payment == :cash { @card } else { @cash }, rest)
  match payment {
    :cash => Mix { cash: share, card: kept, tag: rest - kept }
    :card => Mix { cash: kept, card: share, tag: rest - kept }
    :tag => Mix { cash: kept, card: rest - kept, tag: share }
  }
}

// Someone who types a whole mix from top to bottom gets that mix, whatever was there before.
pub proof fn typing_a_mix_gives_it(before: Mix, wanted: Mix) {
  claim before
      .with_share(:cash, wanted.cash)
      .with_share(:card, wanted.card)
      .with_share(:tag, wanted.tag)
    == wanted
}

// How many vehicles pay this way. Rounding the running totals, and not each share, loses none.
pub fn Traffic.paying(self, payment: Payment) -> Int {
  claim if @mix.share(payment) == 0 { result == 0 }

  cash = (@vehicles * @mix.cash + 50) / 100
  cash_or_card = (@vehicles * (@mix.cash + @mix.card) + 50) / 100
  match payment {
    :cash => cash
    :card => cash_or_card - cash
    :tag => @vehicles - cash_or_card
  }
}

// The hour's vehicles, in order. They're evenly spaced, but their payments come in bunches.
pub fn Traffic.arrivals(self) -> List<Vehicle> {
  claim result.size == @vehicles

  payments = @dealt_payments()
  List.filled_by(@vehicles, i => Vehicle {
    arrives_ms: i * ms_per_hour / @vehicles,
    road_lane: i % road_lanes,
    payment: payments[i],
  })
}

// Payments are always dealt in this one shuffled order. So the figures can be repeated, and a small
// change to the traffic changes only a few vehicles.
const dealing_order = shuffled_positions()

fn shuffled_positions() -> List<Int> {
  var positions: List<Int> = List.filled_by(max_vehicles, i => i)
  var generator = random.new(1)
  generator.shuffle(edit positions)
  positions
}

fn Traffic.dealt_payments(self) -> List<Payment> {
  (cash, card) = (@paying(:cash), @paying(:card))
  var payments = List.filled(@vehicles, Payment.tag)
  for turn, position in dealing_order.filter(it => it < @vehicles)[..cash + card] {
    payments[position] = if turn < cash { :cash } else { :card }
  }

  payments
}
