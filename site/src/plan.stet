// A plan is everything that the figures depend on.
import ./traffic { Mix, Payment, Traffic }

pub const min_lanes = 4
pub const max_lanes = 10

pub table Marker | label: Str | meaning: Str | is_staffed: Bool {
  cash | "Cash" | "Staffed, cash or card" | true
  card | "Card" | "Staffed, cards only" | true
  tag | "Tag" | "No staff, tags only" | false
  closed | "Closed" | "Safe to cross" | false
}

pub table takes(marker: Marker, payment: Payment) -> Bool {
  :cash | :cash or :card => true
  :card | :card => true
  :tag | :tag => true
  _ | _ => false
}

// The lanes are in order from the staff building, which stands beside the first.
pub type Layout = List<Marker> where min_lanes <= it.size <= max_lanes

pub type TripCount = Int where 0 <= it <= 12, "Enter a whole number from 0 to 12."

// The round trips to the building that one collector makes in a shift.
pub data Shift { breaks: TripCount, cash_drops: TripCount }

pub data Plan { layout: Layout, traffic: Traffic, shift: Shift }

pub const sample = Plan {
  layout: [:tag, :card, :cash, :cash, :cash, :card, :tag, :closed],
  traffic: Traffic { vehicles: 2900, mix: Mix { cash: 22, card: 27, tag: 51 } },
  shift: Shift { breaks: 3, cash_drops: 2 },
}
