import test_tabs { BoundingBox, BrowserTab, css, role }
import ./plan { Plan, sample }
import ./traffic { Mix, Traffic }

pub const sample_pinned = "Card Tag Cash Cash Tag Cash Card Card"
pub const sample_trial = "Cash Cash Card Closed Cash Card Tag Tag"
pub const cash_in_lane_4 = "Cash Cash Card Cash Cash Card Tag Tag"
pub const cashless = "Card Card Card Closed Card Card Tag Tag"

pub const sample_pinned_waits = "Cash 2 min 3 sec · Card 8 sec · Tag 2 sec"
pub const sample_trial_waits = "Cash 2 min 22 sec · Card 1 min 13 sec · Tag 9 sec"

pub const no_wait = "— Not all can pay"
pub const no_waits = "Cash — · Card — · Tag —"
pub const baseline_notice = "The headline uses the trial’s traffic and trips for both plans."

pub const five_lanes = Plan { ..sample, layout: [:cash, :card, :tag, :closed, :tag] }

// Traffic that's easy to work out by hand. A driver comes every 12 seconds, and takes 16 to pay.
pub const cash_drivers = Traffic { vehicles: 300, mix: Mix { cash: 100, card: 0, tag: 0 } }

// The text of everything that matches, with spaces between.
pub fn text_of(tab: BrowserTab, selector: Str) -> Text { tab.texts(css(selector)).join(" ") }

pub fn pinned_lanes(tab: BrowserTab) -> Text { text_of(tab, "#pinned .token") }
pub fn trial_lanes(tab: BrowserTab) -> Text { text_of(tab, "#trial .token") }

pub fn pinned_waits(tab: BrowserTab) -> Text { text_of(tab, "#pinned .payment-waits") }
pub fn trial_waits(tab: BrowserTab) -> Text { text_of(tab, "#trial .payment-waits") }

pub fn shares(tab: BrowserTab) -> List<Text> {
  ["Cash %", "Card %", "Tag %"].map(it => tab.value(it))
}

// A panel's average wait, and then its crossings. `panel` is "pinned" or "trial".
pub fn totals_in(tab: BrowserTab, panel: Str) -> List<Text> {
  tab.texts(css("#{panel} .totals dd"))
}

pub fn both_totals(tab: BrowserTab) -> List<Text> {
  totals_in(tab, "pinned") + totals_in(tab, "trial")
}

pub fn average_in(tab: BrowserTab, panel: Str) -> Text { totals_in(tab, panel)[0] }
pub fn crossings_in(tab: BrowserTab, panel: Str) -> Text { totals_in(tab, panel)[1] }

pub fn tally_in(tab: BrowserTab, panel: Str) -> Text { text_of(tab, "#{panel} .tally") }

pub fn arrived_in(tab: BrowserTab, panel: Str) -> Text {
  text_of(tab, "#{panel} .tally span:first-child")
}

pub fn stranded_in(tab: BrowserTab, panel: Str) -> Text {
  text_of(tab, "#{panel} .tally span:last-child")
}

// How many live lanes are marked on the way to each of the sample trial's booths.
pub fn marks(tab: BrowserTab) -> List<Int> {
  [1, 2, 3, 5, 6].map(booth => tab.count(css("#trial [data-booth='{booth}'] .crossing")))
}

pub fn middle(box: BoundingBox) -> F64 { box.x + box.width / 2.0 }

// The line beside the headline, given what the pinned lanes would do.
pub fn caution(outcome: Str) -> Text {
  "{baseline_notice} The pinned lanes would then {outcome}. "
    + "The pinned panel keeps its own traffic and trips. Give it the trial’s"
}

pub fn set_lane(tab: BrowserTab, number: Int, marker: Str) {
  tab.click(css("#lane-{number}"))
  tab.click(role(:menuitemradio, marker))
}

fn toggle(tab: BrowserTab, number: Int, item: Str) {
  tab.click(css("#lane-{number}"))
  tab.click(role(:menuitemcheckbox, item))
  tab.press("escape")
}

pub fn toggle_stairs(tab: BrowserTab, numbers: [Int]) {
  for number in numbers { toggle(tab, number, "Stairs to the tunnel") }
}

pub fn toggle_holds(tab: BrowserTab, numbers: [Int]) {
  for number in numbers { toggle(tab, number, "Hold this lane") }
}

// Takes markers as in "Cash Closed Tag".
pub fn set_lanes(tab: BrowserTab, markers: Str) {
  for lane, marker in markers.words().list() { set_lane(tab, lane + 1, marker) }
}

pub fn enter_in(tab: BrowserTab, field: Str, text: Str) {
  tab.type(field, text)
  tab.press("enter")
}

pub fn drawing_in(panel: Str) -> Text { css("#{panel} svg[role=img]") }

// Leaves the Closed marker hanging over the trial's lane 2, which runs from x = 139 to 198.
pub fn start_dragging(tab: BrowserTab) {
  tab.hover("Closed marker")
  tab.pointer_down()
  tab.point_at(drawing_in("trial"), 190.0, 430.0)
}

// Gives the trial the traffic of `cash_drivers`, and just one cash booth, in lane 3.
pub fn overload_one_booth(tab: BrowserTab) {
  enter_in(tab, "Vehicles", "300")
  enter_in(tab, "Cash %", "100")
  enter_in(tab, "Lanes", "4")
  set_lanes(tab, "Tag Closed Cash Card")
}

// Pins ten lanes with stairs at the last, and then takes that lane out of the trial.
pub fn pin_wider_plan(tab: BrowserTab) {
  enter_in(tab, "Lanes", "10")
  set_lanes(tab, "Card Tag Cash Cash Tag Cash Card Card Cash Cash")
  toggle_stairs(tab, [10])
  tab.click("Pin this plan")
  enter_in(tab, "Lanes", "9")
}

// A browser that's killed loses what it hasn't yet written out, which is up to a minute of
// `:local`.
pub fn crash_and_reopen(tab: BrowserTab) {
  for key in tab.stored_keys(:local) { tab.store(:local, key, none, is_heard: false) }
  tab.reload()
}
