import json
import test_tabs { BrowserTab, css, open_blank_tab, open_tab }
import ./helpers {
  arrived_in, cash_in_lane_4, crash_and_reopen, crossings_in, enter_in, pinned_lanes, sample_pinned,
  sample_trial, set_lane, tally_in, text_of, totals_in, trial_lanes,
}

with test_tabs

test "pinning copies the trial, and later edits leave the pinned plan alone" {
  tab = open_tab("/")
  tally = tally_in(tab, "trial")
  tab.click("Pin this plan")
  expect pinned_lanes(tab) == sample_trial and tally_in(tab, "pinned") == tally
  expect tab.is_disabled("Pin this plan")

  before = text_of(tab, "#pinned")
  set_lane(tab, 1, "Closed")
  expect trial_lanes(tab) == "Closed Cash Card Closed Cash Card Tag Tag"
  expect tally_in(tab, "trial") != tally
  expect text_of(tab, "#pinned") == before
}

test "coming back to a layout brings back its figures" {
  tab = open_tab("/")
  before = text_of(tab, "#trial")
  set_lane(tab, 2, "Tag")
  set_lane(tab, 2, "Cash")
  expect text_of(tab, "#trial") == before
}

test "copying the pinned plan and resetting can be undone and redone" {
  tab = open_tab("/")
  tab.click("Copy to the trial")
  expect trial_lanes(tab) == sample_pinned
  tab.click("Reset to sample")
  expect trial_lanes(tab) == sample_trial
  tab.click("Undo")
  expect trial_lanes(tab) == sample_pinned
  tab.press("ctrl+z")
  expect trial_lanes(tab) == sample_trial and tab.is_disabled("Undo")
  tab.press("ctrl+shift+z")
  expect trial_lanes(tab) == sample_pinned
}

test "a pin by mistake can be undone" {
  tab = open_tab("/")
  tab.click("Pin this plan")
  tab.click("Undo")
  expect pinned_lanes(tab) == sample_pinned
}

test "both plans and their figures outlast a reload" {
  tab = open_tab("/")
  tab.click("Pin this plan")
  set_lane(tab, 4, "Tag")
  before = text_of(tab, ".panel")
  tab.reload()
  expect text_of(tab, ".panel") == before
}

test "a plan that has just been pinned outlasts a crash of the browser" {
  tab = open_tab("/")
  tab.click("Pin this plan")
  crash_and_reopen(tab)
  expect pinned_lanes(tab) == sample_trial
}

// This is just as the first version of the page saved it.
const first_version_save = `{"pinned":{"layout":["tag","cash","closed","card"],`
  + `"traffic":{"vehicles":400,"mix":{"cash":10,"card":20,"tag":70}},`
  + `"shift":{"breaks":1,"cash_drops":4}},"trial":{"layout":["cash","cash","card","tag"],`
  + `"traffic":{"vehicles":500,"mix":{"cash":23,"card":26,"tag":51}},`
  + `"shift":{"breaks":3,"cash_drops":2}}}`

test "plans that an earlier version saved are taken over" {
  tab = open_blank_tab()
  tab.store(:local, "toll-plaza-desk", first_version_save)
  tab.visit("/")
  expect not tab.is_visible("Your saved plans couldn’t be read.")
  set_lane(tab, 1, "Closed")
  if each(true, false) { crash_and_reopen(tab) } else { tab.reload() }
  expect pinned_lanes(tab) == "Tag Cash Closed Card" and trial_lanes(tab) == "Closed Cash Card Tag"
  expect arrived_in(tab, "pinned") == "400 arrived" and arrived_in(tab, "trial") == "500 arrived"
}

test "an earlier save has the building on the left, no stairs, no holds and 10 collectors" {
  tab = open_tab("/")
  tab.store(each(:unsent, :local), "toll-plaza-desk", first_version_save)
  tab.reload()
  expect text_of(tab, "#pinned :is(.crew, .ways-in)")
    == "Needs 2 collectors, with 10 on duty. Building on the left, with no stairs."
  expect crossings_in(tab, "pinned") == "14" and crossings_in(tab, "trial") == "22"
  expect tab.count(css(".lock")) == 0
}

test "two tabs share the plans, and one can't undo the other's work" {
  (first, second) = (open_tab("/"), open_tab("/"))
  set_lane(first, 1, "Tag")
  set_lane(second, 2, "Card")
  expect trial_lanes(first) == "Tag Card Card Closed Cash Card Tag Tag"
  expect first.is_disabled("Undo")
}

test "saved plans that break a rule give way to the sample" {
  tab = open_tab("/")
  set_lane(tab, 1, "Tag")
  text = tab.stored(:unsent, "toll-plaza-desk") else panic("nothing was saved")
  tab.store(:unsent, "toll-plaza-desk", text.replace(each("51", "3000"), "7000"))
  tab.reload()
  expect trial_lanes(tab) == sample_trial
}

test "the page says so when it can't read the saved plans, until new ones are saved" {
  tab = open_tab("/")
  tab.store(each(:unsent, :local), "toll-plaza-desk", first_version_save.replace("500", "7000"))
  tab.reload()
  expect tab.is_visible("Your saved plans couldn’t be read.")
  set_lane(tab, 1, "Tag")
  expect not tab.is_visible("Your saved plans couldn’t be read.")
}

test "an earlier version's plans stand in for a damaged save, with a notice until the next step" {
  var earlier = Desk()
  earlier.apply(:place(:cash, 3))
  tab = open_tab("/")
  tab.store(:local, "toll-plaza-desk", json.encode(earlier))
  tab.store(:unsent, "toll-plaza-desk", first_version_save.first_bytes(100))
  tab.reload()
  expect text_of(tab, ".unreadable")
    == "Your saved plans couldn’t be read. Those below aren’t the ones that you left."
  expect trial_lanes(tab) == cash_in_lane_4

  set_lane(tab, 4, "Card")
  expect tab.count(css(".unreadable")) == 0
  tab.reload()
  expect tab.count(css(".unreadable")) == 0
  expect tab.is_visible("Lane 4: Card") and totals_in(tab, "trial") == ["29 sec", "110"]
}

test "however a save is damaged, other plans are never passed off as the saved ones" {
  set_time_limit(120s)
  save = first_version_save
  var damaged = List<Text>()
  for length in 0..save.size by 100 { damaged.push(save.first_bytes(length)) }
  for (good, bad) in [
    ("pinned", "pined"),
    ("closed", "shut"),
    (`"closed",`, ""),
    ("400", "-400"),
    ("51", "50"),
    (`"shift"`, `"holds":[4],"shift"`),
    (`"shift"`, `"access":{"stairs":[-1]},"shift"`),
    (`"shift"`, `"access":{"stairs":[2,2]},"shift"`),
    (`"shift"`, `"collectors":11,"shift"`),
  ] {
    damaged.push(save.replace(good, bad))
  }

  tab = open_tab("/")
  for text in damaged + [save] {
    tab.store(:unsent, "toll-plaza-desk", text)
    tab.reload()
    expect tab.is_visible("Your saved plans couldn’t be read.") == (text != save)
  }
}

test "the page still works when the browser won't save" {
  tab = open_tab("/")
  tab.set_storage_full(true)
  set_lane(tab, 1, "Tag")
  expect trial_lanes(tab) == "Tag Cash Card Closed Cash Card Tag Tag"
}

test "a pin that couldn't be saved outlasts later edits, which can still be undone" {
  tab = open_tab("/")
  enter_in(tab, "Vehicles", "60")
  tab.set_storage_full(true)
  tab.click("Pin this plan")
  enter_in(tab, "Lanes", "4")
  expect pinned_lanes(tab) == sample_trial
  tab.click("Undo")
  expect pinned_lanes(tab) == sample_trial and trial_lanes(tab) == sample_trial
}

// A tab that's frozen, or in the back/forward cache, isn't told of another tab's saves.
fn pin_unheard(tab: BrowserTab) {
  var elsewhere = Desk()
  elsewhere.pin()
  tab.store(:unsent, "toll-plaza-desk", json.encode(elsewhere), is_heard: false)
}

test "an edit leaves alone a plan that another tab has pinned, even if this one wasn't told" {
  tab = open_tab("/")
  pin_unheard(tab)
  set_lane(tab, 1, "Tag")
  tab.reload()
  expect trial_lanes(tab) == "Tag Cash Card Closed Cash Card Tag Tag"
  expect pinned_lanes(tab) == sample_trial
}

test "nor can Undo or Redo wipe out a pin that this tab wasn't told of" {
  tab = open_tab("/")
  set_lane(tab, 1, "Tag")
  set_lane(tab, 2, "Tag")
  tab.click("Undo")
  pin_unheard(tab)
  tab.click(each("Undo", "Redo"))
  tab.reload()
  expect pinned_lanes(tab) == sample_trial and trial_lanes(tab) == sample_trial
}
