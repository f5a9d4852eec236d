import ./helpers { cash_drivers }
import ./plan { Edit, Layout, Plan, sample }

const usual = Score { wait: 100, crossings: 50, stranded: 0 }

fn against_usual(wait: Int, crossings: Int, stranded: Int = 0) -> Text {
  compare(usual, Score { wait, crossings, stranded })
}

test "a trade-off gives the gain and then its price" {
  expect against_usual(165, 20)
    == "spares collectors 30 live-lane crossings a shift, "
      + "but costs the average driver 1 min 5 sec more"
  expect against_usual(90, 56)
    == "cuts the average wait by 10 sec, but adds 6 live-lane crossings a shift"
}

test "a plan that's simply better, worse or level has no but" {
  expect against_usual(90, 48)
    == "spares collectors 2 live-lane crossings a shift, and cuts the average wait by 10 sec"
  expect against_usual(90, 50)
    == "cuts the average wait by 10 sec, and takes just as many live-lane crossings"
  expect against_usual(100, 60)
    == "adds 10 live-lane crossings a shift, and leaves the average wait as it was"
  expect against_usual(100, 50) == "comes out even, on waiting and on live-lane crossings"
}

test "stranded drivers come before any other news" {
  expect against_usual(0, 0, stranded: 1) == "leaves 1 driver with no lane that takes their payment"
  expect compare(Score { wait: 0, crossings: 0, stranded: 1500 }, usual)
    == "has a lane for everyone, while the pinned one strands 1,500 drivers"
}

test "the other ways to be better or worse are worded too" {
  expect against_usual(101, 51)
    == "adds 1 live-lane crossing a shift, and costs the average driver 1 sec more"
  expect against_usual(101, 50)
    == "costs the average driver 1 sec more, and takes just as many live-lane crossings"
  expect against_usual(100, 49)
    == "spares collectors 1 live-lane crossing a shift, and leaves the average wait as it was"
}

test "stranding fewer drivers than the pinned plan is still stranding" {
  expect compare(Score { ..usual, stranded: 900 }, Score { wait: 0, crossings: 0, stranded: 2 })
    == "leaves 2 drivers with no lane that takes their payment"
}

fn with_cash_only(layout: Layout) -> Figures {
  Figures(Plan { ..sample, traffic: cash_drivers, layout })
}

test "the sentence is about the trial, and only describes a plan when both are the same" {
  near = with_cash_only([:cash, :tag, :closed, :closed])
  far = with_cash_only([:tag, :cash, :closed, :closed])
  expect write(near, far)
    == "The trial plan adds 10 live-lane crossings a shift, and leaves the average wait as it was"
  expect write(near, with_cash_only([:closed, :closed, :cash, :tag]))
    == "The trial plan comes out even, on waiting and on live-lane crossings"
  expect write(far, far)
    == "Drivers wait 9 min 58 sec on average, and collectors cross a live lane 10 times a shift"
}

test "the lanes aren't credited with the trial's building or stairs" {
  pinned = with_cash_only([:cash, :tag, :closed, :closed])
  moved = pinned.plan.edited(:swap(0, 1)).edited(each(Edit.building(:right), Edit.stairs(1, true)))
  expected = if moved.access.stairs.is_empty() {
    "spares collectors 10 live-lane"
  } else {
    "comes out even"
  }

  expect write_fairly(pinned, Figures(moved)).starts_with("The trial plan {expected}")
}
