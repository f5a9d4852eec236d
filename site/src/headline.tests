const usual = Score { wait: 100, crossings: 50, stranded: 0 }

fn against_usual(wait: Int, crossings: Int, stranded: Int = 0) -> Text {
  compare(usual, Score { wait, crossings, stranded })
}

test "a trade-off gives the gain and then its price" {
  expect against_usual(165, 20)
    == "spares collectors 30 live-lane crossings a shift, "
      + "but costs the average driver 1 min 5 sec more"
  expect against_usual(90, 56)
    == "cuts the average wait by 10 sec, but adds 6 live-lane crossings a shift"
}

test "a plan that's simply better, worse or level has no but" {
  expect against_usual(90, 48)
    == "spares collectors 2 live-lane crossings a shift, and cuts the average wait by 10 sec"
  expect against_usual(90, 50)
    == "cuts the average wait by 10 sec, and takes just as many live-lane crossings"
  expect against_usual(100, 60)
    == "adds 10 live-lane crossings a shift, and leaves the average wait as it was"
  expect against_usual(100, 50) == "comes out even, on waiting and on live-lane crossings"
}

test "stranded drivers come before any other news" {
  expect against_usual(0, 0, stranded: 1) == "leaves 1 driver with no lane that takes their payment"
  expect compare(Score { wait: 0, crossings: 0, stranded: 1500 }, usual)
    == "has a lane for everyone, while the pinned one strands 1,500 drivers"
}
