import ./figures { Figures }

test "a pinned plan keeps its figures through any edits" (changes: List<Edit>) {
  var desk = Desk()
  desk.apply(:vehicles(40))
  before = Figures(desk.trial)
  desk.pin()
  for change in changes { desk.apply(change) }
  expect Figures(desk.pinned) == before

  desk.start_from_pinned()
  expect Figures(desk.trial) == before
}
