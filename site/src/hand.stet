// The marker that the supervisor is carrying. She can drag it to a lane, or click it and then a
// lane.
import browser
import page
import extra/sortable/dragging
import ./geometry { Road }
import ./plan { Edit, Marker }
import ./state
import ./typing

// `from_lane` is none for a marker from the tray.
pub data Carried { marker: Marker, from_lane: Int? = none }

pub var carried: Carried? = none
pub var aimed_lane: Int? = none

pub live drag = dragging.drag<Carried>(
  on.lift: lift(value),
  on.follow: aim(),
  on.drop: drop(),
  on.cancel: let_go(),
)

fn Carried.put_on(self, lane: Int) -> Edit {
  if @from_lane is some(from) { :swap(from, lane) } else { :place(@marker, lane) }
}

pub fn press(marker: Carried, pointer: PointerEvent) {
  typing.finish_before(pointer)
  @drag.begin(marker, pointer.handle, on_handle: true)
}

// Picks a marker up from the tray, or puts it back if it's the one in hand.
pub fn toggle(marker: Marker) {
  @carried = if @carried?.marker == marker { none } else { Carried { marker } }
}

pub fn put_on(lane: Int) {
  if @carried is some(carried) { state.apply(carried.put_on(lane)) }
  let_go()
}

pub fn let_go() {
  @carried = none
  @aimed_lane = none
  state.preview(none)
}

fn lift(marker: Carried) {
  // Otherwise a drag that ended where it began would also be a click there.
  @drag.capture_in(document.body)
  if marker.from_lane is some(lane) and state.committed.trial.holds.has(lane) {
    return state.explain_hold(lane)
  }

  @carried = marker
  aim()
}

fn aim() {
  marker = @carried else return
  @aimed_lane = lane_under_pointer()
  state.preview(@aimed_lane.map(lane => marker.put_on(lane)))
}

// The lanes can move under a pointer that's still.
task follow_page {
  run while @drag.is_lifted

  loop {
    await Window.wait_for(["scroll", "resize"])
    aim()
  }
}

// A drop makes the edit that was shown, so it doesn't look for the lane again.
fn drop() {
  if @aimed_lane is some(lane) { put_on(lane) } else { let_go() }
}

fn lane_under_pointer() -> Int? {
  box = try page.rect("#trial .drawing")
  scale = geometry.width / box.width
  point = geometry.Point {
    x: (@drag.pointer.x - box.x) * scale,
    y: (@drag.pointer.y - box.y) * scale,
  }

  Road(state.committed.trial).lane_at(point)
}
