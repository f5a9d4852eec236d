// The notes that point into a drawing. Their words are HTML, so that they wrap and stay readable on
// a phone, and their leader lines are part of the drawing.
import ./figures { Figures }
import ./geometry { Road, booth_y, footpath_y, percent_across }
import ./walks
import ./wording { counted, duration, listed }

// The notes beside the road stand on a line at this height, and are this wide.
const shelf_y = 112.0
const shelf_width = 132.0

// The worst queue's note takes the nearer side of the road, which leaves the other for the
// stranded.
fn is_worst_on_left(figures: Figures) -> Bool {
  (figures.flow.worst_lane() else 0) * 2 < figures.plan.layout.size
}

pub view Leaders(figures: Figures) {
  live road = Road(figures.plan)

  if figures.flow.worst_lane() is some(lane) {
    // The line goes to a car that's well below the note, or to the booth if the queue has cleared.
    cars = @road.queue(lane, figures.flow.queues[lane].queued)
    y = cars.last_where(it => it.y > shelf_y + 45.0)?.y else booth_y
    is_by_building = is_worst_on_left(figures) == (@road.building == :left)
    inset = shelf_width / (if is_by_building { 2.0 } else { 4.0 })
    (start_x, gap) = if is_worst_on_left(figures) {
      (inset, -9.0)
    } else {
      (geometry.width - inset, 9.0)
    }
    end_x = @road.middle_x(lane, y: y) + gap
    <path class="leader to-queue" d="M {start_x} {shelf_y} Q {start_x} {y} {end_x} {y}"/>
  }
  for walk in figures.walks {
    if walks.riskiest(figures.walks) != walk { continue }
    y = footpath_y(walk, figures.walks, figures.plan.access)
    <path class="leader to-walk" d="M {@road.edge_x(walk.booth)} {y} V {geometry.height + 6.0}"/>
  }
}

pub view QueueNote(figures: Figures) {
  lane = figures.flow.worst_lane() else return
  queue = figures.flow.queues[lane]

  <SideNote class="queue-note" is_on_left={is_worst_on_left(figures)}>
    <strong>"Worst queue "</strong>
    "Drivers in "
    <span>"lane {lane + 1}"</span>
    " wait up to "
    <span>"{duration(queue.longest_wait())}."</span>
  </SideNote>
}

pub view StrandedNote(figures: Figures) {
  if figures.flow.stranded == 0 { return }

  payments = listed(figures.refused_payments().map(it => "{it.name}"), "or")

  <SideNote class="stranded-note" is_on_left={not is_worst_on_left(figures)}>
    <strong>"Nowhere to pay "</strong>
    "No {payments} lane for {counted(figures.flow.stranded, "vehicle")}."
  </SideNote>
}

view SideNote(is_on_left: Bool, children: view(), ...p) {
  <p
    class="note beside"
    class.on-right={not is_on_left}
    style.width="{percent_across(shelf_width)}%"
    style.bottom="{100.0 - shelf_y / geometry.height * 100.0}%"
    ...
  >
    children()
  </p>
}

pub view WalkNote(figures: Figures) {
  match walks.riskiest(figures.walks) {
    some(walk) => {
      leader = percent_across(Road(figures.plan).edge_x(walk.booth))
      <p class="note walk-note pointing" style.margin-left="{(leader - 38.0).clamp(0.0, 24.0)}%">
        <strong>"Riskiest walk "</strong>
        "Lane {walk.booth + 1}’s collector crosses {counted(walk.crossed.size, "live lane")} "
        "each way"
        if walk.start.is_stairs { " from the stairs at lane {walk.start.edge + 1}," }
        " on {counted(walk.trips, "trip")}: {walk.crossings()} crossings a shift."
      </p>
    }
    none => {
      // A collector who makes no trips still has to get to her booth.
      cut_off = figures.walks.count(it => not it.crossed.is_empty())
      <p class="note walk-note">
        if cut_off == 0 {
          "Nobody crosses a live lane."
        } else {
          "No break or cash drop crosses a live lane, but {counted(cut_off, "booth")} can only be "
          "reached over one."
        }
      </p>
    }
  }
}
