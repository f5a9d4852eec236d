// The overhead drawing of one plan.
import ./geometry { Pose, Road, booth_y, road_end_y }
import ./plan { Marker }
import ./queues { Flow, Queue }

// `children` is drawn on top, in the same units.
pub view Plaza(road: Road, layout: [Marker], flow: Flow, children: view()) {
  <svg viewBox="0 0 {geometry.width} {geometry.height}" role="img" aria-label={describe(flow)}>
    for lane, marker in layout key lane {
      <path class="pavement" class.closed={marker == :closed} d={road.outline(lane)}/>
    }
    for lane, marker in layout key lane { <Gate road={road} lane={lane} marker={marker}/> }
    for lane, queue in flow.queues key lane {
      <g class="queue" class.worst={flow.worst_lane() == lane} data-lane={lane + 1}>
        <Cars road={road} lane={lane} count={queue.queued}/>
        <Counts x={road.middle_x(lane)} lane={lane} queue={queue}/>
      </g>
    }
    for row, title in ["Lane", "Served", "Queued"] key row {
      <text
        class="row-title"
        class.on-right={road.building == :right}
        x={road.beside_x(6.0)}
        y={row_y(row)}
      >
        {title}
      </text>
    }
    children()
  </svg>
}

fn describe(flow: Flow) -> Text {
  var words = "The plaza from above."
  for lane, queue in flow.queues {
    words.add(" Lane {lane + 1}: {queue.served} served, {queue.queued} queued.")
  }

  words
}

fn row_y(row: Int) -> F64 { road_end_y + 15.0 + 16.0 * F64(row) }

view Counts(x: F64, lane: Int, queue: Queue) {
  <text class="lane-number" x={x} y={row_y(0)}>"{lane + 1}"</text>
  <text class="served" x={x} y={row_y(1)}>{queue.served.with_commas()}</text>
  <text class="queued" x={x} y={row_y(2)}>{queue.queued.with_commas()}</text>
}

// A staffed lane has a booth and a barrier, a tag lane has arrows, and a closed one has cones.
view Gate(road: Road, lane: Int, marker: Marker) {
  live span = road.lane_width()

  <g transform="translate({road.edge_x(lane)} {booth_y})">
    <rect class="island" x="-7" y="-22" width="14" height="40" rx="7"/>
    match marker {
      :cash | :card => {
        <rect class="booth" x="-6" y="-9" width="12" height="18" rx="1.5"/>
        <circle class="collector" r="2.6"/>
        <path class="barrier" d="M 7 12 H {@span - 14.0}"/>
      }
      :tag => <path class="arrows" d="M {@span / 2.0 - 6.0} 10 l 6 5 l 6 -5 m -12 6 l 6 5 l 6 -5"/>
      :closed => {
        for cone in 1..=3 {
          <path class="cone" d="M {@span * F64(cone) / 4.0} -6 l 4 10 h -8 Z"/>
        }
      }
    }
  </g>
}

view Cars(road: Road, lane: Int, count: Int) {
  live poses = road.queue(lane, count)

  for place, pose in @poses key place { <Car pose={pose}/> }
  if count > @poses.size {
    <text class="overflow" transform="translate({road.middle_x(lane, y: 0.0)} 2) rotate(-90)">
      "+{count - @poses.size}"
    </text>
  }
}

// A body, with holes for the windshield and the rear window.
const car_shape = "M -2 -6.5 h 4 q 2 0 2 2 v 8 q 0 3 -3 3 h -2 q -3 0 -3 -3 v -8 q 0 -2 2 -2 Z"
  + " M -2.6 1 h 5.2 l 0.4 2.2 h -6 Z M -2.8 -4.8 h 5.6 l -0.3 1.3 h -5 Z"

pub view Car(pose: Pose) {
  <path class="car" d={car_shape} transform="translate({pose.x} {pose.y}) rotate({pose.degrees})"/>
}
