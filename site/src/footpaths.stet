// The staff building, and a dotted path from it to each staffed booth.
import ./geometry { Road, booth_y, footpath_y, markers_y }
import ./walks { Walk }

// How far the building is from the road.
const door_gap = 16.0

pub view Footpaths(road: Road, all_walks: [Walk]) {
  live riskiest = walks.riskiest(all_walks)

  <Building x={road.beside_x(door_gap + 29.0)}/>
  for walk in all_walks {
    y = footpath_y(walk, all_walks)
    <g class="walk" class.riskiest={@riskiest == walk} data-booth={walk.booth + 1}>
      <path d={route(road, walk, y)}/>
      for lane in walk.crossed {
        <circle class="crossing" cx={road.middle_x(lane)} cy={y} r="3"/>
      }
    </g>
  }
}

// An SVG path along the row at `y`, and up to the booth.
fn route(road: Road, walk: Walk, y: F64) -> Text {
  bend = if walk.start.edge > walk.booth { -5.0 } else { 5.0 }
  "M {road.beside_x(door_gap)} {y} H {road.edge_x(walk.booth) - bend} q {bend} 0 {bend} -5 V {booth_y + 10.0}"
}

view Building(x: F64) {
  top = booth_y + 18.0

  <g class="building" transform="translate({x} {top})">
    <rect x="-29" width="58" height={markers_y - top} rx="2"/>
    <text y="38">"Staff"</text>
    <text y="53">"building"</text>
  </g>
}
