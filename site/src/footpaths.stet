// The staff building, the tunnel and its stairs, and a dotted path to each staffed booth.
import ./geometry { Road, booth_y, footpath_y, markers_y, tunnel_y }
import ./plan { Access }
import ./walks { Walk }

// How far the building is from the road.
const door_gap = 16.0

const top_step_y = tunnel_y - 11.0

pub view Footpaths(road: Road, access: Access, all_walks: [Walk]) {
  live riskiest = walks.riskiest(all_walks)

  <Tunnel road={road} stairs={access.stairs}/>
  for lane in access.stairs { <Stairs x={road.edge_x(lane)}/> }
  <Building x={road.beside_x(door_gap + 29.0)}/>
  for walk in all_walks {
    y = footpath_y(walk, all_walks, access)
    <g class="walk" class.riskiest={@riskiest == walk} data-booth={walk.booth + 1}>
      <path d={route(road, walk, y)}/>
      for lane in walk.crossed {
        <circle class="crossing" cx={road.middle_x(lane)} cy={y} r="3"/>
      }
    </g>
  }
}

// An SVG path along the row at `y`, and up to the booth.
fn route(road: Road, walk: Walk, y: F64) -> Text {
  booth_x = road.edge_x(walk.booth)
  if walk.start.is_stairs and walk.length() == 0 {
    return "M {booth_x} {top_step_y} V {booth_y + 10.0}"
  }

  start = if walk.start.is_stairs {
    "M {road.edge_x(walk.start.edge)} {top_step_y} V {y}"
  } else {
    "M {road.beside_x(door_gap)} {y}"
  }

  bend = if walk.goes_left() { -5.0 } else { 5.0 }
  "{start} H {booth_x - bend} q {bend} 0 {bend} -5 V {booth_y + 10.0}"
}

// It runs from the building to the farthest stairs.
view Tunnel(road: Road, stairs: [Int]) {
  door_x = road.beside_x(door_gap)
  end_x = stairs.map(it => road.edge_x(it)).max_by(it => (it - door_x).abs()) else return
  has_room_for_name = stairs.all(it => (road.edge_x(it) - door_x).abs() > road.lane_width())

  <g class="tunnel">
    <rect x={min(door_x, end_x)} y={tunnel_y - 6.0} width={(end_x - door_x).abs()} height="12"/>
    if has_room_for_name {
      <text x={road.beside_x(-12.0)} y={tunnel_y + 3.7}>"Tunnel"</text>
    }
  </g>
}

// The island runs on to the sign for stairs, which is three steps seen from the side.
view Stairs(x: F64) {
  <rect class="landing" x={x - 4.0} y={booth_y + 12.0} width="8" height={top_step_y - booth_y}/>
  <g class="stairs" transform="translate({x} {top_step_y})">
    <rect x="-9.5" width="19" height="19" rx="2"/>
    <path d="M -6 15.5 v -4 h 4 v -4 h 4 v -4 h 4 v 12 Z"/>
  </g>
}

view Building(x: F64) {
  top = booth_y + 18.0

  <g class="building" transform="translate({x} {top})">
    <rect x="-29" width="58" height={markers_y - top} rx="2"/>
    <text y="38">"Staff"</text>
    <text y="53">"building"</text>
  </g>
}
