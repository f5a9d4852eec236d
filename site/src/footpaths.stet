// The staff building, and a dotted path from it to each staffed booth.
import ./geometry { Road, booth_y, footpath_y, markers_y }
import ./walks { Walk }

pub view Footpaths(road: Road, all_walks: [Walk]) {
  live door_x = road.edge_x(0) - 16.0
  live riskiest = walks.riskiest(all_walks)

  <Building door_x={@door_x}/>
  for row, walk in all_walks {
    y = footpath_y(row, all_walks.size)
    <g class="walk" class.riskiest={@riskiest == walk} data-booth={walk.booth + 1}>
      <path d="M {@door_x} {y} H {road.edge_x(walk.booth) - 5.0} q 5 0 5 -5 V {booth_y + 10.0}"/>
      for lane in walk.crossed {
        <circle class="crossing" cx={road.middle_x(lane)} cy={y} r="3"/>
      }
    </g>
  }
}

view Building(door_x: F64) {
  top = booth_y + 18.0

  <g class="building" transform="translate({door_x - 29.0} {top})">
    <rect x="-29" width="58" height={markers_y - top} rx="2"/>
    <text y="38">"Staff"</text>
    <text y="53">"building"</text>
  </g>
}
