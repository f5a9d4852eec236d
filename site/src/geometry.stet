// Where things are in the overhead drawing, in the units of its viewBox. Traffic runs down the
// page.
import ./plan { Access, Plan, Side }
import ./walks { Walk }

pub const width = 560.0
pub const height = 516.0

pub const booth_y = 312.0
pub const tunnel_y = 402.0
pub const markers_y = 412.0
pub const road_end_y = 466.0

// The road is this far from the middle of the drawing, which leaves room for the building.
const off_center = 36.0
const widest_plaza = 484.0
const widest_lane = 59.0

// The road is this fraction of the plaza's width until it starts to fan out.
const road_scale = 0.38
const fan_start_y = 70.0
const fan_end_y = 290.0

const car_spacing = 15.0
const last_car_y = 42.0

pub data Point { x: F64, y: F64 }
pub data Pose { x: F64, y: F64, degrees: F64 = 0.0 }
pub data Road { lane_count: Int, building: Side }

pub fn Road.new(drawn: Plan) -> Road {
  Road { lane_count: drawn.layout.size, building: drawn.access.building }
}

pub fn Point.text(self) -> Text { "{@x.to_fixed(1)} {@y.to_fixed(1)}" }

// An SVG path through these points.
pub fn polyline(points: [Point]) -> Text { "M " + points.map(it => it.text()).join(" L ") }

// A distance across the drawing, for the HTML that's laid over it.
pub fn percent_across(x: F64) -> F64 { x / width * 100.0 }

pub fn Road.lane_width(self) -> F64 { min(widest_lane, widest_plaza / F64(@lane_count)) }

// `across` counts lanes from the left edge of the road.
fn Road.x_at(self, across: F64, y: F64) -> F64 {
  along = ((y - fan_start_y) / (fan_end_y - fan_start_y)).clamp(0.0, 1.0)
  spread = road_scale + (1.0 - road_scale) * along * along * (3.0 - 2.0 * along)
  center_x = width / 2.0 + (if @building == :left { off_center } else { -off_center })
  center_x + (across - F64(@lane_count) / 2.0) * @lane_width() * spread
}

// A lane's left edge, which is where its booth stands.
pub fn Road.edge_x(self, lane: Int) -> F64 { @x_at(F64(lane), booth_y) }

// A place that's this far from the road, on the building's side.
pub fn Road.beside_x(self, gap: F64) -> F64 {
  if @building == :left { @edge_x(0) - gap } else { @edge_x(@lane_count) + gap }
}

pub fn Road.middle_x(self, lane: Int, y: F64 = booth_y) -> F64 { @x_at(F64(lane) + 0.5, y) }

pub fn Road.lane_at(self, point: Point) -> Int? {
  if point.y < 0.0 or point.y > height { return none }
  for lane in 0..@lane_count {
    if @x_at(F64(lane), point.y) <= point.x < @x_at(F64(lane + 1), point.y) { return lane }
  }

  none
}

pub fn Road.edge(self, lane: Int) -> List<Point> {
  steps = 60
  List.filled_by(steps + 1, step => {
    y = road_end_y * F64(step) / F64(steps)
    Point { x: @x_at(F64(lane), y), y }
  })
}

// An SVG path round one lane, from the top of the road to the bottom.
pub fn Road.outline(self, lane: Int) -> Text {
  polyline(@edge(lane) + @edge(lane + 1).reversed()) + " Z"
}

// Where a queue's cars stand, from the booth back up the road, for as many of them as fit.
pub fn Road.queue(self, lane: Int, length: Int) -> List<Pose> {
  claim result.size <= max(length, 0)

  var poses = List<Pose>()
  var y = booth_y
  while poses.size < length and y >= last_car_y {
    slope = @middle_x(lane, y: y + 0.5) - @middle_x(lane, y: y - 0.5)
    poses.push(Pose { x: @middle_x(lane, y: y), y, degrees: -slope.atan().to_degrees() })
    y -= car_spacing * slope.atan().cos()
  }

  poses
}

// Footpaths that set off together have a row each. Nearer booths get the upper rows, so no two
// paths cross.
pub fn footpath_y(walk: Walk, all_walks: [Walk], access: Access) -> F64 {
  together = all_walks.filter(it => it.start == walk.start and it.goes_left() == walk.goes_left())
  row = together.count(it => it.length() < walk.length())
  top = booth_y + 22.0
  bottom = if access.stairs.is_empty() { markers_y - 4.0 } else { tunnel_y - 10.0 }
  top + (bottom - top) * (F64(row) + 0.5) / F64(together.size)
}
