import ./plan { max_lanes, min_lanes }

test "a queue starts at its own booth, and its cars never touch or leave the drawing" {
  road = Road { lane_count: each(min_lanes..=max_lanes), building: each(:left, :right) }
  var cars = List<Pose>()
  for lane in 0..road.lane_count {
    poses = road.queue(lane, 1000)
    expect road.edge_x(lane) < poses[0].x < road.edge_x(lane + 1)
    cars.extend(poses)
  }

  for i, car in cars {
    expect 0.0 < car.x < width and 0.0 < car.y <= booth_y
    expect cars[..i].all(other => (car.x - other.x).hypot(car.y - other.y) > 13.0)
  }
}
