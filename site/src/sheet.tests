import ./globe/sphere { at_degrees }

const upright = Mat3<F64>.identity()

// How many times the areas wind round a spot, which is 1 where they're painted once.
fn coats_at(areas: [Line], spot: Spot) -> Int {
  var coats = 0
  for area in areas {
    for i, a in area {
      b = area[(i + 1) % area.size]
      side = (b.x - a.x) * (spot.y - a.y) - (spot.x - a.x) * (b.y - a.y)
      if a.y <= spot.y < b.y and side > 0 { coats += 1 }
      if b.y <= spot.y < a.y and side < 0 { coats -= 1 }
    }
  }

  coats
}

fn is_on_edge(spot: Spot) -> Bool { spot.x.abs() == half_turn }

test "an island on the edge becomes two shapes, and the edge isn't part of its shore" {
  region = lay_region([sphere.circle(at_degrees(10.0, 179.0), 1000.0, 40)], upright)
  expect region.areas.size == 2 and region.shores.size == 2
  for shore in region.shores {
    expect is_on_edge(shore[0]) and is_on_edge(shore[shore.size - 1])
    expect shore.count(is_on_edge) == 2
  }
}

test "a line over the pole runs along the top edge in short steps" {
  for piece in lay_line(
    sphere.arc(at_degrees(80.0, 30.0), at_degrees(80.0, -150.0), 99.0),
    upright,
  ) {
    for i in 1..piece.size { expect (piece[i].x - piece[i - 1].x).abs() <= longest_step }
  }
}

// A round land of any size with a lake at its middle, tried against plain distances.
fn check_round_land(center: Point, km: F64) {
  rings = [sphere.circle(center, km, 200), sphere.circle(center, km / 3.0, 200).reversed()]
  areas = lay_region(rings, upright).areas
  for point in sphere.spread(150) {
    away = sphere.distance_km(center, point)
    if away.is_near(km, 30.0) or away.is_near(km / 3.0, 30.0) { continue }
    expect coats_at(areas, spot_of(point)) == if km / 3.0 < away < km { 1 } else { 0 }
  }
}

test "land is painted once and water never, wherever the land lies" (
  north: i8,
  east: i8,
  size: u8,
) {
  check_round_land(at_degrees(F64(north) * 0.7, F64(east) * 1.41), 300.0 + F64(size) * 70.0)
}

test "that holds when a shore runs through a pole, along the edge, or just touches it" {
  center = at_degrees(each(-90.0, -45.0, 0.0, 45.0, 90.0), each(0.0, 90.0, 135.0, 180.0, -180.0))
  check_round_land(center, each(45.0, 90.0, 135.0).to_radians() * sphere.radius_km)
}

// A land's outline is thinned out before its area is measured, so it can cross itself.
test "a ring that crosses itself on the edge is still closed along the edge, in short steps" {
  corners = [(30.0, 170.0), (-30.0, -170.0), (-30.0, 160.0), (50.0, -160.0), (30.0, 170.0)]
  ring = List.filled_by(4, i => i).flat_map(i => {
    (from, to) = (corners[i], corners[i + 1])
    sphere.arc(at_degrees(from.0, from.1), at_degrees(to.0, to.1), 100.0)[1..]
  })

  for area in lay_region([each(ring, ring.reversed())], upright).areas {
    for i, spot in area {
      next = area[(i + 1) % area.size]
      expect (next.x - spot.x).abs() <= longest_step and (next.y - spot.y).abs() <= longest_step
    }
  }
}
