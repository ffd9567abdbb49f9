// The little hawks that glide along the routes.
import vectors
import ./lens { Lens, tenths }
import ./globe/migration { Flight }
import ./projection { Position }
import ./globe/sphere { Point }

const hawks_a_bird = 12_000
const steps_a_second = 3.0

// Half of a soaring hawk, from beak to tail, as distances ahead and to the side.
const silhouette = [
  (2.2, 0.0), (1.3, 0.8), (3.2, 2.6), (3.1, 4.6), (1.4, 7.0), (-1.6, 8.4), (-0.2, 5.6), (0.1, 3.2),
  (-1.2, 0.9), (-3.4, 1.7), (-3.9, 0.0),
]

// SVG path data for every bird, this many seconds after they set out.
pub fn draw(flights: [Flight], seconds: F64, through: Lens) -> Text {
  var path = ""
  for flight in flights {
    count = flight.flock.hawks.ceil_div(hawks_a_bird)
    length = F64(flight.track.size - 1)
    for i in 0..count {
      // Starting from the flock's size keeps flocks from flying in step with each other.
      start = length * F64(i) / F64(count) + F64(flight.flock.hawks) * 0.37
      path.add(
        bird(flight.track, (start + seconds * steps_a_second).floor_mod(length), through) else ""
      )
    }
  }

  path
}

fn bird(track: [Point], steps: F64, through: Lens) -> Text? {
  here = try through.position_of(try point_along(track, steps))
  ahead = try through.position_of(try point_along(track, steps + 0.5)) - here

  // A bird that's about to cross the map's edge would point at the far side.
  if ahead.length() > 60.0 { return none }
  size = (through.scale / 130.0).clamp(0.7, 1.2)
  outline(here, try ahead.normalize() * size)
}

fn point_along(track: [Point], steps: F64) -> Point? {
  step = try steps.floor().to_int()
  (try track.get(step)).mix(try track.get(step + 1), steps - F64(step)).normalize()
}

fn outline(center: Position, forward: Position) -> Text {
  side = vectors.vec2(-forward.y, forward.x)
  right = silhouette.map(((ahead, out)) => center + forward * ahead + side * out)
  left = silhouette.map(((ahead, out)) => center + forward * ahead - side * out)
  corners = (right + left.reversed()).map(corner => "{tenths(corner.x)} {tenths(corner.y)}")
  "M{corners.join("L")}Z"
}
