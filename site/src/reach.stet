// Which crossing a click is meant for, going by how the map is drawn.
import ./globe/crossings { Crossing }
import ./lens { Frame, Lens }
import ./projection { Position }
import ./globe/sphere

// About a fingertip, in the picture's units.
const farthest = 12.0

// Steps this short stay small on the screen, even where a map stretches most.
const step_km = 2.0

// `window` is the part of the picture that's on the screen.
pub data Click { position: Position, through: Lens, window: Frame }

pub fn Click.nearest(self, all: [Crossing]) -> Crossing? {
  // It finds a crossing just if one is in reach, and none that's in reach is nearer.
  claim (result is none) == (every crossing in all { not @reaches(crossing) })
  claim if result is some(found) {
    @reaches(found) and every other in all { not @is_nearer(other, found) }
  }

  var best: (Crossing, F64)? = none
  for done, crossing in all {
    invariant if best is some((found, least)) {
      least <= farthest
        and @distance_to(found) == least
        and every other in all[..done] { not @is_nearer(other, found) }
    } else {
      every other in all[..done] { not @reaches(other) }
    }

    distance = @distance_to(crossing) else continue
    if best is some((_, least)) and least <= distance { continue }
    if distance <= farthest { best = (crossing, distance) }
  }

  best?.0
}

// The 12 is README.md's, and is written out so that a change to `farthest` is refused.
spec fn Click.reaches(self, crossing: Crossing) -> Bool {
  @distance_to(crossing) is some(distance) and distance <= 12.0
}

spec fn Click.is_nearer(self, a: Crossing, b: Crossing) -> Bool {
  @distance_to(a) is some(first) and @distance_to(b) is some(second) and first < second
}

// A crossing's water runs from shore to shore. This is none if none of it is drawn.
fn Click.distance_to(self, crossing: Crossing) -> F64? {
  steps = @through.steps(sphere.arc(crossing.shore, crossing.far_shore, step_km))
  closest = steps.map(((from, to)) => closest_between(from, to, @position))
  closest.filter(water => @window.has(water)).map(water => (water - @position).length()).min()
}

fn closest_between(from: Position, to: Position, target: Position) -> Position {
  direction = (to - from).normalize() else return from
  from + direction * (target - from).dot(direction).clamp(0.0, (to - from).length())
}
