// Which crossing or kept lookout a click is meant for, going by how the map is drawn.
import ./globe/crossings { Crossing }
import ./lens { Frame, Lens }
import ./projection { Position }
import ./globe/sphere { Point }

// This is in the picture's units.
const farthest = 12.0

// Steps this short stay small on the screen, even where a map stretches most.
const step_km = 2.0

// `window` is the part of the picture that's on the screen.
pub data Click { position: Position, through: Lens, window: Frame }

pub type Mark = water(Crossing) | pin(Point)

// Where a click on it posts the lookout.
pub fn Mark.place(self) -> Point {
  match self {
    :water(crossing) => crossing.shore
    :pin(place) => place
  }
}

// They're in the order that ties are settled in.
pub fn marks(straits: [Crossing], pins: [Point]) -> List<Mark> {
  straits.map(crossing => Mark.water(crossing)) + pins.map(place => Mark.pin(place))
}

// The position in `all` of the mark that the click is meant for.
pub fn Click.nearest(self, all: [Mark]) -> Size? {
  // It finds a mark just if one is in reach. None is nearer, and no earlier one is as near.
  claim (result is none) == (every mark in all { not @reaches(mark) })
  claim if result is some(found) {
    found < all.size
      and @reaches(all[found])
      and (every other in all { not @is_nearer(other, all[found]) })
      and (every other in all[..found] { @distance_to(other) != @distance_to(all[found]) })
  }

  var best: (Size, F64)? = none
  for done, mark in all {
    invariant if best is some((found, least)) {
      found < done
        and least <= farthest
        and @distance_to(all[found]) == least
        and (every other in all[..done] { not @is_nearer(other, all[found]) })
        and (every other in all[..found] { @distance_to(other) != least })
    } else {
      every other in all[..done] { not @reaches(other) }
    }

    distance = @distance_to(mark) else continue
    if best is some((_, least)) and least <= distance { continue }
    if distance <= farthest { best = (done, distance) }
  }

  best?.0
}

// The 12 is README.md's, and is written out so that a change to `farthest` is refused.
spec fn Click.reaches(self, mark: Mark) -> Bool {
  @distance_to(mark) is some(distance) and distance <= 12.0
}

spec fn Click.is_nearer(self, a: Mark, b: Mark) -> Bool {
  @distance_to(a) is some(first) and @distance_to(b) is some(second) and first < second
}

// A crossing's water runs from shore to shore. This is none if no part of the mark is drawn.
fn Click.distance_to(self, mark: Mark) -> F64? {
  closest: List<Position> = match mark {
    :water(crossing) => {
      steps = @through.steps(sphere.arc(crossing.shore, crossing.far_shore, step_km))
      steps.map(((from, to)) => closest_between(from, to, @position))
    }
    :pin(place) => [try @through.position_of(place)]
  }

  closest.filter(part => @window.has(part)).map(part => (part - @position).length()).min()
}

fn closest_between(from: Position, to: Position, target: Position) -> Position {
  direction = (to - from).normalize() else return from
  from + direction * (target - from).dot(direction).clamp(0.0, (to - from).length())
}
