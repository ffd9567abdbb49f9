// A planet's flocks, each of which nests in the north and winters in the south.
pub module

import random
import ./lands { Land }
import ./names
import ./sphere { Point }

pub type Hawks = Int where 1 <= it <= 100_000

// `land` is the name of the land that it's in.
pub data Home { land: Text, place: Point }
pub data Flock { key name: Text, hawks: Hawks, summer: Home, winter: Home }

// Nothing lives on the ice.
const coldest_degrees = 68.0

// Flocks prefer a journey of about this length, as the crow flies.
const usual_journey_km = 11_000.0

pub fn hatch(lands: [Land], seed: u32) -> List<Flock> {
  var homes = lands.flat_map(land => land.inland.map(place => Home { land: land.name, place }))
  homes.retain(home => sphere.latitude(home.place).abs().to_degrees() < coldest_degrees)
  homes.sort_by(home => home.place.z)
  (southern, northern) = (homes[..homes.size / 3], homes[homes.size - homes.size / 4..])

  var rng = random.stream(seed, 2), flocks = List<Flock>()
  for name in names.flocks(edit rng) {
    summer = roomiest(rng.sample(northern, 6), flocks) else break
    winter = rng.sample(southern, 3).min_by(home => {
      (sphere.distance_km(summer.place, home.place) - usual_journey_km).abs()
    }) else break

    // Most flocks are small, and a few are very large.
    hawks = (1500.0 * 30.0.pow(rng.float())).to_int_clamped(1, 100_000)
    flocks.push(Flock { name, hawks, summer, winter })
  }

  flocks
}

// The nesting ground that's farthest from those of the other flocks.
fn roomiest(choices: [Home], others: [Flock]) -> Home? {
  choices.min_by(home => others.map(other => other.summer.place.dot(home.place)).max() else 0.0)
}
