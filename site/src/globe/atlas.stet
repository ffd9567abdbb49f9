// Which planet is on show. Its number is in the address, so a link or Back leads to the same one.
pub module

import router
import ./migration
import ./planet
import ./routes { WaterCost }

const first_seed: u32 = 2

pub live seed = seed_in(router.query("planet")) else first_seed
pub live world = planet.invent(@seed)

pub var water_cost: WaterCost = migration.usual_water_cost

// Routes follow from the planet and the cost of water. package.stet keeps the camera out of reach.
pub live flights = @world.flights(@water_cost)
pub live streams = migration.streams(@flights)

pub fn set_water_cost(cost: Int) { @water_cost = WaterCost.of(cost) else return }

fn seed_in(text: Str?) -> u32? { u32.of(try (try text).to_int()) }

pub fn visit_new_planet() {
  next = (Int(@seed) + 1 + Random.below(99_998)) % 100_000
  router.push("/?planet={next}")
}
