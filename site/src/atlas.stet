// Which planet is on show. Its number is in the address, so a link or Back leads to the same one.
import router
import ./planet

const first_seed: u32 = 7

pub live seed = seed_in(router.query("planet")) else first_seed
pub live world = planet.invent(@seed)

fn seed_in(text: Str?) -> u32? { u32.of(try (try text).to_int()) }

pub fn visit_new_planet() {
  next = (Int(@seed) + 1 + Random.below(99_998)) % 100_000
  router.push("/?planet={next}")
}
