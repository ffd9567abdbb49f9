// Invented names, which are easy to say and never repeat on one planet.
import random

const starts = [
  "Al", "Bre", "Cal", "Dun", "Esk", "Fal", "Gal", "Hal", "Is", "Jor", "Kel", "Lor", "Mar", "Nor",
  "Or", "Pel", "Quil", "Ros", "Sel", "Tor", "Ul", "Ves", "Wen", "Yar", "Zan",
]

const endings = [
  "ava", "mere", "ith", "ora", "und", "ene", "ria", "osk", "dal", "essa", "van", "ica",
]

// No two of a planet's names begin with the same letter.
fn places(seed: u32) -> List<Text> {
  var rng = random.stream(seed, 1)
  rng.sample(starts, starts.size).map(start => "{start}{endings[rng.below(endings.size)]}")
}

pub fn planet(seed: u32) -> Text { places(seed)[0] }
pub fn crossings(seed: u32) -> List<Text> { places(seed)[1..8] }
pub fn lands(seed: u32) -> List<Text> { places(seed)[8..] }

const plumages = [
  "Ashen", "Barred", "Copper", "Dusky", "Ember", "Frosted", "Gilded", "Hooded", "Ivory", "Juniper",
  "Kindled", "Long-tailed", "Marbled", "Night", "Ochre", "Pale", "Quiet", "Rufous", "Slate",
  "Tawny", "Umber", "Veiled", "Whistling", "Yellow-eyed",
]

const kinds = ["hawks", "kites", "buzzards", "harriers", "eagles"]

pub fn flocks(edit rng: random.Rng) -> List<Text> {
  plumages.map(plumage => "{plumage} {kinds[rng.below(kinds.size)]}")
}
