// Invented names, which are easy to say and never repeat on one planet.
import random

const starts = [
  "Al", "Bre", "Cal", "Dun", "Esk", "Fal", "Gal", "Hal", "Is", "Jor", "Kel", "Lor", "Mar", "Nor",
  "Or", "Pel", "Quil", "Ros", "Sel", "Tor", "Ul", "Ves", "Wen", "Yar", "Zan",
]

const endings = [
  "ava", "mere", "ith", "ora", "und", "ene", "ria", "osk", "dal", "essa", "van", "ica",
]

// A planet's places take their names from this list in turn, and no two begin with the same letter.
pub fn places(seed: u32, use: Int) -> List<Text> {
  var rng = random.stream(seed, use)
  rng.sample(starts, starts.size).map(start => "{start}{endings[rng.below(endings.size)]}")
}

const plumages = [
  "Ashen", "Barred", "Copper", "Dusky", "Ember", "Frosted", "Gilded", "Hooded", "Ivory", "Juniper",
  "Kindled", "Long-tailed", "Marbled", "Night", "Ochre", "Pale", "Quiet", "Rufous", "Slate",
  "Tawny", "Umber", "Veiled", "Whistling", "Yellow-eyed",
]

const kinds = ["hawks", "kites", "buzzards", "harriers", "eagles"]

pub fn flocks(edit rng: random.Rng) -> List<Text> {
  plumages.map(plumage => "{plumage} {kinds[rng.below(kinds.size)]}")
}
