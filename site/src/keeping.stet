// The lookouts that the viewer has kept, which the browser remembers.
import storage
import ./globe/atlas
import ./roster { Kept, Roster }
import ./globe/sphere { Point }
import ./wording { Name }

// Each change is made to the newest that's saved, which may be another tab's.
live by_planet = storage.slot("lookouts", Map<u32, Roster>())

pub live kept = @by_planet.value.get(atlas.seed) else Roster()
pub live places = @kept.lookouts.map(lookout => lookout.place)

pub fn keep(lookout: Kept) {
  planet = atlas.seed
  @by_planet.change(all => all.get_or_insert(planet, Roster()).keep(lookout))
}

pub fn remove(place: Point) {
  (planet, lookout) = (atlas.seed, @kept.at(place) else return)
  @by_planet.change(all => all.get_or_insert(planet, Roster()).remove(lookout.place))
}

pub fn rename(place: Point, name: Name) {
  (planet, lookout) = (atlas.seed, @kept.at(place) else return)
  @by_planet.change(all => all.get_or_insert(planet, Roster()).rename(lookout.place, name))
}
