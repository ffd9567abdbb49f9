// The lookouts that the viewer has kept, which the browser remembers.
import browser
import json
import storage
import ./globe/atlas
import ./roster { Kept, Roster }
import ./globe/sphere { Point }
import ./wording { Name }

const storage_key = "lookouts"

// Each change is made to the newest that's saved, which may be another tab's.
live by_planet = storage.slot(storage_key, Map<u32, Roster>())

pub fn kept_on(planet: u32) -> Roster { @by_planet.value.get(planet) else Roster() }

pub live kept = kept_on(atlas.seed)
pub live places = @kept.places()

// The lookout that another tab's save took from a place, as it was just before.
pub fn removed_by(event: StorageEvent, planet: u32, place: Point) -> Kept? {
  if event.key != storage_key or saved_at(event.new_value, planet, place) is not none {
    return none
  }

  saved_at(event.old_value, planet, place)
}

fn saved_at(text: Str?, planet: u32, place: Point) -> Kept? {
  (try json.try_decode<Map<u32, Roster>>(try text)).get(planet)?.at(place)
}

pub fn keep(lookout: Kept) {
  planet = atlas.seed
  @by_planet.change(all => all.get_or_insert(planet, Roster()).keep(lookout))
}

pub fn remove(lookout: Kept) {
  planet = atlas.seed
  @by_planet.change(all => all.get_or_insert(planet, Roster()).remove(lookout))
}

pub fn rename(lookout: Kept, name: Name) {
  planet = atlas.seed
  @by_planet.change(all => all.get_or_insert(planet, Roster()).rename(lookout, name))
}
