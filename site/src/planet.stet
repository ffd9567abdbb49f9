// Everything about a planet that follows from its number.
import ./lands { Land }
import ./names
import ./terrain { Terrain }

pub data Planet { seed: u32, name: Text, terrain: Terrain, lands: List<Land> }

pub fn invent(seed: u32) -> Planet {
  ground = terrain.invent(seed)
  Planet { seed, name: names.places(seed, 0)[0], lands: lands.find(ground, seed), terrain: ground }
}
