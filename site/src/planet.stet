// Everything about a planet that follows from its number.
import ./airways { Airways }
import ./flocks { Flock }
import ./lands { Land }
import ./migration { Flight }
import ./names
import ./routes { WaterCost }
import ./terrain { Terrain }

pub data Planet {
  seed: u32,
  name: Text,
  terrain: Terrain,
  lands: List<Land>,
  flocks: List<Flock>,
  sky: Airways,
}

pub fn invent(seed: u32) -> Planet {
  ground = terrain.invent(seed)
  named = lands.find(ground, seed)
  hatched = flocks.hatch(named, seed)
  sky = migration.chart_for(hatched, ground)
  Planet {
    seed,
    name: names.places(seed, 0)[0],
    terrain: ground,
    lands: named,
    flocks: hatched,
    sky,
  }
}

pub fn Planet.flights(self, water_cost: WaterCost) -> List<Flight> {
  migration.fly(@flocks, @sky, water_cost)
}
