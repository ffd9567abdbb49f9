// Everything about a planet that follows from its number.
import ./airways { Airways }
import ./crossings { Crossing }
import ./flocks { Flock }
import ./lands { Land }
import ./migration { Flight }
import ./names
import ./routes { WaterCost }
import ./terrain { Terrain }

pub data Planet {
  seed: u32,
  name: Text,
  terrain: Terrain,
  lands: List<Land>,
  flocks: List<Flock>,
  sky: Airways,
  crossings: List<Crossing>,
}

pub fn invent(seed: u32) -> Planet {
  ground = terrain.invent(seed)
  named = lands.find(ground, seed)
  hatched = flocks.hatch(named, seed)
  sky = migration.chart_for(hatched, ground)
  usual = migration.fly(hatched, sky, migration.usual_water_cost)
  Planet {
    seed,
    crossings: crossings.find(ground, usual, names.crossings(seed)),
    name: names.planet(seed),
    terrain: ground,
    lands: named,
    flocks: hatched,
    sky,
  }
}

pub fn Planet.flights(self, water_cost: WaterCost) -> List<Flight> {
  migration.fly(@flocks, @sky, water_cost)
}
