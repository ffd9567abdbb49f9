// Everything about a planet that follows from its number.
pub module

import ./airways { Airways }
import ./crossings { Crossing }
import ./flocks { Flock }
import ./lands { Land }
import ./migration { Flight }
import ./names
import ./routes { WaterCost }
import ./terrain { Terrain }

pub type Planet {
  pub readonly seed: u32,
  pub readonly name: Text,
  pub readonly terrain: Terrain,
  pub readonly lands: List<Land>,
  pub readonly flocks: List<Flock>,
  pub readonly sky: Airways,
  pub readonly crossings: List<Crossing>,
}
  // Hawks choose their routes over the ground that's drawn.
  claim @sky.is_charted_on(@terrain.height)

  // Every great crossing has a different land on each shore.
  claim every crossing in @crossings { @terrain.height.parts(crossing.shore, crossing.far_shore) }

pub fn invent(seed: u32) -> Planet {
  ground = terrain.invent(seed)
  named = lands.find(ground, seed)
  hatched = flocks.hatch(named, seed)
  sky = migration.chart_for(hatched, ground)
  usual = migration.fly(hatched, sky, ground.height, migration.usual_water_cost)
  Planet {
    seed,
    crossings: crossings.find(ground, usual, names.crossings(seed)),
    name: names.planet(seed),
    terrain: ground,
    lands: named,
    flocks: hatched,
    sky,
  }
}

pub fn Planet.flights(self, water_cost: WaterCost) -> List<Flight> {
  // Each of the planet's flocks has one flight, which is its cheapest at this cost of water.
  claim result.size == @flocks.size
  claim every i, flight in result {
    identical(flight.flock, @flocks[i])
      and flight.is_cheapest(@sky, @terrain.height, water_cost)
      and flight.stops_at(@sky.waypoints)
  }

  // No flock's route costs more than the beeline on its card.
  claim every flight in result {
    routes.effort(flight.legs, water_cost)
      <= migration.beeline_effort(flight.flock, @terrain.height, water_cost)
  }

  migration.fly(@flocks, @sky, @terrain.height, water_cost)
}
