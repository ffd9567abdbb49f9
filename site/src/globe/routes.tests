fn network_of(size: Size, legs: [Leg]) -> Network {
  var network = Network(size)
  for leg in legs { network.add(leg) }
  network
}

const over_the_gulf = Leg { from: 0, to: 2, land_km: 100, water_km: 300 }
const to_the_cape = Leg { from: 0, to: 1, land_km: 600, water_km: 0 }
const over_the_strait = Leg { from: 1, to: 2, land_km: 380, water_km: 20 }
const coast = network_of(4, [over_the_gulf, to_the_cape, over_the_strait])

// The gulf costs 100 + 300 n and the strait 980 + 20 n, so the detour pays from n = 4.
expect coast.cheapest_route(0, 2, 3) == some([over_the_gulf])
expect coast.cheapest_route(0, 2, 4) == some([to_the_cape, over_the_strait])
expect coast.cheapest_route(1, 1, 4) == some([])
expect coast.cheapest_route(0, 3, 4) is none

type Waypoint = Int where 0 <= it <= 4

test "a route costs the least that trying every leg over and over can find" (
  drawn: List<(Waypoint, Waypoint, u8, u8)>,
  water_cost: WaterCost,
) {
  legs = drawn.map(((from, to, land_km, water_km)) => Leg { from, to, land_km, water_km })
  var least = Map<Int, Int>()
  least[0] = 0
  for _ in 0..5 {
    for leg in legs {
      cost = (least.get(leg.from) else continue) + leg.land_km + water_cost * leg.water_km
      least[leg.to] = min(cost, least.get(leg.to) else cost)
    }
  }

  route = network_of(5, legs).cheapest_route(0, 4, water_cost)
  expect route.map(found => found.sum(leg => leg.cost(water_cost))) == least.get(4)
}
