// Invents a planet's ground from its number. Continents grow on plates, and the rift between two
// plates is flooded, which is where the straits come from.
pub module

import random
import vectors
import extra/perlin { Noise }
import ./field { Field }
import ./sphere { Point, Ring }

// Height is above 0 on land. The other lists are scenery, which hawks ignore.
pub data Terrain {
  height: Field,
  coasts: List<Ring>,
  shallows: List<Ring>,
  forests: List<Ring>,
  hills: List<Ring>,
  peaks: List<Ring>,
  ice: List<Ring>,
}

// Nodes are about 100 km apart for the coasts, and twice that for the scenery.
const coast_detail = 104
const scenery_detail = 52

pub fn invent(seed: u32) -> Terrain {
  crust = Crust(seed)
  height = Field.of(coast_detail, point => crust.height_at(point))
  (rain, folds) = (noise(seed, 5, 0.75, 3), noise(seed, 6, 1.3, 3))

  depth = Field.of(scenery_detail, point => height.at(point))
  forest = inland(height, point => sample(rain, point) * 0.3 + rain_belt(point))
  ranges =
    inland(height, point => min(0.03 - sample(folds, point).abs() * 0.3, height.at(point) - 0.04))
  ice = inland(height, point => point.z.abs() - 0.93 + sample(rain, point) * 0.06)
  Terrain {
    coasts: height.contours(0.0),
    shallows: without_specks(depth.contours(-0.035)),
    forests: without_specks(forest.contours(0.0)),
    hills: without_specks(ranges.contours(0.0)),
    peaks: without_specks(ranges.contours(0.02)),
    ice: without_specks(ice.contours(0.0)),
    height,
  }
}

// A plate's continent reaches this far from its center, unless it meets a rift first.
data Plate { center: Point, reach: F64 }
data Crust { plates: List<Plate>, warps: List<Noise>, roughness: Noise }

fn Crust.new(seed: u32) -> Crust {
  var rng = random.new(seed)

  // One continent always lies on the north pole, for Mercator's map to exaggerate.
  var plates: List<Plate> = [
    Plate { center: sphere.at_degrees(82.0, rng.float() * 360.0), reach: 0.4 },
  ]
  for (latitude, count) in [(42.0, 3), (4.0, 4), (-38.0, 3)] {
    start = rng.float()
    for i in 0..count {
      longitude = (start + F64(i) + rng.float() * 0.5) * 360.0 / F64(count)
      center = sphere.at_degrees(latitude + rng.float() * 16.0 - 8.0, longitude)
      plates.push(Plate { center, reach: 0.36 + rng.float() * 0.2 })
    }
  }

  Crust {
    plates,
    warps: List.filled_by(3, axis => noise(seed, axis, 1.0, 2)),
    roughness: noise(seed, 4, 0.6, 5),
  }
}

fn Crust.height_at(self, point: Point) -> F64 {
  push = vectors.vec3(sample(@warps[0], point), sample(@warps[1], point), sample(@warps[2], point))
  warped = (point + push * 0.3).normalize_or_zero()

  // These say how far inside the two nearest continents the point is.
  var first = -2.0, second = -2.0
  for plate in @plates {
    inside = plate.reach - (warped - plate.center).length()
    second = max(second, min(first, inside))
    first = max(first, inside)
  }

  from_rift = (first - second) / 2.0
  rough = min(first, from_rift - 0.075) + sample(@roughness, point) * 0.28
  min(rough, from_rift - 0.025)
}

fn noise(seed: u32, use: Int, spacing: F64, octaves: perlin.Octaves) -> Noise {
  Noise { grid_spacing: spacing, seed: u64(seed) * 8 + u64(use), octaves, gain: 0.58 }
}

fn sample(source: Noise, point: Point) -> F64 { source.sample_3d(point.x, point.y, point.z) }

// It's wet at the equator and at 55 degrees, and dry between them and at the poles.
fn rain_belt(point: Point) -> F64 { (sphere.latitude(point) * 6.5).cos() * 0.06 }

// A field that's above 0 where `amount` is, but only a little way in from the coast.
fn inland(height: Field, amount: fn(Point) -> F64) -> Field {
  Field.of(scenery_detail, point => {
    ground = height.at(point) - 0.012
    if ground < -0.03 { ground } else { min(ground, amount(point)) }
  })
}

// A ring round one or two nodes would be drawn as a dot.
fn without_specks(rings: [Ring]) -> List<Ring> { rings.filter(ring => ring.size > 8) }
