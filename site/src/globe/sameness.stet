// When two points count as the same. There are four ways to ask, and each has its own job.
//
//   `bits_of`             The same to the last bit. It's for a view's key, and for skipping work.
//   `==`                  The very point. It picks out a crossing's shore, or one lookout of a list.
//   `is_one_place`        One place, in any of its forms. That's what can be kept only once.
//   `share_coordinates`   Their cards read the same. That's all that a short link has to go by.
//
// Most places have one form. But the date line is both 180°E and 180°W, and a pole has every
// longitude. Those forms are one place, though they share neither a point nor their coordinates.
pub module

import vectors
import ./notation
import ./sphere { Point }

// Unlike the point itself, these tell 0 from -0, which can be the difference between 180°E and W.
pub fn bits_of(point: Point) -> (u64, u64, u64) { (point.x.bits(), point.y.bits(), point.z.bits()) }

pub proof fn same_bits_are_identical(a: Point, b: Point) {
  claim if bits_of(a) == bits_of(b) { identical(a, b) }
}

pub fn is_one_place(a: Point, b: Point) -> Bool { without_dust(a) == without_dust(b) }

// On the date line y should be 0, and at a pole so should x. Rounding leaves up to 1.3e-16 there,
// which differs from form to form. This clears that, and is only 6 nanometers on the ground.
const dust = 1e-15

// The forms of a place differ only in longitude, which plays no part in z.
fn without_dust(point: Point) -> Point {
  vectors.vec3(zero_if_dust(point.x), zero_if_dust(point.y), point.z)
}

fn zero_if_dust(n: F64) -> F64 {
  if n.abs() < dust { 0.0 } else { n }
}

pub fn share_coordinates(a: Point, b: Point) -> Bool {
  notation.coordinates(a) == notation.coordinates(b)
}

// Whether `other` is another form of `point`'s place, and will do in its stead. It won't if `point`
// is itself listed. That's because an old list of lookouts may have one place twice, and each of
// the two has to be found by its own point.
pub fn stands_in_for(other: Point, point: Point, listed: [Point]) -> Bool {
  is_one_place(other, point) and not listed.has(point)
}

// Where a list has this very point, or else the first other form of its place.
pub fn find(point: Point, listed: [Point]) -> Size? {
  listed.find_where(other => other == point or stands_in_for(other, point, listed))
}
