import ./samples { flight_through }

// Three flocks fly south at 0°, 20° and 40° east, and the largest flies from the first to the
// second.
fn sample_flights() -> List<Flight> {
  [
    flight_through([(10.0, 0.0), (-10.0, 0.0)], 1),
    flight_through([(10.0, 20.0), (-10.0, 20.0)], 20),
    flight_through([(0.0, 0.0), (0.0, 20.0)], 4000),
    flight_through([(10.0, 40.0), (-10.0, 40.0)], 300),
  ]
}

fn census_at(longitudes: [F64]) -> Census {
  Census(longitudes.map(east => sphere.at_degrees(0.0, east)), sample_flights())
}

fn rows_of(census: Census) -> List<(Int, Int, Int)> {
  census.rows.map(row => (Int(row.lookout), row.hawks, row.only_here))
}

test "a flock that two lookouts see counts once, and is only here at neither" {
  census = census_at([0.0, 20.0])
  expect rows_of(census) == [(1, 4020, 20), (0, 4001, 1)]
  expect census.seen_hawks == 4021 and census.seen_flocks == 3 and census.all_hawks == 4321
  expect census.unseen == [3]
}

test "lookouts that tie stay in order, even if they see nothing" {
  expect rows_of(census_at([90.0, 41.0, 80.0, 40.0]))
    == [(1, 300, 0), (3, 300, 0), (0, 0, 0), (2, 0, 0)]
}

test "with no lookouts, every flock is unseen, largest first" {
  census = census_at([])
  expect census.rows.is_empty() and census.seen_hawks == 0 and census.unseen == [2, 3, 1, 0]
}
