import ./samples { flight_through }
import ./sphere { at_degrees }

// A degree is 104.7 km, so a lookout sees 2.86 degrees.
fn flights() -> List<Flight> {
  [
    flight_through([(20.0, 180.0), (-20.0, 180.0)], 5),
    flight_through([(20.0, -177.2), (0.0, -177.2), (-20.0, -177.2)], 70),
    flight_through([(20.0, 177.1), (-20.0, 177.1)], 900),
    flight_through([(20.0, 180.0), (3.0, 180.0)], 4000),
  ]
}

test "a lookout counts the flocks in sight, even in mid-leg or across the date line" {
  expect tally(at_degrees(0.0, 180.0), flights()) == Tally { flights: [1, 0], hawks: 75 }
}

test "a flock that passes twice is counted once" {
  there_and_back = flight_through([(10.0, 0.0), (-10.0, 0.0), (10.0, 1.0)], 33)
  expect tally(at_degrees(0.0, 0.0), [there_and_back]) == Tally { flights: [0], hawks: 33 }
}

expect tally(at_degrees(0.0, 0.0), flights()) == Tally { flights: [], hawks: 0 }
expect tally(sphere.north_pole, []) == Tally { flights: [], hawks: 0 }
