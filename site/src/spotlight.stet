// Which flights stand out, both as bold routes and as flying birds.
import ./globe/atlas
import ./following
import ./globe/migration { Flight }
import ./posting

pub type Spotlight = on_all | in_sight(List<Flight>) | followed(Flight)

// A followed flock comes first, and then those that her lookout sees, if there are any.
pub live current: Spotlight = match following.flight {
  some(flight) => :followed(flight)
  none if posting.tally.flights.is_empty() => :on_all
  none => :in_sight(posting.tally.flights.map(i => atlas.flights[i]))
}

pub live flights: List<Flight> = match @current {
  :on_all => atlas.flights
  :in_sight(seen) => seen
  :followed(flight) => [flight]
}

pub live streams = if @current is :on_all { atlas.streams } else { migration.streams(@flights) }
