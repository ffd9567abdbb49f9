// What several lookouts see between them.
pub module

import ./lookout
import ./migration { Flight }
import ./sphere { Point }

// `lookout` is a position among the places that were counted from.
pub data Row { lookout: Size, hawks: Int, only_here: Int }

// `unseen` has the positions of the flights that no lookout sees.
pub data Census {
  rows: List<Row>,
  seen_hawks: Int,
  seen_flocks: Int,
  all_hawks: Int,
  unseen: List<Size>,
}

pub fn Census.new(places: [Point], flights: [Flight]) -> Census {
  // Each flock that any lookout sees is counted exactly once.
  claim result.seen_hawks
    == flights.sum(flight => if is_seen(flight, places) { flight.flock.hawks } else { 0 })
  claim result.seen_flocks == flights.count(flight => is_seen(flight, places))

  // The others are listed, once each and largest first.
  claim every i in result.unseen { i < flights.size }
  claim every i in 0..flights.size { result.unseen.has(i) == not is_seen(flights[i], places) }
  claim result.unseen.all_distinct(i => i)
  claim every row in 1..result.unseen.size {
    flights[result.unseen[row - 1]].flock.hawks >= flights[result.unseen[row]].flock.hawks
  }

  // However the lookouts overlap, no hawk is lost or made up.
  claim result.all_hawks == flights.sum(flight => flight.flock.hawks)
  claim result.seen_hawks + result.unseen.sum(i => flights[i].flock.hawks) == result.all_hawks
  claim result.seen_flocks + result.unseen.size == flights.size

  var unseen = List<Size>(), seen_hawks = 0
  for i, flight in flights {
    invariant unseen.all_distinct(row => row) and every row in unseen { row < i }
    invariant every row in 0..i { unseen.has(row) == not is_seen(flights[row], places) }
    invariant seen_hawks + unseen.sum(row => flights[row].flock.hawks)
      == flights[..i].sum(done => done.flock.hawks)

    if places.any(place => lookout.is_seen(flight, place)) {
      seen_hawks += flight.flock.hawks
    } else {
      unseen.push(i)
    }
  }

  unseen.sort_by(i => -flights[i].flock.hawks)
  Census {
    rows: compare(places, flights),
    seen_hawks,
    seen_flocks: flights.size - unseen.size,
    all_hawks: flights.sum(flight => flight.flock.hawks),
    unseen,
  }
}

spec fn is_seen(flight: Flight, places: [Point]) -> Bool {
  any place in places { lookout.passes(flight, place) }
}

fn compare(places: [Point], flights: [Flight]) -> List<Row> {
  // There's a row for each lookout, with its own count and the hawks that no other sees.
  claim result.size == places.size
  claim every row in result {
    row.lookout < places.size
      and row.hawks == lookout.tally(places[row.lookout], flights).hawks
      and row.only_here == hawks_only_at(row.lookout, places, flights)
  }

  // The busiest comes first, and ties stay in the order that they were given.
  claim every i in 1..result.size {
    (above, below) = (result[i - 1], result[i])
    above.hawks > below.hawks or (above.hawks == below.hawks and above.lookout < below.lookout)
  }

  rows = List.filled_by(places.size, i => row_for(i, places, flights))
  rows.sorted_by(row => (-row.hawks, row.lookout))
}

spec fn hawks_only_at(here: Int, places: [Point], flights: [Flight]) -> Int {
  flights.sum(flight => {
    is_only_here = every i, place in places { lookout.passes(flight, place) == (i == here) }
    if is_only_here { flight.flock.hawks } else { 0 }
  })
}

fn row_for(here: Size, places: [Point], flights: [Flight]) -> Row {
  claim result.lookout == here and result.hawks == lookout.tally(places[here], flights).hawks
  claim result.only_here == hawks_only_at(here, places, flights)

  var only_here = 0
  for flight in flights {
    if not lookout.is_seen(flight, places[here]) { continue }
    is_shared = any i, place in places { i != here and lookout.is_seen(flight, place) }
    if not is_shared { only_here += flight.flock.hawks }
  }

  Row { lookout: here, hawks: lookout.tally(places[here], flights).hawks, only_here }
}
