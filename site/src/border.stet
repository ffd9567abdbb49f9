// Closes the rings that the edge has cut, by following the sheet's border.
part of sheet

// A place on the border is its distance from the top left corner, going down the left edge first.
const perimeter = 6 * half_turn

fn border_place(spot: Spot) -> Int {
  claim 0 <= result < perimeter
  claim if spot.x.abs() == half_turn {
    border_spot(result) == spot and border_spot(result + perimeter) == spot
  }

  if spot.x < 0 { quarter_turn - spot.y } else { 3 * half_turn + quarter_turn + spot.y }
}

fn border_spot(place: Int) -> Spot {
  along = place.floor_mod(perimeter)
  if along < half_turn { return Spot { x: -half_turn, y: quarter_turn - along } }
  if along < 3 * half_turn { return Spot { x: along - 2 * half_turn, y: -quarter_turn } }
  if along < 4 * half_turn {
    return Spot { x: half_turn, y: along - 3 * half_turn - quarter_turn }
  }

  Spot { x: 5 * half_turn - along, y: quarter_turn }
}

// The points on the border between two places. They include any corner, since the step divides a
// side.
fn border_between(from: Int, to: Int) -> Line {
  require 0 <= from <= to <= 2 * perimeter

  claim follows_border([border_spot(from)] + result + [border_spot(to)])

  var line = List<Spot>()
  for step in from / longest_step + 1..to.ceil_div(longest_step) {
    invariant follows_border([border_spot(from)] + line)
    invariant ([border_spot(from)] + line).last()
      == border_spot(max(from, (step - 1) * longest_step))

    proof short_steps_follow_border(max(from, (step - 1) * longest_step), step * longest_step)
    line.push(border_spot(step * longest_step))
  }

  proof short_steps_follow_border(max(from, (to.ceil_div(longest_step) - 1) * longest_step), to)
  line
}

pub fn border() -> Line {
  claim not result.is_empty() and follows_border(result + [result[0]])

  [border_spot(0)] + border_between(0, perimeter)
}

// The way along the border from an exit to an entry. It runs backward only where a ring has crossed
// itself, so that the two have come out of turn.
fn link(from: Int, to: Int) -> Line {
  require 0 <= from <= 2 * perimeter, 0 <= to <= 2 * perimeter

  claim follows_border([border_spot(from)] + result + [border_spot(to)])

  if from <= to { border_between(from, to) } else { border_between(to, from).reversed() }
}

// Round the border, exits and entries take turns, so the nth exit leads to the nth entry. If the
// region has the top edge then an entry comes first, and each exit leads to the one after.
fn join_along_border(pieces: [Line], has_top: Bool) -> List<Line> {
  proved require every piece in pieces { is_cut(piece) }

  claim every step: Step {
    if is_inland(step) { times_round(step, result) == times_along(step, pieces) }
  }

  by_exit = pieces.sorted_by(exit_place)
  by_entry = List.filled_by(pieces.size, i => i).sorted_by(i => entry_place(by_exit[i]))
  var next = List<Int>(), links = List<Line>()
  for rank, piece in by_exit {
    invariant next.size == rank and links.size == rank
    invariant every i in 0..rank {
      next[i] == by_entry[if not has_top { i } else if i + 1 == pieces.size { 0 } else { i + 1 }]
    }

    invariant every i in 0..rank { leads(by_exit[i], links[i], by_exit[next[i]]) }

    partner = if has_top { rank + 1 } else { rank }
    (place, laps) = if partner == pieces.size { (0, 1) } else { (partner, 0) }
    next.push(by_entry[place])
    links.push(link(exit_place(piece), entry_place(by_exit[next[rank]]) + perimeter * laps))
  }

  follow_links(by_exit, links, next)
}

fn exit_place(piece: Line) -> Int { border_place(piece[piece.size - 1]) }
fn entry_place(piece: Line) -> Int { border_place(piece[0]) }

// Each piece leads by its link to the next. No two lead to the same one, so every chain of them
// comes back to where it began.
fn follow_links(pieces: [Line], links: [Line], next: [Int]) -> List<Line> {
  proved require links.size == pieces.size
    and next.size == pieces.size
    and next.all_distinct(i => i)
  proved require every i in 0..pieces.size {
    0 <= next[i] < pieces.size and leads(pieces[i], links[i], pieces[next[i]])
  }

  claim every step: Step {
    if is_inland(step) { times_round(step, result) == times_along(step, pieces) }
  }

  var areas = List<Line>(), is_used = List.filled(pieces.size, false)
  spec var unused = pieces
  while is_used.find(false) is some(first) {
    // Chains are used whole, and each inland step is either in an area or in an unused piece.
    invariant is_used.size == pieces.size and unused.size == pieces.size
    invariant every j in 0..pieces.size {
      if is_used[j] { unused[j].is_empty() } else { unused[j] == pieces[j] }
    }

    invariant every j in 0..pieces.size {
      if is_used[next[j]] { is_used[j] }
    }

    invariant every step: Step {
      if is_inland(step) {
        times_round(step, areas) + times_along(step, unused) == times_along(step, pieces)
      }
    }

    var area = List<Spot>(), i: Int = first
    while not is_used[i] {
      invariant is_used.size == pieces.size and unused.size == pieces.size and 0 <= i < pieces.size
      invariant every j in 0..pieces.size {
        if is_used[j] { unused[j].is_empty() } else { unused[j] == pieces[j] }
      }

      // The only used piece that this chain can run into is its own first one.
      invariant i == first or not is_used[i]
      invariant if is_used[first] {
        area.first() == pieces[first][0]
      } else {
        area.is_empty() and i == first
      }

      invariant every j in 0..pieces.size {
        if next[j] == first {
          if is_used[first] and i == first { is_used[j] }
        } else if is_used[next[j]] or next[j] == i {
          is_used[j]
        }
      }

      invariant every step: Step {
        if is_inland(step) {
          times_round(step, areas) + times(step, area + [pieces[i][0]]) + times_along(step, unused)
            == times_along(step, pieces)
        }
      }

      prove every step: Step {
        if is_inland(step) {
          times(step, area + pieces[i] + links[i] + [pieces[next[i]][0]])
            == times(step, area + [pieces[i][0]]) + times(step, pieces[i])
        }
      } by {
        if is_inland(step) {
          link_adds_nothing(step, area, pieces[i], links[i], pieces[next[i]])
        }
      }

      is_used[i] = true
      spec unused[i] = []
      area.extend(pieces[i] + links[i])
      i = next[i]
    }

    areas.push(area)
  }

  areas
}
