// Lays the globe's lines and rings out on the sheet, and closes each ring that the edge has cut by
// following that edge.
import math { pi }
import extra/space { Mat3 }
import ./seam { Line, Spot, half_turn, quarter_turn }
import ./globe/sphere { Point, Ring }

pub const units_a_radian = F64(half_turn) / pi

// A step this long still looks smooth after a projection has bent it. It's two degrees.
const longest_step = 20_000

pub fn spot_of(point: Point) -> Spot {
  Spot {
    x: (sphere.longitude(point) * units_a_radian).round().to_int_clamped(-half_turn, half_turn),
    y: (sphere.latitude(point) * units_a_radian).round()
      .to_int_clamped(-quarter_turn, quarter_turn),
  }
}

// The pieces of a line, once the globe has been turned.
pub fn lay_line(points: [Point], turn: Mat3<F64>) -> List<Line> {
  claim every piece in result { not piece.is_empty() and seam.is_unbroken(piece) }
  claim every i in 1..result.size { seam.carries_on(result[i - 1], result[i]) }
  claim result.first()?.first() == points.first().map(point => spot_of(turn.apply(point)))
  claim result.last()?.last() == points.last().map(point => spot_of(turn.apply(point)))

  var previous = turn.apply(points.first() else return [])
  var line: Line = [spot_of(previous)]
  for point in points[1..] {
    next = turn.apply(point)
    extend(edit line, previous, next, 10)
    previous = next
  }

  seam.split(line)
}

// Near the sheet's poles a short step sweeps through many degrees of longitude, so it's halved
// until it doesn't. One that passes right over a pole never gets shorter, and runs along the pole's
// edge.
fn extend(edit line: Line, from: Point, to: Point, halvings_left: Int) {
  claim line.first() == (old line).first() and line.last() == spot_of(to)

  (start, end) = (line[line.size - 1], spot_of(to))
  sweep = wrapped(end.x - start.x)
  if sweep.abs() <= longest_step {
    line.push(end)
  } else if halvings_left > 0 {
    middle = (from + to).normalize_or_zero()
    extend(edit line, from, middle, halvings_left - 1)
    extend(edit line, middle, to, halvings_left - 1)
  } else {
    steps = sweep.abs().ceil_div(longest_step)
    for i in 1..steps {
      line.push(Spot { x: wrapped(start.x + sweep * i / steps), y: start.y })
    }

    line.push(end)
  }
}

fn wrapped(x: Int) -> seam.Across { (x + half_turn).floor_mod(2 * half_turn) - half_turn }

// `shores` are the lines to stroke, and `areas` the closed shapes to fill. Only the areas follow
// the map's edge, so the edge is never drawn as if it were a coast.
pub data Region { shores: List<Line>, areas: List<Line> }

pub fn lay_region(rings: [Ring], turn: Mat3<F64>) -> Region {
  region_of(rings.map(ring => lay_line(ring + [ring[0]], turn)))
}

// Each of the `rings` is given as the pieces that it was split into.
fn region_of(take rings: List<List<Line>>) -> Region {
  proved require every pieces in rings { is_split_ring(pieces) }

  // The shores that are stroked take just the steps that the rings do.
  claim every step: Step {
    times_along(step, result.shores) == (old rings).sum(pieces => times_along(step, pieces))
  }

  // No shore streaks across the map, and none stops short of the edge unless it's a loop.
  claim every shore in result.shores {
    seam.is_unbroken(shore) and (is_loop(shore) or is_cut(shore))
  }

  // Apart from short steps along the border, the shapes that are filled are outlined by just the
  // shores that are stroked. No stretch of coast is lost, doubled, turned round or made up.
  claim every step: Step {
    if is_inland(step) {
      times_round(step, result.areas) == times_along(step, result.shores)
    }
  }

  var whole = List<Line>(), cut = List<Line>()
  for done, ring in take rings {
    invariant every step: Step {
      times_along(step, whole) + times_along(step, cut)
        == (old rings)[..done].sum(pieces => times_along(step, pieces))
    }

    invariant every shore in whole { seam.is_unbroken(shore) and is_loop(shore) }
    invariant every shore in cut { seam.is_unbroken(shore) and is_cut(shore) }

    var pieces = ring
    last = pieces.pop() else continue
    if pieces.is_empty() {
      whole.push(last)
    } else {
      prove every step: Step {
        times(step, last + pieces[0][1..]) == times(step, last) + times(step, pieces[0])
      } by {
        times_join(step, last[..last.size - 1], pieces[0])
        prove last[..last.size - 1] + pieces[0] == last + pieces[0][1..]
        prove last[..last.size - 1] + [pieces[0][0]] == last
      }

      pieces[0] = last + pieces[0][1..]
      cut.append(pieces)
    }
  }

  shores = whole + cut

  // Measured from the bottom edge, a region's area comes out negative just if it has the top edge.
  has_top = shores.sum(area_below) < 0
  rest = if has_top and cut.is_empty() { [border()] } else { join_along_border(cut, has_top) }
  prove every step: Step {
    if is_inland(step) {
      times_round(step, whole) == times_along(step, whole)
        and times_round(step, rest) == times_along(step, cut)
    }
  } by {
    if is_inland(step) {
      loops_are_closed(step, whole)
      if has_top and cut.is_empty() { border_is_not_inland(step, rest[0] + [rest[0][0]]) }
    }
  }

  Region { shores, areas: whole + rest }
}

// Twice the area between a line and the bottom edge, which is negative where the line heads east.
fn area_below(line: Line) -> Int {
  var total = 0
  for i in 1..line.size {
    total += (line[i - 1].x - line[i].x) * (line[i - 1].y + line[i].y + half_turn)
  }

  total
}

// A place on the border is its distance from the top left corner, going down the left edge first.
const perimeter = 6 * half_turn

fn border_place(spot: Spot) -> Int {
  claim 0 <= result < perimeter
  claim if spot.x.abs() == half_turn {
    border_spot(result) == spot and border_spot(result + perimeter) == spot
  }

  if spot.x < 0 { quarter_turn - spot.y } else { 3 * half_turn + quarter_turn + spot.y }
}

fn border_spot(place: Int) -> Spot {
  along = place.floor_mod(perimeter)
  if along < half_turn { return Spot { x: -half_turn, y: quarter_turn - along } }
  if along < 3 * half_turn { return Spot { x: along - 2 * half_turn, y: -quarter_turn } }
  if along < 4 * half_turn {
    return Spot { x: half_turn, y: along - 3 * half_turn - quarter_turn }
  }

  Spot { x: 5 * half_turn - along, y: quarter_turn }
}

// The points on the border between two places. They include any corner, since the step divides a
// side.
fn border_between(from: Int, to: Int) -> Line {
  require 0 <= from <= to <= 2 * perimeter

  claim follows_border([border_spot(from)] + result + [border_spot(to)])

  var line = List<Spot>()
  for step in from / longest_step + 1..to.ceil_div(longest_step) {
    invariant follows_border([border_spot(from)] + line)
    invariant ([border_spot(from)] + line).last()
      == border_spot(max(from, (step - 1) * longest_step))

    proof short_steps_follow_border(max(from, (step - 1) * longest_step), step * longest_step)
    line.push(border_spot(step * longest_step))
  }

  proof short_steps_follow_border(max(from, (to.ceil_div(longest_step) - 1) * longest_step), to)
  line
}

pub fn border() -> Line {
  claim not result.is_empty() and follows_border(result + [result[0]])

  [border_spot(0)] + border_between(0, perimeter)
}

// The way along the border from an exit to an entry. It runs backward only where a ring has crossed
// itself, so that the two have come out of turn.
fn link(from: Int, to: Int) -> Line {
  require 0 <= from <= 2 * perimeter, 0 <= to <= 2 * perimeter

  claim follows_border([border_spot(from)] + result + [border_spot(to)])

  if from <= to { border_between(from, to) } else { border_between(to, from).reversed() }
}

// Round the border, exits and entries take turns, so the nth exit leads to the nth entry. If the
// region has the top edge then an entry comes first, and each exit leads to the one after.
fn join_along_border(pieces: [Line], has_top: Bool) -> List<Line> {
  proved require every piece in pieces { is_cut(piece) }

  claim every step: Step {
    if is_inland(step) { times_round(step, result) == times_along(step, pieces) }
  }

  by_exit = pieces.sorted_by(exit_place)
  by_entry = List.filled_by(pieces.size, i => i).sorted_by(i => entry_place(by_exit[i]))
  prove every i in by_entry { 0 <= i < pieces.size }
  prove by_entry.all_distinct(i => i)
  var next = List<Int>(), links = List<Line>()
  for rank, piece in by_exit {
    invariant next.size == rank and links.size == rank
    invariant every i in 0..rank {
      next[i] == by_entry[if not has_top { i } else if i + 1 == pieces.size { 0 } else { i + 1 }]
    }

    invariant every i in 0..rank { leads(by_exit[i], links[i], by_exit[next[i]]) }

    partner = if has_top { rank + 1 } else { rank }
    (place, laps) = if partner == pieces.size { (0, 1) } else { (partner, 0) }
    next.push(by_entry[place])
    links.push(link(exit_place(piece), entry_place(by_exit[next[rank]]) + perimeter * laps))
  }

  follow_links(by_exit, links, next)
}

fn exit_place(piece: Line) -> Int { border_place(piece[piece.size - 1]) }
fn entry_place(piece: Line) -> Int { border_place(piece[0]) }

// Each piece leads by its link to the next. No two lead to the same one, so every chain of them
// comes back to where it began.
fn follow_links(pieces: [Line], links: [Line], next: [Int]) -> List<Line> {
  proved require links.size == pieces.size
    and next.size == pieces.size
    and next.all_distinct(i => i)
  proved require every i in 0..pieces.size {
    0 <= next[i] < pieces.size and leads(pieces[i], links[i], pieces[next[i]])
  }

  claim every step: Step {
    if is_inland(step) { times_round(step, result) == times_along(step, pieces) }
  }

  var areas = List<Line>(), is_used = List.filled(pieces.size, false)
  spec var unused = pieces
  while is_used.find(false) is some(first) {
    invariant is_used.size == pieces.size and unused.size == pieces.size
    invariant every j in 0..pieces.size {
      if is_used[j] { unused[j].is_empty() } else { unused[j] == pieces[j] }
    }

    invariant every j in 0..pieces.size {
      if is_used[next[j]] { is_used[j] }
    }

    invariant every step: Step {
      if is_inland(step) {
        times_round(step, areas) + times_along(step, unused) == times_along(step, pieces)
      }
    }

    var area = List<Spot>(), i: Int = first
    while not is_used[i] {
      invariant is_used.size == pieces.size and unused.size == pieces.size and 0 <= i < pieces.size
      invariant every j in 0..pieces.size {
        if is_used[j] { unused[j].is_empty() } else { unused[j] == pieces[j] }
      }

      invariant i == first or not is_used[i]
      invariant if is_used[first] {
        area.first() == pieces[first][0]
      } else {
        area.is_empty() and i == first
      }

      invariant every j in 0..pieces.size {
        if next[j] == first {
          is_used[j] == (is_used[first] and i == first) or not is_used[first] or i != first
        } else if is_used[next[j]] or next[j] == i {
          is_used[j]
        }
      }

      invariant every step: Step {
        if is_inland(step) {
          times_round(step, areas) + times(step, area + [pieces[i][0]]) + times_along(step, unused)
            == times_along(step, pieces)
        }
      }

      prove every step: Step {
        if is_inland(step) {
          times(step, area + pieces[i] + links[i] + [pieces[next[i]][0]])
            == times(step, area + [pieces[i][0]]) + times(step, pieces[i])
        }
      } by {
        if is_inland(step) {
          link_adds_nothing(step, area, pieces[i], links[i], pieces[next[i]])
        }
      }

      is_used[i] = true
      spec unused[i] = []
      area.extend(pieces[i] + links[i])
      i = next[i]
    }

    areas.push(area)
  }

  areas
}

// The rest is for the claims, and is never run.

data Step { from: Spot, to: Spot }

// The step is short, and keeps to one side of the sheet. 20,000 units are two degrees.
spec fn is_along_border(from: Spot, to: Spot) -> Bool {
  is_on_side = from.x == to.x and from.x.abs() == half_turn
  is_on_end = from.y == to.y and from.y.abs() == quarter_turn
  (is_on_side or is_on_end) and (to.x - from.x).abs() + (to.y - from.y).abs() <= 20_000
}

spec fn is_inland(step: Step) -> Bool {
  step.from != step.to and not is_along_border(step.from, step.to)
}

spec fn follows_border(line: [Spot]) -> Bool {
  every i in 1..line.size { is_along_border(line[i - 1], line[i]) }
}

spec fn is_loop(line: [Spot]) -> Bool { not line.is_empty() and line.first() == line.last() }

spec fn is_cut(line: [Spot]) -> Bool {
  not line.is_empty() and line[0].x.abs() == half_turn and line[line.size - 1].x.abs() == half_turn
}

spec fn is_split_ring(pieces: [Line]) -> Bool {
  (every piece in pieces { not piece.is_empty() and seam.is_unbroken(piece) })
    and (every i in 1..pieces.size { seam.carries_on(pieces[i - 1], pieces[i]) })
    and pieces.first()?.first() == pieces.last()?.last()
}

spec fn leads(piece: [Spot], way: [Spot], next: [Spot]) -> Bool {
  not piece.is_empty()
    and not next.is_empty()
    and follows_border([piece[piece.size - 1]] + way + [next[0]])
}

// How many times a line takes a step.
spec fn times(step: Step, line: [Spot]) -> Int {
  if line.size < 2 { return 0 }
  is_last = line[line.size - 2] == step.from and line[line.size - 1] == step.to
  times(step, line[..line.size - 1]) + if is_last { 1 } else { 0 }
}

spec fn times_along(step: Step, lines: [Line]) -> Int { lines.sum(line => times(step, line)) }

// A shape that's filled has one more side, from its last corner back to its first.
spec fn times_round(step: Step, areas: [Line]) -> Int {
  areas.sum(area => if area.is_empty() { 0 } else { times(step, area + [area[0]]) })
}

proof fn short_steps_follow_border(from: Int, to: Int) {
  require 0 <= from <= to <= 2 * perimeter, to <= (from / longest_step + 1) * longest_step

  claim is_along_border(border_spot(from), border_spot(to))
}

proof fn times_join(step: Step, a: [Spot], b: [Spot]) {
  require not b.is_empty()

  claim times(step, a + b) == times(step, a + [b[0]]) + times(step, b)

  if b.size > 1 { times_join(step, a, b[..b.size - 1]) }
}

proof fn border_is_not_inland(step: Step, line: [Spot]) {
  require is_inland(step), follows_border(line)

  claim times(step, line) == 0

  if line.size > 1 { border_is_not_inland(step, line[..line.size - 1]) }
}

proof fn link_adds_nothing(step: Step, area: [Spot], piece: [Spot], way: [Spot], next: [Spot]) {
  require is_inland(step), leads(piece, way, next)

  claim times(step, area + piece + way + [next[0]])
    == times(step, area + [piece[0]]) + times(step, piece)

  onward = [piece[piece.size - 1]] + way + [next[0]]
  border_is_not_inland(step, onward)
  times_join(step, area, piece)
  times_join(step, area + piece[..piece.size - 1], onward)
  prove area + piece[..piece.size - 1] + onward == area + piece + way + [next[0]]
  prove area + piece[..piece.size - 1] + [onward[0]] == area + piece
}

proof fn loops_are_closed(step: Step, loops: [Line]) {
  require is_inland(step), every line in loops { is_loop(line) }

  claim times_round(step, loops) == times_along(step, loops)

  if loops.size > 0 { loops_are_closed(step, loops[..loops.size - 1]) }
}
