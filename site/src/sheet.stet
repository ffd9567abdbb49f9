// Lays the globe's lines and rings out on the sheet, and closes each ring that the edge has cut by
// following that edge.
import math { pi }
import extra/space { Mat3 }
import ./seam { Line, Spot, half_turn, quarter_turn }
import ./globe/sphere { Point, Ring }

pub const units_a_radian = F64(half_turn) / pi

// A step this long still looks smooth after a projection has bent it. It's two degrees.
const longest_step = 20_000

pub fn spot_of(point: Point) -> Spot {
  Spot {
    x: (sphere.longitude(point) * units_a_radian).round().to_int_clamped(-half_turn, half_turn),
    y: (sphere.latitude(point) * units_a_radian).round()
      .to_int_clamped(-quarter_turn, quarter_turn),
  }
}

// The pieces of a line, once the globe has been turned.
pub fn lay_line(points: [Point], turn: Mat3<F64>) -> List<Line> {
  var previous = turn.apply(points.first() else return [])
  var line: Line = [spot_of(previous)]
  for point in points[1..] {
    next = turn.apply(point)
    extend(edit line, previous, next, 10)
    previous = next
  }

  seam.split(line)
}

// Near the sheet's poles a short step sweeps through many degrees of longitude, so it's halved
// until it doesn't. One that passes right over a pole never gets shorter, and runs along the pole's
// edge.
fn extend(edit line: Line, from: Point, to: Point, halvings_left: Int) {
  (start, end) = (line[line.size - 1], spot_of(to))
  sweep = wrapped(end.x - start.x)
  if sweep.abs() <= longest_step {
    line.push(end)
  } else if halvings_left > 0 {
    middle = (from + to).normalize_or_zero()
    extend(edit line, from, middle, halvings_left - 1)
    extend(edit line, middle, to, halvings_left - 1)
  } else {
    steps = sweep.abs().ceil_div(longest_step)
    for i in 1..steps {
      line.push(Spot { x: wrapped(start.x + sweep * i / steps), y: start.y })
    }

    line.push(end)
  }
}

fn wrapped(x: Int) -> seam.Across { (x + half_turn).floor_mod(2 * half_turn) - half_turn }

// `shores` are the lines to stroke, and `areas` the closed shapes to fill. Only the areas follow
// the map's edge, so the edge is never drawn as if it were a coast.
pub data Region { shores: List<Line>, areas: List<Line> }

pub fn lay_region(rings: [Ring], turn: Mat3<F64>) -> Region {
  var whole = List<Line>(), cut = List<Line>()
  for ring in rings {
    var pieces = lay_line(ring + [ring[0]], turn)
    last = pieces.pop() else continue
    if pieces.is_empty() {
      whole.push(last)
    } else {
      pieces[0] = last + pieces[0][1..]
      cut.append(pieces)
    }
  }

  shores = whole + cut

  // Measured from the bottom edge, a region's area comes out negative just if it has the top edge.
  has_top = shores.sum(area_below) < 0
  rest = if has_top and cut.is_empty() { [border()] } else { join_along_border(cut, has_top) }
  Region { shores, areas: whole + rest }
}

// Twice the area between a line and the bottom edge, which is negative where the line heads east.
fn area_below(line: Line) -> Int {
  var total = 0
  for i in 1..line.size {
    total += (line[i - 1].x - line[i].x) * (line[i - 1].y + line[i].y + half_turn)
  }

  total
}

// A place on the border is its distance from the top left corner, going down the left edge first.
const perimeter = 6 * half_turn

fn border_place(spot: Spot) -> Int {
  if spot.x < 0 { quarter_turn - spot.y } else { 3 * half_turn + quarter_turn + spot.y }
}

fn border_spot(place: Int) -> Spot {
  along = place.floor_mod(perimeter)
  if along < half_turn { return Spot { x: -half_turn, y: quarter_turn - along } }
  if along < 3 * half_turn { return Spot { x: along - 2 * half_turn, y: -quarter_turn } }
  if along < 4 * half_turn {
    return Spot { x: half_turn, y: along - 3 * half_turn - quarter_turn }
  }

  Spot { x: 5 * half_turn - along, y: quarter_turn }
}

// The points on the border between two places. They include any corner, since the step divides a
// side.
fn border_between(from: Int, to: Int) -> Line {
  var line = List<Spot>()
  for step in from / longest_step + 1..to.ceil_div(longest_step) {
    line.push(border_spot(step * longest_step))
  }

  line
}

pub fn border() -> Line { [border_spot(0)] + border_between(0, perimeter) }

// The way along the border from an exit to an entry. It runs backward only where a ring has crossed
// itself, so that the two have come out of turn.
fn link(from: Int, to: Int) -> Line {
  if from <= to { border_between(from, to) } else { border_between(to, from).reversed() }
}

// Round the border, exits and entries take turns, so the nth exit leads to the nth entry. If the
// region has the top edge then an entry comes first, and each exit leads to the one after.
fn join_along_border(pieces: [Line], has_top: Bool) -> List<Line> {
  exits = pieces.map(piece => border_place(piece[piece.size - 1]))
  entries = pieces.map(piece => border_place(piece[0]))
  numbers = List.filled_by(pieces.size, i => i)
  by_entry = numbers.sorted_by(i => entries[i])

  var next = List.filled(pieces.size, 0), links = List.filled(pieces.size, List<Spot>())
  for rank, i in numbers.sorted_by(i => exits[i]) {
    partner = if has_top { rank + 1 } else { rank }
    next[i] = by_entry[partner % pieces.size]
    links[i] = link(exits[i], entries[next[i]] + perimeter * (partner / pieces.size))
  }

  var areas = List<Line>(), is_used = List.filled(pieces.size, false)
  while is_used.find(false) is some(first) {
    var area = List<Spot>(), i: Int = first
    while not is_used[i] {
      is_used[i] = true
      area.extend(pieces[i] + links[i])
      i = next[i]
    }

    areas.push(area)
  }

  areas
}
