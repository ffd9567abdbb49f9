// Lays the globe's lines and rings out on the sheet, and closes each ring that the edge has cut by
// following that edge.
import math { pi }
import extra/space { Mat3 }
import ./seam { Line, Spot, half_turn, quarter_turn }
import ./globe/sphere { Point, Ring }

part border
part sheet_proofs

pub const units_a_radian = F64(half_turn) / pi

// A step this long still looks smooth after a projection has bent it. It's two degrees.
const longest_step = 20_000

pub fn spot_of(point: Point) -> Spot {
  Spot {
    x: (sphere.longitude(point) * units_a_radian).round().to_int_clamped(-half_turn, half_turn),
    y: (sphere.latitude(point) * units_a_radian).round()
      .to_int_clamped(-quarter_turn, quarter_turn),
  }
}

// The pieces of a line, once the globe has been turned.
pub fn lay_line(points: [Point], turn: Mat3<F64>) -> List<Line> {
  claim every piece in result { not piece.is_empty() and seam.is_unbroken(piece) }
  claim every i in 1..result.size { seam.carries_on(result[i - 1], result[i]) }
  claim result.first()?.first() == points.first().map(point => spot_of(turn.apply(point)))
  claim result.last()?.last() == points.last().map(point => spot_of(turn.apply(point)))

  var previous = turn.apply(points.first() else return [])
  var line: Line = [spot_of(previous)]
  for point in points[1..] {
    next = turn.apply(point)
    extend(edit line, previous, next, 10)
    previous = next
  }

  seam.split(line)
}

// Near the sheet's poles a short step sweeps through many degrees of longitude, so it's halved
// until it doesn't. One that passes right over a pole never gets shorter, and runs along the pole's
// edge.
fn extend(edit line: Line, from: Point, to: Point, halvings_left: Int) {
  claim line.first() == (old line).first() and line.last() == spot_of(to)

  (start, end) = (line[line.size - 1], spot_of(to))
  sweep = wrapped(end.x - start.x)
  if sweep.abs() <= longest_step {
    line.push(end)
  } else if halvings_left > 0 {
    middle = (from + to).normalize_or_zero()
    extend(edit line, from, middle, halvings_left - 1)
    extend(edit line, middle, to, halvings_left - 1)
  } else {
    steps = sweep.abs().ceil_div(longest_step)
    for i in 1..steps {
      line.push(Spot { x: wrapped(start.x + sweep * i / steps), y: start.y })
    }

    line.push(end)
  }
}

fn wrapped(x: Int) -> seam.Across { (x + half_turn).floor_mod(2 * half_turn) - half_turn }

// `shores` are the lines to stroke, and `areas` the closed shapes to fill. Only the areas follow
// the map's edge, so the edge is never drawn as if it were a coast.
pub data Region { shores: List<Line>, areas: List<Line> }

pub fn lay_region(rings: [Ring], turn: Mat3<F64>) -> Region {
  region_of(rings.map(ring => lay_line(ring + [ring[0]], turn)))
}

// Each of the `rings` is given as the pieces that it was split into.
fn region_of(take rings: List<List<Line>>) -> Region {
  proved require every pieces in rings { is_split_ring(pieces) }

  // The shores that are stroked take just the steps that the rings do.
  claim every step: Step {
    times_along(step, result.shores) == (old rings).sum(pieces => times_along(step, pieces))
  }

  // No shore streaks across the map, and none stops short of the edge unless it's a loop.
  claim every shore in result.shores {
    seam.is_unbroken(shore) and (is_loop(shore) or is_cut(shore))
  }

  // Apart from short steps along the border, the shapes that are filled are outlined by just the
  // shores that are stroked. No stretch of coast is lost, doubled, turned round or made up.
  claim every step: Step {
    if is_inland(step) {
      times_round(step, result.areas) == times_along(step, result.shores)
    }
  }

  var whole = List<Line>(), cut = List<Line>()
  for done, ring in take rings {
    invariant every step: Step {
      times_along(step, whole) + times_along(step, cut)
        == (old rings)[..done].sum(pieces => times_along(step, pieces))
    }

    invariant every shore in whole { seam.is_unbroken(shore) and is_loop(shore) }
    invariant every shore in cut { seam.is_unbroken(shore) and is_cut(shore) }

    var pieces = ring
    last = pieces.pop() else continue
    if pieces.is_empty() {
      whole.push(last)
    } else {
      prove every step: Step {
        times(step, last + pieces[0][1..]) == times(step, last) + times(step, pieces[0])
      } by {
        times_join(step, last[..last.size - 1], pieces[0])
        prove last[..last.size - 1] + pieces[0] == last + pieces[0][1..]
      }

      pieces[0] = last + pieces[0][1..]
      cut.append(pieces)
    }
  }

  shores = whole + cut

  // Measured from the bottom edge, a region's area comes out negative just if it has the top edge.
  has_top = shores.sum(area_below) < 0
  rest = if has_top and cut.is_empty() { [border()] } else { join_along_border(cut, has_top) }
  prove every step: Step {
    if is_inland(step) {
      times_round(step, whole) == times_along(step, whole)
        and times_round(step, rest) == times_along(step, cut)
    }
  } by {
    if is_inland(step) {
      loops_are_closed(step, whole)
      if has_top and cut.is_empty() { border_is_not_inland(step, rest[0] + [rest[0][0]]) }
    }
  }

  Region { shores, areas: whole + rest }
}

// Twice the area between a line and the bottom edge, which is negative where the line heads east.
fn area_below(line: Line) -> Int {
  var total = 0
  for i in 1..line.size {
    total += (line[i - 1].x - line[i].x) * (line[i - 1].y + line[i].y + half_turn)
  }

  total
}
