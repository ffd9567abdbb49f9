// Cuts lines where they leave one side of a map and come back at the other. This is done on the
// sheet, a plain rectangle of longitude and latitude that every projection then bends. Its
// coordinates are whole ten-thousandths of a degree, so that "on the edge" is exact.

pub const half_turn = 1_800_000
pub const quarter_turn = 900_000

pub type Across = Int where -half_turn <= it <= half_turn
pub type Up = Int where -quarter_turn <= it <= quarter_turn

pub data Spot { x: Across, y: Up }
pub type Line = List<Spot>

// Each step of a line goes the short way round, so a step of over half the sheet crosses the edge.
pub fn split(line: [Spot]) -> List<Line> {
  require not line.is_empty()

  // No piece streaks across the map.
  claim every piece in result { is_unbroken(piece) }

  // Where one piece leaves, the next comes in at the opposite edge and the same height.
  claim every i in 1..result.size { carries_on(result[i - 1], result[i]) }

  // The pieces have the line's points in order, and gain points only on the edge.
  claim result.flat_map(piece => piece.filter(is_off_edge)) == line.filter(is_off_edge)

  // A line that needs no cut is left whole.
  claim if is_unbroken(line) { result.size == 1 and result[0] == line }

  var pieces = List<Line>(), piece: Line = [line[0]]
  for i in 1..line.size {
    invariant piece.last() == line[i - 1] and is_unbroken(piece)
    invariant every done in pieces { is_unbroken(done) }
    invariant pieces.flat_map(done => done.filter(is_off_edge)) + piece.filter(is_off_edge)
      == line[..i].filter(is_off_edge)

    (from, to) = (line[i - 1], line[i])
    if (to.x - from.x).abs() > half_turn {
      exit = exit_between(from, to)
      piece.push(exit)
      pieces.push(piece)
      piece = [Spot { x: -exit.x, y: exit.y }]
    }

    piece.push(to)
  }

  pieces.push(piece)
  pieces
}

// Where a step that crosses the edge meets it.
fn exit_between(from: Spot, to: Spot) -> Spot {
  require (to.x - from.x).abs() > half_turn

  claim min(from.y, to.y) <= result.y <= max(from.y, to.y)

  (before, after) = (half_turn - from.x.abs(), half_turn - to.x.abs())
  rise = if before == 0 { 0 } else { (to.y - from.y) * before / (before + after) }
  Spot { x: if from.x > 0 { half_turn } else { -half_turn }, y: from.y + rise }
}

spec fn is_off_edge(spot: Spot) -> Bool { spot.x.abs() < half_turn }

spec fn is_unbroken(piece: [Spot]) -> Bool {
  every i in 1..piece.size { (piece[i].x - piece[i - 1].x).abs() <= half_turn }
}

spec fn carries_on(before: [Spot], after: [Spot]) -> Bool {
  before.last() is some(exit)
    and after.first() is some(entry)
    and exit.x.abs() == half_turn
    and entry.x == -exit.x
    and entry.y == exit.y
}
