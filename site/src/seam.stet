// Cuts lines where they leave one side of a map and come back at the other. This is done on the
// sheet, a plain rectangle of longitude and latitude that every projection then bends. Its
// coordinates are whole ten-thousandths of a degree, so that "on the edge" is exact.

pub const half_turn = 1_800_000
pub const quarter_turn = 900_000

pub type Across = Int where -half_turn <= it <= half_turn
pub type Up = Int where -quarter_turn <= it <= quarter_turn

pub data Spot { x: Across, y: Up }
pub type Line = List<Spot>

// Each step of a line goes the short way round, so a step of over half the sheet crosses the edge.
pub fn split(line: [Spot]) -> List<Line> {
  require not line.is_empty()

  // No piece streaks across the map.
  claim every piece in result { is_unbroken(piece) }

  // Where one piece leaves, the next comes in at the opposite edge and the same height.
  claim every i in 1..result.size { carries_on(result[i - 1], result[i]) }

  // Each cut is in a step that crosses the edge, at the height where that step meets it.
  claim every i in 1..result.size { is_cut_in_step(result[i - 1], result[i]) }

  // Without the two points that each cut adds, the pieces are the line.
  claim rejoined(result) == line
  claim result.first()?.first() == line.first() and result.last()?.last() == line.last()

  // A line that needs no cut is left whole.
  claim if is_unbroken(line) { result.size == 1 and result[0] == line }

  var pieces = List<Line>(), piece: Line = [line[0]]
  for i in 1..line.size {
    invariant piece.last() == line[i - 1] and is_unbroken(piece)
    invariant every done in pieces { is_unbroken(done) }
    invariant rejoined(pieces + [piece]) == line[..i]
    invariant every j in 1..pieces.size { is_cut_in_step(pieces[j - 1], pieces[j]) }
    invariant if pieces.last() is some(latest) { is_cut_in_step(latest, piece) }

    (from, to) = (line[i - 1], line[i])
    if (to.x - from.x).abs() > half_turn {
      exit = exit_between(from, to)
      piece.push(exit)
      pieces.push(piece)
      piece = [Spot { x: -exit.x, y: exit.y }]
    }

    piece.push(to)
  }

  pieces.push(piece)
  pieces
}

// Where a step that crosses the edge meets it.
fn exit_between(from: Spot, to: Spot) -> Spot {
  require (to.x - from.x).abs() > half_turn

  claim min(from.y, to.y) <= result.y <= max(from.y, to.y)
  claim is_on_step(result, from, to)

  (before, after) = (half_turn - from.x.abs(), half_turn - to.x.abs())
  rise = if before == 0 { 0 } else { (to.y - from.y) * before / (before + after) }
  Spot { x: if from.x > 0 { half_turn } else { -half_turn }, y: from.y + rise }
}

pub spec fn is_unbroken(piece: [Spot]) -> Bool {
  every i in 1..piece.size { (piece[i].x - piece[i - 1].x).abs() <= half_turn }
}

pub spec fn carries_on(before: [Spot], after: [Spot]) -> Bool {
  before.last() is some(exit)
    and after.first() is some(entry)
    and exit.x.abs() == half_turn
    and entry.x == -exit.x
    and entry.y == exit.y
}

spec fn is_cut_in_step(before: [Spot], after: [Spot]) -> Bool {
  if before.size < 2 or after.size < 2 { return false }
  (from, exit, to) = (before[before.size - 2], before[before.size - 1], after[1])
  (to.x - from.x).abs() > half_turn and is_on_step(exit, from, to)
}

// With `to` moved a whole turn, so that the step is unbroken, the exit is on the straight line
// between its ends. Its height is out by less than one unit.
spec fn is_on_step(exit: Spot, from: Spot, to: Spot) -> Bool {
  far_x = if to.x < from.x { to.x + 2 * half_turn } else { to.x - 2 * half_turn }
  (run, rise) = (far_x - from.x, to.y - from.y)
  if run == 0 { return exit == from }
  min(from.x, far_x) <= exit.x <= max(from.x, far_x)
    and ((exit.y - from.y) * run - rise * (exit.x - from.x)).abs() < run.abs()
}

spec fn rejoined(pieces: [Line]) -> [Spot] {
  last = pieces.last() else return []
  earlier = rejoined(pieces[..pieces.size - 1])
  if pieces.size == 1 or earlier.is_empty() or last.is_empty() { return last }
  earlier[..earlier.size - 1] + last[1..]
}
