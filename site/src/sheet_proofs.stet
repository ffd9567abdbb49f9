// The terms that the sheet's claims are stated in, and their lemmas. None of this is ever run.
part of sheet

data Step { from: Spot, to: Spot }

// The step is short, and keeps to one side of the sheet. 20,000 units are two degrees.
spec fn is_along_border(from: Spot, to: Spot) -> Bool {
  is_on_side = from.x == to.x and from.x.abs() == half_turn
  is_on_end = from.y == to.y and from.y.abs() == quarter_turn
  (is_on_side or is_on_end) and (to.x - from.x).abs() + (to.y - from.y).abs() <= 20_000
}

spec fn is_inland(step: Step) -> Bool {
  step.from != step.to and not is_along_border(step.from, step.to)
}

spec fn follows_border(line: [Spot]) -> Bool {
  every i in 1..line.size { is_along_border(line[i - 1], line[i]) }
}

spec fn is_loop(line: [Spot]) -> Bool { not line.is_empty() and line.first() == line.last() }

spec fn is_cut(line: [Spot]) -> Bool {
  not line.is_empty() and line[0].x.abs() == half_turn and line[line.size - 1].x.abs() == half_turn
}

spec fn is_split_ring(pieces: [Line]) -> Bool {
  (every piece in pieces { not piece.is_empty() and seam.is_unbroken(piece) })
    and (every i in 1..pieces.size { seam.carries_on(pieces[i - 1], pieces[i]) })
    and pieces.first()?.first() == pieces.last()?.last()
}

spec fn leads(piece: [Spot], way: [Spot], next: [Spot]) -> Bool {
  not piece.is_empty()
    and not next.is_empty()
    and follows_border([piece[piece.size - 1]] + way + [next[0]])
}

// How many times a line takes a step.
spec fn times(step: Step, line: [Spot]) -> Int {
  if line.size < 2 { return 0 }
  is_last = line[line.size - 2] == step.from and line[line.size - 1] == step.to
  times(step, line[..line.size - 1]) + if is_last { 1 } else { 0 }
}

spec fn times_along(step: Step, lines: [Line]) -> Int { lines.sum(line => times(step, line)) }

// A shape that's filled has one more side, from its last corner back to its first.
spec fn times_round(step: Step, areas: [Line]) -> Int {
  areas.sum(area => if area.is_empty() { 0 } else { times(step, area + [area[0]]) })
}

proof fn short_steps_follow_border(from: Int, to: Int) {
  require 0 <= from <= to <= 2 * perimeter, to <= (from / longest_step + 1) * longest_step

  claim is_along_border(border_spot(from), border_spot(to))
}

proof fn times_join(step: Step, a: [Spot], b: [Spot]) {
  require not b.is_empty()

  claim times(step, a + b) == times(step, a + [b[0]]) + times(step, b)

  if b.size > 1 { times_join(step, a, b[..b.size - 1]) }
}

proof fn border_is_not_inland(step: Step, line: [Spot]) {
  require is_inland(step), follows_border(line)

  claim times(step, line) == 0

  if line.size > 1 { border_is_not_inland(step, line[..line.size - 1]) }
}

proof fn link_adds_nothing(step: Step, area: [Spot], piece: [Spot], way: [Spot], next: [Spot]) {
  require is_inland(step), leads(piece, way, next)

  claim times(step, area + piece + way + [next[0]])
    == times(step, area + [piece[0]]) + times(step, piece)

  onward = [piece[piece.size - 1]] + way + [next[0]]
  times_join(step, area + piece[..piece.size - 1], onward)
}

proof fn loops_are_closed(step: Step, loops: [Line]) {
  require is_inland(step), every line in loops { is_loop(line) }

  claim times_round(step, loops) == times_along(step, loops)

  if loops.size > 0 { loops_are_closed(step, loops[..loops.size - 1]) }
}
