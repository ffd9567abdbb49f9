// A value for every point of the globe, such as the height of the ground. It's stored at the nodes
// of a subdivided octahedron, where the triangle under a point can be found by arithmetic alone.
// Reading a value and tracing a contour use the same triangles, so hawks meet the coast that's
// drawn.
pub module

import vectors
import ./sphere { Point, Ring }

// The nodes are the whole (x, y, z) for which |x| + |y| + |z| is `size`.
pub type Field { size: Int, values: List<F64> }

pub fn Field.of(size: Int, value_at: fn(Point) -> F64) -> Field {
  var field = Field { size, values: List.filled(2 * (2 * size + 1) * (2 * size + 1), 0.0) }
  for x in -size..=size {
    for y in x.abs() - size..=size - x.abs() {
      for z_sign in [1, -1] {
        node = field.node(x, y, z_sign)
        field.values[node] = value_at(field.position(node).normalize_or_zero())
      }
    }
  }

  field
}

// A node on the equator has one number, whichever side it's reached from.
fn Field.node(self, x: Int, y: Int, z_sign: Int) -> Int {
  is_south = z_sign < 0 and x.abs() + y.abs() < @size
  ((x + @size) * (2 * @size + 1) + y + @size) * 2 + (if is_south { 1 } else { 0 })
}

fn Field.coordinates(self, node: Int) -> (Int, Int, Int) {
  (x, y) = (node / 2 / (2 * @size + 1) - @size, node / 2 % (2 * @size + 1) - @size)
  z = @size - x.abs() - y.abs()
  (x, y, if node % 2 == 1 { -z } else { z })
}

fn Field.position(self, node: Int) -> vectors.Vec3<F64> {
  (x, y, z) = @coordinates(node)
  vectors.vec3(F64(x), F64(y), F64(z))
}

// One of the octahedron's eight faces, given by the signs of its coordinates.
data Face { x: Int, y: Int, z: Int }

fn Field.node_on(self, face: Face, i: Int, j: Int) -> Int { @node(i * face.x, j * face.y, face.z) }

fn sign(x: F64) -> Int {
  if x < 0.0 { -1 } else { 1 }
}

// A point's place on a face: `u` and `v` of a step beyond the node at `i` and `j`.
data Cell { face: Face, i: Int, j: Int, u: F64, v: F64 }

fn Field.cell_under(self, point: Point) -> Cell {
  face = Face { x: sign(point.x), y: sign(point.y), z: sign(point.z) }

  // Stopping just short of the surface keeps a point on the equator inside its face.
  scale = (F64(@size) - 1e-9) / (point.x.abs() + point.y.abs() + point.z.abs())
  (x, y) = (point.x.abs() * scale, point.y.abs() * scale)
  (i, j) = (x.floor().to_int_clamped(0, @size), y.floor().to_int_clamped(0, @size))
  Cell { face, i, j, u: x - F64(i), v: y - F64(j) }
}

pub fn Field.at(self, point: Point) -> F64 {
  Cell { face, i, j, u, v } = @cell_under(point)
  (right, above) = (@values[@node_on(face, i + 1, j)], @values[@node_on(face, i, j + 1)])
  if u + v <= 1.0 {
    @values[@node_on(face, i, j)] * (1.0 - u - v) + right * u + above * v
  } else {
    @values[@node_on(face, i + 1, j + 1)] * (u + v - 1.0) + right * (1.0 - v) + above * (1.0 - u)
  }
}

// Whether there's a way between two points above 0 that stays above 0. Such a point can always
// reach the highest corner of its triangle, so it's enough to walk from node to node.
pub fn Field.joins(self, a: Point, b: Point) -> Bool {
  claim if not result { @parts(a, b) }

  (start, goal) = (@highest_corner(a), @highest_corner(b))
  reached = @flood(start)
  prove every walk: List<Int> {
    if @is_walk(walk, start, goal) { reached.has(goal) }
  } by {
    if @is_walk(walk, start, goal) { no_way_out(self, reached, walk, start, goal) }
  }

  reached.has(goal)
}

// No walk above 0 leads from one point to the other.
pub spec fn Field.parts(self, a: Point, b: Point) -> Bool {
  every walk: List<Int> { not @is_walk(walk, @highest_corner(a), @highest_corner(b)) }
}

spec fn Field.is_walk(self, nodes: [Int], start: Int, goal: Int) -> Bool {
  nodes.first() == start
    and nodes.last() == goal
    and every i in 1..nodes.size { @steps_from(nodes[i - 1]).has(nodes[i]) }
}

fn Field.flood(self, start: Int) -> Set<Int> {
  claim result.has(start) and every node in result { @leads_only_into(node, result) }

  var reached = Set<Int>(), due: List<Int> = [start]
  reached.add(start)
  loop {
    invariant reached.has(start)
    invariant every node in reached { due.has(node) or @leads_only_into(node, reached) }

    here = due.pop() else return reached
    for i, next in @steps_from(here) {
      invariant every earlier in @steps_from(here)[..i] { reached.has(earlier) }
      invariant every node in reached {
        node == here or due.has(node) or @leads_only_into(node, reached)
      }

      if reached.has(next) { continue }
      reached.add(next)
      due.push(next)
    }
  }
}

spec fn Field.leads_only_into(self, node: Int, nodes: Set<Int>) -> Bool {
  every next in @steps_from(node) { nodes.has(next) }
}

proof fn no_way_out(field: Field, nodes: Set<Int>, walk: [Int], start: Int, goal: Int) {
  require nodes.has(start), every node in nodes { field.leads_only_into(node, nodes) }
  require field.is_walk(walk, start, goal)

  claim nodes.has(goal)

  if walk.size > 1 {
    no_way_out(field, nodes, walk[..walk.size - 1], start, walk[walk.size - 2])
  }
}

fn Field.highest_corner(self, point: Point) -> Int {
  Cell { face, i, j, u, v } = @cell_under(point)
  var highest = if u + v <= 1.0 { @node_on(face, i, j) } else { @node_on(face, i + 1, j + 1) }
  for node in [@node_on(face, i + 1, j), @node_on(face, i, j + 1)] {
    if @values[node] > @values[highest] { highest = node }
  }

  highest
}

// A node's neighbors that are above 0. Each differs from it by one in two of its coordinates.
fn Field.steps_from(self, node: Int) -> List<Int> {
  (x, y, z) = @coordinates(node)
  var steps = List<Int>()
  for (a, b) in [(1, 1), (1, -1), (-1, 1), (-1, -1)] {
    for (next_x, next_y, next_z) in [(x + a, y + b, z), (x + a, y, z + b), (x, y + a, z + b)] {
      if next_x.abs() + next_y.abs() + next_z.abs() != @size { continue }
      next = @node(next_x, next_y, next_z)
      if @values[next] > 0.0 { steps.push(next) }
    }
  }

  steps
}

// A triangle's side that a contour crosses.
data Side { high: Int, low: Int }

// The rings along which the field is at `level`, each with the higher ground on its left.
pub fn Field.contours(self, level: F64) -> List<Ring> {
  var next_side = Map<Side, Side>()
  for number in 0..8 {
    face = Face { x: number / 4 * 2 - 1, y: number / 2 % 2 * 2 - 1, z: number % 2 * 2 - 1 }
    @cross_face(face, level, edit next_side)
  }

  var rings = List<Ring>(), visited = Set<Side>()
  for first, _ in next_side {
    var ring = List<Point>(), side = first
    while not visited.has(side) {
      visited.add(side)
      ring.push(@crossing(side, level))
      side = next_side.get(side) else panic("a contour that enters a triangle also leaves it")
    }

    if not ring.is_empty() { rings.push(ring) }
  }

  rings
}

fn Field.cross_face(self, face: Face, level: F64, edit next_side: Map<Side, Side>) {
  is_mirrored = face.x * face.y * face.z < 0
  for i in 0..@size {
    for j in 0..@size - i {
      (right, above) = (@node_on(face, i + 1, j), @node_on(face, i, j + 1))
      (b, c) = if is_mirrored { (above, right) } else { (right, above) }
      @cross_triangle([@node_on(face, i, j), b, c], level, edit next_side)
      if i + j + 1 < @size {
        @cross_triangle([@node_on(face, i + 1, j + 1), c, b], level, edit next_side)
      }
    }
  }
}

// The corners go counterclockwise, so a contour comes in by the side that runs downhill.
fn Field.cross_triangle(self, corners: [Int; 3], level: F64, edit next_side: Map<Side, Side>) {
  var entry: Side? = none, exit: Side? = none
  for i in 0..3 {
    (from, to) = (corners[i], corners[(i + 1) % 3])
    if @values[from] > level >= @values[to] { entry = Side { high: from, low: to } }
    if @values[to] > level >= @values[from] { exit = Side { high: to, low: from } }
  }

  if entry is some(way_in) and exit is some(way_out) { next_side[way_in] = way_out }
}

fn Field.crossing(self, side: Side, level: F64) -> Point {
  share = (@values[side.high] - level) / (@values[side.high] - @values[side.low])
  @position(side.high).mix(@position(side.low), share).normalize_or_zero()
}
