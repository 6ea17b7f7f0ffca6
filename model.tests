// Slow, plain answers for the tests to compare with. They call none of the package's code.
import ./geometry { Triangle }
import ./voxels { BlockRun, Column, Edge, Kind, Point, Run }

// The condition that u * self.u + v * self.v <= self.most.
data Limit { u: i128, v: i128, most: i128 }

// Whether some point of the triangle is in the cube, decided with no separating axes.
//
// The triangle's points are a + u * (b - a) + v * (c - a). Its three sides and the cube's six faces
// each limit u and v, and if any point meets all nine limits, then one does where two of them
// cross.
pub fn touches(triangle: Triangle, size: Int, x: Int, y: Int, z: Int) -> Bool {
  Triangle { a, b, c } = triangle
  var limits: List<Limit> = [
    Limit { u: -1, v: 0, most: 0 },
    Limit { u: 0, v: -1, most: 0 },
    Limit { u: 1, v: 1, most: 1 },
  ]

  for (at_a, at_b, at_c, index) in [(a.x, b.x, c.x, x), (a.y, b.y, c.y, y), (a.z, b.z, c.z, z)] {
    u = Int(at_b) - at_a
    v = Int(at_c) - at_a
    limits.push(Limit { u, v, most: (index + 1) * size - at_a })
    limits.push(Limit { u: -u, v: -v, most: at_a - index * size })
  }

  limits.any(p => limits.any(q => {
    // Each pair comes up in both orders, and one of them has a positive divisor.
    divisor = p.u * q.v - p.v * q.u
    u = p.most * q.v - p.v * q.most
    v = p.u * q.most - p.most * q.u
    divisor > 0 and limits.all(limit => limit.u * u + limit.v * v <= limit.most * divisor)
  }))
}

// The sign with which the ray down a column crosses a triangle whose coordinates are under 1,000.
//
// It has no rule for ties. Instead it magnifies the triangle, and really moves the ray a little
// toward +y and far less toward +x, after which the ray can't meet an edge.
pub fn crossing(triangle: Triangle, size: Int, x: Int, y: Int) -> Int {
  scale = 100_000_000
  ray_x = (2 * x + 1) * size * (scale / 2) + 1
  ray_y = (2 * y + 1) * size * (scale / 2) + 10_000
  Triangle { a, b, c } = triangle
  sides = [(a, b), (b, c), (c, a)].map(((from, to)) => {
    (Int(to.x) - from.x) * (ray_y - scale * from.y)
      - (Int(to.y) - from.y) * (ray_x - scale * from.x)
  })

  if sides.all(side => side > 0) { 1 } else if sides.all(side => side < 0) { -1 } else { 0 }
}

// Six times the volume of a tetrahedron. It's positive if a, b and c go counterclockwise as they're
// seen from d.
pub fn six_volumes(a: Point, b: Point, c: Point, d: Point) -> i128 {
  determinant(offset(a, b), offset(a, c), offset(a, d))
}

fn determinant(u: [i128; 3], v: [i128; 3], w: [i128; 3]) -> i128 {
  u[0] * (v[1] * w[2] - v[2] * w[1])
    - u[1] * (v[0] * w[2] - v[2] * w[0])
    + u[2] * (v[0] * w[1] - v[1] * w[0])
}

fn offset(a: Point, b: Point) -> [i128; 3] { [i128(b.x) - a.x, i128(b.y) - a.y, i128(b.z) - a.z] }

// Whether a point is strictly inside a tetrahedron, decided with no ray.
pub fn is_in_tetrahedron(corners: [Point; 4], point: Point) -> Bool {
  [a, b, c, d] = corners
  parts = [
    six_volumes(point, b, c, d),
    six_volumes(a, point, c, d),
    six_volumes(a, b, point, d),
    six_volumes(a, b, c, point),
  ]

  parts.all(part => part > 0) or parts.all(part => part < 0)
}

// The sum of the crossings above the middle of a cube that no triangle touches. The triangles'
// coordinates have to be under 1,000.
pub fn winding(triangles: [Triangle], size: Int, x: Int, y: Int, z: Int) -> Int {
  middle = Point {
    x: i32((2 * x + 1) * size),
    y: i32((2 * y + 1) * size),
    z: i32((2 * z + 1) * size),
  }

  triangles.sum(t => {
    // The ray reaches a triangle that faces up if the cube is behind it, and otherwise in front.
    sign = crossing(t, size, x, y)
    if sign * six_volumes(doubled(t.a), doubled(t.b), doubled(t.c), middle) < 0 { sign } else { 0 }
  })
}

// The sum of the crossings above any cube's centre. The triangles' coordinates have to be under
// 1,000.
pub fn centre_winding(triangles: [Triangle], size: Int, x: Int, y: Int, z: Int) -> Int {
  triangles.sum(t => {
    sign = crossing(t, size, x, y)
    if sign != 0 and (sign > 0) == is_behind(t, size, x, y, z) { sign } else { 0 }
  })
}

// Whether a cube's centre is behind a triangle whose coordinates are under 1,000. It has no rule
// for ties, and really moves the centre up, far less toward +y, and less still toward +x.
pub fn is_behind(t: Triangle, size: Int, x: Int, y: Int, z: Int) -> Bool {
  scale: i128 = 1 << 84
  w = [(x, t.a.x, 1), (y, t.a.y, 1 << 28), (z, t.a.z, 1 << 56)].map(
    ((n, corner, hair)) => (2 * n + 1) * size * (scale / 2) + hair - corner * scale
  )

  determinant(offset(t.a, t.b), offset(t.a, t.c), [w[0], w[1], w[2]]) < 0
}

// The triangles that aren't wholly to one side of a column.
pub fn near_column(triangles: [Triangle], size: Int, x: Int, y: Int) -> List<Triangle> {
  triangles.filter(t => {
    min(t.a.x, min(t.b.x, t.c.x)) <= (x + 1) * size
      and max(t.a.x, max(t.b.x, t.c.x)) >= x * size
      and min(t.a.y, min(t.b.y, t.c.y)) <= (y + 1) * size
      and max(t.a.y, max(t.b.y, t.c.y)) >= y * size
  })
}

// The runs of the cubes that are at most `reach` cubes from the origin, asking about each in turn.
// is_inside is given the triangles that are near the cube's column.
pub fn cube_runs(
  triangles: [Triangle],
  size: Int,
  reach: Int,
  is_inside: fn([Triangle], Int, Int, Int) -> Bool,
) -> List<Run> {
  var runs = List<Run>()
  for x in -reach - 1..=reach {
    for y in -reach - 1..=reach {
      near = near_column(triangles, size, x, y)
      var below: Kind? = none
      for z in -reach - 1..=reach {
        is_touched = near.any(each => touches(each, size, x, y, z))
        here: Kind? = if is_touched {
          :surface
        } else if is_inside(near, x, y, z) {
          :interior
        } else {
          none
        }

        if here is some(kind) {
          if here == below {
            runs[runs.size - 1].top = z
          } else {
            runs.push(Run { x, y, bottom: z, top: z, kind })
          }
        }

        below = here
      }
    }
  }

  runs
}

// The runs of the blocks that are at most `reach` cubes from the origin, asking about each in turn.
pub fn block_runs(reach: Int, is_block: fn(Int, Int, Int) -> Bool) -> List<BlockRun> {
  var runs = List<BlockRun>()
  for x in -reach - 1..=reach {
    for y in -reach - 1..=reach {
      var is_on_a_block = false
      for z in -reach - 1..=reach {
        is_here = is_block(x, y, z)
        if is_here and is_on_a_block {
          runs[runs.size - 1].top = z
        } else if is_here {
          runs.push(BlockRun { x, y, bottom: z, top: z })
        }

        is_on_a_block = is_here
      }
    }
  }

  runs
}

// The runs of the blocks that these cubes give, asking about each in turn.
pub fn chosen_runs(runs: [Run], unbalanced: Set<Column>, reach: Int) -> List<BlockRun> {
  var cubes = Set<(Int, Int, Int)>()
  for run in runs {
    for z in run.bottom..=run.top { cubes.add((run.x, run.y, z)) }
  }

  block_runs(reach, (x, y, z) => cubes.has((x, y, z)) and not unbalanced.has(Column { x, y }))
}

fn doubled(point: Point) -> Point { Point { x: 2 * point.x, y: 2 * point.y, z: 2 * point.z } }

fn walks(t: Triangle) -> List<Edge> {
  [Edge { from: t.a, to: t.b }, Edge { from: t.b, to: t.c }, Edge { from: t.c, to: t.a }]
}

fn back(edge: Edge) -> Edge { Edge { from: edge.to, to: edge.from } }

// The edges that are walked more often one way than the other, found by counting each in turn.
pub fn open_edges(triangles: [Triangle]) -> List<Edge> {
  all = triangles.flat_map(walks)
  open = all.filter(edge => all.count(each => each == edge) > all.count(each => each == back(edge)))
  Set.of(open).keys().sorted_by(e => (e.from.x, e.from.y, e.from.z, e.to.x, e.to.y, e.to.z))
}

// For each face, the first face of its part, found by spreading across shared edges.
pub fn parts(triangles: [Triangle]) -> List<Int> {
  edges = triangles.map(t => walks(t).filter(edge => edge.from != edge.to))
  var firsts = List.filled_by(triangles.size, i => i)
  for j in 0..triangles.size {
    for i in 0..j {
      (kept, lost) = (min(firsts[i], firsts[j]), max(firsts[i], firsts[j]))
      if kept != lost and edges[i].any(edge => edges[j].has(edge) or edges[j].has(back(edge))) {
        for edit first in firsts {
          if first == lost { first = kept }
        }
      }
    }
  }

  firsts
}

// The number of columns that a triangle's bounding box touches, if its coordinates are under 10.
pub fn work(t: Triangle, size: Int) -> Int {
  corners = [t.a, t.b, t.c]
  var columns = 0
  for x in -10..10 {
    for y in -10..10 {
      is_clear = corners.all(p => p.x < x * size)
        or corners.all(p => p.x > (x + 1) * size)
        or corners.all(p => p.y < y * size)
        or corners.all(p => p.y > (y + 1) * size)
      if not is_clear { columns += 1 }
    }
  }

  columns
}

// A box, by its lowest and highest corners.
pub data Cuboid { low: Point, high: Point }

pub fn Cuboid.holds(self, other: Cuboid) -> Bool {
  self != other and [other.low, other.high].all(p => {
    @low.x <= p.x <= @high.x and @low.y <= p.y <= @high.y and @low.z <= p.z <= @high.z
  })
}

data Part { first: Int, cuboid: Cuboid, volume: i128 }

fn Part.new(first: Int, faces: [Triangle]) -> Part {
  points = faces.flat_map(t => [t.a, t.b, t.c])
  (xs, ys, zs) =
    (points.map(p => p.x).sorted(), points.map(p => p.y).sorted(), points.map(p => p.z).sorted())
  ends = [0, points.size - 1].map(i => Point { x: xs[i], y: ys[i], z: zs[i] })
  volume = faces.sum(t => six_volumes(points[0], t.a, t.b, t.c))
  Part { first, cuboid: Cuboid { low: ends[0], high: ends[1] }, volume }
}

fn Part.is_against(self, other: Part) -> Bool { (@volume > 0) != (other.volume > 0) }

// The faces, wound as their crossings are counted. It tries every pair of parts.
pub fn oriented(triangles: [Triangle]) -> List<Triangle> {
  if not open_edges(triangles).is_empty() { return triangles }
  firsts = parts(triangles)
  members = List.filled_by(triangles.size, i => i).group_by(i => firsts[i])
  all = members
    .map((first, faces) => Part(first, faces.map(i => triangles[i])))
    .filter(part => part.volume != 0)
  outer = all.filter(part => not all.any(other => other.cuboid.holds(part.cuboid)))
  if not outer.any(part => part.is_against(outer[0])) { return triangles }

  var faces = copy triangles
  for part in all {
    is_cavity = outer.any(other => other.cuboid.holds(part.cuboid) and other.is_against(part))
    if is_cavity == (part.volume > 0) {
      for i in members[part.first] {
        faces[i] = Triangle { a: faces[i].c, b: faces[i].b, c: faces[i].a }
      }
    }
  }

  faces
}

// The volume of the space that's in at least one of the cuboids. The planes of their faces cut
// space into cells, and each cell is wholly inside or outside each cuboid.
pub fn union_volume(cuboids: [Cuboid]) -> i128 {
  var volume = i128(0)
  for (x, width) in gaps(cuboids.flat_map(b => [b.low.x, b.high.x])) {
    across = cuboids.filter(b => b.low.x <= x < b.high.x)
    for (y, depth) in gaps(across.flat_map(b => [b.low.y, b.high.y])) {
      around = across.filter(b => b.low.y <= y < b.high.y)
      for (z, height) in gaps(around.flat_map(b => [b.low.z, b.high.z])) {
        if around.any(b => b.low.z <= z < b.high.z) { volume += i128(width) * depth * height }
      }
    }
  }

  volume
}

// The start and the length of each stretch between two neighboring cuts.
fn gaps(cuts: [i32]) -> List<(Int, Int)> {
  rising = cuts.sorted()
  List.filled_by(max(cuts.size - 1, 0), i => (Int(rising[i]), Int(rising[i + 1]) - rising[i]))
}
