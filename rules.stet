// What the claims mean by the spec's words. Nothing here is built, or knows of axes, rows or runs.
import ./bounds { Bounds }
import ./crossing { Ray, is_closed, side }
import ./cube_runs { Kind }
import ./geometry { CubeSize, Edge, Index, Point, Triangle, first_index, last_index }

// A point of a triangle, as the weighted mean of its corners.
pub spec data Weights { a: Int, b: Int, c: Int }

pub spec fn Weights.total(self) -> Int { @a + @b + @c }

pub spec fn Weights.is_valid(self) -> Bool { @a >= 0 and @b >= 0 and @c >= 0 and @total() > 0 }

// Whether that point is in cube (x, y, z).
pub spec fn is_in_cube(p: Weights, t: Triangle, size: Int, x: Int, y: Int, z: Int) -> Bool {
  p.is_valid()
    and is_in_layer(p, t.a.x, t.b.x, t.c.x, size, x)
    and is_in_layer(p, t.a.y, t.b.y, t.c.y, size, y)
    and is_in_layer(p, t.a.z, t.b.z, t.c.z, size, z)
}

// The same along one axis, on which the corners are at a, b and c.
pub spec fn is_in_layer(p: Weights, a: Int, b: Int, c: Int, size: Int, n: Int) -> Bool {
  n * size * p.total() <= p.a * a + p.b * b + p.c * c <= (n + 1) * size * p.total()
}

// Whether some point of a triangle is in cube (x, y, z).
pub spec fn touches(t: Triangle, size: Int, x: Int, y: Int, z: Int) -> Bool {
  opaque
  any p: Weights { is_in_cube(p, t, size, x, y, z) }
}

pub spec fn is_surface(triangles: [Triangle], size: Int, x: Int, y: Int, z: Int) -> Bool {
  any t in triangles { touches(t, size, x, y, z) }
}

// The ray that's halfway between a column's walls. A Ray is measured in half units.
pub spec fn ray_down(size: CubeSize, x: Index, y: Index) -> Ray {
  Ray { x: x * size + (x + 1) * size, y: y * size + (y + 1) * size }
}

// The sign with which that ray crosses a triangle. crossing.stet has the claims about it.
pub spec fn sign_of(t: Triangle, size: CubeSize, x: Index, y: Index) -> Int {
  opaque
  ray_down(size, x, y).crossing(t)
}

// The point where a ray meets a triangle that it crosses.
pub spec fn meeting(ray: Ray, t: Triangle) -> Weights {
  opaque

  claim if ray.crossing(t) != 0 { result.is_valid() }
  claim 2 * (result.a * t.a.x + result.b * t.b.x + result.c * t.c.x) == ray.x * result.total()
  claim 2 * (result.a * t.a.y + result.b * t.b.y + result.c * t.c.y) == ray.y * result.total()

  (a, b, c) = (side(ray, t.b, t.c), side(ray, t.c, t.a), side(ray, t.a, t.b))
  if a + b + c > 0 { Weights { a, b, c } } else { Weights { a: -a, b: -b, c: -c } }
}

// Whether that point is above cube (x, y, z).
pub spec fn meets_above(t: Triangle, size: CubeSize, x: Index, y: Index, z: Int) -> Bool {
  opaque
  p = meeting(ray_down(size, x, y), t)
  p.a * t.a.z + p.b * t.b.z + p.c * t.c.z > (z + 1) * size * p.total()
}

// The sum of all the crossings down a column. It balances if this is zero.
pub spec fn balance(triangles: [Triangle], size: CubeSize, x: Index, y: Index) -> Int {
  triangles.sum(t => sign_of(t, size, x, y))
}

// The sum of the crossings that the ray makes on its way down to a cube.
pub spec fn winding(triangles: [Triangle], size: CubeSize, x: Index, y: Index, z: Int) -> Int {
  triangles.sum(t => if meets_above(t, size, x, y, z) { sign_of(t, size, x, y) } else { 0 })
}

// What a cube should be, or none if it should be empty.
pub spec fn kind_of(triangles: [Triangle], size: CubeSize, x: Index, y: Index, z: Index) -> Kind? {
  opaque
  if is_surface(triangles, size, x, y, z) { return :surface }
  if balance(triangles, size, x, y) != 0 { return none }
  if winding(triangles, size, x, y, z) != 0 { :interior } else { none }
}

// Whether the point where the ray meets a triangle is above the centre of cube (x, y, z). A centre
// that's at that point counts as a hair higher, so then it isn't.
pub spec fn meets_above_centre(t: Triangle, size: CubeSize, x: Index, y: Index, z: Int) -> Bool {
  opaque
  p = meeting(ray_down(size, x, y), t)
  2 * (p.a * t.a.z + p.b * t.b.z + p.c * t.c.z) > (z * size + (z + 1) * size) * p.total()
}

// The sum of the crossings that the ray makes on its way down to a cube's centre.
pub spec fn centre_winding(
  triangles: [Triangle],
  size: CubeSize,
  x: Index,
  y: Index,
  z: Int,
) -> Int {
  triangles.sum(t => if meets_above_centre(t, size, x, y, z) { sign_of(t, size, x, y) } else { 0 })
}

pub spec fn is_block(triangles: [Triangle], size: CubeSize, x: Index, y: Index, z: Index) -> Bool {
  opaque
  balance(triangles, size, x, y) == 0 and centre_winding(triangles, size, x, y, z) != 0
}

// Whether edges are in order, with none repeated.
pub spec fn edges_rise(edges: [Edge]) -> Bool {
  every j in 0..edges.size {
    every i in 0..j { edges[i] < edges[j] }
  }
}

// The number of columns that each triangle's bounding box touches, added up.
pub spec fn work_of(triangles: [Triangle], size: CubeSize) -> Int {
  triangles.sum(
    t => layers_touched(t.a.x, t.b.x, t.c.x, size) * layers_touched(t.a.y, t.b.y, t.c.y, size)
  )
}

// The number of layers of cubes along one axis that don't have a, b and c all clear to one side.
pub spec fn layers_touched(a: Int, b: Int, c: Int, size: Int) -> Int {
  opaque
  range_list(first_index, last_index + 1).count(n => {
    n * size <= max(a, max(b, c)) and min(a, min(b, c)) <= (n + 1) * size
  })
}

// Any two different corners of a face are the ends of one of its edges.
pub spec fn has_edge(t: Triangle, edge: Edge) -> Bool {
  edge.from != edge.to and has_corner(t, edge.from) and has_corner(t, edge.to)
}

spec fn has_corner(t: Triangle, p: Point) -> Bool { p == t.a or p == t.b or p == t.c }

pub spec fn share_an_edge(s: Triangle, t: Triangle) -> Bool {
  opaque
  has_edge(s, Edge { from: t.a, to: t.b })
    or has_edge(s, Edge { from: t.b, to: t.c })
    or has_edge(s, Edge { from: t.c, to: t.a })
}

pub spec data Group { faces: List<Triangle> }

// Whether no face in the group shares an edge with one that's outside it.
pub spec fn Group.is_apart(self, mesh: [Triangle]) -> Bool {
  every s in mesh {
    every t in mesh {
      if share_an_edge(s, t) { @faces.has(s) == @faces.has(t) }
    }
  }
}

// Two faces belong to one part if they can't be separated without tearing an edge.
pub spec fn are_joined(mesh: [Triangle], s: Triangle, t: Triangle) -> Bool {
  opaque
  every group: Group {
    if group.is_apart(mesh) { group.faces.has(s) == group.faces.has(t) }
  }
}

pub spec fn part_of(mesh: [Triangle], t: Triangle) -> [Triangle] {
  mesh.filter(s => are_joined(mesh, s, t))
}

// Six times the signed volume of the cone from the origin to a face.
pub spec fn cone(t: Triangle) -> Int {
  opaque
  Triangle { a, b, c } = t
  a.x * b.y * c.z
    + a.y * b.z * c.x
    + a.z * b.x * c.y
    - a.x * b.z * c.y
    - a.y * b.x * c.z
    - a.z * b.y * c.x
}

// From here on, a face stands for its part. This is the sign of that part's signed volume.
pub spec fn wound(mesh: [Triangle], t: Triangle) -> Int {
  opaque

  claim -1 <= result <= 1

  volume = part_of(mesh, t).sum(s => cone(s))
  Int(volume > 0) - Int(volume < 0)
}

pub spec fn are_within(faces: [Triangle], box: Bounds) -> Bool {
  every t in faces {
    is_within(t.a, box) and is_within(t.b, box) and is_within(t.c, box)
  }
}

spec fn is_within(p: Point, box: Bounds) -> Bool {
  box.low.x <= p.x <= box.high.x
    and box.low.y <= p.y <= box.high.y
    and box.low.z <= p.z <= box.high.z
}

// Whether one part's bounding box contains another's, as every box around it then does.
pub spec fn spans(mesh: [Triangle], s: Triangle, t: Triangle) -> Bool {
  opaque
  every box: Bounds {
    if are_within(part_of(mesh, s), box) { are_within(part_of(mesh, t), box) }
  }
}

pub spec fn holds(mesh: [Triangle], s: Triangle, t: Triangle) -> Bool {
  wound(mesh, s) != 0 and spans(mesh, s, t) and not spans(mesh, t, s)
}

pub spec fn is_outer(mesh: [Triangle], t: Triangle) -> Bool {
  opaque
  wound(mesh, t) != 0 and not any s in mesh { holds(mesh, s, t) }
}

pub spec fn is_cavity(mesh: [Triangle], t: Triangle) -> Bool {
  opaque
  any s in mesh {
    is_outer(mesh, s) and holds(mesh, s, t) and wound(mesh, s) == -wound(mesh, t)
  }
}

// Whether it has outer parts that are wound opposite ways.
pub spec fn is_mixed(mesh: [Triangle]) -> Bool {
  opaque
  (any t in mesh { is_outer(mesh, t) and wound(mesh, t) == 1 })
    and any t in mesh { is_outer(mesh, t) and wound(mesh, t) == -1 }
}

// Whether a part's crossings are counted as if it were wound the other way, if the mesh is closed.
pub spec fn is_turned(mesh: [Triangle], t: Triangle) -> Bool {
  opaque
  is_mixed(mesh) and wound(mesh, t) == if is_cavity(mesh, t) { 1 } else { -1 }
}

pub spec fn as_counted(mesh: [Triangle], t: Triangle) -> Triangle {
  if is_turned(mesh, t) { Triangle { a: t.a, b: t.c, c: t.b } } else { t }
}

// The faces, wound as their crossings are counted.
pub spec fn oriented(mesh: [Triangle]) -> [Triangle] {
  opaque
  if is_closed(mesh) { mesh.map(t => as_counted(mesh, t)) } else { mesh }
}

pub spec fn flipped(t: Triangle) -> Triangle { Triangle { a: t.a, b: t.c, c: t.b } }

pub spec fn has_no_area(t: Triangle) -> Bool {
  Triangle { a, b, c } = t
  (b.x - a.x) * (c.y - a.y) == (b.y - a.y) * (c.x - a.x)
    and (b.y - a.y) * (c.z - a.z) == (b.z - a.z) * (c.y - a.y)
    and (b.z - a.z) * (c.x - a.x) == (b.x - a.x) * (c.z - a.z)
}

// Some faces, and the plane where u * x + v * y + w * z == d.
pub spec data Sheet { faces: List<Triangle>, u: Int, v: Int, w: Int, d: Int }

pub spec fn Sheet.has(self, p: Point) -> Bool { @u * p.x + @v * p.y + @w * p.z == @d }

pub spec fn Sheet.is_flat(self) -> Bool {
  (@u, @v, @w) != (0, 0, 0) and every t in @faces { @has(t.a) and @has(t.b) and @has(t.c) }
}

pub spec data Cut { sheets: List<Sheet>, slivers: List<Triangle> }

// Whether some faces are those of the whole, cut up. Then they make flat closed sheets with the
// whole's faces turned round: each side of a cut closes the other, and each old face closes the new
// ones that cover it. Slivers with no area join up faces that meet partway along an edge.
pub spec fn Cut.divides(self, whole: [Triangle], pieces: [Triangle]) -> Bool {
  is_permutation(pieces + whole.map(flipped) + @slivers, @sheets.flat_map(sheet => sheet.faces))
    and (every sheet in @sheets { sheet.is_flat() and is_closed(sheet.faces) })
    and every t in @slivers { has_no_area(t) }
}
