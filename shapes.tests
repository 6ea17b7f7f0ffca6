// Shapes for the tests.
import random
import ./geometry { Point, Triangle }
import ./model
import ./voxels { Mesh }

// The ends of space.
pub const low_end: i32 = -0x8000_0000
pub const high_end: i32 = 0x7fff_ffff

// Coordinates are few, so that vertices often coincide, line up, or lie on a grid plane or a ray.
pub type Small = i32 where -5 <= it <= 5
pub type SmallSize = Int where 1 <= it <= 4
pub data SmallPoint { x: Small, y: Small, z: Small }

pub fn SmallPoint.point(self) -> Point { Point { x: @x, y: @y, z: @z } }

// The corners of some loose triangles.
pub type Soup = List<[SmallPoint; 3]> where it.size <= 6

pub fn loose(soup: Soup) -> Mesh {
  joined(soup.map(corners => Mesh { vertices: corners.map(p => p.point()), faces: [[0, 1, 2]] }))
}

// With eight places for a vertex, faces often share an edge or a point, repeat or have no area.
pub type Corner = Int where 0 <= it < 8
pub type Faces = List<[Corner; 3]> where it.size <= 12

// Those faces, on the corners of cube(low, high).
pub fn on_cube(faces: Faces, low: i32, high: i32) -> Mesh {
  Mesh { vertices: cube(low, high).vertices, faces: faces.map(([a, b, c]) => [a, b, c]) }
}

pub fn at(x: i32, y: i32, z: i32) -> Point { Point { x, y, z } }

pub fn triangle(a: Point, b: Point, c: Point) -> Triangle { Triangle { a, b, c } }

// A closed box that faces outward. Its first two faces are its floor, and its last two its lid.
pub fn box(low: Point, high: Point) -> Mesh {
  vertices = List.filled_by(
    8,
    i => at(
      if i % 2 == 0 { low.x } else { high.x },
      if i / 2 % 2 == 0 { low.y } else { high.y },
      if i / 4 == 0 { low.z } else { high.z },
    ),
  )

  sides = [[0, 2, 3, 1], [0, 1, 5, 4], [1, 3, 7, 5], [3, 2, 6, 7], [2, 0, 4, 6], [4, 5, 7, 6]]
  var faces = List<[Int; 3]>()
  for [a, b, c, d] in sides { faces.extend([[a, b, c], [a, c, d]]) }
  Mesh { vertices, faces }
}

pub fn cube(low: i32, high: i32) -> Mesh { box(at(low, low, low), at(high, high, high)) }

// A cube with no lid.
pub fn cup(low: i32, high: i32) -> Mesh {
  whole = cube(low, high)
  Mesh { vertices: whole.vertices, faces: whole.faces[..10] }
}

// A cube with no lid or floor.
pub fn tube(low: i32, high: i32) -> Mesh {
  whole = cube(low, high)
  Mesh { vertices: whole.vertices, faces: whole.faces[2..10] }
}

// Two cubes that are wound opposite ways. They share an edge, so they're one part with no volume.
pub fn bow() -> Mesh {
  joined([cube(5, 55), inside_out(box(at(55, 55, 5), at(105, 105, 55)))])
}

// Two boxes that overlap each other, inside cube(5, 105).
pub fn overlapping_boxes() -> [Mesh; 2] {
  [box(at(15, 25, 25), at(65, 85, 85)), box(at(45, 25, 25), at(95, 85, 85))]
}

pub fn inside_out(mesh: Mesh) -> Mesh {
  Mesh { vertices: mesh.vertices, faces: mesh.faces.map(([a, b, c]) => [a, c, b]) }
}

pub fn triangles_of(mesh: Mesh) -> List<Triangle> {
  mesh.faces.map(([a, b, c]) => triangle(mesh.vertices[a], mesh.vertices[b], mesh.vertices[c]))
}

// The same faces, each with three vertices of its own.
pub fn unshared(mesh: Mesh) -> Mesh {
  joined(triangles_of(mesh).map(t => Mesh { vertices: [t.a, t.b, t.c], faces: [[0, 1, 2]] }))
}

pub fn joined(parts: [Mesh]) -> Mesh {
  var mesh = Mesh { vertices: [], faces: [] }
  for part in parts {
    offset = mesh.vertices.size
    mesh.vertices.extend(part.vertices)
    for [a, b, c] in part.faces { mesh.faces.push([a + offset, b + offset, c + offset]) }
  }

  mesh
}

// A closed tetrahedron that faces outward, though it may be flat.
pub fn tetrahedron(corners: [Point; 4]) -> Mesh {
  [a, b, c, d] = corners
  mesh = Mesh { vertices: [a, b, c, d], faces: [[0, 2, 1], [0, 1, 3], [1, 2, 3], [2, 0, 3]] }
  if model.six_volumes(a, b, c, d) < 0 { inside_out(mesh) } else { mesh }
}

// The half of cube(0, 40) where z >= y, as a closed wedge.
pub fn wedge() -> Mesh {
  Mesh {
    vertices: [
      at(0, 0, 0),
      at(0, 40, 40),
      at(0, 0, 40),
      at(40, 0, 0),
      at(40, 40, 40),
      at(40, 0, 40),
    ],
    faces: [[0, 2, 1], [3, 4, 5], [0, 1, 4], [0, 4, 3], [1, 2, 5], [1, 5, 4], [2, 0, 3], [2, 3, 5]],
  }
}

// A mirror image in x, which is inside out.
pub fn mirrored(mesh: Mesh) -> Mesh {
  Mesh { vertices: mesh.vertices.map(p => at(-p.x, p.y, p.z)), faces: mesh.faces }
}

// A mirror image that still faces outward.
pub fn reflected(mesh: Mesh, reflect: fn(Point) -> Point) -> Mesh {
  inside_out(Mesh { vertices: mesh.vertices.map(reflect), faces: mesh.faces })
}

// Four corners within `reach` of the origin. Each is in the outer half of a different octant, so
// that the tetrahedron has cubes inside it.
pub fn fat_corners(edit rng: random.Rng, reach: Int) -> [Point; 4] {
  var corners = [at(0, 0, 0); 4]
  for i, (x, y, z) in [(1, 1, 1), (1, -1, -1), (-1, 1, -1), (-1, -1, 1)] {
    corners[i] = at(
      i32(x * (reach - rng.below(reach / 2))),
      i32(y * (reach - rng.below(reach / 2))),
      i32(z * (reach - rng.below(reach / 2))),
    )
  }

  corners
}

// Boxes and tetrahedra within 48 of the origin, of which a few are inside out. They form two
// crowds, with nothing from x = -7 to 7.
pub fn scattered(edit rng: random.Rng, parts: Size) -> Mesh {
  joined(List.filled_by(parts, _ => {
    reach = 2 + rng.below(9)
    corners = fat_corners(edit rng, reach)
    low = at(corners[2].x, corners[1].y, corners[1].z)
    var part = if rng.below(2) == 0 { tetrahedron(corners) } else { box(low, corners[0]) }
    x = [-1, 1][rng.below(2)] * (18 + rng.below(21))
    (y, z) = (rng.below(77) - 38, rng.below(41) - 20)
    for edit p in part.vertices { p = at(i32(p.x + x), i32(p.y + y), i32(p.z + z)) }
    if rng.below(5) == 0 { inside_out(part) } else { part }
  }))
}
