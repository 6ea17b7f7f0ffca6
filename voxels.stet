// Converts a triangle mesh into the grid cubes that its surface touches, and those that it
// encloses. All of its arithmetic is exact.
//
// The grid has a corner at the origin. Cube (x, y, z) reaches from x * cube_size to
// (x + 1) * cube_size, and likewise in y and z, and it includes its faces, edges and corners.

pub module

import ./column
import ./geometry { CubeSize, Triangle }
import ./sweep

pub type Index = geometry.Index

pub type Point = geometry.Point
pub type Kind = column.Kind
pub type Run = column.Run
pub type Column = sweep.Column

// A face is a triangle, given by the positions of three vertices. Its corners go counterclockwise
// as they're seen from outside the solid. A mesh whose faces all go the other way works too.
pub data Mesh { vertices: List<Point>, faces: List<[Int; 3]> }

pub type Problem = bad_cube_size(Int) | no_such_vertex(face: Int, vertex: Int)

Problem is Shown {
  fn text(self) -> Text {
    match self {
      :bad_cube_size(size) => "the cube size is {size}, but has to be from 1 to 2147483647"
      :no_such_vertex(face, vertex) => "face {face} uses vertex {vertex}, which doesn't exist"
    }
  }
}

pub type Voxels {
  pub readonly cube_size: Int,
  // These are in order of x, then y, then z. None overlap, and no two could be joined.
  pub readonly runs: List<Run>,
  // The columns whose ray didn't leave the mesh as often as it entered, in order of x and then y.
  // They pass through a hole or a flipped face. They have their surface cubes, but no interior.
  pub readonly unbalanced: List<Column>,
}

// These are in the mesh's units, cubed.
pub data VolumeBounds { lower: i128, upper: i128 }

// Finds a mesh's surface and interior cubes. The time and memory that it takes grow with the number
// of columns that each triangle touches, and not with their height.
pub fn voxelize(mesh: Mesh, cube_size: Int) -> Voxels fails Problem {
  size = CubeSize.of(cube_size) else fail :bad_cube_size(cube_size)
  found = sweep.sweep(mesh.triangles(), size)
  Voxels { cube_size, runs: found.runs, unbalanced: found.unbalanced }
}

// Says what cube (x, y, z) is, or returns none if it's empty. This is a binary search.
pub fn Voxels.kind_at(self, x: Int, y: Int, z: Int) -> Kind? {
  run = try @runs.get(@runs.partition_point(run => (run.x, run.y, run.top) < (x, y, z)))
  if run.x == x and run.y == y and run.bottom <= z { run.kind } else { none }
}

// The number of cubes of one kind.
pub fn Voxels.count(self, kind: Kind) -> i128 {
  @runs.sum(run => if run.kind == kind { run.length() } else { 0 })
}

// Bounds the volume that a closed mesh encloses. The lower bound is that of the interior cubes, and
// the upper adds the surface cubes. Nothing says where the solid ends in a column that doesn't
// balance, so the upper bound counts such a column at the whole height of the model.
pub fn Voxels.volume(self) -> VolumeBounds {
  cube = i128(@cube_size) * @cube_size * @cube_size
  inside = @count(:interior)
  VolumeBounds { lower: inside * cube, upper: (inside + @count(:surface) + @doubtful()) * cube }
}

// The empty cubes of the unbalanced columns, from the model's lowest cube to its highest.
fn Voxels.doubtful(self) -> i128 {
  if @unbalanced.is_empty() { return 0 }
  unbalanced = Set.of(@unbalanced)
  var bottom = Int.max_value(), top = Int.min_value(), marked = i128(0)
  for run in @runs {
    bottom = min(bottom, run.bottom)
    top = max(top, run.top)
    if unbalanced.has(Column { x: run.x, y: run.y }) { marked += run.length() }
  }

  i128(top - bottom + 1) * @unbalanced.size - marked
}

fn Mesh.triangles(self) -> List<Triangle> fails Problem {
  var triangles = List<Triangle>()
  for face, [a, b, c] in @faces {
    triangles.push(Triangle { a: @corner(face, a), b: @corner(face, b), c: @corner(face, c) })
  }

  triangles
}

fn Mesh.corner(self, face: Int, vertex: Int) -> Point fails Problem {
  @vertices.get(vertex) else fail :no_such_vertex(face, vertex)
}
