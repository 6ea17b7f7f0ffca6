// Converts a triangle mesh into the grid cubes that its surface touches, and those that it
// encloses, or into the blocks to build it from. All of its arithmetic is exact.
//
// The grid has a corner at the origin. Cube (x, y, z) reaches from x * cube_size to
// (x + 1) * cube_size, and likewise in y and z, and it includes its faces, edges and corners.

pub module

must not panic
must terminate

part blocks, proofs/blocks, proofs/voxels

import ./block_finder { BlockFinder }
import ./block_runs { Way, has_block }
import ./crossing { is_closed, is_open }
import ./cube_finder { CubeFinder }
import ./cube_runs { has_cube }
import ./edges { Tally }
import ./geometry { CubeSize, Triangle, are_in_order, first_index, is_in_space, last_index }
import ./overlap
import ./parts
import ./proofs/rays { crossed_cube }
import ./proofs/turning { turning_changes_only_the_fill }
import ./rules {
  balance, centre_winding, edges_rise, is_block, is_surface, kind_of, meets_above,
  meets_above_centre, oriented, sign_of, touches, winding, work_of,
}
import ./sweep { Found, only_an_open_mesh_is_reported, sweep }

pub type Index = geometry.Index

pub type Point = geometry.Point
pub type Edge = geometry.Edge
pub type Kind = cube_runs.Kind
pub type Run = cube_runs.Run
pub type Column = geometry.Column

// A face is a triangle, given by the positions of three vertices. Its corners go counterclockwise
// as they're seen from outside the solid. A closed part whose faces all go the other way is a solid
// too, or a cavity if another holds it. README.md has the rule.
pub data Mesh { vertices: List<Point>, faces: List<[Int; 3]> }

pub type Problem =
  | bad_cube_size(Int)
  | no_such_vertex(face: Int, vertex: Int)
  | too_much_work(work: i128, limit: i128)

Problem is Shown {
  fn text(self) -> Text {
    match self {
      :bad_cube_size(size) => "the cube size is {size}, but has to be from 1 to 2147483647"
      :no_such_vertex(face, vertex) => "face {face} uses vertex {vertex}, which doesn't exist"
      :too_much_work(work, limit) => "the mesh's work is {work}, but the limit is {limit}"
    }
  }
}

pub type Voxels {
  pub readonly cube_size: Int,
  // These are in order of x, then y, then z. None overlap, and no two could be joined.
  pub readonly runs: List<Run>,
  // The columns whose ray didn't leave the mesh as often as it entered, in order of x and then y.
  // They pass through a hole or a flipped face. They have their surface cubes, but no interior.
  pub readonly unbalanced: List<Column>,
  // The edges that the faces walk more often one way than the other. Each is listed once, in the
  // direction that's walked more often. They're in order of `from` and then `to`, by x, y and z.
  pub readonly open_edges: List<Edge>,
}
  // No cube or column is listed twice, and no two runs could be joined.
  claim cube_runs.are_compact(@runs) and are_in_order(@unbalanced)
  // A closed mesh lists no column, whatever edges and vertices the rays go through.
  claim not @open_edges.is_empty() or @unbalanced.is_empty()
  // These keep the volume from overflowing.
  claim 1 <= @cube_size <= 0x7fff_ffff
  claim every run in @runs { is_run_in_space(run, @cube_size) }
  claim every place in @unbalanced {
    any run in @runs { column_of(run) == place }
  }

// These are in the mesh's units, cubed.
pub data VolumeBounds { lower: i128, upper: i128 }

// Finds a mesh's surface and interior cubes. Its time grows with the number of columns that each
// triangle touches, and not with their height, and its memory with the sizes of the mesh and the
// result. `work_limit` refuses a mesh whose faces' bounding boxes touch more columns than that,
// added up face by face.
pub fn voxelize(mesh: Mesh, cube_size: Int, work_limit: i128? = none) -> Voxels fails Problem {
  // Only bad input or too much work is refused, before the sweep, and the problem says why.
  claim succeeds == is_accepted(mesh, cube_size, work_limit)
  claim if fails problem { problem.is_true_of(mesh, cube_size, work_limit) }
  claim if fails { sweep never called }

  // Every cube is what rules.stet says, and just the columns that don't balance are reported.
  claim if succeeds { result.cube_size == cube_size }
  claim if succeeds {
    every x: Index, y: Index, z: Index {
      result.kind_at(x, y, z) == kind_of(oriented(mesh.shape()), cube_size, x, y, z)
    }
  }

  claim if succeeds {
    every place: Column {
      result.unbalanced.has(place) == (balance(mesh.shape(), cube_size, place.x, place.y) != 0)
    }
  }

  // Just the open edges are listed, each once and in order, and only a closed mesh has none.
  claim if succeeds {
    every edge: Edge { result.open_edges.has(edge) == is_open(mesh.shape(), edge) }
  }

  claim if succeeds { edges_rise(result.open_edges) }
  claim if succeeds { result.open_edges.is_empty() == is_closed(mesh.shape()) }

  Prepared { size, triangles, open_edges } = take prepare(mesh, cube_size, work_limit)
  found = sweep(CubeFinder(), triangles, size)
  proof turning_changes_only_the_fill(mesh.shape(), size)
  proof all_is_in_space(found, oriented(mesh.shape()), size)
  proof only_an_open_mesh_is_reported(found, oriented(mesh.shape()), size)
  Voxels { cube_size, runs: found.runs, unbalanced: found.unbalanced, open_edges }
}

// Says what cube (x, y, z) is, or returns none if it's empty. This is a binary search.
pub fn Voxels.kind_at(self, x: Int, y: Int, z: Int) -> Kind? {
  claim (result == :surface) == has_cube(@runs, x, y, z, :surface)
  claim (result == :interior) == has_cube(@runs, x, y, z, :interior)

  run = try @runs.get(@runs.partition_point(run => (run.x, run.y, run.top) < (x, y, z)))
  if run.x == x and run.y == y and run.bottom <= z { run.kind } else { none }
}

// The number of cubes of one kind.
pub fn Voxels.count(self, kind: Kind) -> i128 {
  claim result == cubes_of(@runs, kind)
  claim result == @cubes(kind).size

  var total = i128(0)
  for run in @runs {
    if run.kind == kind { total += run.length() }
  }

  total
}

// Bounds the volume that a closed mesh encloses. The lower bound is that of the interior cubes, and
// the upper adds the surface cubes. Nothing says where the solid ends in a column that doesn't
// balance, so the upper bound counts such a column at the whole height of the model.
pub fn Voxels.volume(self) -> VolumeBounds {
  spec one_cube = @cube_size * @cube_size * @cube_size
  spec marked = @cubes(:interior).size + @cubes(:surface).size
  spec in_balanced = marked - marked_in(@runs, @unbalanced)
  claim result.lower == @cubes(:interior).size * one_cube
  claim result.upper == (in_balanced + @height() * @unbalanced.size) * one_cube

  // The bounds never cross, and a hole never takes a marked cube out of the upper one.
  claim 0 <= result.lower <= marked * one_cube <= result.upper

  proof the_volume_fits(self)
  cube = i128(@cube_size) * @cube_size * @cube_size
  inside = @count(:interior)
  VolumeBounds { lower: inside * cube, upper: (inside + @count(:surface) + @doubtful()) * cube }
}

// The empty cubes of the unbalanced columns, from the model's lowest cube to its highest.
fn Voxels.doubtful(self) -> i128 {
  claim result == @height() * @unbalanced.size - marked_in(@runs, @unbalanced)

  if @unbalanced.is_empty() { return 0 }
  unbalanced = Set.of(@unbalanced)
  var bottom: Index = last_index, top: Index = first_index, marked = i128(0)
  for at, run in @runs {
    invariant bottom == lowest(@runs[..at]) and top == highest(@runs[..at])
    invariant marked == marked_in(@runs[..at], @unbalanced) and 0 <= marked <= at << 33

    bottom = min(bottom, run.bottom)
    top = max(top, run.top)
    if unbalanced.has(Column { x: run.x, y: run.y }) { marked += run.length() }
  }

  i128(top - bottom + 1) * @unbalanced.size - marked
}

// A mesh that's ready to be swept. Its triangles are wound as their crossings are counted.
data Prepared { size: CubeSize, triangles: List<Triangle>, open_edges: List<Edge> }

// Every refusal of voxelize and blocks_of is made here.
fn prepare(mesh: Mesh, cube_size: Int, work_limit: i128?) -> Prepared fails Problem {
  size = CubeSize.of(cube_size) else fail :bad_cube_size(cube_size)
  var triangles = mesh.triangles()
  check_work(triangles, size, work_limit)
  open_edges = orient_if_closed(edit triangles)
  Prepared { size, triangles, open_edges }
}

fn Mesh.triangles(self) -> List<Triangle> fails Problem {
  claim succeeds == @is_valid()
  claim if succeeds { result == @shape() }

  var triangles = List<Triangle>()
  for face, [a, b, c] in @faces {
    triangles.push(Triangle { a: @corner(face, a), b: @corner(face, b), c: @corner(face, c) })
  }

  triangles
}

fn Mesh.corner(self, face: Int, vertex: Int) -> Point fails Problem {
  @vertices.get(vertex) else fail :no_such_vertex(face, vertex)
}

fn check_work(triangles: [Triangle], size: CubeSize, work_limit: i128?) fails Problem {
  limit = work_limit else return
  work = overlap.work(triangles, size)
  if work > limit { fail :too_much_work(work, limit) }
}

// Returns the open edges, and turns no part round if there are any.
fn orient_if_closed(edit triangles: List<Triangle>) -> List<Edge> {
  claim triangles == oriented(old triangles)
  claim every edge: Edge { result.has(edge) == is_open(old triangles, edge) }
  claim edges_rise(result) and result.is_empty() == is_closed(old triangles)

  tally = Tally(triangles)
  open_edges = tally.open_edges()
  proof crossing.closed_is_never_open(triangles)
  prove open_edges.is_empty() or is_open(triangles, open_edges[0])
  if open_edges.is_empty() { parts.orient(edit triangles, tally.numbers) }
  open_edges
}

// The claims above are written in terms of these definitions, and those in rules.stet.

spec fn is_accepted(mesh: Mesh, cube_size: Int, work_limit: i128?) -> Bool {
  is_good_size(cube_size)
    and mesh.is_valid()
    and not (work_limit is some(limit) and work_of(mesh.shape(), cube_size) > limit)
}

// Whether it names a real fault of these arguments. Too much work is only named if there's no
// other.
spec fn Problem.is_true_of(self, mesh: Mesh, cube_size: Int, work_limit: i128?) -> Bool {
  match self {
    :bad_cube_size(bad) => bad == cube_size and not is_good_size(cube_size)
    :no_such_vertex(face, vertex) => {
      mesh.faces.get(face) is some(corners) and corners.has(vertex) and not mesh.has_vertex(vertex)
    }
    :too_much_work(work, limit) => {
      is_good_size(cube_size)
        and mesh.is_valid()
        and work == work_of(mesh.shape(), cube_size)
        and work_limit == limit
    }
  }
}

spec fn is_good_size(cube_size: Int) -> Bool { 1 <= cube_size <= 0x7fff_ffff }

spec fn Mesh.has_vertex(self, vertex: Int) -> Bool { 0 <= vertex < @vertices.size }

internal spec fn Mesh.is_valid(self) -> Bool {
  every face in @faces {
    @has_vertex(face[0]) and @has_vertex(face[1]) and @has_vertex(face[2])
  }
}

// The triangle that each face stands for.
internal spec fn Mesh.shape(self) -> [Triangle] {
  require @is_valid()

  @faces.map(face => Triangle {
    a: @vertices[face[0]],
    b: @vertices[face[1]],
    c: @vertices[face[2]],
  })
}

// Each cube of this kind, once.
spec fn Voxels.cubes(self, kind: Kind) -> [(Int, Int, Int)] {
  opaque

  claim result.size == cubes_of(@runs, kind) and result.all_distinct(cube => cube)
  claim every x: Int, y: Int, z: Int { result.has((x, y, z)) == has_cube(@runs, x, y, z, kind) }

  spread(@runs, kind)
}

spec fn column_of(run: Run) -> Column { Column { x: run.x, y: run.y } }

spec fn cubes_of(runs: [Run], kind: Kind) -> Int {
  runs.sum(run => if run.kind == kind { run.top - run.bottom + 1 } else { 0 })
}

// The number of cubes that the runs have in these columns.
spec fn marked_in(runs: [Run], columns: [Column]) -> Int {
  runs.sum(run => if columns.has(column_of(run)) { run.top - run.bottom + 1 } else { 0 })
}

// The number of layers from its lowest cube to its highest.
spec fn Voxels.height(self) -> Int { max(highest(@runs) - lowest(@runs) + 1, 0) }

spec fn lowest(runs: [Run]) -> Index {
  claim every run in runs { result <= run.bottom }
  claim runs.is_empty() or any run in runs { result == run.bottom }

  last = runs.last() else return last_index
  min(lowest(runs[..runs.size - 1]), last.bottom)
}

spec fn highest(runs: [Run]) -> Index {
  claim every run in runs { run.top <= result }
  claim runs.is_empty() or any run in runs { result == run.top }

  last = runs.last() else return first_index
  max(highest(runs[..runs.size - 1]), last.top)
}
