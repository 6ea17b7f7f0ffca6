// A mesh's blocks, which are the cubes to build it from.

part of voxels

pub type BlockRun = block_runs.BlockRun

pub type Blocks {
  pub readonly cube_size: Int,
  // These are in order of x, then y, then z. None overlap, and no two could be joined.
  pub readonly runs: List<BlockRun>,
  // The columns that didn't balance, in order of x and then y. They have no blocks.
  pub readonly unbalanced: List<Column>,
  // Whether every mesh that it came from has no open edge.
  pub readonly is_closed: Bool,
}

// Finds the cubes whose centres are inside a mesh. A centre that's on a face counts as if it were a
// hair higher, a far finer hair toward +y, and a finer one still toward +x. It refuses just what
// `voxelize` does.
pub fn blocks_of(mesh: Mesh, cube_size: Int, work_limit: i128? = none) -> Blocks fails Problem {
  size = CubeSize.of(cube_size) else fail :bad_cube_size(cube_size)
  var triangles = mesh.triangles()
  check_work(triangles, size, work_limit)
  has_no_open_edge = orient_if_closed(edit triangles).is_empty()
  found = centres.fill(triangles, size)
  Blocks { cube_size, runs: found.runs, unbalanced: found.unbalanced, is_closed: has_no_open_edge }
}

// Whether cube (x, y, z) is a block. This is a binary search.
pub fn Blocks.has(self, x: Int, y: Int, z: Int) -> Bool {
  at = @runs.partition_point(run => (run.x, run.y, run.top) < (x, y, z))
  @runs.get(at) is some(run) and run.x == x and run.y == y and run.bottom <= z
}

// The number of blocks.
pub fn Blocks.count(self) -> i128 { @runs.sum(run => i128(run.top - run.bottom + 1)) }

// The blocks' volume, in the mesh's units, cubed. The mesh's own may be more or less.
pub fn Blocks.estimate(self) -> i128 { @count() * (i128(@cube_size) * @cube_size * @cube_size) }
