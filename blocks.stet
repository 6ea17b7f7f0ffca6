// A mesh's blocks, which are the cubes to build it from.

part of voxels

pub type BlockRun = block_runs.BlockRun

pub type Blocks {
  pub readonly cube_size: Int,
  // These are in order of x, then y, then z. None overlap, and no two could be joined.
  pub readonly runs: List<BlockRun>,
  // The columns that didn't balance, in order of x and then y. They have no blocks.
  pub readonly unbalanced: List<Column>,
  // Whether every mesh that it came from has no open edge.
  pub readonly is_closed: Bool,
}

// Two sets of blocks can't be combined, since these are their cube sizes.
pub data DifferentSizes { first: Int, second: Int }

DifferentSizes is Shown {
  fn text(self) -> Text {
    "the cube sizes are {@first} and {@second}, but have to be the same"
  }
}

// Finds the cubes whose centres are inside a mesh. A centre that's on a face counts as if it were a
// hair higher, a far finer hair toward +y, and a finer one still toward +x. It refuses just what
// `voxelize` does.
pub fn blocks_of(mesh: Mesh, cube_size: Int, work_limit: i128? = none) -> Blocks fails Problem {
  size = CubeSize.of(cube_size) else fail :bad_cube_size(cube_size)
  var triangles = mesh.triangles()
  check_work(triangles, size, work_limit)
  has_no_open_edge = orient_if_closed(edit triangles).is_empty()
  found = centres.fill(triangles, size)
  Blocks { cube_size, runs: found.runs, unbalanced: found.unbalanced, is_closed: has_no_open_edge }
}

// Whether cube (x, y, z) is a block. This is a binary search.
pub fn Blocks.has(self, x: Int, y: Int, z: Int) -> Bool {
  at = @runs.partition_point(run => (run.x, run.y, run.top) < (x, y, z))
  @runs.get(at) is some(run) and run.x == x and run.y == y and run.bottom <= z
}

// The number of blocks.
pub fn Blocks.count(self) -> i128 { @runs.sum(run => i128(run.top - run.bottom + 1)) }

// The blocks' volume, in the mesh's units, cubed. The mesh's own may be more or less.
pub fn Blocks.estimate(self) -> i128 { @count() * (i128(@cube_size) * @cube_size * @cube_size) }

// The blocks that are in either set. In this and the next two, a column that's unbalanced in either
// is listed, and has no blocks.
pub fn Blocks.union(self, other: Blocks) -> Blocks fails DifferentSizes { @combine(other, :union) }

// The blocks that are in both sets.
pub fn Blocks.intersection(self, other: Blocks) -> Blocks fails DifferentSizes {
  @combine(other, :intersection)
}

// The blocks that are in this set and not in the other.
pub fn Blocks.without(self, other: Blocks) -> Blocks fails DifferentSizes {
  @combine(other, :difference)
}

fn Blocks.combine(self, other: Blocks, way: block_runs.Way) -> Blocks fails DifferentSizes {
  if @cube_size != other.cube_size {
    fail DifferentSizes { first: @cube_size, second: other.cube_size }
  }

  unbalanced = merged(@unbalanced, other.unbalanced)
  runs = block_runs.combine(@runs, other.runs, way, Set.of(unbalanced))
  Blocks { cube_size: @cube_size, runs, unbalanced, is_closed: @is_closed and other.is_closed }
}

// The columns that are in either list, once each and in order. It reads each list once.
fn merged(first: [Column], second: [Column]) -> List<Column> {
  var columns = List<Column>(), i = 0, j = 0
  while first.get(i) is some(a) and second.get(j) is some(b) {
    columns.push(if (a.x, a.y) <= (b.x, b.y) { a } else { b })
    if (a.x, a.y) <= (b.x, b.y) { i += 1 }
    if (b.x, b.y) <= (a.x, a.y) { j += 1 }
  }

  columns.extend(first[i..])
  columns.extend(second[j..])
  columns
}
