// A mesh's blocks, which are the cubes to build it from.

part of voxels

pub type BlockRun = block_runs.BlockRun

pub type Blocks {
  pub readonly cube_size: Int,
  // These are in order of x, then y, then z. None overlap, and no two could be joined.
  pub readonly runs: List<BlockRun>,
  // The columns that didn't balance, in order of x and then y. They have no blocks.
  pub readonly unbalanced: List<Column>,
  // Whether every mesh that it came from has no open edge.
  pub readonly is_closed: Bool,
}
  // No block or column is listed twice, and no two runs could be joined.
  claim block_runs.are_compact(@runs) and are_in_order(@unbalanced)
  // A column that's listed has no blocks, and a closed set lists none.
  claim every place: Column, z: Index {
    not (@unbalanced.has(place) and has_block(@runs, place.x, place.y, z))
  }
  claim not @is_closed or @unbalanced.is_empty()
  // These keep the estimate from overflowing.
  claim 1 <= @cube_size <= 0x7fff_ffff
  claim are_in_space(@runs, @cube_size)

// Two sets of blocks can't be combined, since these are their cube sizes.
pub data DifferentSizes { first: Int, second: Int }

DifferentSizes is Shown {
  fn text(self) -> Text {
    "the cube sizes are {@first} and {@second}, but have to be the same"
  }
}

// Finds the cubes whose centres are inside a mesh. A centre that's on a face counts as if it were a
// hair higher, a far finer hair toward +y, and a finer one still toward +x. It refuses just what
// `voxelize` does.
pub fn blocks_of(mesh: Mesh, cube_size: Int, work_limit: i128? = none) -> Blocks fails Problem {
  // Only bad input or too much work is refused, before the sweep, and the problem says why.
  claim succeeds == is_accepted(mesh, cube_size, work_limit)
  claim if fails problem { problem.is_true_of(mesh, cube_size, work_limit) }
  claim if fails { sweep never called }

  // The blocks are what rules.stet says, and just the columns that don't balance are listed.
  claim if succeeds {
    result.cube_size == cube_size and result.is_closed == is_closed(mesh.shape())
  }

  claim if succeeds {
    every x: Index, y: Index, z: Index {
      result.has(x, y, z) == is_block(oriented(mesh.shape()), cube_size, x, y, z)
    }
  }

  claim if succeeds {
    every place: Column {
      result.unbalanced.has(place) == (balance(mesh.shape(), cube_size, place.x, place.y) != 0)
    }
  }

  Prepared { size, triangles, open_edges } = take prepare(mesh, cube_size, work_limit)
  has_no_open_edge = open_edges.is_empty()  // Asking now frees the edges before the sweep.
  found = sweep(BlockFinder(), triangles, size)
  proof turning_changes_only_the_fill(mesh.shape(), size)
  proof the_blocks_are_sound(found, oriented(mesh.shape()), size)
  proof only_an_open_mesh_is_reported(found, oriented(mesh.shape()), size)
  Blocks { cube_size, runs: found.runs, unbalanced: found.unbalanced, is_closed: has_no_open_edge }
}

// Which of a mesh's cubes to make blocks of.
pub type Choice = surface | interior | both

// Makes a set of blocks from the surface cubes, the interior cubes or both. As in any set, a column
// that's unbalanced is listed and has no blocks, so its surface cubes are left out.
pub fn Voxels.blocks(self, choice: Choice) -> Blocks {
  claim result.cube_size == @cube_size and result.unbalanced == @unbalanced
  claim result.is_closed == @open_edges.is_empty()
  claim every x: Index, y: Index, z: Index {
    has_block(result.runs, x, y, z)
      == (is_chosen(@runs, choice, x, y, z) and not @unbalanced.has(Column { x, y }))
  }

  skipped = Set.of(@unbalanced)
  var runs = List<BlockRun>()
  for at, run in @runs {
    invariant at == 0
      or block_runs.end_by(runs, (@runs[at - 1].x, @runs[at - 1].y, @runs[at - 1].top + 1))
    invariant at > 0 or runs.is_empty()
    invariant every x: Index, y: Index, z: Index {
      has_block(runs, x, y, z)
        == (is_chosen(@runs[..at], choice, x, y, z) and not @unbalanced.has(Column { x, y }))
    }

    if includes(choice, run.kind) and not skipped.has(Column { x: run.x, y: run.y }) {
      block_runs.add(edit runs, BlockRun { x: run.x, y: run.y, bottom: run.bottom, top: run.top })
    }
  }

  Blocks { cube_size: @cube_size, runs, unbalanced: @unbalanced, is_closed: @open_edges.is_empty() }
}

table includes(choice: Choice, kind: Kind) -> Bool {
  :surface or :both  | :surface  => true
  :interior or :both | :interior => true
  _                  | _         => false
}

// Whether cube (x, y, z) is a block. This is a binary search.
pub fn Blocks.has(self, x: Int, y: Int, z: Int) -> Bool {
  claim result == has_block(@runs, x, y, z)

  at = @runs.partition_point(run => (run.x, run.y, run.top) < (x, y, z))
  @runs.get(at) is some(run) and run.x == x and run.y == y and run.bottom <= z
}

// The number of blocks.
pub fn Blocks.count(self) -> i128 {
  claim result == length_of(@runs)
  claim result == @cubes().size

  @runs.sum(run => i128(run.top - run.bottom + 1))
}

// The blocks' volume, in the mesh's units, cubed. The mesh's own may be more or less.
pub fn Blocks.estimate(self) -> i128 {
  claim result == @cubes().size * (@cube_size * @cube_size * @cube_size)

  proof the_estimate_fits(self)
  cube = i128(@cube_size) * @cube_size * @cube_size
  @count() * cube
}

// The blocks that are in either set. In this and the next two, a column that's unbalanced in either
// is listed, and has no blocks.
pub fn Blocks.union(self, other: Blocks) -> Blocks fails DifferentSizes {
  claim if fails sizes { sizes.are_of(self, other) }
  claim if succeeds {
    result.is_made_of(self, other, (here, there) => here or there)
  }

  @combine(other, :union)
}

// The blocks that are in both sets.
pub fn Blocks.intersection(self, other: Blocks) -> Blocks fails DifferentSizes {
  claim if fails sizes { sizes.are_of(self, other) }
  claim if succeeds {
    result.is_made_of(self, other, (here, there) => here and there)
  }

  @combine(other, :intersection)
}

// The blocks that are in this set and not in the other.
pub fn Blocks.without(self, other: Blocks) -> Blocks fails DifferentSizes {
  claim if fails sizes { sizes.are_of(self, other) }
  claim if succeeds {
    result.is_made_of(self, other, (here, there) => here and not there)
  }

  @combine(other, :difference)
}

fn Blocks.combine(self, other: Blocks, way: Way) -> Blocks fails DifferentSizes {
  if @cube_size != other.cube_size {
    fail DifferentSizes { first: @cube_size, second: other.cube_size }
  }

  unbalanced = merged(@unbalanced, other.unbalanced)
  runs = block_runs.combine(@runs, other.runs, way, Set.of(unbalanced))
  Blocks { cube_size: @cube_size, runs, unbalanced, is_closed: @is_closed and other.is_closed }
}

// The columns that are in either list, once each and in order. It reads each list once.
fn merged(first: [Column], second: [Column]) -> List<Column> {
  proved require are_in_order(first) and are_in_order(second)
  claim are_in_order(result)
  claim every place: Column { result.has(place) == (first.has(place) or second.has(place)) }

  var columns = List<Column>(), i = 0, j = 0
  while first.get(i) is some(a) and second.get(j) is some(b) {
    invariant come_before(columns, first[i..]) and come_before(columns, second[j..])

    // It has just the columns that have been passed.
    invariant every place: Column {
      columns.has(place) == (first[..i].has(place) or second[..j].has(place))
    }

    decreases first.size - i + second.size - j

    columns.push(if (a.x, a.y) <= (b.x, b.y) { a } else { b })
    if (a.x, a.y) <= (b.x, b.y) { i += 1 }
    if (b.x, b.y) <= (a.x, a.y) { j += 1 }
  }

  columns.extend(first[i..])
  columns.extend(second[j..])
  columns
}

// The claims above are written in terms of these definitions, and those in rules.stet.

// Each block, once.
spec fn Blocks.cubes(self) -> [(Int, Int, Int)] {
  opaque

  claim result.size == length_of(@runs) and result.all_distinct(cube => cube)
  claim every x: Int, y: Int, z: Int { result.has((x, y, z)) == has_block(@runs, x, y, z) }

  spread(as_interior(@runs), :interior)
}

spec fn length_of(runs: [BlockRun]) -> Int { runs.sum(run => run.top - run.bottom + 1) }

// Whether cube (x, y, z) is of a kind that's chosen.
spec fn is_chosen(runs: [Run], choice: Choice, x: Int, y: Int, z: Int) -> Bool {
  match choice {
    :surface => has_cube(runs, x, y, z, :surface)
    :interior => has_cube(runs, x, y, z, :interior)
    :both => has_cube(runs, x, y, z, :surface) or has_cube(runs, x, y, z, :interior)
  }
}

// Whether the two sets' cube sizes really differ, and are these.
spec fn DifferentSizes.are_of(self, a: Blocks, b: Blocks) -> Bool {
  @first == a.cube_size and @second == b.cube_size and @first != @second
}

// Whether two sets have the same cube size, and it's their combination that keeps the cubes which
// `keeps` does.
spec fn Blocks.is_made_of(self, a: Blocks, b: Blocks, keeps: fn(Bool, Bool) -> Bool) -> Bool {
  blocks = every x: Index, y: Index, z: Index {
    has_block(@runs, x, y, z)
      == (keeps(has_block(a.runs, x, y, z), has_block(b.runs, x, y, z))
        and not @unbalanced.has(Column { x, y }))
  }

  reports = every place: Column {
    @unbalanced.has(place) == (a.unbalanced.has(place) or b.unbalanced.has(place))
  }

  blocks
    and reports
    and @cube_size == a.cube_size == b.cube_size
    and @is_closed == (a.is_closed and b.is_closed)
}
