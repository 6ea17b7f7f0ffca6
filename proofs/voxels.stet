// The lemmas behind count and volume. Each cube is listed once, and is within a Point's reach, so a
// volume fits in 128 bits.

part of voxels

spec fn is_run_in_space(run: Run, size: Int) -> Bool {
  is_in_space(run.x, size)
    and is_in_space(run.y, size)
    and is_in_space(run.bottom, size)
    and is_in_space(run.top, size)
}

// The fill never leaks: an interior cube has some of the surface above it, and some below.
internal proof fn the_interior_is_covered(
  triangles: [Triangle],
  size: CubeSize,
  x: Index,
  y: Index,
  z: Index,
) {
  require kind_of(triangles, size, x, y, z) == :interior
  claim any roof: Index { z < roof and is_surface(triangles, size, x, y, roof) }
  claim any floor: Index { floor < z and is_surface(triangles, size, x, y, floor) }

  prove any t in triangles {
    sign_of(t, size, x, y) != 0 and meets_above(t, size, x, y, z)
  }

  prove any t in triangles {
    sign_of(t, size, x, y) != 0 and not meets_above(t, size, x, y, z)
  }

  prove every t in triangles {
    if sign_of(t, size, x, y) != 0 {
      is_surface(triangles, size, x, y, crossed_cube(t, size, x, y))
    }
  }
}

proof fn marked_cubes_are_in_space(
  triangles: [Triangle],
  size: CubeSize,
  x: Index,
  y: Index,
  z: Index,
) {
  require kind_of(triangles, size, x, y, z) is not none
  claim is_in_space(x, size) and is_in_space(y, size) and is_in_space(z, size)

  prove every t: Triangle, n: Index {
    if touches(t, size, x, y, n) {
      is_in_space(x, size) and is_in_space(y, size) and is_in_space(n, size)
    }
  } by {
    overlap.touched_cubes_are_in_space(t, size, x, y, n)
  }

  if kind_of(triangles, size, x, y, z) == :interior {
    the_interior_is_covered(triangles, size, x, y, z)
  }
}

proof fn all_is_in_space(found: Found<CubeFinder>, triangles: [Triangle], size: CubeSize) {
  require found.is_right(triangles, size, last_index, last_index)
  claim every run in found.runs { is_run_in_space(run, size) } by {
    // Both ends of a run are marked.
    prove has_cube(found.runs, run.x, run.y, run.bottom, run.kind)
    prove has_cube(found.runs, run.x, run.y, run.top, run.kind)
    marked_cubes_are_in_space(triangles, size, run.x, run.y, run.bottom)
    marked_cubes_are_in_space(triangles, size, run.x, run.y, run.top)
  }

  claim every place in found.unbalanced {
    any run in found.runs { column_of(run) == place }
  } by {
    z = crossed_somewhere(triangles, size, place.x, place.y)
    prove has_cube(found.runs, place.x, place.y, z, :surface)
  }
}

spec fn crossed_somewhere(triangles: [Triangle], size: CubeSize, x: Index, y: Index) -> Index {
  opaque

  require balance(triangles, size, x, y) != 0
  claim kind_of(triangles, size, x, y, result) == :surface

  crossed_cube(triangles.first_where(t => sign_of(t, size, x, y) != 0) else never, size, x, y)
}

// The number of cubes on each side of the origin that a Point might touch.
spec fn reach(size: CubeSize) -> Int {
  opaque

  claim 0 < result and result * size <= 1 << 32
  claim every n: Index {
    if is_in_space(n, size) { -result <= n < result }
  }

  0x8000_0000 / size + 1
}

// A place's position, when a table that's 2 * half wide is read a row at a time.
spec fn position(row: Int, place: Int, half: Int) -> Int {
  opaque
  row * 2 * half + place + half
}

// This numbers the cubes of space in order of x, y and z.
spec fn rank(run: Run, z: Int, half: Int) -> Int {
  position(position(run.x + half, run.y, half), z, half)
}

spec fn is_within(run: Run, half: Int) -> Bool {
  -half <= run.x < half and -half <= run.y < half and -half <= run.bottom and run.top < half
}

proof fn no_more_cubes_than_ranks(runs: [Run], half: Int) {
  require runs.size > 0, cube_runs.are_compact(runs), every run in runs { is_within(run, half) }

  spec last = runs[runs.size - 1]
  claim runs.sum(run => run.top - run.bottom + 1) <= rank(last, last.top, half) + 1

  // A run's cubes have consecutive ranks.
  prove rank(last, last.top, half) == rank(last, last.bottom, half) + last.top - last.bottom
  if runs.size > 1 { no_more_cubes_than_ranks(runs[..runs.size - 1], half) }
}

proof fn the_marked_cubes_are_few(runs: [Run], half: Int) {
  require half > 0, cube_runs.are_compact(runs), every run in runs { is_within(run, half) }
  claim runs.sum(run => run.top - run.bottom + 1) <= 8 * half * half * half

  if runs.last() is some(last) { no_more_cubes_than_ranks(runs, half) }
}

// Runs that filled the unbalanced columns would be in order too, so they'd have no more cubes.
proof fn the_doubtful_cubes_are_few(solid: Voxels, half: Int) {
  require half > 0, every run in solid.runs { is_within(run, half) }
  claim 0 <= solid.height() * solid.unbalanced.size <= 8 * half * half * half

  (bottom, top) = (lowest(solid.runs), highest(solid.runs))
  if bottom <= top {
    full =
      solid.unbalanced.map(place => Run { x: place.x, y: place.y, bottom, top, kind: :interior })
    the_marked_cubes_are_few(full, half)
  }
}

// No column has more marked cubes than the model has layers.
proof fn columns_are_not_overfull(runs: [Run], columns: [Column], bottom: Int, height: Int) {
  require height >= 0,
    cube_runs.are_compact(runs),
    every run in runs { bottom <= run.bottom and run.top < bottom + height }
  claim 0 <= marked_in(runs, columns) <= height * columns.size

  if columns.last() is some(last) {
    rest = columns[..columns.size - 1]
    columns_are_not_overfull(runs, rest, bottom, height)
    a_column_is_not_overfull(runs, last, bottom, bottom + height)
  }
}

proof fn a_column_is_not_overfull(runs: [Run], place: Column, bottom: Int, end: Int) {
  require bottom <= end, cube_runs.are_compact(runs)
  require every run in runs {
    if column_of(run) == place { bottom <= run.bottom and run.top < end }
  }

  claim marked_in(runs, [place]) <= end - bottom

  if runs.last() is some(last) {
    below = if column_of(last) == place { last.bottom } else { end }
    a_column_is_not_overfull(runs[..runs.size - 1], place, bottom, below)
  }
}

proof fn the_volume_fits(solid: Voxels) {
  spec cube = solid.cube_size * solid.cube_size * solid.cube_size
  spec inside = cubes_of(solid.runs, :interior)
  spec marked = inside + cubes_of(solid.runs, :surface)
  spec all =
    marked + solid.height() * solid.unbalanced.size - marked_in(solid.runs, solid.unbalanced)
  claim 0 <= inside <= marked <= all <= 1 << 100
  claim 0 <= inside * cube <= 1 << 100 and 0 <= all * cube <= 1 << 100

  half = reach(solid.cube_size)
  prove marked == solid.runs.sum(run => run.top - run.bottom + 1)
  the_marked_cubes_are_few(solid.runs, half)
  the_doubtful_cubes_are_few(solid, half)
  columns_are_not_overfull(solid.runs, solid.unbalanced, lowest(solid.runs), solid.height())
  space_fits(all, half, solid.cube_size)
}

proof fn space_fits(cubes: Int, half: Int, size: Int) {
  require size > 0, half > 0, half * size <= 1 << 32, 0 <= cubes <= 16 * half * half * half
  claim cubes <= cubes * (size * size * size) <= 1 << 100

  mul_monotonic(cubes, 16 * half * half * half, size * size * size)
}

// The cubes of the runs of one kind, one at a time.
spec fn spread(runs: [Run], kind: Kind) -> [(Int, Int, Int)] {
  require cube_runs.are_compact(runs)
  claim result.size == cubes_of(runs, kind) and result.all_distinct(cube => cube)
  claim every cube in result { has_cube(runs, cube.0, cube.1, cube.2, kind) }
  claim every x: Int, y: Int, z: Int {
    if has_cube(runs, x, y, z, kind) { result.has((x, y, z)) }
  }

  last = runs.last() else return []
  before = spread(runs[..runs.size - 1], kind)
  if last.kind == kind { before + spread_run(last) } else { before }
}

spec fn spread_run(run: Run) -> [(Int, Int, Int)] {
  opaque

  claim result.size == run.top - run.bottom + 1
  claim every i in 0..result.size { result[i] == (run.x, run.y, run.bottom + i) }
  claim every z in run.bottom..run.top + 1 { result.has((run.x, run.y, z)) } by {
    prove result[z - run.bottom] == (run.x, run.y, z)
  }

  range_list(run.bottom, run.top + 1).map(z => (run.x, run.y, z))
}
