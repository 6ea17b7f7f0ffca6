// The lemmas behind the claims about blocks. A block is an interior or a surface cube, so what
// proofs/voxels.stet shows of those also keeps an estimate within 128 bits.

part of voxels

// A triangle that doesn't touch a cube is crossed above all of it, or below all of it.
proof fn an_untouched_cube_counts_as_its_centre(
  triangles: [Triangle],
  size: CubeSize,
  x: Index,
  y: Index,
  z: Index,
) {
  require not is_surface(triangles, size, x, y, z)
  claim centre_winding(triangles, size, x, y, z) == winding(triangles, size, x, y, z)

  prove every t in triangles {
    if sign_of(t, size, x, y) != 0 {
      meets_above_centre(t, size, x, y, z) == meets_above(t, size, x, y, z)
    }
  } by {
    p = rules.meeting(rules.ray_down(size, x, y), t)
    prove not rules.is_in_cube(p, t, size, x, y, z)
  }
}

internal proof fn blocks_are_between_the_kinds(
  triangles: [Triangle],
  size: CubeSize,
  x: Index,
  y: Index,
  z: Index,
) {
  spec kind = kind_of(triangles, size, x, y, z)
  claim kind == :surface or is_block(triangles, size, x, y, z) == (kind == :interior)

  if not is_surface(triangles, size, x, y, z) {
    an_untouched_cube_counts_as_its_centre(triangles, size, x, y, z)
  }
}

spec fn are_in_space(runs: [BlockRun], size: Int) -> Bool {
  every x: Index, y: Index, z: Index {
    if has_block(runs, x, y, z) {
      is_in_space(x, size) and is_in_space(y, size) and is_in_space(z, size)
    }
  }
}

proof fn the_blocks_are_sound(found: Found<BlockFinder>, triangles: [Triangle], size: CubeSize) {
  require found.is_right(triangles, size, last_index, last_index)
  claim are_in_space(found.runs, size)
  claim every place: Column, z: Index {
    not (found.unbalanced.has(place) and has_block(found.runs, place.x, place.y, z))
  }

  prove every x: Index, y: Index, z: Index {
    if is_block(triangles, size, x, y, z) {
      is_in_space(x, size) and is_in_space(y, size) and is_in_space(z, size)
    }
  } by {
    blocks_are_between_the_kinds(triangles, size, x, y, z)
    marked_cubes_are_in_space(triangles, size, x, y, z)
  }
}

// The same cubes, as runs that the lemmas about Voxels apply to.
spec fn as_interior(runs: [BlockRun]) -> [Run] {
  require block_runs.are_compact(runs)
  claim cube_runs.are_compact(result) and cubes_of(result, :interior) == length_of(runs)
  claim every x: Int, y: Int, z: Int {
    has_cube(result, x, y, z, :interior) == has_block(runs, x, y, z)
  }

  runs.map(run => Run { x: run.x, y: run.y, bottom: run.bottom, top: run.top, kind: :interior })
}

proof fn the_estimate_fits(blocks: Blocks) {
  spec cube = blocks.cube_size * blocks.cube_size * blocks.cube_size
  claim 0 <= length_of(blocks.runs) * cube <= 1 << 100 and 0 < cube <= 1 << 100

  (half, runs) = (reach(blocks.cube_size), as_interior(blocks.runs))
  prove every run in runs { is_within(run, half) } by {
    prove has_cube(runs, run.x, run.y, run.bottom, :interior)
      and has_cube(runs, run.x, run.y, run.top, :interior)
  }

  the_marked_cubes_are_few(runs, half)
  space_fits(length_of(blocks.runs), half, blocks.cube_size)
}

// Whether a cube is marked if it's a block, and otherwise isn't interior.
internal spec fn Blocks.agrees_with(self, solid: Voxels, x: Int, y: Int, z: Int) -> Bool {
  if has_block(@runs, x, y, z) {
    has_cube(solid.runs, x, y, z, :interior) or has_cube(solid.runs, x, y, z, :surface)
  } else {
    not has_cube(solid.runs, x, y, z, :interior)
  }
}

internal proof fn the_estimate_is_bounded(blocks: Blocks, solid: Voxels) {
  require blocks.cube_size == solid.cube_size
  require every x: Index, y: Index, z: Index { blocks.agrees_with(solid, x, y, z) }
  claim solid.volume().lower <= blocks.estimate() <= solid.volume().upper

  (inside, marked) = (solid.cubes(:interior), solid.cubes(:interior) + solid.cubes(:surface))
  pigeonhole(inside, cube => cube, blocks.cubes())
  pigeonhole(blocks.cubes(), cube => cube, marked)
  one_cube = solid.cube_size * solid.cube_size * solid.cube_size
  mul_monotonic(inside.size, blocks.cubes().size, one_cube)
}

// Whether it has just the cubes of the chosen kinds.
internal spec fn Blocks.is_just(self, solid: Voxels, choice: Choice) -> Bool {
  @cube_size == solid.cube_size and every x: Index, y: Index, z: Index {
    has_block(@runs, x, y, z) == is_chosen(solid.runs, choice, x, y, z)
  }
}

internal proof fn the_interior_is_the_lower_bound(blocks: Blocks, solid: Voxels) {
  require blocks.is_just(solid, :interior)
  claim blocks.estimate() == solid.volume().lower

  pigeonhole(solid.cubes(:interior), cube => cube, blocks.cubes())
  pigeonhole(blocks.cubes(), cube => cube, solid.cubes(:interior))
}

internal proof fn both_kinds_are_the_upper_bound(blocks: Blocks, solid: Voxels) {
  require blocks.is_just(solid, :both), solid.unbalanced.is_empty()
  claim blocks.estimate() == solid.volume().upper

  marked = solid.cubes(:interior) + solid.cubes(:surface)
  pigeonhole(marked, cube => cube, blocks.cubes())
  pigeonhole(blocks.cubes(), cube => cube, marked)
}

spec fn come_before(earlier: [Column], later: [Column]) -> Bool {
  every a in earlier {
    every b in later { (a.x, a.y) < (b.x, b.y) }
  }
}
