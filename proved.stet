// The rules that a user relies on, as claims about what voxelize and blocks_of return.
import ./crossing { is_closed }
import ./geometry { CubeSize, Index, Triangle }
import ./proofs/cuts { a_cut_keeps_the_count }
import ./proofs/rays { every_column_balances }
import ./proofs/turning { alike_parts_stay, outer_parts_add_up, turning_changes_only_the_fill }
import ./proofs/watertight { neighbors_count_the_same }
import ./rules {
  Cut, Weights, balance, centre_winding, is_in_cube, is_mixed, is_outer, is_surface, kind_of,
  oriented, part_of, winding, wound,
}
import ./voxels {
  Blocks, Column, Mesh, blocks_are_between_the_kinds, blocks_of, both_kinds_are_the_upper_bound,
  the_estimate_is_bounded, the_interior_is_covered, the_interior_is_the_lower_bound, voxelize,
}

// A cube is surface exactly when it contains some point of a triangle.
pub proof fn the_surface_is_what_is_touched(
  mesh: Mesh,
  size: CubeSize,
  x: Index,
  y: Index,
  z: Index,
) {
  claim if voxelize(mesh, size) returns solid {
    (solid.kind_at(x, y, z) == :surface) == any t in mesh.shape() {
      any p: Weights { is_in_cube(p, t, size, x, y, z) }
    }
  } by {
    turning_changes_only_the_fill(mesh.shape(), size)

    // This spares the prover a long search.
    prove (kind_of(oriented(mesh.shape()), size, x, y, z) == :surface)
      == is_surface(mesh.shape(), size, x, y, z)
  }
}

// A column that's reported has no interior cube.
pub proof fn a_reported_column_is_not_filled(mesh: Mesh, size: CubeSize, z: Int) {
  claim if voxelize(mesh, size) returns solid {
    every place in solid.unbalanced { solid.kind_at(place.x, place.y, z) != :interior }
  }
}

// Even in a mesh with holes, an interior cube has a surface cube somewhere above it, and one below.
pub proof fn the_fill_is_between_surfaces(
  mesh: Mesh,
  size: CubeSize,
  x: Index,
  y: Index,
  z: Index,
) {
  claim if voxelize(mesh, size) returns solid and solid.kind_at(x, y, z) == :interior {
    (any roof: Index { z < roof and solid.kind_at(x, y, roof) == :surface })
      and any floor: Index { floor < z and solid.kind_at(x, y, floor) == :surface }
  } by {
    the_interior_is_covered(oriented(mesh.shape()), size, x, y, z)
  }
}

// The fill of a closed mesh is sealed: an interior cube never shares a face with an empty one. So a
// ray that miscounted a tie, and left a streak or a shaft, would break this.
pub proof fn a_closed_mesh_is_sealed(mesh: Mesh, size: CubeSize, a: [Index; 3], b: [Index; 3]) {
  require mesh.is_valid() and is_closed(mesh.shape())
  require (a[0] - b[0]).abs() + (a[1] - b[1]).abs() + (a[2] - b[2]).abs() == 1
  claim if voxelize(mesh, size) returns solid and solid.kind_at(a[0], a[1], a[2]) == :interior {
    solid.kind_at(b[0], b[1], b[2]) is not none
  }

  every_column_balances(mesh.shape(), size)
  turning_changes_only_the_fill(mesh.shape(), size)
  neighbors_count_the_same(oriented(mesh.shape()), size, a, b)
}

// A closed mesh of outer parts alone fills as their union, however each is wound: an untouched cube
// is interior just when some part has it inside. This leaves out a cube where a part's own count is
// against that part's winding, which takes a part that's partly inside out.
pub proof fn outer_parts_fill_as_their_union(
  mesh: Mesh,
  size: CubeSize,
  x: Index,
  y: Index,
  z: Index,
) {
  require mesh.is_valid()

  spec faces = mesh.shape()

  require is_closed(faces), every t in faces { is_outer(faces, t) }
  require every t in faces {
    winding(part_of(faces, t), size, x, y, z) * wound(faces, t) >= 0
  }

  claim if voxelize(mesh, size) returns solid and not is_surface(faces, size, x, y, z) {
    (solid.kind_at(x, y, z) == :interior)
      == any t in faces { winding(part_of(faces, t), size, x, y, z) != 0 }
  }

  every_column_balances(faces, size)
  turning_changes_only_the_fill(faces, size)
  outer_parts_add_up(faces, size, x, y, z)
}

// A mesh that has an open edge, or whose outer parts are wound alike, is counted as it's given.
pub proof fn only_a_mixed_mesh_is_turned(mesh: Mesh, size: CubeSize, x: Index, y: Index, z: Index) {
  require mesh.is_valid(), not is_closed(mesh.shape()) or not is_mixed(mesh.shape())
  claim if voxelize(mesh, size) returns solid {
    solid.kind_at(x, y, z) == kind_of(mesh.shape(), size, x, y, z)
  }

  alike_parts_stay(mesh.shape())
}

// If a mesh has the faces of two closed meshes, in any order, and none of the three has outer parts
// that are wound opposite ways, its cubes are those that either has alone. This leaves out a cube
// where one's count is positive and the other's is negative, as in a cavity.
pub proof fn closed_parts_fill_as_their_union(
  a: Mesh,
  b: Mesh,
  both: Mesh,
  size: CubeSize,
  x: Index,
  y: Index,
  z: Index,
) {
  require a.is_valid(), b.is_valid(), both.is_valid(), is_closed(a.shape()), is_closed(b.shape())
  require is_permutation(both.shape(), a.shape() + b.shape())
  require not is_mixed(a.shape()), not is_mixed(b.shape()), not is_mixed(both.shape())
  require winding(a.shape(), size, x, y, z) * winding(b.shape(), size, x, y, z) >= 0
  claim if voxelize(a, size) returns first
      and voxelize(b, size) returns second
      and voxelize(both, size) returns whole {
    (one, other) = (first.kind_at(x, y, z), second.kind_at(x, y, z))
    whole.kind_at(x, y, z) == if one == :surface or other is none { one } else { other }
  }

  alike_parts_stay(a.shape())
  alike_parts_stay(b.shape())
  alike_parts_stay(both.shape())
  every_column_balances(a.shape(), size)
  every_column_balances(b.shape(), size)
  counts_add_up(a.shape(), b.shape(), both.shape(), size, x, y, z)
}

// A limit never changes an answer: the call is refused, or gives what it gives with no limit.
pub proof fn a_limit_changes_no_answer(mesh: Mesh, size: Int, limit: i128) {
  claim if voxelize(mesh, size, limit) returns limited { identical(limited, voxelize(mesh, size)) }
}

// Nor does a limit change a mesh's blocks.
pub proof fn a_limit_changes_no_blocks(mesh: Mesh, size: Int, limit: i128) {
  claim if blocks_of(mesh, size, limit) returns limited {
    identical(limited, blocks_of(mesh, size))
  }
}

// Every interior cube is a block, and every block is an interior or a surface cube.
pub proof fn blocks_are_the_interior_and_some_surface(
  mesh: Mesh,
  size: CubeSize,
  x: Index,
  y: Index,
  z: Index,
) {
  claim if voxelize(mesh, size) returns solid and blocks_of(mesh, size) returns blocks {
    if blocks.has(x, y, z) {
      solid.kind_at(x, y, z) is not none
    } else {
      solid.kind_at(x, y, z) != :interior
    }
  } by {
    blocks_are_between_the_kinds(oriented(mesh.shape()), size, x, y, z)
  }
}

// A mesh's estimate is never outside its bounds, even if it has holes.
pub proof fn the_estimate_is_within_the_bounds(mesh: Mesh, size: CubeSize) {
  claim if voxelize(mesh, size) returns solid and blocks_of(mesh, size) returns blocks {
    solid.volume().lower <= blocks.estimate() <= solid.volume().upper
  }

  if voxelize(mesh, size) returns solid and blocks_of(mesh, size) returns blocks {
    prove every x: Index, y: Index, z: Index { blocks.agrees_with(solid, x, y, z) } by {
      blocks_are_between_the_kinds(oriented(mesh.shape()), size, x, y, z)
    }

    the_estimate_is_bounded(blocks, solid)
  }
}

// If a closed solid is cut into two closed pieces, each of its blocks belongs to exactly one, and
// they have no others, even where the cut goes through centres. This leaves out a centre that the
// whole counts more than once, or that a piece counts negatively.
pub proof fn pieces_share_out_the_blocks(
  whole: Mesh,
  a: Mesh,
  b: Mesh,
  cut: Cut,
  size: CubeSize,
  x: Index,
  y: Index,
  z: Index,
) {
  require whole.is_valid(), a.is_valid(), b.is_valid()
  require is_closed(whole.shape()), is_closed(a.shape()), is_closed(b.shape())

  spec of_whole = oriented(whole.shape())
  spec of_a = oriented(a.shape())
  spec of_b = oriented(b.shape())

  require cut.divides(of_whole, of_a + of_b), centre_winding(of_whole, size, x, y, z) <= 1
  require centre_winding(of_a, size, x, y, z) >= 0, centre_winding(of_b, size, x, y, z) >= 0

  claim if blocks_of(whole, size) returns all
      and blocks_of(a, size) returns first
      and blocks_of(b, size) returns second {
    Int(first.has(x, y, z)) + Int(second.has(x, y, z)) == Int(all.has(x, y, z))
  }

  a_cut_keeps_the_count(cut, of_whole, of_a + of_b, size, x, y, z)

  // All three balance, so their counts alone decide their blocks.
  a_closed_mesh_is_its_count(whole, size, x, y, z)
  a_closed_mesh_is_its_count(a, size, x, y, z)
  a_closed_mesh_is_its_count(b, size, x, y, z)
}

// Cutting one set out of another loses no block and makes up none: outside the unbalanced columns,
// each block of the first is either left or in both, and no other cube is.
pub proof fn cutting_out_loses_nothing(a: Blocks, b: Blocks, x: Index, y: Index, z: Index) {
  require not b.unbalanced.has(Column { x, y })
  claim if a.without(b) returns left and a.intersection(b) returns removed {
    Int(left.has(x, y, z)) + Int(removed.has(x, y, z)) == Int(a.has(x, y, z))
      and not (left.has(x, y, z) and b.has(x, y, z))
  }
}

// For a closed mesh, the interior's set has exactly the interior cubes, the surface's has exactly
// the surface cubes, and the set of both is their union.
pub proof fn a_closed_mesh_keeps_the_chosen_cubes(
  mesh: Mesh,
  size: CubeSize,
  x: Index,
  y: Index,
  z: Index,
) {
  require mesh.is_valid() and is_closed(mesh.shape())
  claim if voxelize(mesh, size) returns solid {
    (interior, surface) = (solid.blocks(:interior), solid.blocks(:surface))
    interior.has(x, y, z) == (solid.kind_at(x, y, z) == :interior)
      and surface.has(x, y, z) == (solid.kind_at(x, y, z) == :surface)
      and solid.blocks(:both).has(x, y, z) == (interior.has(x, y, z) or surface.has(x, y, z))
  }
}

// For a closed mesh, the estimate of the interior's set is the lower bound on volume, and that of
// both kinds is the upper.
pub proof fn the_chosen_cubes_give_the_bounds(mesh: Mesh, size: CubeSize) {
  require mesh.is_valid() and is_closed(mesh.shape())
  claim if voxelize(mesh, size) returns solid {
    solid.blocks(:interior).estimate() == solid.volume().lower
      and solid.blocks(:both).estimate() == solid.volume().upper
  }

  if voxelize(mesh, size) returns solid {
    the_interior_is_the_lower_bound(solid.blocks(:interior), solid)
    both_kinds_are_the_upper_bound(solid.blocks(:both), solid)
  }
}

// No wall of a closed mesh vanishes from its surface's set, however thin it is: a cube that has
// any point of any face is a block.
pub proof fn no_wall_vanishes(
  mesh: Mesh,
  size: CubeSize,
  t: Triangle,
  p: Weights,
  x: Index,
  y: Index,
  z: Index,
) {
  require mesh.is_valid() and is_closed(mesh.shape())
  require mesh.shape().has(t) and is_in_cube(p, t, size, x, y, z)
  claim if voxelize(mesh, size) returns solid {
    solid.blocks(:surface).has(x, y, z) and solid.blocks(:both).has(x, y, z)
  }

  the_surface_is_what_is_touched(mesh, size, x, y, z)
}

proof fn a_closed_mesh_is_its_count(mesh: Mesh, size: CubeSize, x: Index, y: Index, z: Index) {
  require mesh.is_valid() and is_closed(mesh.shape())

  spec faces = oriented(mesh.shape())
  claim rules.is_block(faces, size, x, y, z) == (centre_winding(faces, size, x, y, z) != 0)

  every_column_balances(mesh.shape(), size)
  turning_changes_only_the_fill(mesh.shape(), size)
}

proof fn counts_add_up(
  a: [Triangle],
  b: [Triangle],
  both: [Triangle],
  size: CubeSize,
  x: Index,
  y: Index,
  z: Index,
) {
  require is_permutation(both, a + b), balance(a, size, x, y) == 0, balance(b, size, x, y) == 0
  require winding(a, size, x, y, z) * winding(b, size, x, y, z) >= 0

  spec one = kind_of(a, size, x, y, z)
  spec other = kind_of(b, size, x, y, z)
  claim kind_of(both, size, x, y, z) == if one == :surface or other is none { one } else { other }

  prove balance(both, size, x, y) == 0
  prove winding(both, size, x, y, z) == winding(a, size, x, y, z) + winding(b, size, x, y, z)
}
