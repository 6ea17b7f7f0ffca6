// The rules that a user relies on, as claims about what voxelize returns.
import ./crossing { a_closed_mesh_balances, is_closed }
import ./geometry { CubeSize, Index, Triangle }
import ./proofs/turning { alike_parts_stay, outer_parts_add_up, turning_changes_only_the_fill }
import ./proofs/watertight { neighbors_count_the_same }
import ./rules {
  Weights, balance, is_in_cube, is_mixed, is_outer, is_surface, kind_of, oriented, part_of,
  ray_down, winding, wound,
}
import ./sweep { order_of_triangles_is_ignored }
import ./voxels { Mesh, the_interior_is_covered, voxelize }

// A cube is surface exactly when it holds some point of a triangle.
pub proof fn the_surface_is_what_is_touched(
  mesh: Mesh,
  size: CubeSize,
  x: Index,
  y: Index,
  z: Index,
) {
  claim if voxelize(mesh, size) returns solid {
    (solid.kind_at(x, y, z) == :surface) == any t in mesh.shape() {
      any p: Weights { is_in_cube(p, t, size, x, y, z) }
    }
  } by {
    turning_changes_only_the_fill(mesh.shape(), size)
  }
}

// A closed mesh has no unbalanced column, whatever edges and vertices the rays go through.
pub proof fn a_closed_mesh_is_never_reported(mesh: Mesh, size: CubeSize) {
  require mesh.is_valid() and is_closed(mesh.shape())
  claim if voxelize(mesh, size) returns solid { solid.unbalanced.is_empty() }

  every_column_balances(mesh, size)
}

// A result that lists no open edge has no unbalanced column.
pub proof fn a_leak_has_an_open_edge(mesh: Mesh, size: CubeSize) {
  claim if voxelize(mesh, size) returns solid and solid.open_edges.is_empty() {
    solid.unbalanced.is_empty()
  } by {
    every_column_balances(mesh, size)
  }
}

// A column that's reported has no interior cube.
pub proof fn a_reported_column_is_not_filled(mesh: Mesh, size: CubeSize, z: Int) {
  claim if voxelize(mesh, size) returns solid {
    every place in solid.unbalanced { solid.kind_at(place.x, place.y, z) != :interior }
  }
}

// Even in a mesh with holes, an interior cube has a surface cube somewhere above it, and one below.
pub proof fn the_fill_is_between_surfaces(
  mesh: Mesh,
  size: CubeSize,
  x: Index,
  y: Index,
  z: Index,
) {
  claim if voxelize(mesh, size) returns solid and solid.kind_at(x, y, z) == :interior {
    (any roof: Index { z < roof and solid.kind_at(x, y, roof) == :surface })
      and any floor: Index { floor < z and solid.kind_at(x, y, floor) == :surface }
  } by {
    the_interior_is_covered(oriented(mesh.shape()), size, x, y, z)
  }
}

// The fill of a closed mesh is sealed: an interior cube never shares a face with an empty one. So a
// ray that miscounted a tie, and left a streak or a shaft, would break this.
pub proof fn a_closed_mesh_is_sealed(mesh: Mesh, size: CubeSize, a: [Index; 3], b: [Index; 3]) {
  require mesh.is_valid() and is_closed(mesh.shape())
  require (a[0] - b[0]).abs() + (a[1] - b[1]).abs() + (a[2] - b[2]).abs() == 1
  claim if voxelize(mesh, size) returns solid and solid.kind_at(a[0], a[1], a[2]) == :interior {
    solid.kind_at(b[0], b[1], b[2]) is not none
  }

  every_column_balances(mesh, size)
  turning_changes_only_the_fill(mesh.shape(), size)
  neighbors_count_the_same(oriented(mesh.shape()), size, a, b)
}

// A closed mesh of outer parts alone fills as their union, however each is wound: an untouched cube
// is interior just when some part has it inside. This leaves out a cube where a part's own count is
// against that part's winding, which takes a part that's partly inside out.
pub proof fn outer_parts_fill_as_their_union(
  mesh: Mesh,
  size: CubeSize,
  x: Index,
  y: Index,
  z: Index,
) {
  require mesh.is_valid()

  spec faces = mesh.shape()

  require is_closed(faces), every t in faces { is_outer(faces, t) }
  require every t in faces {
    winding(part_of(faces, t), size, x, y, z) * wound(faces, t) >= 0
  }

  claim if voxelize(mesh, size) returns solid and not is_surface(faces, size, x, y, z) {
    (solid.kind_at(x, y, z) == :interior)
      == any t in faces { winding(part_of(faces, t), size, x, y, z) != 0 }
  }

  every_column_balances(mesh, size)
  turning_changes_only_the_fill(faces, size)
  outer_parts_add_up(faces, size, x, y, z)
}

// A mesh that has an open edge, or whose outer parts are wound alike, is counted as it's given.
pub proof fn only_a_mixed_mesh_is_turned(mesh: Mesh, size: CubeSize, x: Index, y: Index, z: Index) {
  require mesh.is_valid(), not is_closed(mesh.shape()) or not is_mixed(mesh.shape())
  claim if voxelize(mesh, size) returns solid {
    solid.kind_at(x, y, z) == kind_of(mesh.shape(), size, x, y, z)
  }

  alike_parts_stay(mesh.shape())
}

// If a mesh has the faces of two closed meshes, in any order, and none of the three has outer parts
// that are wound opposite ways, its cubes are those that either has alone. This leaves out a cube
// where one's count is positive and the other's is negative, as in a cavity.
pub proof fn closed_parts_fill_as_their_union(
  a: Mesh,
  b: Mesh,
  both: Mesh,
  size: CubeSize,
  x: Index,
  y: Index,
  z: Index,
) {
  require a.is_valid(), b.is_valid(), both.is_valid(), is_closed(a.shape()), is_closed(b.shape())
  require is_permutation(both.shape(), a.shape() + b.shape())
  require not is_mixed(a.shape()), not is_mixed(b.shape()), not is_mixed(both.shape())
  require winding(a.shape(), size, x, y, z) * winding(b.shape(), size, x, y, z) >= 0
  claim if voxelize(a, size) returns first
      and voxelize(b, size) returns second
      and voxelize(both, size) returns whole {
    (one, other) = (first.kind_at(x, y, z), second.kind_at(x, y, z))
    whole.kind_at(x, y, z) == if one == :surface or other is none { one } else { other }
  }

  alike_parts_stay(a.shape())
  alike_parts_stay(b.shape())
  alike_parts_stay(both.shape())
  every_column_balances(a, size)
  every_column_balances(b, size)
  counts_add_up(a.shape(), b.shape(), both.shape(), size, x, y, z)
}

// A limit never changes an answer: the call is refused, or gives what it gives with no limit.
pub proof fn a_limit_changes_no_answer(mesh: Mesh, size: Int, limit: i128) {
  claim if voxelize(mesh, size, limit) returns limited { identical(limited, voxelize(mesh, size)) }
}

proof fn counts_add_up(
  a: [Triangle],
  b: [Triangle],
  both: [Triangle],
  size: CubeSize,
  x: Index,
  y: Index,
  z: Index,
) {
  require is_permutation(both, a + b), balance(a, size, x, y) == 0, balance(b, size, x, y) == 0
  require winding(a, size, x, y, z) * winding(b, size, x, y, z) >= 0

  spec one = kind_of(a, size, x, y, z)
  spec other = kind_of(b, size, x, y, z)
  claim kind_of(both, size, x, y, z) == if one == :surface or other is none { one } else { other }

  prove balance(both, size, x, y) == 0
  prove winding(both, size, x, y, z) == winding(a, size, x, y, z) + winding(b, size, x, y, z)
}

proof fn every_column_balances(mesh: Mesh, size: CubeSize) {
  require mesh.is_valid() and is_closed(mesh.shape())
  claim every x: Index, y: Index { balance(mesh.shape(), size, x, y) == 0 } by {
    a_closed_mesh_balances(ray_down(size, x, y), mesh.shape())
  }
}
