// Why turning whole parts round leaves a mesh closed, and makes its outer parts' counts add up.
import ../crossing { along, closed_is_never_open, is_closed, open_edges_have_a_surplus, surplus }
import ../geometry { CubeSize, Edge, Index, Triangle }
import ../rules {
  Weights, are_joined, as_counted, balance, flipped, has_edge, is_cavity, is_in_cube, is_mixed,
  is_outer, is_surface, is_turned, meeting, meets_above, oriented, part_of, ray_down, sign_of,
  touches, winding, wound,
}
import ./rays { every_column_balances }

pub proof fn turning_changes_only_the_fill(mesh: [Triangle], size: CubeSize) {
  claim is_closed(oriented(mesh)) == is_closed(mesh)
  claim every x: Index, y: Index {
    balance(oriented(mesh), size, x, y) == balance(mesh, size, x, y)
  }

  claim every x: Index, y: Index, z: Index {
    is_surface(oriented(mesh), size, x, y, z) == is_surface(mesh, size, x, y, z)
  }

  if not is_closed(mesh) { return }
  it_stays_closed(mesh)
  every_column_balances(mesh, size)
  every_column_balances(oriented(mesh), size)
  prove every x: Index, y: Index, z: Index {
    is_surface(oriented(mesh), size, x, y, z) == is_surface(mesh, size, x, y, z)
  } by {
    prove every i, t in mesh {
      touches(oriented(mesh)[i], size, x, y, z) == touches(t, size, x, y, z)
    } by {
      both_sides_touch(t, size, x, y, z)
      both_sides_touch(flipped(t), size, x, y, z)
    }
  }
}

pub proof fn alike_parts_stay(mesh: [Triangle]) {
  require not is_closed(mesh) or not is_mixed(mesh)
  claim oriented(mesh) == mesh
}

proof fn both_sides_touch(t: Triangle, size: CubeSize, x: Index, y: Index, z: Index) {
  claim if touches(t, size, x, y, z) { touches(flipped(t), size, x, y, z) }

  prove every p: Weights {
    if is_in_cube(p, t, size, x, y, z) { touches(flipped(t), size, x, y, z) }
  } by {
    prove is_in_cube(Weights { a: p.a, b: p.c, c: p.b }, flipped(t), size, x, y, z)
  }
}

// Faces of one part agree about everything that the rule asks of it.
proof fn a_part_turns_as_one(mesh: [Triangle], s: Triangle, t: Triangle) {
  require are_joined(mesh, s, t)
  claim wound(mesh, s) == wound(mesh, t) and is_turned(mesh, s) == is_turned(mesh, t)

  joined_faces_have_one_part(mesh, mesh, s, t)
  prove is_cavity(mesh, s) == is_cavity(mesh, t)
}

proof fn joined_faces_have_one_part(mesh: [Triangle], faces: [Triangle], s: Triangle, t: Triangle) {
  require are_joined(mesh, s, t)
  claim faces.filter(each => are_joined(mesh, each, s))
    == faces.filter(each => are_joined(mesh, each, t))
}

proof fn it_stays_closed(mesh: [Triangle]) {
  require is_closed(mesh)
  claim is_closed(oriented(mesh))

  prove every edge: Edge { surplus(oriented(mesh), edge) == 0 } by {
    an_edge_stays_closed(mesh, edge)
  }

  open_edges_have_a_surplus(oriented(mesh))
  closed_is_never_open(oriented(mesh))
}

spec fn walks(t: Triangle, edge: Edge) -> Int {
  along(edge, t.a, t.b) + along(edge, t.b, t.c) + along(edge, t.c, t.a)
}

// The faces on an edge are all in one part, so either all of its walks are reversed or none is.
proof fn an_edge_stays_closed(mesh: [Triangle], edge: Edge) {
  require is_closed(mesh)
  claim surplus(oriented(mesh), edge) == 0

  is_reversed = any t in mesh { has_edge(t, edge) and is_turned(mesh, t) }
  prove every s in mesh {
    every t in mesh {
      if has_edge(s, edge) and has_edge(t, edge) { is_turned(mesh, s) == is_turned(mesh, t) }
    }
  } by {
    a_part_turns_as_one(mesh, s, t)
  }

  crossing.shared_edges_cancel(mesh, (from, to) => along(edge, from, to))
  walks_are_reversed(mesh, mesh, edge, is_reversed)
}

proof fn walks_are_reversed(mesh: [Triangle], faces: [Triangle], edge: Edge, is_reversed: Bool) {
  require every t in faces {
    if has_edge(t, edge) { is_turned(mesh, t) == is_reversed }
  }

  claim surplus(faces.map(t => as_counted(mesh, t)), edge)
    == if is_reversed { -surplus(faces, edge) } else { surplus(faces, edge) }

  if faces.last() is some(t) {
    prove walks(as_counted(mesh, t), edge)
      == if is_reversed { -walks(t, edge) } else { walks(t, edge) }
    walks_are_reversed(mesh, faces[..faces.size - 1], edge, is_reversed)
  }
}

// What a face adds to the count above a cube.
spec fn share(t: Triangle, size: CubeSize, x: Index, y: Index, z: Index) -> Int {
  if meets_above(t, size, x, y, z) { sign_of(t, size, x, y) } else { 0 }
}

proof fn flipping_negates(t: Triangle, size: CubeSize, x: Index, y: Index, z: Index) {
  claim share(flipped(t), size, x, y, z) == -share(t, size, x, y, z)

  prove sign_of(flipped(t), size, x, y) == -sign_of(t, size, x, y)

  if sign_of(t, size, x, y) == 0 { return }
  p = meeting(ray_down(size, x, y), t)
  prove meeting(ray_down(size, x, y), flipped(t)) == Weights { a: p.a, b: p.c, c: p.b }
}

pub proof fn outer_parts_add_up(mesh: [Triangle], size: CubeSize, x: Index, y: Index, z: Index) {
  require is_closed(mesh), every t in mesh { is_outer(mesh, t) }
  require every t in mesh {
    winding(part_of(mesh, t), size, x, y, z) * wound(mesh, t) >= 0
  }

  claim (winding(oriented(mesh), size, x, y, z) != 0)
    == any t in mesh { winding(part_of(mesh, t), size, x, y, z) != 0 }

  // Every part ends up wound positively, unless all of them were wound negatively.
  is_negative = every t in mesh { wound(mesh, t) == -1 }

  prove every t in mesh {
    given = winding(part_of(mesh, t), size, x, y, z)
    counted = total_in(mesh, mesh, t, s => share(as_counted(mesh, s), size, x, y, z))
    (counted == 0) == (given == 0) and leans(counted, is_negative)
  } by {
    a_part_counts_as_one(mesh, mesh, t, size, x, y, z)
  }

  parts_add_up(mesh, mesh, s => share(as_counted(mesh, s), size, x, y, z), is_negative)
  prove winding(oriented(mesh), size, x, y, z)
    == mesh.sum(s => share(as_counted(mesh, s), size, x, y, z))
}

spec fn leans(total: Int, is_negative: Bool) -> Bool {
  if is_negative { total <= 0 } else { total >= 0 }
}

// A total over those of the faces that are in one part.
spec fn total_in(
  mesh: [Triangle],
  faces: [Triangle],
  t: Triangle,
  count: fn(Triangle) -> Int,
) -> Int {
  faces.sum(s => if are_joined(mesh, s, t) { count(s) } else { 0 })
}

proof fn a_part_counts_as_one(
  mesh: [Triangle],
  faces: [Triangle],
  t: Triangle,
  size: CubeSize,
  x: Index,
  y: Index,
  z: Index,
) {
  spec given = winding(faces.filter(s => are_joined(mesh, s, t)), size, x, y, z)
  claim total_in(mesh, faces, t, s => share(as_counted(mesh, s), size, x, y, z))
    == if is_turned(mesh, t) { -given } else { given }

  if faces.last() is some(last) {
    if are_joined(mesh, last, t) { a_part_turns_as_one(mesh, last, t) }
    flipping_negates(last, size, x, y, z)
    a_part_counts_as_one(mesh, faces[..faces.size - 1], t, size, x, y, z)
  }
}

// If no two parts' totals have opposite signs, the whole is only zero when each of them is.
proof fn parts_add_up(
  mesh: [Triangle],
  faces: [Triangle],
  count: fn(Triangle) -> Int,
  is_negative: Bool,
) {
  require every t in faces { leans(total_in(mesh, faces, t, count), is_negative) }
  decreases faces.size
  claim leans(faces.sum(count), is_negative)
  claim (faces.sum(count) != 0) == any t in faces { total_in(mesh, faces, t, count) != 0 }

  first = faces.first() else return
  rest = faces.filter(s => not are_joined(mesh, s, first))
  prove every t in faces {
    total_in(mesh, faces, t, count)
      == if are_joined(mesh, t, first) {
        total_in(mesh, faces, first, count)
      } else {
        total_in(mesh, rest, t, count)
      }
  } by {
    a_part_comes_out(mesh, faces, first, t, count)
  }

  a_part_comes_out(mesh, faces, first, first, count)
  parts_add_up(mesh, rest, count, is_negative)
}

proof fn a_part_comes_out(
  mesh: [Triangle],
  faces: [Triangle],
  first: Triangle,
  t: Triangle,
  count: fn(Triangle) -> Int,
) {
  spec rest = faces.filter(s => not are_joined(mesh, s, first))
  claim faces.sum(count) == total_in(mesh, faces, first, count) + rest.sum(count)
  claim total_in(mesh, faces, t, count)
    == if are_joined(mesh, t, first) {
      total_in(mesh, faces, first, count)
    } else {
      total_in(mesh, rest, t, count)
    }

  if faces.size > 0 {
    a_part_comes_out(mesh, faces[..faces.size - 1], first, t, count)
  }
}
