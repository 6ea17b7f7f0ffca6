// The lemmas behind the claims about a column's cubes.

part of cube_finder

proof fn no_crossing_is_lost(hits: [Hit], t: Triangle, size: CubeSize, x: Index, y: Index) {
  require is_hit_of(hits, t, size, x, y)
  claim stand_for(hits, [t], size, x, y)

  if sign_of(t, size, x, y) != 0 { prove is_hit(hits, crossed_cube(t, size, x, y)) }
}

proof fn a_hit_is_added(
  before: [Hit],
  added: [Hit],
  triangles: [Triangle],
  t: Triangle,
  size: CubeSize,
  x: Index,
  y: Index,
) {
  require stand_for(before, triangles, size, x, y), is_hit_of(added, t, size, x, y)
  claim stand_for(before + added, triangles + [t], size, x, y)

  no_crossing_is_lost(added, t, size, x, y)
}

proof fn order_is_ignored(
  a: [Hit],
  b: [Hit],
  triangles: [Triangle],
  size: CubeSize,
  x: Index,
  y: Index,
) {
  require is_permutation(a, b), stand_for(b, triangles, size, x, y)
  claim stand_for(a, triangles, size, x, y)
}

proof fn winding_is_of_the_rest(hits: [Hit], at: Int) {
  require 0 <= at <= hits.size, is_rising(hits)
  claim every z: Index {
    if (at == 0 or hits[at - 1].zs.first <= z) and (at == hits.size or z < hits[at].zs.first) {
      winding_at(hits, z) == hits.sum(hit => hit.sign) - hits[..at].sum(hit => hit.sign)
    }
  }
}
