// The lemmas behind the sweep's claims.

part of sweep

spec fn is_sorted(hits: [Hit]) -> Bool {
  every j in 0..hits.size {
    every i in 0..j {
      (hits[i].y, hits[i].zs.first) <= (hits[j].y, hits[j].zs.first)
    }
  }
}

// Once a row's hits are sorted, each chunk of them is a whole column.
proof fn chunks_are_columns(hits: [Hit]) {
  require is_sorted(hits)
  decreases hits.size

  spec chunks = hits.chunks_by(hit => hit.y)
  claim every chunk in chunks { is_rising(chunk) and chunk[0].y >= hits[0].y }
  claim every j in 0..chunks.size {
    every i in 0..j { chunks[i][0].y < chunks[j][0].y }
  }

  claim every chunk in chunks { chunk == in_column(hits, chunk[0].y) }
  claim every hit in hits {
    any chunk in chunks { chunk[0].y == hit.y }
  }

  if hits.size > 0 {
    first_chunk(hits)
    (first, rest) = (hits[..chunks[0].size], hits[chunks[0].size..])
    chunks_are_columns(rest)
    prove every y: Index {
      in_column(hits, y) == if y == hits[0].y { first } else { in_column(rest, y) }
    } by {
      column_comes_first(first, rest, hits[0].y, y)
    }
  }
}

proof fn column_comes_first(first: [Hit], rest: [Hit], first_y: Int, y: Int) {
  require every hit in first { hit.y == first_y }
  require every hit in rest { hit.y != first_y }
  claim in_column(first + rest, y) == if y == first_y { first } else { in_column(rest, y) }
}

proof fn no_column_is_skipped(hits: [Hit], at: Int, y: Int) {
  spec chunks = hits.chunks_by(hit => hit.y)

  require is_sorted(hits), 0 <= at <= chunks.size
  require at == 0 or chunks[at - 1][0].y < y, at == chunks.size or y < chunks[at][0].y

  claim in_column(hits, y).is_empty()

  chunks_are_columns(hits)
}

proof fn order_is_ignored(a: [Hit], b: [Hit]) {
  require is_permutation(a, b)
  claim every y: Index { leaks(in_column(a, y)) == leaks(in_column(b, y)) } by {
    permutation_filter(a, b, hit => hit.y == y)
  }

  claim every y: Index, z: Index, kind: Kind {
    gives(in_column(a, y), z, kind) == gives(in_column(b, y), z, kind)
  } by {
    permutation_filter(a, b, hit => hit.y == y)
  }
}

proof fn first_chunk(hits: [Hit]) {
  require hits.size > 0

  spec chunks = hits.chunks_by(hit => hit.y)
  spec end = chunks[0].size
  claim chunks == [hits[..end]] + hits[end..].chunks_by(hit => hit.y)
  claim every i in 0..end { hits[i].y == hits[0].y }
  claim end == hits.size or hits[end].y != hits[0].y
}

// The sweep only tries a ray in the columns that a triangle touches, and takes a crossing to be
// among the cubes that it touches there. This is the cube where the ray meets the triangle.
pub spec fn crossed_cube(t: Triangle, size: CubeSize, x: Index, y: Index) -> Index {
  opaque

  require sign_of(t, size, x, y) != 0
  claim touches(t, size, x, y, result)
  claim every z: Index { meets_above(t, size, x, y, z) == (z < result) }

  p = rules.meeting(rules.ray_down(size, x, y), t)
  prove p.is_valid()
  height = p.a * t.a.z + p.b * t.b.z + p.c * t.c.z
  prove -0x8000_0000 * p.total() <= height <= 0x7fff_ffff * p.total()
  z = layer_of(height, p.total(), size)
  prove rules.is_in_cube(p, t, size, x, y, z)
  z
}

// The lowest layer of cubes that holds height / total.
spec fn layer_of(height: Int, total: Int, size: CubeSize) -> Index {
  opaque

  require total > 0, -0x8000_0000 * total <= height <= 0x7fff_ffff * total
  claim result * size * total <= height <= (result + 1) * size * total
  claim every z: Index { (height > (z + 1) * size * total) == (z < result) }

  (height - 1).floor_div(size * total)
}

proof fn no_crossing_is_lost(hits: [Hit], t: Triangle, size: CubeSize, x: Index, y: Index) {
  require is_hit_of(hits, t, size, x, y)
  claim stand_for(hits, [t], size, x, y)

  if sign_of(t, size, x, y) != 0 { prove is_hit(hits, crossed_cube(t, size, x, y)) }
}

proof fn hits_add_up(
  before: [Hit],
  added: [Hit],
  triangles: [Triangle],
  t: Triangle,
  size: CubeSize,
  x: Index,
) {
  require every y: Index { stand_for(in_column(before, y), triangles, size, x, y) }
  require every y: Index { is_hit_of(in_column(added, y), t, size, x, y) }
  claim every y: Index {
    stand_for(in_column(before + added, y), triangles + [t], size, x, y)
  } by {
    no_crossing_is_lost(in_column(added, y), t, size, x, y)
    columns_add_up(in_column(before, y), in_column(added, y), triangles, [t], size, x, y)
  }
}

proof fn columns_add_up(
  a: [Hit],
  b: [Hit],
  of_a: [Triangle],
  of_b: [Triangle],
  size: CubeSize,
  x: Index,
  y: Index,
) {
  require stand_for(a, of_a, size, x, y), stand_for(b, of_b, size, x, y)
  claim stand_for(a + b, of_a + of_b, size, x, y)
}

proof fn empty_rows_add_nothing(
  found: Found,
  triangles: [Triangle],
  size: CubeSize,
  done: Int,
  last: Int,
) {
  require done <= last, found.is_right(triangles, size, done)
  require every x: Index {
    if done < x <= last { all_miss_row(triangles, size, x) }
  }

  claim found.is_right(triangles, size, last)

  prove every x: Index {
    if done < x <= last { is_empty_row(triangles, size, x) }
  } by {
    nothing_is_in_row(triangles, size, x)
  }
}

spec fn is_empty_row(triangles: [Triangle], size: CubeSize, x: Index) -> Bool {
  (every y: Index { balance(triangles, size, x, y) == 0 }) and every y: Index, z: Index {
    not is_surface(triangles, size, x, y, z) and winding(triangles, size, x, y, z) == 0
  }
}

proof fn nothing_is_in_row(triangles: [Triangle], size: CubeSize, x: Index) {
  require all_miss_row(triangles, size, x)
  claim is_empty_row(triangles, size, x)
}

// The hits of the active triangles are those of the whole mesh.
proof fn no_triangle_is_missed(hits: [Hit], rows: Rows, size: CubeSize, x: Index) {
  require rows.size == size, rows.x == x
  require every y: Index {
    stand_for(in_column(hits, y), triangles_in(rows.active), size, x, y)
  }

  claim every y: Index { stand_for(in_column(hits, y), rows.triangles, size, x, y) }

  (active, others) = (triangles_in(rows.active), rows.others(x))
  nothing_is_in_row(others, size, x)
  prove every y: Index { stand_for(in_column(hits, y), rows.triangles, size, x, y) } by {
    columns_add_up(in_column(hits, y), [], active, others, size, x, y)
    order_of_triangles_is_ignored(active + others, rows.triangles, size)
  }
}

pub proof fn order_of_triangles_is_ignored(a: [Triangle], b: [Triangle], size: CubeSize) {
  require is_permutation(a, b)
  claim every x: Index, y: Index { balance(a, size, x, y) == balance(b, size, x, y) }
  claim every x: Index, y: Index, z: Index {
    is_surface(a, size, x, y, z) == is_surface(b, size, x, y, z)
      and winding(a, size, x, y, z) == winding(b, size, x, y, z)
  }
}

proof fn the_row_is_right(
  before: Found,
  after: Found,
  hits: [Hit],
  triangles: [Triangle],
  size: CubeSize,
  x: Index,
) {
  require before.is_right(triangles, size, x - 1), after.adds_row(before, x, last_index, hits)
  require every y: Index { stand_for(in_column(hits, y), triangles, size, x, y) }
  claim after.is_right(triangles, size, x)

  prove every y: Index, z: Index, kind: Kind {
    gives(in_column(hits, y), z, kind) == (kind_of(triangles, size, x, y, z) == kind)
  }
}

proof fn any_order_is_right(found: Found, a: [Triangle], b: [Triangle], size: CubeSize) {
  require is_permutation(a, b), found.is_right(a, size, last_index)
  claim found.is_right(b, size, last_index)
}
