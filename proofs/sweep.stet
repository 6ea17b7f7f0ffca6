// The lemmas behind the sweep's claims.

part of sweep

spec fn first_row(t: Triangle, size: CubeSize) -> Int { overlap.rows(t, size).first }

spec fn left_end(t: Triangle) -> Int { min(t.a.x, min(t.b.x, t.c.x)) }

proof fn first_rows_rise(triangles: [Triangle], size: CubeSize) {
  require every j in 0..triangles.size {
    every i in 0..j { left_end(triangles[i]) <= left_end(triangles[j]) }
  }

  claim every j in 0..triangles.size {
    every i in 0..j {
      first_row(triangles[i], size) <= first_row(triangles[j], size)
    }
  }

  prove every s: Triangle, t: Triangle {
    if left_end(s) <= left_end(t) { first_row(s, size) <= first_row(t, size) }
  }
}

spec fn is_sorted(hits: [Hit]) -> Bool {
  every j in 0..hits.size {
    every i in 0..j {
      (hits[i].y, hits[i].zs.first) <= (hits[j].y, hits[j].zs.first)
    }
  }
}

// Once a row's hits are sorted, each chunk of them is a whole column.
proof fn chunks_are_columns(hits: [Hit]) {
  require is_sorted(hits)
  decreases hits.size

  spec chunks = hits.chunks_by(hit => hit.y)
  claim every chunk in chunks { is_rising(chunk) and chunk[0].y >= hits[0].y }
  claim every i in 1..chunks.size { chunks[i - 1][0].y < chunks[i][0].y }

  if hits.size > 0 {
    first_chunk(hits)
    chunks_are_columns(hits[chunks[0].size..])
  }
}

proof fn first_chunk(hits: [Hit]) {
  require hits.size > 0

  spec chunks = hits.chunks_by(hit => hit.y)
  spec end = chunks[0].size
  claim chunks == [hits[..end]] + hits[end..].chunks_by(hit => hit.y)
  claim every i in 0..end { hits[i].y == hits[0].y }
  claim end == hits.size or hits[end].y != hits[0].y
}

// The sweep only tries a ray in the columns that a triangle touches, and takes a crossing to be
// among the cubes that it touches there. This is the cube where the ray meets the triangle.
spec fn crossed_cube(t: Triangle, size: CubeSize, x: Index, y: Index) -> Index {
  opaque

  require sign_of(t, size, x, y) != 0
  claim touches(t, size, x, y, result)
  claim every z: Index { meets_above(t, size, x, y, z) == (z < result) }

  p = rules.meeting(rules.ray_down(size, x, y), t)
  prove p.is_valid()
  height = p.a * t.a.z + p.b * t.b.z + p.c * t.c.z
  prove -0x8000_0000 * p.total() <= height <= 0x7fff_ffff * p.total()
  z = layer_of(height, p.total(), size)
  prove rules.is_in_cube(p, t, size, x, y, z)
  z
}

// The lowest layer of cubes that holds height / total.
spec fn layer_of(height: Int, total: Int, size: CubeSize) -> Index {
  opaque

  require total > 0, -0x8000_0000 * total <= height <= 0x7fff_ffff * total
  claim result * size * total <= height <= (result + 1) * size * total
  claim every z: Index { (height > (z + 1) * size * total) == (z < result) }

  (height - 1).floor_div(size * total)
}

proof fn no_crossing_is_lost(hits: [Hit], t: Triangle, size: CubeSize, x: Index, y: Index) {
  require is_hit_of(hits, t, size, x, y)
  claim stand_for(hits, [t], size, x, y)

  if sign_of(t, size, x, y) != 0 { prove is_hit(hits, crossed_cube(t, size, x, y)) }
}
