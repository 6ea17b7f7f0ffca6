// The lemmas behind the sweep's claims.

part of sweep

spec fn first_row(t: Triangle, size: CubeSize) -> Int { overlap.rows(t, size).first }

spec fn left_end(t: Triangle) -> Int { min(t.a.x, min(t.b.x, t.c.x)) }

proof fn first_rows_rise(triangles: [Triangle], size: CubeSize) {
  require every j in 0..triangles.size {
    every i in 0..j { left_end(triangles[i]) <= left_end(triangles[j]) }
  }

  claim every j in 0..triangles.size {
    every i in 0..j {
      first_row(triangles[i], size) <= first_row(triangles[j], size)
    }
  }

  prove every s: Triangle, t: Triangle {
    if left_end(s) <= left_end(t) { first_row(s, size) <= first_row(t, size) }
  }
}

spec fn is_sorted(hits: [Hit]) -> Bool {
  every j in 0..hits.size {
    every i in 0..j {
      (hits[i].y, hits[i].zs.first) <= (hits[j].y, hits[j].zs.first)
    }
  }
}

// Once a row's hits are sorted, each chunk of them is a whole column.
proof fn chunks_are_columns(hits: [Hit]) {
  require is_sorted(hits)
  decreases hits.size

  spec chunks = hits.chunks_by(hit => hit.y)
  claim every chunk in chunks { is_rising(chunk) and chunk[0].y >= hits[0].y }
  claim every i in 1..chunks.size { chunks[i - 1][0].y < chunks[i][0].y }

  if hits.size > 0 {
    first_chunk(hits)
    chunks_are_columns(hits[chunks[0].size..])
  }
}

proof fn first_chunk(hits: [Hit]) {
  require hits.size > 0

  spec chunks = hits.chunks_by(hit => hit.y)
  spec end = chunks[0].size
  claim chunks == [hits[..end]] + hits[end..].chunks_by(hit => hit.y)
  claim every i in 0..end { hits[i].y == hits[0].y }
  claim end == hits.size or hits[end].y != hits[0].y
}
