import ./shapes { at, high_end, low_end, triangle }

// Each column of row 0 that's visited, and the number of triangles that reach it.
fn visited(ends: [(i32, i32)], size: CubeSize) -> List<(Int, Int)> {
  segments = ends.map(((from, to)) => triangle(at(1, from, 0), at(1, to, 0), at(1, to, 0)))
  var rows = Rows(segments, size), places = List<(Int, Int)>()
  x = rows.advance() else return []
  var columns = Columns(rows, x)
  while columns.advance() is some(y) { places.push((y, columns.active.size)) }
  places
}

test "a column has just the triangles that reach it, in whatever order they're given" {
  expect visited([(25, 35), (5, 25), (11, 12), (61, 62)], 10)
    == [(0, 1), (1, 2), (2, 2), (3, 1), (6, 1)]
}

test "the columns between parts are skipped, out to the ends of space" {
  expect visited([(high_end, high_end), (low_end, low_end)], 1)
    == [(first_index, 1), (first_index + 1, 1), (last_index - 1, 1), (last_index, 1)]
}
