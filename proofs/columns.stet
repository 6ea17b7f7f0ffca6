// The lemmas behind the claims about columns.

part of columns

spec fn start_in_order(reaches: [Reach]) -> Bool {
  every j in 0..reaches.size {
    every i in 0..j { reaches[i].ys.first <= reaches[j].ys.first }
  }
}

spec fn reaching(reaches: [Reach], y: Int) -> [Reach] { reaches.filter(each => each.ys.last >= y) }

proof fn reaching_further(reaches: [Reach], near: Int, far: Int) {
  require near <= far
  claim reaching(reaching(reaches, near), far) == reaching(reaches, far)
}

proof fn the_begun_are_in_the_column(reaches: [Reach], next: Int, y: Int) {
  require 0 <= next <= reaches.size
  require every each in reaches[..next] { each.ys.first <= y }
  require every each in reaches[next..] { each.ys.first > y }
  claim in_column(reaches, y) == reaching(reaches[..next], y)
}

// Whether the triangles neither touch nor cross a column.
spec fn all_miss(triangles: [Triangle], size: CubeSize, x: Index, y: Index) -> Bool {
  are_alike([], triangles, size, x, y)
}

proof fn alike_lists_add_up(
  a: [Triangle],
  b: [Triangle],
  like_a: [Triangle],
  like_b: [Triangle],
  size: CubeSize,
  x: Index,
  y: Index,
) {
  require are_alike(a, like_a, size, x, y), are_alike(b, like_b, size, x, y)
  claim are_alike(a + b, like_a + like_b, size, x, y)
}

proof fn likeness_carries_over(
  a: [Triangle],
  b: [Triangle],
  c: [Triangle],
  size: CubeSize,
  x: Index,
  y: Index,
) {
  require are_alike(a, b, size, x, y), are_alike(b, c, size, x, y)
  claim are_alike(a, c, size, x, y)
}

pub proof fn any_order_is_alike(a: [Triangle], b: [Triangle], size: CubeSize) {
  require is_permutation(a, b)
  claim every x: Index, y: Index { are_alike(a, b, size, x, y) }
}

pub proof fn nothing_is_in_row(triangles: [Triangle], size: CubeSize, x: Index) {
  require all_miss_row(triangles, size, x)
  claim every y: Index { all_miss(triangles, size, x, y) }
}

proof fn other_columns_are_missed(face: Active, size: CubeSize, x: Index, y: Index) {
  require face.outline.is_of(face.triangle, size), not face.outline.has_column(x, y)
  claim all_miss([face.triangle], size, x, y)

  // A crossing would be in a cube that it touches.
  if sign_of(face.triangle, size, x, y) != 0 {
    prove touches(face.triangle, size, x, y, crossed_cube(face.triangle, size, x, y))
  }
}

proof fn a_face_is_added(
  before: [Reach],
  added: [Reach],
  triangles: [Triangle],
  face: Active,
  size: CubeSize,
  x: Index,
) {
  require are_of_row(before, triangles, size, x), face.outline.is_of(face.triangle, size)
  require added.size <= 1, every each in added { each.face == face and each.is_in_row(size, x) }
  require added.size == 1 or every y: Index { not face.outline.has_column(x, y) }
  claim are_of_row(before + added, triangles + [face.triangle], size, x)

  prove every y: Index {
    are_alike(faces_of(in_column(before + added, y)), triangles + [face.triangle], size, x, y)
  } by {
    (earlier, later) = (faces_of(in_column(before, y)), faces_of(in_column(added, y)))
    if not face.outline.has_column(x, y) { other_columns_are_missed(face, size, x, y) }
    alike_lists_add_up(earlier, later, triangles, [face.triangle], size, x, y)
    prove faces_of(in_column(before + added, y)) == earlier + later
  }
}

// The active triangles, in any order, do all that the whole mesh does in the row.
proof fn no_triangle_is_missed(sorted: [Reach], reaches: [Reach], rows: Rows, x: Index) {
  require rows.x == x, is_permutation(sorted, reaches)
  require are_of_row(reaches, triangles_in(rows.active), rows.size, x)
  claim are_of_row(sorted, rows.triangles, rows.size, x)

  (active, others, size) = (triangles_in(rows.active), rows.others(x), rows.size)
  nothing_is_in_row(others, size, x)
  any_order_is_alike(active + others, rows.triangles, size)
  prove every y: Index {
    are_alike(faces_of(in_column(sorted, y)), rows.triangles, size, x, y)
  } by {
    (these, those) = (in_column(sorted, y), in_column(reaches, y))
    any_order_is_alike(faces_of(these), faces_of(those), size)
    alike_lists_add_up(faces_of(those), [], active, others, size, x, y)
    likeness_carries_over(faces_of(those), active + others, rows.triangles, size, x, y)
    likeness_carries_over(faces_of(these), faces_of(those), rows.triangles, size, x, y)
  }
}
