// The lemmas behind the sweep's claims.

part of sweep

proof fn empty_rows_add_nothing<F: Finder>(
  found: Found<F>,
  triangles: [Triangle],
  size: CubeSize,
  done: Int,
  last: Int,
) {
  require done <= last, found.is_right(triangles, size, done, last_index)
  require every x: Index {
    if done < x <= last { all_miss_row(triangles, size, x) }
  }

  claim found.is_right(triangles, size, last, last_index)

  prove every x: Index, y: Index {
    if done < x <= last { is_empty<F>(triangles, size, x, y) }
  } by {
    columns.nothing_is_in_row(triangles, size, x)
    prove F.treats_alike([], triangles, size, x, y)  // `stet add` needs this, for any Finder.
  }
}

proof fn empty_columns_add_nothing<F: Finder>(
  found: Found<F>,
  reaches: [Reach],
  triangles: [Triangle],
  size: CubeSize,
  x: Index,
  done: Int,
  last: Int,
) {
  require done <= last, found.is_right(triangles, size, x, done)
  require are_of_row(reaches, triangles, size, x),
    every y: Index {
      if done < y <= last { in_column(reaches, y).is_empty() }
    }

  claim found.is_right(triangles, size, x, last)

  prove every y: Index {
    if done < y <= last { is_empty<F>(triangles, size, x, y) }
  } by {
    prove are_alike([], triangles, size, x, y)
    prove F.treats_alike([], triangles, size, x, y)  // `stet add` needs this, for any Finder.
  }
}

spec fn is_empty<F: Finder>(triangles: [Triangle], size: CubeSize, x: Index, y: Index) -> Bool {
  balance(triangles, size, x, y) == 0
    and every z: Index, kind: F.Kind { not F.should_have(triangles, size, x, y, z, kind) }
}

proof fn the_column_is_right<F: Finder>(
  before: Found<F>,
  after: Found<F>,
  reaches: [Reach],
  triangles: [Triangle],
  size: CubeSize,
  x: Index,
  y: Index,
) {
  spec faces = faces_of(in_column(reaches, y))

  require before.is_right(triangles, size, x, y - 1), are_of_row(reaches, triangles, size, x)
  require adds_column<F>(before.runs, after.runs, faces, size, x, y)
  require after.unbalanced
    == if balance(faces, size, x, y) == 0 {
      before.unbalanced
    } else {
      before.unbalanced + [Column { x, y }]
    }

  claim after.is_right(triangles, size, x, y)

  prove F.treats_alike(faces, triangles, size, x, y)
}

proof fn any_order_is_right<F: Finder>(
  found: Found<F>,
  a: [Triangle],
  b: [Triangle],
  size: CubeSize,
) {
  require is_permutation(a, b), found.is_right(a, size, last_index, last_index)
  claim found.is_right(b, size, last_index, last_index)

  columns.any_order_is_alike(a, b, size)

  // `stet add` needs this, for any Finder.
  prove every x: Index, y: Index, z: Index, kind: F.Kind {
    F.should_have(a, size, x, y, z, kind) == F.should_have(b, size, x, y, z, kind)
  } by {
    prove F.treats_alike(a, b, size, x, y)
  }
}

pub proof fn only_an_open_mesh_is_reported<F: Finder>(
  found: Found<F>,
  triangles: [Triangle],
  size: CubeSize,
) {
  require found.is_right(triangles, size, last_index, last_index)
  claim not is_closed(triangles) or found.unbalanced.is_empty()

  if is_closed(triangles) and found.unbalanced.first() is some(place) {
    every_column_balances(triangles, size)
  }
}
