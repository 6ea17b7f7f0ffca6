// Works through the grid one column at a time, so that only that column's work is in memory.
// voxelize and blocks_of both sweep, and differ only in the Finder that works on each column.

// The line in voxels.stet covers this file too, but `stet add` only believes one that's here.
must not panic

part proofs/sweep

import ./columns { Columns, Reach, are_alike, are_of_row, faces_of, in_column }
import ./crossing { is_closed }
import ./geometry { Column, CubeSize, Index, Triangle, are_in_order, last_index }
import ./proofs/rays { every_column_balances }
import ./rows { Rows, all_miss_row }
import ./rules { balance }

// Both lists are in order of x and then y, and a column's runs go from the bottom up.
pub data Found<F: Finder> { runs: List<F.Run> = [], unbalanced: List<Column> = [] }

// The work on one column. cube_finder.stet and block_finder.stet each have one.
pub trait Finder {
  type Run: Plain
  type Kind: Plain

  // Adds the runs of the column at x and y, from the triangles that reach it, and returns whether
  // it balances.
  add_column(
    edit self,
    edit runs: List<Self.Run>,
    active: [Reach],
    x: Index,
    y: Index,
    size: CubeSize,
  ) -> Bool
    proved require every each in active {
      each.is_in_row(size, x) and each.ys.first <= y <= each.ys.last
    }
    proved require Self.are_compact(runs) and end_by<Self>(runs, x, y - 1)
    claim Self.are_compact(runs) and end_by<Self>(runs, x, y)
    claim result == (balance(faces_of(active), size, x, y) == 0)
    claim adds_column<Self>(old runs, runs, faces_of(active), size, x, y)
    claim never panics
    claim terminates

  // The rest say what its runs mean. `stet add` proves the sweep for any Finder, so their claims
  // have to give all that its proof needs.
  spec column_of(run: Self.Run) -> Column

  spec are_compact(runs: [Self.Run]) -> Bool
    claim result or not runs.is_empty()

  // Whether the runs have cube (x, y, z) as this kind.
  spec has(runs: [Self.Run], x: Index, y: Index, z: Index, kind: Self.Kind) -> Bool
    claim not (result and runs.is_empty())

  // Whether rules.stet says that they should.
  spec should_have(
    triangles: [Triangle],
    size: CubeSize,
    x: Index,
    y: Index,
    z: Index,
    kind: Self.Kind,
  ) -> Bool
    claim not (result and triangles.is_empty())

  // Triangles that are alike in a column give it the same cubes. A trait can't have a lemma, so a
  // proof calls this for its claim.
  spec treats_alike(a: [Triangle], b: [Triangle], size: CubeSize, x: Index, y: Index) -> Bool {
    require are_alike(a, b, size, x, y)
    claim result and every z: Index, kind: Self.Kind {
      Self.should_have(a, size, x, y, z, kind) == Self.should_have(b, size, x, y, z, kind)
    }

    true
  }
}

pub fn sweep<F: Finder>(
  take finder: F,
  take triangles: List<Triangle>,
  size: CubeSize,
) -> Found<F> {
  claim terminates
  claim result.is_in_order() and result.is_right(triangles, size, last_index, last_index)

  var rows = Rows(triangles, size), found = Found<F> {}
  spec sorted = rows.triangles
  spec var done = Int(rows.x)
  while rows.advance() is some(x) {
    invariant rows.triangles == sorted and rows.size == size and rows.x == done <= last_index
    invariant found.is_in_order() and found.ends_by(done, last_index)
    invariant found.is_right(sorted, size, done, last_index)  // The rows so far are finished.
    decreases last_index - rows.x

    proof empty_rows_add_nothing(found, sorted, size, done, x - 1)
    found.add_row(edit finder, rows, x)
    spec done = x
  }

  proof empty_rows_add_nothing(found, sorted, size, done, last_index)  // The rest of the rows.
  proof any_order_is_right(found, sorted, old triangles, size)
  found
}

fn Found.add_row(edit self, edit finder: F, rows: Rows, x: Index) {
  spec triangles = rows.triangles
  proved require rows.x == x and @is_in_order() and @ends_by(x - 1, last_index)
  proved require @is_right(triangles, rows.size, x - 1, last_index)
  claim @is_in_order() and @ends_by(x, last_index)
  claim @is_right(triangles, rows.size, x, last_index)

  var columns = Columns(rows, x)
  spec reaches = columns.reaches
  spec var done = Int(columns.y)
  while columns.advance() is some(y) {
    invariant columns.reaches == reaches and columns.y == done <= last_index
    invariant @is_in_order() and @ends_by(x, done)
    invariant @is_right(triangles, rows.size, x, done)  // The columns so far are finished.
    decreases last_index - columns.y

    proof empty_columns_add_nothing(self, reaches, triangles, rows.size, x, done, y - 1)
    spec before = self
    balances = finder.add_column(edit @runs, columns.active, x, y, rows.size)
    if not balances { @unbalanced.push(Column { x, y }) }
    proof the_column_is_right(before, self, reaches, triangles, rows.size, x, y)
    spec done = y
  }

  proof empty_columns_add_nothing(self, reaches, triangles, rows.size, x, done, last_index)
}

// The claims above are written in terms of these definitions.

pub spec fn Found.is_in_order(self) -> Bool { F.are_compact(@runs) and are_in_order(@unbalanced) }

// Whether it has just the cubes and the reports that it should as far as one column, and no more.
pub spec fn Found.is_right(
  self,
  triangles: [Triangle],
  size: CubeSize,
  last_x: Int,
  last_y: Int,
) -> Bool {
  opaque
  cubes = every x: Index, y: Index, z: Index, kind: F.Kind {
    F.has(@runs, x, y, z, kind)
      == ((x, y) <= (last_x, last_y) and F.should_have(triangles, size, x, y, z, kind))
  }

  reports = every place: Column {
    @unbalanced.has(place)
      == ((place.x, place.y) <= (last_x, last_y)
        and balance(triangles, size, place.x, place.y) != 0)
  }

  cubes and reports
}

// Whether nothing has been found past the column at x and y.
spec fn Found.ends_by(self, x: Int, y: Int) -> Bool {
  end_by<F>(@runs, x, y) and every place in @unbalanced { (place.x, place.y) <= (x, y) }
}

pub spec fn end_by<F: Finder>(runs: [F.Run], x: Int, y: Int) -> Bool {
  every run in runs { (F.column_of(run).x, F.column_of(run).y) <= (x, y) }
}

// Whether the runs have the cubes that they had before, and those that these triangles give in the
// column at x and y.
pub spec fn adds_column<F: Finder>(
  before: [F.Run],
  after: [F.Run],
  triangles: [Triangle],
  size: CubeSize,
  x: Index,
  y: Index,
) -> Bool {
  every i: Index, j: Index, z: Index, kind: F.Kind {
    F.has(after, i, j, z, kind)
      == (F.has(before, i, j, z, kind)
        or (i == x and j == y and F.should_have(triangles, size, x, y, z, kind)))
  }
}
