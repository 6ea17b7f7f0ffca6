// Finds the surface and interior cubes of one column, for voxelize's sweep.
//
// The height of a crossing is never worked out. It's within the cubes that its triangle touches,
// which are all surface, so any other cube is above or below the crossing as it's above or below
// those cubes.

// The line in voxels.stet covers this file too, but `stet add` only believes one that's here.
must not panic

part proofs/cube_finder

import ./columns { Reach, faces_of }
import ./crossing { Ray, Sign }
import ./cube_runs { Kind, Run, are_compact, has_cube }
import ./geometry { Column, CubeSize, Index, Span, Triangle }
import ./proofs/rays { crossed_cube }
import ./rules { balance, is_surface, kind_of, sign_of, touches, winding }
import ./sweep { Finder }

// Each column's hits go in the same list in turn, so that it's only allocated once.
pub type CubeFinder { hits: List<Hit> }

// The cubes that one triangle touches in a column, and how that column's ray crosses it.
data Hit { zs: Span, sign: Sign }

pub fn CubeFinder.new() -> CubeFinder { CubeFinder { hits: [] } }

pub CubeFinder is Finder {
  Run = Run
  Kind = Kind

  fn add_column(
    edit self,
    edit runs: List<Run>,
    active: [Reach],
    x: Index,
    y: Index,
    size: CubeSize,
  ) -> Bool {
    gather(edit @hits, active, x, y, size)
    add_runs(edit runs, x, y, @hits)
    balances(@hits)
  }

  spec fn column_of(run: Run) -> Column { Column { x: run.x, y: run.y } }
  spec fn are_compact(runs: [Run]) -> Bool { cube_runs.are_compact(runs) }

  spec fn has(runs: [Run], x: Index, y: Index, z: Index, kind: Kind) -> Bool {
    has_cube(runs, x, y, z, kind)
  }

  spec fn should_have(
    triangles: [Triangle],
    size: CubeSize,
    x: Index,
    y: Index,
    z: Index,
    kind: Kind,
  ) -> Bool {
    kind_of(triangles, size, x, y, z) == kind
  }
}

// Replaces the hits with those of the column at x and y, in the order of their lowest cubes.
fn gather(edit hits: List<Hit>, active: [Reach], x: Index, y: Index, size: CubeSize) {
  proved require every each in active {
    each.is_in_row(size, x) and each.ys.first <= y <= each.ys.last
  }

  claim is_rising(hits) and stand_for(hits, faces_of(active), size, x, y)

  hits.clear()
  for at, each in active {
    invariant stand_for(hits, faces_of(active[..at]), size, x, y)

    spec before = hits
    if each.face.outline.cubes_at(x, y) is some(zs) {
      hits.push(Hit { zs, sign: Ray(x, y, size).crossing(each.face.triangle) })
    }

    proof a_hit_is_added(
      before,
      hits[before.size..],
      faces_of(active[..at]),
      each.face.triangle,
      size,
      x,
      y,
    )
  }

  spec unsorted = hits
  hits.sort_by_int(hit => hit.zs.first)
  proof order_is_ignored(hits, unsorted, faces_of(active), size, x, y)
}

// Whether the ray leaves as often as it enters.
fn balances(hits: [Hit]) -> Bool { hits.sum(hit => hit.sign) == 0 }

// Adds a column's runs from the bottom up. Its hits have to be in the order of their lowest cubes.
fn add_runs(edit runs: List<Run>, x: Index, y: Index, hits: [Hit]) {
  proved require is_rising(hits)

  // The new runs are exactly the column's surface and interior, and the earlier ones are kept.
  spec start = old runs.size
  claim runs.size >= start and runs[..start] == old runs
  claim every run in runs[start..] { run.x == x and run.y == y }
  claim are_compact(runs[start..])
  claim every z: Index { has_z(runs[start..], z, :surface) == is_hit(hits, z) }
  claim every z: Index { has_z(runs[start..], z, :interior) == is_enclosed(hits, z) }

  lowest = hits.first() else return
  is_filled = balances(hits)
  var bottom = lowest.zs.first, top = lowest.zs.last

  // The sum of the crossings that are above the hits passed so far, if the column balances.
  var winding = 0
  for at, hit in hits {
    invariant winding == -hits[..at].sum(each => each.sign)
    invariant every each in hits[..at] { each.zs.last <= top }

    invariant every z: Index {
      has_z(runs[start..], z, :surface) == (z < bottom and is_hit(hits, z))
    }

    invariant every z: Index {
      has_z(runs[start..], z, :interior) == (z < bottom and is_enclosed(hits, z))
    }

    if hit.zs.first > top + 1 {
      proof winding_is_of_the_rest(hits, at)
      runs.push(Run { x, y, bottom, top, kind: :surface })
      if is_filled and winding != 0 {
        runs.push(Run { x, y, bottom: top + 1, top: hit.zs.first - 1, kind: :interior })
      }

      bottom = hit.zs.first
    }

    top = max(top, hit.zs.last)
    winding -= hit.sign
  }

  runs.push(Run { x, y, bottom, top, kind: :surface })
}

// The claims above are written in terms of these definitions.

spec fn is_rising(hits: [Hit]) -> Bool {
  every j in 0..hits.size {
    every i in 0..j { hits[i].zs.first <= hits[j].zs.first }
  }
}

spec fn is_hit(hits: [Hit], z: Int) -> Bool {
  any hit in hits { hit.zs.first <= z <= hit.zs.last }
}

// The sum of the crossings that the ray makes on its way down to a cube that isn't hit.
spec fn winding_at(hits: [Hit], z: Int) -> Int {
  hits.sum(hit => if hit.zs.first > z { hit.sign } else { 0 })
}

spec fn is_enclosed(hits: [Hit], z: Int) -> Bool {
  not is_hit(hits, z) and hits.sum(hit => hit.sign) == 0 and winding_at(hits, z) != 0
}

spec fn has_z(runs: [Run], z: Int, kind: Kind) -> Bool {
  any run in runs { run.kind == kind and run.bottom <= z <= run.top }
}

// Whether these are what a triangle does in a column: one hit if it touches it, and otherwise none.
spec fn is_hit_of(hits: [Hit], t: Triangle, size: CubeSize, x: Index, y: Index) -> Bool {
  hits.size <= 1
    and (every hit in hits { hit.sign == sign_of(t, size, x, y) })
    and every z: Index { is_hit(hits, z) == touches(t, size, x, y, z) }
}

// Whether a column's hits give the same surface and the same counts as these triangles.
spec fn stand_for(hits: [Hit], triangles: [Triangle], size: CubeSize, x: Index, y: Index) -> Bool {
  opaque
  hits.sum(hit => hit.sign) == balance(triangles, size, x, y) and every z: Index {
    is_hit(hits, z) == is_surface(triangles, size, x, y, z)
      and (is_hit(hits, z) or winding_at(hits, z) == winding(triangles, size, x, y, z))
  }
}
