// Turns what the triangles did in one column into runs of cubes.
//
// The height of a crossing is never worked out. It's within the cubes that its triangle touches,
// which are all surface, so any other cube is above or below the crossing as it's above or below
// those cubes.
import ./crossing { Sign }
import ./geometry { Index, Span }

// A triangle touches a surface cube. An interior cube is untouched, and wholly inside the mesh.
pub type Kind = surface | interior

// The cubes of the column at x and y, from z = bottom to z = top, including both.
pub data Run { x: Index, y: Index, bottom: Index, top: Index, kind: Kind } where bottom <= top

pub fn Run.length(self) -> Int { @top - @bottom + 1 }

// The cubes that one triangle touches in a column, and how that column's ray crosses it.
pub data Hit { zs: Span, sign: Sign }

// Whether the ray leaves as often as it enters.
pub fn balances(hits: [Hit]) -> Bool { hits.sum(hit => hit.sign) == 0 }

// Adds a column's runs from the bottom up. Its hits have to be in the order of their lowest cubes.
pub fn add_runs(edit runs: List<Run>, x: Index, y: Index, hits: [Hit]) {
  proved require is_rising(hits)

  // The new runs are exactly the column's surface and interior, and the earlier ones are kept.
  spec start = old runs.size
  claim runs.size >= start and runs[..start] == old runs
  claim every run in runs[start..] { run.x == x and run.y == y }
  claim is_compact(runs[start..])
  claim every z: Index { has(runs[start..], z, :surface) == is_hit(hits, z) }
  claim every z: Index { has(runs[start..], z, :interior) == is_enclosed(hits, z) }

  lowest = hits.first() else return
  is_filled = balances(hits)
  var bottom = lowest.zs.first, top = lowest.zs.last

  // The sum of the crossings that are above the hits passed so far, if the column balances.
  var winding = 0
  for at, hit in hits {
    invariant winding == -hits[..at].sum(each => each.sign)
    invariant every each in hits[..at] { each.zs.last <= top }

    invariant every z: Index {
      has(runs[start..], z, :surface) == (z < bottom and is_hit(hits, z))
    }

    invariant every z: Index {
      has(runs[start..], z, :interior) == (z < bottom and is_enclosed(hits, z))
    }

    if hit.zs.first > top + 1 {
      proof winding_is_of_the_rest(hits, at)
      runs.push(Run { x, y, bottom, top, kind: :surface })
      if is_filled and winding != 0 {
        runs.push(Run { x, y, bottom: top + 1, top: hit.zs.first - 1, kind: :interior })
      }

      bottom = hit.zs.first
    }

    top = max(top, hit.zs.last)
    winding -= hit.sign
  }

  runs.push(Run { x, y, bottom, top, kind: :surface })
}

// The claims above are written in terms of these definitions.

pub spec fn is_rising(hits: [Hit]) -> Bool {
  every j in 0..hits.size {
    every i in 0..j { hits[i].zs.first <= hits[j].zs.first }
  }
}

pub spec fn is_hit(hits: [Hit], z: Int) -> Bool {
  any hit in hits { hit.zs.first <= z <= hit.zs.last }
}

// The sum of the crossings that the ray makes on its way down to a cube that isn't hit.
pub spec fn winding_at(hits: [Hit], z: Int) -> Int {
  hits.sum(hit => if hit.zs.first > z { hit.sign } else { 0 })
}

spec fn is_enclosed(hits: [Hit], z: Int) -> Bool {
  not is_hit(hits, z) and hits.sum(hit => hit.sign) == 0 and winding_at(hits, z) != 0
}

pub spec fn gives(hits: [Hit], z: Int, kind: Kind) -> Bool {
  opaque
  if kind is :surface { is_hit(hits, z) } else { is_enclosed(hits, z) }
}

// Whether a run of this kind has cube (x, y, z).
pub spec fn covers(runs: [Run], x: Int, y: Int, z: Int, kind: Kind) -> Bool {
  any run in runs {
    run.x == x and run.y == y and run.bottom <= z <= run.top and run.kind == kind
  }
}

spec fn has(runs: [Run], z: Int, kind: Kind) -> Bool {
  any run in runs { run.kind == kind and run.bottom <= z <= run.top }
}

// The runs are in order of x, y and z. No two share a cube, and no two could be joined.
pub spec fn is_compact(runs: [Run]) -> Bool {
  every j in 0..runs.size {
    every i in 0..j { runs[i].is_before(runs[j]) }
  }
}

pub spec fn Run.is_before(self, next: Run) -> Bool {
  (@x, @y, @top + Int(@kind == next.kind)) < (next.x, next.y, next.bottom)
}

proof fn winding_is_of_the_rest(hits: [Hit], at: Int) {
  require 0 <= at <= hits.size, is_rising(hits)
  claim every z: Index {
    if (at == 0 or hits[at - 1].zs.first <= z) and (at == hits.size or z < hits[at].zs.first) {
      winding_at(hits, z) == hits.sum(hit => hit.sign) - hits[..at].sum(hit => hit.sign)
    }
  }
}
