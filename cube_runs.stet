// Lists of runs of cubes. They're in order of x, y and z, and no two overlap or could be joined.
import ./geometry { Index }

// A triangle touches a surface cube. An interior cube is untouched, and wholly inside the mesh.
pub type Kind = surface | interior

// The cubes of the column at x and y, from z = bottom to z = top, including both.
pub data Run { x: Index, y: Index, bottom: Index, top: Index, kind: Kind } where bottom <= top

pub fn Run.length(self) -> Int { @top - @bottom + 1 }

// Claims are written in terms of these definitions.

// Whether a run of this kind has cube (x, y, z).
pub spec fn has_cube(runs: [Run], x: Int, y: Int, z: Int, kind: Kind) -> Bool {
  any run in runs {
    run.x == x and run.y == y and run.bottom <= z <= run.top and run.kind == kind
  }
}

// The runs are in order of x, y and z. No two share a cube, and no two could be joined.
pub spec fn are_compact(runs: [Run]) -> Bool {
  every j in 0..runs.size {
    every i in 0..j { runs[i].is_before(runs[j]) }
  }
}

pub spec fn Run.is_before(self, next: Run) -> Bool {
  (@x, @y, @top + Int(@kind == next.kind)) < (next.x, next.y, next.bottom)
}
