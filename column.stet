// Turns what the triangles did in one column into runs of cubes.
//
// The height of a crossing is never worked out. It's within the cubes that its triangle touches,
// which are all surface, so any other cube is above or below the crossing as it's above or below
// those cubes.
import ./crossing { Sign }
import ./geometry { Index, Span }

// A triangle touches a surface cube. An interior cube is untouched, and wholly inside the mesh.
pub type Kind = surface | interior

// The cubes of the column at x and y, from z = bottom to z = top, including both.
pub data Run { x: Index, y: Index, bottom: Index, top: Index, kind: Kind } where bottom <= top

pub fn Run.length(self) -> Int { @top - @bottom + 1 }

// The cubes that one triangle touches in the column at y, and how that column's ray crosses it.
pub data Hit { y: Index, zs: Span, sign: Sign }

// Whether the ray leaves as often as it enters.
pub fn balances(hits: [Hit]) -> Bool { hits.sum(hit => hit.sign) == 0 }

// Adds a column's runs from the bottom up. Its hits have to be in the order of their lowest cubes.
pub fn add_runs(edit runs: List<Run>, x: Index, y: Index, hits: [Hit]) {
  lowest = hits.first() else return
  is_filled = balances(hits)
  var bottom = lowest.zs.first, top = lowest.zs.last

  // The sum of the crossings that are above the hits passed so far, if the column balances.
  var winding = 0
  for hit in hits {
    if hit.zs.first > top + 1 {
      runs.push(Run { x, y, bottom, top, kind: :surface })
      if is_filled and winding != 0 {
        runs.push(Run { x, y, bottom: top + 1, top: hit.zs.first - 1, kind: :interior })
      }

      bottom = hit.zs.first
    }

    top = max(top, hit.zs.last)
    winding -= hit.sign
  }

  runs.push(Run { x, y, bottom, top, kind: :surface })
}
