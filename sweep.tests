// Compares whole meshes with the model, cube by cube.
import random
import ./column { Kind }
import ./geometry { Point }
import ./model
import ./shapes { SmallPoint, SmallSize, at, fat_corners, joined, tetrahedron, triangle }
import ./voxels { Mesh }

fn triangles_of(mesh: Mesh) -> List<Triangle> {
  mesh.faces.map(([a, b, c]) => triangle(mesh.vertices[a], mesh.vertices[b], mesh.vertices[c]))
}

// The runs of the cubes that are at most `reach` cubes from the origin, asking about each in turn.
fn plain_runs(
  triangles: [Triangle],
  size: Int,
  reach: Int,
  is_inside: fn(Int, Int, Int) -> Bool,
) -> List<Run> {
  var runs = List<Run>()
  for x in -reach - 1..=reach {
    for y in -reach - 1..=reach {
      var below: Kind? = none
      for z in -reach - 1..=reach {
        is_touched = triangles.any(each => model.touches(each, size, x, y, z))
        here: Kind? = if is_touched {
          :surface
        } else if is_inside(x, y, z) {
          :interior
        } else {
          none
        }

        if here is some(kind) {
          if here == below {
            runs[runs.size - 1].top = z
          } else {
            runs.push(Run { x, y, bottom: z, top: z, kind })
          }
        }

        below = here
      }
    }
  }

  runs
}

fn expect_model(triangles: [Triangle], size: Int, reach: Int) {
  var unbalanced = List<Column>()
  for x in -reach - 1..=reach {
    for y in -reach - 1..=reach {
      if triangles.sum(each => model.crossing(each, size, x, y)) != 0 {
        unbalanced.push(Column { x, y })
      }
    }
  }

  found = sweep(triangles, size)
  expect found.unbalanced == unbalanced
  expect found.runs == plain_runs(triangles, size, reach, (x, y, z) => {
    not unbalanced.has(Column { x, y }) and model.winding(triangles, size, x, y, z) != 0
  })
}

type Soup = List<[SmallPoint; 3]> where it.size <= 6

test "loose triangles give the model's runs and reports" (soup: Soup, size: SmallSize) {
  expect_model(soup.map(([a, b, c]) => triangle(a.point(), b.point(), c.point())), size, 5 / size)
}

test "solids with holes and flipped faces give the model's runs and reports" (seed: u64) {
  var rng = random.new(seed)
  var mesh = joined(List.filled_by(2, _ => tetrahedron(fat_corners(edit rng, 9))))
  for _ in 0..rng.below(3) {
    [a, b, c] = mesh.faces.swap_remove(rng.below(mesh.faces.size))
    if rng.below(2) == 0 { mesh.faces.push([a, c, b]) }
  }

  expect_model(triangles_of(mesh), 2, 4)
}

test "overlapping solids of any scale balance, and fill as their union" (seed: u64) {
  var rng = random.new(seed)
  size = [2, 3, 10, 0x1999_9999][rng.below(4)]
  solids = List.filled_by(1 + rng.below(3), _ => fat_corners(edit rng, 5 * size - 1))
  var triangles = triangles_of(joined(solids.map(tetrahedron)))
  rng.shuffle(edit triangles)
  found = sweep(triangles, size)
  expect found.unbalanced.is_empty()
  expect found.runs == plain_runs(triangles, size, 4, (x, y, z) => {
    // An untouched cube is all on one side of each solid's surface, so any point of it will do.
    corner = at(i32(x * size), i32(y * size), i32(z * size))
    solids.any(solid => model.holds(solid, corner))
  })
}

test "a closed mesh balances however flat or aligned it is" (
  corners: [SmallPoint; 4],
  size: SmallSize,
) {
  [a, b, c, d] = corners
  mesh = tetrahedron([a.point(), b.point(), c.point(), d.point()])
  expect sweep(triangles_of(mesh), size).unbalanced.is_empty()
}
