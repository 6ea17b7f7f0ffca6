// Runs a mesh of very many parts through the package, and prints how long that took.
import voxels { Mesh, Point }

data Wrong { name: Text }

// A million faces, as 125,000 pairs of tetrahedra that overlap, over 1,024 cubes of size 10.
fn pairs(is_mirrored: Bool) -> Mesh {
  var mesh = Mesh { vertices: [], faces: [] }
  for part in 0..250_000 {
    (pair, is_second) = (part / 2, part % 2 == 1)
    x = i32(pair % 50 * 209 + Int(is_second))
    (y, z) = (i32(pair / 50 % 50 * 200 - 1), i32(pair / 2500 * 200 - 1))
    first = mesh.vertices.size
    mesh.vertices.extend([
      Point { x, y, z },
      Point { x: x + 39, y, z },
      Point { x, y: y + 39, z },
      Point { x, y, z: z + 39 },
    ])
    for [a, b, c] in [[0, 2, 1], [0, 1, 3], [1, 2, 3], [2, 0, 3]] {
      (second, third) = if is_mirrored and is_second { (c, b) } else { (b, c) }
      mesh.faces.push([first + a, first + second, first + third])
    }
  }

  mesh
}

fn main() {
  (mesh, name) = (pairs(true), "250,000 parts, half of them inside out")
  start = Clock.monotonic()
  solid = voxels.voxelize(mesh, 10)
  Console.print("{name}: {solid.runs.size.with_commas()} runs in {Clock.monotonic() - start}")
  is_union = solid.count(:interior) > 0 and solid.runs == voxels.voxelize(pairs(false), 10).runs
  if not is_union { fail Wrong { name } }

  blocks_start = Clock.monotonic()
  blocks = voxels.blocks_of(mesh, 10)
  Console.print(
    "  blocks: {blocks.runs.size.with_commas()} runs in {Clock.monotonic() - blocks_start}"
  )
  if blocks.count() == 0 or blocks != voxels.blocks_of(pairs(false), 10) {
    fail Wrong { name: "the blocks" }
  }
}
