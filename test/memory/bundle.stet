// Makes one call on a rod or a plate that's drawn from a seed, and fails if that takes more memory
// than README.md says. Its arguments are "cubes" or "blocks", and the seed.
import arrays
import random
import voxels { Mesh }
import ../support/checks { arguments, check, usage }
import ../support/meshes { add_tetrahedron }

const ways = [[1, 0, 0], [0, 1, 0], [0, 0, 1], [1, -1, 0], [0, 1, -1], [1, 0, 1], [1, 1, 1]]

// 24,000 faces, as a bundle of tetrahedra that face either way. Each has two corners at the origin
// and the others at `along` and `across`, give or take two cubes.
fn bundle(edit rng: random.Rng, along: [Int; 3], across: [Int; 3]) -> Mesh {
  var mesh = Mesh { vertices: [], faces: [] }
  for _ in 0..6000 {
    var corners = [[0, 0, 0], [0, 0, 0], along, across]
    for edit corner in corners { corner = arrays.map(corner, n => n + rng.below(20)) }
    add_tetrahedron(edit mesh, corners)
  }

  mesh
}

fn main() {
  (call, number) = arguments()
  seed = number.to_u64() else panic("the script gives a seed")
  var rng = random.new(seed)

  // Each way comes up in turn, as a rod and then as a plate, and is tilted a little.
  (length, width) = if seed % 2 == 0 { (2000, 1) } else { (400, 100) }
  way = ways[Int(seed / 2) % ways.size]
  along = arrays.map(way, n => n * length + rng.below(length / 20))
  across = arrays.map(way, _ => rng.below(2 * width) - width)
  var mesh = bundle(edit rng, along, across)
  if rng.below(2) == 0 { _ = mesh.faces.pop() }

  before = usage().peak_bytes
  listed = match call {
    :cubes => {
      solid = voxels.voxelize(mesh, 10)
      40 * solid.runs.size + 16 * solid.unbalanced.size
    }
    :blocks => {
      blocks = voxels.blocks_of(mesh, 10)
      32 * blocks.runs.size + 16 * blocks.unbalanced.size
    }
  }

  // A face takes about 1 KB in a row, and about 200 bytes before that.
  (bytes, allowed) = (usage().peak_bytes - before, 1300 * mesh.faces.size + listed)
  check(bytes <= allowed, "{bytes} bytes for {allowed}, along {along} and across {across}")
}
