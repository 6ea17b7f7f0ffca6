// Makes one call on a rod or a plate that's drawn from a seed, and fails if that takes more memory
// than README.md says. Its arguments are "cubes" or "blocks", and the seed.
import arrays
import random
import unix { Process }
import voxels { Mesh, Point }

data TooMuch { bytes: Int, allowed: Int, along: [Int; 3], across: [Int; 3] }

const ways = [[1, 0, 0], [0, 1, 0], [0, 0, 1], [1, -1, 0], [0, 1, -1], [1, 0, 1], [1, 1, 1]]

// The most memory that this program has had so far, in bytes.
fn peak() -> Int {
  :ok(_, _, bytes) = Process.resource_usage() else panic("a process can measure itself")
  bytes
}

// 24,000 faces, as a bundle of tetrahedra that face either way. Each has two corners at the origin
// and the others at `along` and `across`, give or take two cubes.
fn bundle(edit rng: random.Rng, along: [Int; 3], across: [Int; 3]) -> Mesh {
  var mesh = Mesh { vertices: [], faces: [] }
  for _ in 0..6000 {
    first = mesh.vertices.size
    for corner in [[0, 0, 0], [0, 0, 0], along, across] {
      [x, y, z] = arrays.map(corner, n => i32(n + rng.below(20)))
      mesh.vertices.push(Point { x, y, z })
    }

    for [a, b, c] in [[0, 2, 1], [0, 1, 3], [1, 2, 3], [2, 0, 3]] {
      mesh.faces.push([first + a, first + b, first + c])
    }
  }

  mesh
}

fn main() {
  [call, number] = Env.args() else panic("bundles.sh gives two arguments")
  seed = number.to_u64() else panic("bundles.sh gives a seed")
  var rng = random.new(seed)

  // Each way comes up in turn, as a rod and then as a plate, and is tilted a little.
  (length, width) = if seed % 2 == 0 { (2000, 1) } else { (400, 100) }
  way = ways[Int(seed / 2) % ways.size]
  along = arrays.map(way, n => n * length + rng.below(length / 20))
  across = arrays.map(way, _ => rng.below(2 * width) - width)
  var mesh = bundle(edit rng, along, across)
  if rng.below(2) == 0 { _ = mesh.faces.pop() }

  before = peak()
  listed = if call == "cubes" {
    solid = voxels.voxelize(mesh, 10)
    40 * solid.runs.size + 16 * solid.unbalanced.size
  } else {
    blocks = voxels.blocks_of(mesh, 10)
    32 * blocks.runs.size + 16 * blocks.unbalanced.size
  }

  // A face takes about 1 KB in a row, and about 200 bytes before that.
  (bytes, allowed) = (peak() - before, 1300 * mesh.faces.size + listed)
  if bytes > allowed { fail TooMuch { bytes, allowed, along, across } }
}
