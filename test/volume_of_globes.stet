// Checks the cubes and blocks of large globes against their volumes, and prints how long each took.
import math { pi, tau }
import voxels { Mesh, Point, Voxels }
import ./support/checks { check }

const radius = 1_000_000_000

fn coordinate(fraction: F64) -> i32 {
  i32((fraction * F64(radius)).round().to_int() else panic("a fraction is from -1 to 1"))
}

// A globe of 4 * rings * rings faces. Those at the poles have no area.
fn globe(rings: Int) -> Mesh {
  var mesh = Mesh { vertices: [], faces: [] }
  sectors = 2 * rings
  for ring in 0..=rings {
    down = pi * F64(ring) / F64(rings)
    for sector in 0..sectors {
      around = tau * F64(sector) / F64(sectors)
      mesh.vertices.push(Point {
        x: coordinate(down.sin() * around.cos()),
        y: coordinate(down.sin() * around.sin()),
        z: coordinate(down.cos()),
      })

      if ring < rings {
        (a, b) = (ring * sectors + sector, ring * sectors + (sector + 1) % sectors)
        mesh.faces.extend([[a, a + sectors, b + sectors], [a, b + sectors, b]])
      }
    }
  }

  mesh
}

// Six times the volume that a closed mesh encloses.
fn six_volumes(mesh: Mesh) -> i128 {
  mesh.faces.sum(face => {
    (a, b, c) = (mesh.vertices[face[0]], mesh.vertices[face[1]], mesh.vertices[face[2]])
    i128(a.x) * (Int(b.y) * c.z - Int(b.z) * c.y)
      + i128(a.y) * (Int(b.z) * c.x - Int(b.x) * c.z)
      + i128(a.z) * (Int(b.x) * c.y - Int(b.y) * c.x)
  })
}

fn check_globe(rings: Int, across: Int) {
  mesh = globe(rings)
  name = "{mesh.faces.size.with_commas()} faces, {across} cubes across"
  start = Clock.monotonic()
  solid = voxels.voxelize(mesh, 2 * radius / across)
  Console.print("{name}: {solid.runs.size.with_commas()} runs in {Clock.monotonic() - start}")

  // A globe's shell is about 9 / across of its volume, so the bounds have to be close as well.
  volume = solid.volume()
  exact = six_volumes(mesh)
  is_bounded = 6 * volume.lower <= exact <= 6 * volume.upper
  is_close = 6 * (volume.upper - volume.lower) * across <= 10 * exact
  is_sound = solid.open_edges.is_empty() and solid.unbalanced.is_empty()
  check(is_sound and is_bounded and is_close, name)
  check_chosen_blocks(solid)
  check_blocks(mesh, across, exact)
}

fn check_chosen_blocks(solid: Voxels) {
  start = Clock.monotonic()
  both = solid.blocks(:both)
  Console.print("  both kinds: {both.runs.size.with_commas()} runs in {Clock.monotonic() - start}")

  (interior, volume) = (solid.blocks(:interior), solid.volume())
  is_measured = interior.estimate() == volume.lower and both.estimate() == volume.upper
  check(is_measured and solid.blocks(:surface).union(interior) == both, "the blocks from cubes")
}

fn check_blocks(mesh: Mesh, across: Int, exact: i128) {
  start = Clock.monotonic()
  blocks = voxels.blocks_of(mesh, 2 * radius / across)
  Console.print("  blocks: {blocks.runs.size.with_commas()} runs in {Clock.monotonic() - start}")

  // The centres in a true ball that's 128 cubes across miss its volume by 1 / (8 * across).
  is_close = (6 * blocks.estimate() - exact).abs() * across * 5 <= exact
  check(blocks.is_closed and is_close, "the estimate")

  ball = voxels.blocks_of(globe(5), 2 * radius / across)
  cutting = Clock.monotonic()
  (rest, common) = (blocks.without(ball), blocks.intersection(ball))
  is_restored = rest.union(common) == blocks and rest.count() + common.count() == blocks.count()
  Console.print("  cut in two and joined in {Clock.monotonic() - cutting}")
  check(is_restored, "the combinations")
}

fn main() {
  check_globe(500, 128)
  check_globe(500, 1024)
  check_globe(8, 2048)
}
