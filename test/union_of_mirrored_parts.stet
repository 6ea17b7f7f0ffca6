// Checks that a million faces fill the same when half of their parts are inside out, and prints how
// long that took.
import voxels
import ./support/checks { check }
import ./support/crowds { crowd, turned }

// The parts are in pairs that overlap, and spread over 1,024 cubes of size 10.
fn paired(i: Int) -> [Int; 6] {
  (pair, shift) = ((i - 1) / 2, (i - 1) % 2)
  (x, y, z) = (pair % 50 * 209 + shift, pair / 50 % 50 * 200 - 1, pair / 2500 * 200 - 1)
  [x, y, z, x + 39, y + 39, z + 39]
}

fn main() {
  plain = crowd(paired)
  (mesh, name) = (turned(copy plain, i => i % 2 == 0), "250,000 parts, half of them inside out")
  start = Clock.monotonic()
  solid = voxels.voxelize(mesh, 10)
  Console.print("{name}: {solid.runs.size.with_commas()} runs in {Clock.monotonic() - start}")
  check(solid.count(:interior) > 0 and solid.runs == voxels.voxelize(plain, 10).runs, name)

  blocks_start = Clock.monotonic()
  blocks = voxels.blocks_of(mesh, 10)
  Console.print(
    "  blocks: {blocks.runs.size.with_commas()} runs in {Clock.monotonic() - blocks_start}"
  )
  check(blocks.count() > 0 and blocks == voxels.blocks_of(plain, 10), "the blocks")
}
