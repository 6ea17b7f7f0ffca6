// Tests the bounds on volume, and compares them with true volumes.
import random
import ./model { Cuboid }
import ./shapes { at, box, cube, cup, fat_corners, inside_out, joined, tetrahedron }
import ./voxels { Column, Mesh, VolumeBounds, voxelize }

test "a box's volume is between that of its interior and that of all its cubes" {
  voxels = voxelize(cube(5, 45), 10)
  expect voxels.count(:interior) == 27 and voxels.count(:surface) == 98
  expect voxels.volume() == VolumeBounds { lower: 27_000, upper: 125_000 }
}

test "a box with no lid has no lower bound, and keeps its upper one" {
  expect voxelize(cup(5, 45), 10).volume() == VolumeBounds { lower: 0, upper: 125_000 }
}

test "an unbalanced column counts once at the whole model's height, whichever part sets that" {
  // The lone triangle is in two columns, and only the ray of the first crosses it.
  lone = Mesh { vertices: [at(101, 1, 5), at(113, 1, 5), at(104, 9, 5)], faces: [[0, 1, 2]] }
  voxels = voxelize(joined([lone, box(at(5, 5, -25), at(25, 25, 75))]), 10)
  expect voxels.unbalanced == [Column { x: 10, y: 0 }]
  expect voxels.volume() == VolumeBounds { lower: 9 * 1000, upper: (9 * 11 + 11 + 1) * 1000 }
}

test "the volume of all of space is exact" {
  volume = voxelize(cube(-0x8000_0000, 0x7fff_ffff), 0x7fff_ffff).volume()
  width = i128(4 * 0x7fff_ffff)
  expect volume.upper == width * width * width
}

test "the volume of all of space is exact, even if it has no lid" {
  width = i128(4 * 0x7fff_ffff)
  expect voxelize(cup(-0x8000_0000, 0x7fff_ffff), 0x7fff_ffff).volume()
    == VolumeBounds { lower: 0, upper: width * width * width }
}

test "a tetrahedron's true volume is within the bounds, at any scale" (seed: u64) {
  var rng = random.new(seed)
  size = [1, 2, 7, 0x0800_0000][rng.below(4)]
  [a, b, c, d] = fat_corners(edit rng, 12 * size)
  volume = voxelize(tetrahedron([a, b, c, d]), size).volume()
  expect 0 < 6 * volume.lower <= model.six_volumes(a, b, c, d).abs() <= 6 * volume.upper
}

// A cuboid that starts from `from` to `to` along each axis, and is from `least` to `most` long.
fn random_cuboid(edit rng: random.Rng, from: Int, to: Int, least: Int, most: Int) -> Cuboid {
  low = List.filled_by(3, _ => i32(from + rng.below(to - from + 1)))
  high = low.map(start => i32(start + least + rng.below(most - least + 1)))
  Cuboid { low: at(low[0], low[1], low[2]), high: at(high[0], high[1], high[2]) }
}

// Moves each face of each cuboid outward, or inward if the distance is negative.
fn grown(cuboids: [Cuboid], distance: Int) -> List<Cuboid> {
  by = i32(distance)
  cuboids.map(b => Cuboid {
    low: at(b.low.x - by, b.low.y - by, b.low.z - by),
    high: at(b.high.x + by, b.high.y + by, b.high.z + by),
  })
}

test "the true volume of overlapping parts is within the bounds, which are close" (seed: u64) {
  var rng = random.new(seed)
  size = [1, 2, 7, 0x0400_0000][rng.below(4)]
  parts = 2 + rng.below(3)
  cuboids = List.filled_by(parts, _ => random_cuboid(edit rng, -9 * size, 0, 10 * size, 24 * size))
  volume = voxelize(joined(cuboids.map(b => box(b.low, b.high))), size).volume()
  expect volume.lower <= model.union_volume(cuboids) <= volume.upper

  // A surface cube reaches at most its own size to either side of a face.
  expect volume.upper <= model.union_volume(grown(cuboids, size))
  shells =
    cuboids.sum(b => model.union_volume(grown([b], size)) - model.union_volume(grown([b], -size)))
  expect volume.upper - volume.lower <= shells
}

test "the true volume of a solid with a cavity is within the bounds" (seed: u64) {
  set_time_limit(120s)
  var rng = random.new(seed)
  size = [1, 2, 7, 0x0400_0000][rng.below(4)]
  outer = random_cuboid(edit rng, -22 * size, -20 * size, 42 * size, 44 * size)
  hollow = random_cuboid(edit rng, -17 * size, -15 * size, 30 * size, 32 * size)
  mesh = joined([box(outer.low, outer.high), inside_out(box(hollow.low, hollow.high))])
  volume = voxelize(mesh, size).volume()
  whole = model.union_volume([outer])
  expect 0 < volume.lower <= whole - model.union_volume([hollow]) <= volume.upper < whole
}

test "the true volume of a solid with a slanted cavity is within the bounds" (seed: u64) {
  var rng = random.new(seed)
  size = [1, 2, 7, 0x0200_0000][rng.below(4)]
  corners = fat_corners(edit rng, 30 * size)
  reach = i32(30 * size + 1)
  volume = voxelize(joined([cube(-reach, reach), inside_out(tetrahedron(corners))]), size).volume()
  width = 2 * i128(reach)
  [a, b, c, d] = corners
  exact = 6 * width * width * width - model.six_volumes(a, b, c, d).abs()
  expect 0 < 6 * volume.lower <= exact <= 6 * volume.upper
}
