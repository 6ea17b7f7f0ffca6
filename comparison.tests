// Compares what voxelize and blocks_of return for whole meshes with the model, cube by cube.
import random
import ./cube_finder { CubeFinder }
import ./model
import ./shapes {
  SmallPoint, SmallSize, Soup, at, fat_corners, joined, loose, scattered, tetrahedron, triangles_of,
}
import ./sweep { sweep }
import ./voxels { BlockRun, Blocks, Choice, Column, Kind, Mesh, Run, Voxels, blocks_of, voxelize }

// A way to magnify a mesh along with its grid, and then move it by x, y and z whole cubes. The
// model only takes small coordinates, but its answer holds for the moved mesh once it's moved too.
data Move { scale: Int = 1, x: Int = 0, y: Int = 0, z: Int = 0 }

// Often this takes the mesh as far as it can go, to a face, an edge or a corner of space.
fn random_move(edit rng: random.Rng, mesh: Mesh, size: Int) -> Move {
  coordinates = mesh.vertices.flat_map(p => [Int(p.x).abs(), Int(p.y).abs(), Int(p.z).abs()])
  extent = max(coordinates.max() else 0, size)
  largest = 0x7fff_ffff / extent
  scale = [1, 1 + rng.below(1000), 1 + rng.below(largest), largest][rng.below(4)]
  room = (0x7fff_ffff - extent * scale) / (size * scale)
  by = List.filled_by(3, _ => [-room, room, rng.below(2 * room + 1) - room][rng.below(3)])
  Move { scale, x: by[0], y: by[1], z: by[2] }
}

fn Move.mesh(self, mesh: Mesh, size: Int) -> Mesh {
  vertices = mesh.vertices.map(
    p => at(
      i32((p.x + @x * size) * @scale),
      i32((p.y + @y * size) * @scale),
      i32((p.z + @z * size) * @scale),
    )
  )

  Mesh { vertices, faces: mesh.faces }
}

fn Move.run(self, run: Run) -> Run {
  Run { x: run.x + @x, y: run.y + @y, bottom: run.bottom + @z, top: run.top + @z, kind: run.kind }
}

fn Move.block_run(self, run: BlockRun) -> BlockRun {
  BlockRun { x: run.x + @x, y: run.y + @y, bottom: run.bottom + @z, top: run.top + @z }
}

fn Move.column(self, place: Column) -> Column { Column { x: place.x + @x, y: place.y + @y } }

// Compares a mesh with the model where it is, and again at some other place and scale.
fn expect_model(edit rng: random.Rng, mesh: Mesh, size: Int, reach: Int) {
  triangles = model.oriented(triangles_of(mesh))
  var unbalanced = Set<Column>()
  for x in -reach - 1..=reach {
    for y in -reach - 1..=reach {
      if model.near_column(triangles, size, x, y).sum(each => model.crossing(each, size, x, y))
          != 0 {
        unbalanced.add(Column { x, y })
      }
    }
  }

  runs = model.cube_runs(triangles, size, reach, (near, x, y, z) => {
    model.winding(near, size, x, y, z) != 0 and not unbalanced.has(Column { x, y })
  })

  block_runs = model.block_runs(reach, (x, y, z) => {
    model.centre_winding(model.near_column(triangles, size, x, y), size, x, y, z) != 0
      and not unbalanced.has(Column { x, y })
  })

  (surface, interior) =
    (runs.filter(run => run.kind == :surface), runs.filter(run => run.kind == :interior))
  chosen_runs = [
    (Choice.surface, model.chosen_runs(surface, unbalanced, reach)),
    (Choice.interior, model.chosen_runs(interior, unbalanced, reach)),
    (Choice.both, model.chosen_runs(runs, unbalanced, reach)),
  ]

  for move in [Move {}, random_move(edit rng, mesh, size)] {
    moved = move.mesh(mesh, size)
    found = voxelize(moved, size * move.scale)
    expect found.open_edges == model.open_edges(triangles_of(moved))
    expect found.unbalanced == unbalanced.map(place => move.column(place))
    expect found.runs == runs.map(run => move.run(run))
    expect_readings(found, size * move.scale)

    blocks = blocks_of(moved, size * move.scale)
    expect blocks.is_closed == found.open_edges.is_empty() and blocks.unbalanced == found.unbalanced
    expect blocks.runs == block_runs.map(run => move.block_run(run))
    expect_block_readings(blocks, found)

    for (choice, expected) in chosen_runs {
      chosen = found.blocks(choice)
      expect chosen.runs == expected.map(run => move.block_run(run))
      expect chosen.cube_size == found.cube_size and chosen.unbalanced == found.unbalanced
      expect chosen.is_closed == found.open_edges.is_empty()
    }

    expect found.blocks(:surface).union(found.blocks(:interior)) == found.blocks(:both)
    expect found.blocks(:interior).estimate() == found.volume().lower
    expect not blocks.is_closed or found.blocks(:both).estimate() == found.volume().upper
  }
}

// Compares kind_at, count and volume with a plain table that has an entry for each cube.
fn expect_readings(found: Voxels, size: Int) {
  var cubes = Map<(Int, Int, Int), Kind>()
  for run in found.runs {
    for z in run.bottom..=run.top { expect cubes.put((run.x, run.y, z), run.kind) is none }
  }

  for (x, y, z), kind in cubes {
    expect found.kind_at(x, y, z) == kind
    for step in [-1, 1] {
      for next in [(x + step, y, z), (x, y + step, z), (x, y, z + step)] {
        expect found.kind_at(next.0, next.1, next.2) == cubes.get(next)
      }
    }
  }

  for kind in Kind.all {
    expect found.count(kind) == cubes.count((_, each) => each == kind)
  }

  var possible = Set.of(cubes.keys())
  heights = cubes.keys().map(cube => cube.2)
  if heights.min() is some(bottom) and heights.max() is some(top) {
    for place in found.unbalanced {
      for z in bottom..=top { possible.add((place.x, place.y, z)) }
    }
  }

  cube = i128(size) * size * size
  expect found.cube_size == size
  expect found.volume().lower == cube * cubes.count((_, kind) => kind == :interior)
  expect found.volume().upper == cube * possible.size
}

// Compares has, count and estimate with a plain set of the blocks, and with the same mesh's cubes.
fn expect_block_readings(blocks: Blocks, found: Voxels) {
  var cubes = Set<(Int, Int, Int)>()
  for run in blocks.runs {
    for z in run.bottom..=run.top { cubes.add((run.x, run.y, z)) }
  }

  expect cubes.all(((x, y, z)) => found.kind_at(x, y, z) is not none)
  for run in found.runs {
    for z in run.bottom - 1..=run.top + 1 {
      expect blocks.has(run.x, run.y, z) == cubes.has((run.x, run.y, z))
      expect blocks.has(run.x, run.y, z) or found.kind_at(run.x, run.y, z) != :interior
    }
  }

  size = i128(found.cube_size)
  expect blocks.cube_size == size and blocks.count() == cubes.size
  expect blocks.estimate() == size * size * size * cubes.size
  expect found.volume().lower <= blocks.estimate() <= found.volume().upper
}

// Removes some faces, and puts about half of them back the wrong way round.
fn damage(edit rng: random.Rng, edit mesh: Mesh, faces: Int) {
  for _ in 0..faces {
    [a, b, c] = mesh.faces.swap_remove(rng.below(mesh.faces.size))
    if rng.below(2) == 0 { mesh.faces.push([a, c, b]) }
  }
}

test "loose triangles give the model's runs and reports" (soup: Soup, size: SmallSize, seed: u64) {
  var rng = random.new(seed)
  expect_model(edit rng, loose(soup), size, 5 / size)
}

test "solids with holes and flipped faces give the model's runs and reports" (seed: u64) {
  var rng = random.new(seed)
  var mesh = joined(List.filled_by(2, _ => tetrahedron(fat_corners(edit rng, 9))))
  faces = rng.below(3)
  damage(edit rng, edit mesh, faces)
  expect_model(edit rng, mesh, 2, 4)
}

test "hundreds of faces, in any order, give the model's runs and reports" {
  var rng = random.new(u64(each(0..16)))
  var mesh = scattered(edit rng, 40)
  faces = rng.below(12)
  damage(edit rng, edit mesh, faces)
  rng.shuffle(edit mesh.faces)
  size = 3 + rng.below(2)
  expect_model(edit rng, mesh, size, 48 / size)
}

test "overlapping solids of any scale balance, and fill as their union" (seed: u64) {
  var rng = random.new(seed)
  size = [2, 3, 10, 0x1999_9999][rng.below(4)]
  solids = List.filled_by(1 + rng.below(3), _ => fat_corners(edit rng, 5 * size - 1))
  var mesh = joined(solids.map(tetrahedron))
  rng.shuffle(edit mesh.faces)
  found = voxelize(mesh, size)
  expect found.unbalanced.is_empty()
  expect found.runs == model.cube_runs(triangles_of(mesh), size, 4, (_, x, y, z) => {
    // An untouched cube is all on one side of each solid's surface, so any point of it will do.
    corner = at(i32(x * size), i32(y * size), i32(z * size))
    solids.any(solid => model.is_in_tetrahedron(solid, corner))
  })
}

test "a closed mesh balances however flat or aligned it is" (
  corners: [SmallPoint; 4],
  size: SmallSize,
) {
  [a, b, c, d] = corners
  mesh = tetrahedron([a.point(), b.point(), c.point(), d.point()])
  expect voxelize(mesh, size).unbalanced.is_empty()
}

// Cuts a face in two, at a point that's some quarters of the way along one of its edges. The face
// across that edge is left whole.
fn cut_face(edit mesh: Mesh, face: Int, edge: Int, quarters: Int) {
  corners = mesh.faces[face]
  (a, b, c) = (corners[edge], corners[(edge + 1) % 3], corners[(edge + 2) % 3])
  (from, to) = (mesh.vertices[a], mesh.vertices[b])
  cut = mesh.vertices.size
  mesh.vertices.push(
    at(
      i32(from.x + quarters * (to.x - from.x) / 4),
      i32(from.y + quarters * (to.y - from.y) / 4),
      i32(from.z + quarters * (to.z - from.z) / 4),
    )
  )

  mesh.faces[face] = [a, cut, c]
  mesh.faces.push([cut, b, c])
}

test "faces that meet partway along an edge give the same cubes, and balance" (seed: u64) {
  var rng = random.new(seed)

  // With these multiples of four, each cut is exactly on its edge, and many rays are too.
  whole = Move { scale: 4 }.mesh(scattered(edit rng, 3), 1)
  size = [4, 8, 16][rng.below(3)]
  var mesh = copy whole
  for face in 0..whole.faces.size {
    if rng.below(2) == 0 { cut_face(edit mesh, face, rng.below(3), 1 + rng.below(3)) }
  }

  found = voxelize(mesh, size)
  expect found.unbalanced.is_empty()

  // The cuts nearly always leave open edges, and then an inside-out part isn't turned round.
  is_closed = found.open_edges.is_empty()
  runs = if is_closed {
    voxelize(whole, size).runs
  } else {
    sweep(CubeFinder(), triangles_of(whole), size).runs
  }

  expect found.runs == runs
}
