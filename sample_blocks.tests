// Sets of blocks for the tests.
import ./shapes { cube }
import ./voxels { BlockRun, Blocks, Choice, Column, Mesh, Point, blocks_of, voxelize }

// The blocks of a closed mesh.
pub fn closed_blocks(mesh: Mesh, size: Int = 10) -> Blocks {
  blocks = blocks_of(mesh, size)
  expect blocks.cube_size == size and blocks.is_closed and blocks.unbalanced.is_empty()
  blocks
}

// The blocks that are made from a closed mesh's cubes.
pub fn chosen_blocks(mesh: Mesh, choice: Choice, size: Int = 10) -> Blocks {
  blocks = voxelize(mesh, size).blocks(choice)
  expect blocks.cube_size == size and blocks.is_closed and blocks.unbalanced.is_empty()
  blocks
}

// The runs of all the cubes from one to another, including both.
pub fn runs_between(low: Point, high: Point) -> List<BlockRun> {
  var runs = List<BlockRun>()
  for x in low.x..=high.x {
    for y in low.y..=high.y { runs.push(BlockRun { x, y, bottom: low.z, top: high.z }) }
  }

  runs
}

// The box from 5 to 105, without half of its lid.
pub fn holed_box() -> Mesh {
  var mesh = cube(5, 105)
  _ = mesh.faces.remove(10)
  mesh
}

pub fn under_the_hole() -> List<Column> {
  List.filled_by(10, x => List.filled_by(x, y => Column { x, y })).flat_map(row => row)
}
