// Makes one call on a wall of long slats, checks what comes back, and prints the peak of memory in
// bytes. Its arguments are "cubes" or "blocks", and the axes that the wall lies along.
import voxels { BlockRun, Mesh, Run }
import ../support/checks { arguments, check, usage }
import ../support/meshes { add_box }

type Axis = x | y

// A thousand slats for each axis, one above another. Each is in one line of 4,096 cubes.
fn walls(axes: [Axis]) -> Mesh {
  var mesh = Mesh { vertices: [], faces: [] }
  for axis in axes {
    (xs, ys) = if axis is :x { ([1, 40958], [1, 8]) } else { ([1, 8], [1, 40958]) }
    for slat in 0..1000 { add_box(edit mesh, xs, ys, [10 * slat + 2, 10 * slat + 7]) }
  }

  mesh
}

fn expected_runs(axes: [Axis]) -> List<Run> {
  var runs = List<Run>()
  for x in 0..if axes.has(:x) { 4096 } else { 1 } {
    for y in 0..if axes.has(:y) and x == 0 { 4096 } else { 1 } {
      runs.push(Run { x, y, bottom: 0, top: 999, kind: :surface })
    }
  }

  runs
}

fn main() {
  (call, names) = arguments()
  axes = Axis.all.filter(axis => names.contains(axis.name))
  (mesh, runs) = (walls(axes), expected_runs(axes))
  is_right = match call {
    :cubes => {
      solid = voxels.voxelize(mesh, 10)
      volume = solid.volume()
      solid.runs == runs and volume.lower == 0 and volume.upper == runs.size * 1_000_000
    }
    :blocks => {
      blocks = voxels.blocks_of(mesh, 10)
      expected = runs.map(run => BlockRun { x: run.x, y: run.y, bottom: run.bottom, top: run.top })
      blocks.runs == expected and blocks.is_closed
    }
  }

  check(is_right, "the {call.name}")
  Console.print("{usage().peak_bytes}")
}
