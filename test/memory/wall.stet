// Makes one call on a wall of long slats, checks what comes back, and prints the peak of memory in
// bytes. Its arguments are "cubes" or "blocks", and the axes that the wall lies along.
import unix { Process }
import voxels { BlockRun, Mesh, Point, Run }

data Wrong { name: Text }

type Axis = x | y

// A thousand slats for each axis, one above another. Each is in one line of 4,096 cubes.
fn walls(axes: [Axis]) -> Mesh {
  var mesh = Mesh { vertices: [], faces: [] }
  for axis in axes {
    (xs, ys) = if axis is :x { ([1, 40958], [1, 8]) } else { ([1, 8], [1, 40958]) }
    for slat in 0..1000 {
      (first, zs) = (mesh.vertices.size, [10 * slat + 2, 10 * slat + 7])
      for i in 0..8 {
        mesh.vertices.push(Point { x: i32(xs[i % 2]), y: i32(ys[i / 2 % 2]), z: i32(zs[i / 4]) })
      }

      sides = [[0, 2, 3, 1], [0, 1, 5, 4], [1, 3, 7, 5], [3, 2, 6, 7], [2, 0, 4, 6], [4, 5, 7, 6]]
      for [a, b, c, d] in sides {
        mesh.faces.extend([[first + a, first + b, first + c], [first + a, first + c, first + d]])
      }
    }
  }

  mesh
}

fn expected_runs(axes: [Axis]) -> List<Run> {
  var runs = List<Run>()
  for x in 0..if axes.has(:x) { 4096 } else { 1 } {
    for y in 0..if axes.has(:y) and x == 0 { 4096 } else { 1 } {
      runs.push(Run { x, y, bottom: 0, top: 999, kind: :surface })
    }
  }

  runs
}

fn main() {
  [call, names] = Env.args() else fail Wrong { name: "the arguments" }
  axes = Axis.all.filter(axis => names.contains(axis.name))
  (mesh, runs) = (walls(axes), expected_runs(axes))
  if call == "cubes" {
    solid = voxels.voxelize(mesh, 10)
    volume = solid.volume()
    if solid.runs != runs or volume.lower != 0 or volume.upper != runs.size * 1_000_000 {
      fail Wrong { name: "the cubes" }
    }
  } else {
    blocks = voxels.blocks_of(mesh, 10)
    expected = runs.map(run => BlockRun { x: run.x, y: run.y, bottom: run.bottom, top: run.top })
    if blocks.runs != expected or not blocks.is_closed { fail Wrong { name: "the blocks" } }
  }

  :ok(_, _, peak) = Process.resource_usage() else panic("a process can measure itself")
  Console.print("{peak}")
}
