// A program that uses the package. It voxelizes two octahedra that overlap, draws a slice through
// them, and then does the same with a face missing.
import voxels { Mesh, Point, Voxels }

fn add_octahedron(edit mesh: Mesh, middle: Point, radius: i32) {
  Point { x, y, z } = middle
  first = mesh.vertices.size
  mesh.vertices.extend([
    Point { x: x + radius, y, z },
    Point { x, y: y + radius, z },
    Point { x: x - radius, y, z },
    Point { x, y: y - radius, z },
    Point { x, y, z: z + radius },
    Point { x, y, z: z - radius },
  ])

  // Each face goes counterclockwise as it's seen from outside.
  for side in 0..4 {
    (from, to) = (first + side, first + (side + 1) % 4)
    mesh.faces.push([to, from, first + 5])
    mesh.faces.push([from, to, first + 4])
  }
}

fn show(title: Str, solid: Voxels) {
  Console.print(title)
  for z in reverse 0..13 {
    var line = ""
    for x in 0..20 {
      line.add(match solid.kind_at(x, -1, z) {
        some(:surface) => " #"
        some(:interior) => " o"
        none => " ."
      })
    }

    Console.print(line)
  }

  volume = solid.volume()
  Console.print("{solid.runs.size} runs, {solid.unbalanced.size} unbalanced columns")
  Console.print("volume from {volume.lower} to {volume.upper}")
}

fn main() {
  var mesh = Mesh { vertices: [], faces: [] }
  add_octahedron(edit mesh, Point { x: 65, y: -3, z: 65 }, 62)
  add_octahedron(edit mesh, Point { x: 135, y: -3, z: 65 }, 62)
  show("Two parts that overlap", voxels.voxelize(mesh, 10))

  _ = mesh.faces.pop()
  show("\nThe same, with a hole at the top right", voxels.voxelize(mesh, 10))
}
