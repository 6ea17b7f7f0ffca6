# voxels
A Stet package that converts a triangle mesh into the grid cubes that its surface touches, and those
that it encloses. It uses integers throughout, so there's no tolerance to tune.

Add it to your program with `stet add PATH/TO/THIS/FOLDER shapes/voxels`. Then:

```stet
import shapes/voxels { Mesh, Point }

fn main() {
  tetrahedron = Mesh {
    vertices: [
      Point { x: 0, y: 0, z: 0 },
      Point { x: 600, y: 0, z: 0 },
      Point { x: 0, y: 600, z: 0 },
      Point { x: 0, y: 0, z: 600 },
    ],
    faces: [[0, 2, 1], [0, 1, 3], [1, 2, 3], [2, 0, 3]],
  }

  solid = voxels.voxelize(tetrahedron, 10)
  for column in solid.unbalanced { Log.line("the mesh leaks at {column.x}, {column.y}") }

  volume = solid.volume()
  Console.print("volume from {volume.lower} to {volume.upper}")
  for run in solid.runs {
    if run.x == 5 and run.y == 5 { Console.print("{run.kind.name} {run.bottom} to {run.top}") }
  }
}
```
```text
volume from 27720000 to 45568000
surface -1 to 0
interior 1 to 46
surface 47 to 50
```

demo/main.stet draws a slice through two overlapping parts, with and without a hole. Build it with
`stet build demo/main.stet -o tmp/demo`, and run tmp/demo.

| Name | What it is |
|-|-|
| `voxelize(mesh, cube_size)` | Returns the `Voxels`. It fails if the size isn't from 1 to 2^31 - 1, or a face uses a missing vertex. |
| `runs` | Vertical runs of `:surface` or `:interior` cubes, from `bottom` to `top` including both, in order of x, y and z. |
| `unbalanced` | The columns whose crossings didn't add up to zero. They keep their surface cubes, and aren't filled. |
| `kind_at(x, y, z)` | What one cube is, or none if it's empty. |
| `count(kind)` | The number of cubes of one kind. |
| `volume()` | `lower` is the interior's volume, and `upper` adds the surface's. `upper` counts an unbalanced column at the model's whole height. |

## How a mesh is read
- Coordinates are `i32`s. Cube (x, y, z) reaches from `x * cube_size` to `(x + 1) * cube_size`, and
  likewise in y and z. It includes its boundary, so a face in a grid plane marks both sides.
- A ray goes down the middle of each column, along z. An untouched cube is interior if the signed
  crossings above it don't add up to zero.
- Wind the faces of every part the same way, and parts that overlap fill as their union. A part
  that's wound the other way makes a cavity where it's inside another.
- The volume bounds are for closed meshes. An empty `unbalanced` doesn't show that a mesh is closed,
  since a hole can be in a vertical wall, between the rays, or right above another hole.

## Cost
Time and memory grow with the number of columns that each triangle touches, and not with their
height. There's no limit on that number, so choose the cube size from the mesh's width if the mesh
comes from a stranger. A run takes 40 bytes. These are times for a globe, on one core:

| Faces | Cubes across | Runs | Time |
|-:|-:|-:|-:|
| 1,000,000 | 128 | 38,000 | 1 s |
| 1,000,000 | 1,024 | 2,500,000 | 2 s |
| 256 | 6,000 | 83,000,000 | 10 s |
| 16,000,000 | 4,096 | 40,000,000 | 60 s |

## What's proved
- The cubes that are worked out for a triangle, in any column, are exactly those that none of the 13
  axes separates from it. A cube that holds a point of the triangle is always among them.
- A ray that's inside a triangle crosses it once, with the sign of the way that it faces, and one
  that's outside doesn't. Cutting a triangle into three around a point, or cutting a quadrilateral
  along its other diagonal, changes no count, even for a ray through the shared vertex or edge. The
  crossings of a closed mesh add up to zero.
- A crossing is always in one of the cubes that are worked out for its triangle.
- Given the cubes and crossings of a column's triangles, its surface runs are exactly those cubes.
  Its interior runs are exactly the other cubes whose count isn't zero, and there are none if it
  doesn't balance. Its runs are in order, don't overlap, and can't be joined.

## What's only tested
- That a triangle really touches each cube that no axis separates from it. This is compared with a
  model that looks for a shared point, up to the largest coordinates.
- The sweep that visits the rows and columns, gathers each one's triangles and reports those that
  don't balance, and that overlapping parts fill as their union. Whole meshes are compared with a
  model, cube by cube.
- `kind_at`, `count`, the volume bounds and the refusal of bad input.

Overflow is checked at run time. The 32-bit limits leave room for every product in 128 bits.
