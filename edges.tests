import random
import ./geometry { Edge }
import ./model
import ./shapes {
  Faces, SmallSize, at, cube, inside_out, joined, on_cube, triangles_of, tube, unshared,
}
import ./voxels { VolumeBounds, voxelize }

test "a box with no lid or floor has its two rims listed, though every column balances" {
  found = voxelize(tube(5, 105), 10)
  expect found.count(:surface) == 440 and found.count(:interior) == 0
  expect found.unbalanced.is_empty()
  expect found.volume() == VolumeBounds { lower: 0, upper: 440_000 }
  expect found.open_edges == [
    Edge { from: at(5, 5, 5), to: at(105, 5, 5) },
    Edge { from: at(5, 5, 105), to: at(5, 105, 105) },
    Edge { from: at(5, 105, 5), to: at(5, 5, 5) },
    Edge { from: at(5, 105, 105), to: at(105, 105, 105) },
    Edge { from: at(105, 5, 5), to: at(105, 105, 5) },
    Edge { from: at(105, 5, 105), to: at(5, 5, 105) },
    Edge { from: at(105, 105, 5), to: at(5, 105, 5) },
    Edge { from: at(105, 105, 105), to: at(105, 5, 105) },
  ]
}

test "open edges are the model's, whatever the cube size and the order of the faces" (
  faces: Faces,
  size: SmallSize,
  seed: u64,
) {
  var rng = random.new(seed)
  var mesh = on_cube(faces, -2, 3)
  expected = model.open_edges(triangles_of(mesh))
  rng.shuffle(edit mesh.faces)
  expect voxelize(mesh, size).open_edges == expected
  expect voxelize(unshared(mesh), size).open_edges == expected
  expect voxelize(joined([mesh, inside_out(mesh)]), size).open_edges.is_empty()
}

test "faces that meet partway along an edge leave it open, and both of its pieces" {
  var mesh = cube(0, 40)
  mesh.vertices.push(at(0, 10, 0))
  mesh.faces[0] = [0, 8, 3]
  mesh.faces.push([8, 2, 3])
  expect voxelize(mesh, 10).open_edges == [
    Edge { from: at(0, 0, 0), to: at(0, 10, 0) },
    Edge { from: at(0, 10, 0), to: at(0, 40, 0) },
    Edge { from: at(0, 40, 0), to: at(0, 0, 0) },
  ]
}
