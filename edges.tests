import ./geometry { Edge }
import ./shapes { at, cube }
import ./voxels { VolumeBounds, voxelize }

test "a box with no lid or floor has its two rims listed, though every column balances" {
  var tube = cube(5, 105)
  tube.faces = copy tube.faces[2..10]
  found = voxelize(tube, 10)
  expect found.count(:surface) == 440 and found.count(:interior) == 0
  expect found.unbalanced.is_empty()
  expect found.volume() == VolumeBounds { lower: 0, upper: 440_000 }
  expect found.open_edges == [
    Edge { from: at(5, 5, 5), to: at(105, 5, 5) },
    Edge { from: at(5, 5, 105), to: at(5, 105, 105) },
    Edge { from: at(5, 105, 5), to: at(5, 5, 5) },
    Edge { from: at(5, 105, 105), to: at(105, 105, 105) },
    Edge { from: at(105, 5, 5), to: at(105, 105, 5) },
    Edge { from: at(105, 5, 105), to: at(5, 5, 105) },
    Edge { from: at(105, 105, 5), to: at(5, 105, 5) },
    Edge { from: at(105, 105, 105), to: at(105, 5, 105) },
  ]
}
