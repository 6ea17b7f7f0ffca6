import ./shapes { at }
import ./voxels { Edge, Mesh, voxelize }

fn doubled_face() -> Mesh {
  Mesh { vertices: [at(0, 0, 0), at(100, 0, 0), at(0, 100, 0)], faces: [[0, 1, 2], [0, 1, 2]] }
}

test "work that's over the limit is refused, and work that's at it is done" {
  expect voxelize(doubled_face(), 10, work_limit: 287) fails :too_much_work(288, 287)
  found = voxelize(doubled_face(), 10, work_limit: 288)
  expect found.count(:surface) == 178
  expect found.open_edges == [
    Edge { from: at(0, 0, 0), to: at(100, 0, 0) },
    Edge { from: at(0, 100, 0), to: at(0, 0, 0) },
    Edge { from: at(100, 0, 0), to: at(0, 100, 0) },
  ]
}
