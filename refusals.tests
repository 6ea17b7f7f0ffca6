// Tests when voxelize and blocks_of refuse a mesh, and what they say.
import ./model
import ./shapes { SmallSize, Soup, at, cube, high_end, loose, low_end, triangles_of }
import ./voxels { Edge, Mesh, Problem, blocks_of, voxelize }

test "a cube size that's out of range is refused" {
  size = each(0, -1, 0x8000_0000)
  expect voxelize(cube(0, 9), size) fails :bad_cube_size(size)
}

test "a face that uses a missing vertex is refused" {
  vertex = each(-1, 8)
  var mesh = cube(0, 9)
  mesh.faces[5][each(0..3)] = vertex
  expect voxelize(mesh, 1) fails :no_such_vertex(5, vertex)
}

test "of several missing vertices, the first is named" {
  mesh = Mesh {
    vertices: [at(0, 0, 0), at(9, 0, 0), at(0, 9, 0)],
    faces: [[0, 1, 2], [0, 9, 7], [8, 0, 1]],
  }

  expect voxelize(mesh, 10) fails :no_such_vertex(1, 9)
  expect blocks_of(mesh, 10) fails :no_such_vertex(1, 9)
}

fn doubled_face() -> Mesh {
  Mesh { vertices: [at(0, 0, 0), at(100, 0, 0), at(0, 100, 0)], faces: [[0, 1, 2], [0, 1, 2]] }
}

test "work that's over the limit is refused, and work that's at it is done" {
  expect voxelize(doubled_face(), 10, work_limit: 287) fails :too_much_work(288, 287)
  found = voxelize(doubled_face(), 10, work_limit: 288)
  expect found.count(:surface) == 178
  expect found.open_edges == [
    Edge { from: at(0, 0, 0), to: at(100, 0, 0) },
    Edge { from: at(0, 100, 0), to: at(0, 0, 0) },
    Edge { from: at(100, 0, 0), to: at(0, 100, 0) },
  ]
}

test "a mesh with no faces passes a limit of 0, but not a negative one" {
  mesh = Mesh { vertices: [], faces: [] }
  (found, blocks) = (voxelize(mesh, 10, work_limit: 0), blocks_of(mesh, 10, work_limit: 0))
  expect found.runs.is_empty() and found.unbalanced.is_empty() and found.open_edges.is_empty()
  expect blocks.runs.is_empty() and blocks.unbalanced.is_empty() and blocks.is_closed
  expect voxelize(mesh, 10, work_limit: -1) fails :too_much_work(0, -1)
  expect blocks_of(mesh, 10, work_limit: -1) fails :too_much_work(0, -1)
}

test "a bad cube size or a missing vertex is reported before too much work" {
  var mesh = doubled_face()
  expect voxelize(mesh, 0, work_limit: 1) fails :bad_cube_size(0)
  mesh.faces.push([0, 1, 3])
  expect voxelize(mesh, 10, work_limit: 1) fails :no_such_vertex(2, 3)
}

test "the largest triangle is refused at once, with its exact work" {
  mesh = Mesh {
    vertices: [at(low_end, low_end, 0), at(high_end, low_end, 0), at(low_end, high_end, 0)],
    faces: [[0, 1, 2]],
  }

  expect voxelize(mesh, 1, work_limit: 100_000_000) fails :too_much_work(
    18_446_744_082_299_486_209,
    100_000_000,
  )
}

test "any mesh is refused at one less than its work, and unchanged at its work" (
  soup: Soup,
  size: SmallSize,
) {
  mesh = loose(soup)
  work = triangles_of(mesh).sum(t => model.work(t, size))
  expect voxelize(mesh, size, work_limit: work - 1) fails :too_much_work(work, work - 1)
  expect voxelize(mesh, size, work_limit: work) == voxelize(mesh, size)
}

test "blocks are refused just as cubes are" {
  var mesh = cube(0, 100)
  expect blocks_of(mesh, 10, work_limit: 767) fails :too_much_work(768, 767)
  expect blocks_of(mesh, 10, work_limit: 768) == blocks_of(mesh, 10)
  mesh.faces.push([0, 1, 8])
  expect blocks_of(mesh, 10, work_limit: 1) fails :no_such_vertex(12, 8)
  size = each(0, -1, 0x8000_0000)
  expect blocks_of(mesh, size, work_limit: 1) fails :bad_cube_size(size)
}

test "a problem says what to mend" {
  expect "{Problem.bad_cube_size(0)}" == "the cube size is 0, but has to be from 1 to 2147483647"
  expect "{Problem.no_such_vertex(5, 8)}" == "face 5 uses vertex 8, which doesn't exist"
  expect "{Problem.too_much_work(288, 287)}" == "the mesh's work is 288, but the limit is 287"
}
