// Builds the scripts' meshes, a part at a time.
import voxels { Mesh, Point }

// Adds a tetrahedron. It faces outward if its first three corners go counterclockwise as they're
// seen from the last.
pub fn add_tetrahedron(edit mesh: Mesh, corners: [[Int; 3]; 4]) {
  add_part(edit mesh, corners, [[0, 2, 1], [0, 1, 3], [1, 2, 3], [2, 0, 3]])
}

// Adds a box that faces outward, from its two ends along each axis.
pub fn add_box(edit mesh: Mesh, xs: [Int; 2], ys: [Int; 2], zs: [Int; 2]) {
  corners = List.filled_by(8, i => [xs[i % 2], ys[i / 2 % 2], zs[i / 4]])
  sides = [[0, 2, 3, 1], [0, 1, 5, 4], [1, 3, 7, 5], [3, 2, 6, 7], [2, 0, 4, 6], [4, 5, 7, 6]]
  var faces = List<[Int; 3]>()
  for [a, b, c, d] in sides { faces.extend([[a, b, c], [a, c, d]]) }
  add_part(edit mesh, corners, faces)
}

fn add_part(edit mesh: Mesh, corners: [[Int; 3]], faces: [[Int; 3]]) {
  first = mesh.vertices.size
  for [x, y, z] in corners {
    mesh.vertices.push(Point { x: i32(x), y: i32(y), z: i32(z) })
  }

  for [a, b, c] in faces { mesh.faces.push([first + a, first + b, first + c]) }
}
