// Where a column's ray meets a triangle, and what its crossings of a closed mesh add up to.
import ../crossing { a_closed_mesh_balances, is_closed }
import ../geometry { CubeSize, Index, Triangle }
import ../rules { balance, is_in_cube, meeting, meets_above, ray_down, sign_of, touches }

// The sweep only tries a ray in the columns that a triangle touches, and takes a crossing to be
// among the cubes that it touches there. This is the cube where the ray meets the triangle.
pub spec fn crossed_cube(t: Triangle, size: CubeSize, x: Index, y: Index) -> Index {
  opaque

  require sign_of(t, size, x, y) != 0
  claim touches(t, size, x, y, result)
  claim every z: Index { meets_above(t, size, x, y, z) == (z < result) }

  p = meeting(ray_down(size, x, y), t)
  prove p.is_valid()
  height = p.a * t.a.z + p.b * t.b.z + p.c * t.c.z
  prove -0x8000_0000 * p.total() <= height <= 0x7fff_ffff * p.total()
  z = layer_of(height, p.total(), size)
  prove is_in_cube(p, t, size, x, y, z)
  z
}

// The lowest layer of cubes that contains height / total.
spec fn layer_of(height: Int, total: Int, size: CubeSize) -> Index {
  opaque

  require total > 0, -0x8000_0000 * total <= height <= 0x7fff_ffff * total
  claim result * size * total <= height <= (result + 1) * size * total
  claim every z: Index { (height > (z + 1) * size * total) == (z < result) }

  (height - 1).floor_div(size * total)
}

pub proof fn every_column_balances(triangles: [Triangle], size: CubeSize) {
  require is_closed(triangles)
  claim every x: Index, y: Index { balance(triangles, size, x, y) == 0 } by {
    a_closed_mesh_balances(ray_down(size, x, y), triangles)
  }
}
