// The values that the other modules share.

// With 32 bits for a coordinate, a product of three differences is exact in an i128.
pub data Point { x: i32, y: i32, z: i32 }

pub data Triangle { a: Point, b: Point, c: Point }

// An edge of a face, in the direction that the face walks it.
pub data Edge { from: Point, to: Point }

// Points are in order of x, y and z, and edges in order of their first point and then their second.
pub Point is Ordered
pub Edge is Ordered

// The length of a cube's edge, in the mesh's units.
pub type CubeSize = Int where 1 <= it <= 0x7fff_ffff

// A cube's place along one axis. Cube n reaches from n * size to (n + 1) * size, and includes both.
// The range covers every cube that a Point can touch.
pub type Index = Int where first_index <= it <= last_index

pub const first_index = -0x8000_0001
pub const last_index = 0x7fff_ffff

// The cubes from first to last along one axis, including both.
pub data Span { first: Index, last: Index } where first <= last

// All the cubes that have this x and y.
pub data Column { x: Index, y: Index }

// Whether a Point can touch cube n, when cubes are this large.
pub spec fn is_in_space(n: Int, size: Int) -> Bool {
  -0x8000_0000 - size <= n * size <= 0x7fff_ffff
}

// Whether columns are in order of x and then y, with none repeated.
pub spec fn are_in_order(columns: [Column]) -> Bool {
  every j in 0..columns.size {
    every i in 0..j { (columns[i].x, columns[i].y) < (columns[j].x, columns[j].y) }
  }
}
