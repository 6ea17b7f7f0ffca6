// Shapes for the tests.
import ./geometry { Point, Triangle }

// Coordinates are few, so that vertices often coincide, line up, or lie on a grid plane or a ray.
pub type Small = i32 where -5 <= it <= 5
pub type SmallSize = Int where 1 <= it <= 4
pub data SmallPoint { x: Small, y: Small, z: Small }

pub fn SmallPoint.point(self) -> Point { Point { x: @x, y: @y, z: @z } }

pub fn at(x: i32, y: i32, z: i32) -> Point { Point { x, y, z } }

pub fn triangle(a: Point, b: Point, c: Point) -> Triangle { Triangle { a, b, c } }
