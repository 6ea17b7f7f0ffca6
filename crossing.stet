// Counts where the ray down the middle of a column crosses a triangle.
//
// Seen from above, the ray is a point, and a triangle's count is how often its edges wind around
// that point. Each edge is counted alone, and counts for the opposite when it's walked the other
// way. So whatever one triangle gains on a shared edge its neighbor loses, even in a tie.
import ./geometry { CubeSize, Edge, Index, Point, Triangle }

// It's 1 where a ray going down enters a solid, -1 where it leaves, and 0 if there's no crossing.
pub type Sign = Int where -1 <= it <= 1

// Where a ray is, in halves of the mesh's unit, since an odd cube's middle is between whole units.
pub data Ray { x: Int, y: Int }

// The ray down the middle of a column.
pub fn Ray.new(x: Index, y: Index, size: CubeSize) -> Ray {
  Ray { x: (2 * x + 1) * size, y: (2 * y + 1) * size }
}

// A triangle faces the side from which its corners go counterclockwise, and the solid is behind it.
pub fn Ray.crossing(self, triangle: Triangle) -> Sign {
  claim never panics

  // A ray that's clear of the edges crosses the triangle exactly when it's inside them.
  claim if is_left_of_all(self, triangle.a, triangle.b, triangle.c) { result == 1 }
  claim if is_left_of_all(self, triangle.a, triangle.c, triangle.b) { result == -1 }
  claim if result == 1 { is_right_of_none(self, triangle.a, triangle.b, triangle.c) }
  claim if result == -1 { is_right_of_none(self, triangle.a, triangle.c, triangle.b) }

  // One that's on an edge counts as if it were a hair toward +y, and a far finer hair toward +x.
  claim (result == 1) == passes_left_of_all(self, triangle.a, triangle.b, triangle.c)
  claim (result == -1) == passes_left_of_all(self, triangle.a, triangle.c, triangle.b)

  Triangle { a, b, c } = triangle
  @turn(a, b) + @turn(b, c) + @turn(c, a)
}

// It's 1 for an edge that passes the ray's -y side toward +x, and -1 for one that comes back there.
pub fn Ray.turn(self, from: Point, to: Point) -> Sign {
  Int(@is_passed_by(from, to)) - Int(@is_passed_by(to, from))
}

// An edge includes its left end and not its right, so only one of two edges in a chain can pass.
fn Ray.is_passed_by(self, left: Point, right: Point) -> Bool {
  if not 2 * Int(left.x) <= @x < 2 * Int(right.x) { return false }
  width = i128(right.x) - left.x
  rise = i128(right.y) - left.y
  width * (i128(@y) - 2 * i128(left.y)) >= rise * (i128(@x) - 2 * i128(left.x))
}

// It's positive if the ray is to the left of the line from p through q, as they're seen from above.
pub spec fn side(ray: Ray, p: Point, q: Point) -> Int {
  (q.x - p.x) * (ray.y - 2 * p.y) - (q.y - p.y) * (ray.x - 2 * p.x)
}

spec fn is_left_of_all(ray: Ray, a: Point, b: Point, c: Point) -> Bool {
  side(ray, a, b) > 0 and side(ray, b, c) > 0 and side(ray, c, a) > 0
}

spec fn is_right_of_none(ray: Ray, a: Point, b: Point, c: Point) -> Bool {
  side(ray, a, b) >= 0 and side(ray, b, c) >= 0 and side(ray, c, a) >= 0
}

// Moving a ray toward +y changes its side in proportion to q.x - p.x, and toward +x to p.y - q.y.
spec fn passes_left(ray: Ray, p: Point, q: Point) -> Bool {
  (side(ray, p, q), q.x - p.x, p.y - q.y) > (0, 0, 0)
}

spec fn passes_left_of_all(ray: Ray, a: Point, b: Point, c: Point) -> Bool {
  passes_left(ray, a, b) and passes_left(ray, b, c) and passes_left(ray, c, a)
}

// Cutting a triangle into three around any point changes no count, even for a ray that goes through
// that point or along a cut. So a shared edge or vertex is counted just as the inside of a face is.
pub proof fn a_shared_vertex_counts_once(ray: Ray, a: Point, b: Point, c: Point, hub: Point) {
  claim ray.crossing(Triangle { a, b, c })
    == ray.crossing(Triangle { a, b, c: hub })
      + ray.crossing(Triangle { a: b, b: c, c: hub })
      + ray.crossing(Triangle { a: c, b: a, c: hub })
}

// Two triangles that share an edge count the same as the two that share the other diagonal.
pub proof fn a_shared_edge_counts_once(ray: Ray, a: Point, b: Point, c: Point, d: Point) {
  claim ray.crossing(Triangle { a, b, c }) + ray.crossing(Triangle { a, b: c, c: d })
    == ray.crossing(Triangle { a, b, c: d }) + ray.crossing(Triangle { a: b, b: c, c: d })
}

// A mesh is closed if each edge is walked as often one way as the other.
pub spec fn is_closed(triangles: [Triangle]) -> Bool {
  is_permutation(edges(triangles), reversed(edges(triangles)))
}

// Whether the faces walk an edge more often this way than the other.
pub spec fn is_open(triangles: [Triangle], edge: Edge) -> Bool {
  edges(triangles).count_of((edge.from, edge.to)) > edges(triangles).count_of((edge.to, edge.from))
}

spec fn reversed(walks: [(Point, Point)]) -> [(Point, Point)] {
  walks.map(edge => (edge.1, edge.0))
}

spec fn edges(triangles: [Triangle]) -> [(Point, Point)] {
  triangles.flat_map(t => [(t.a, t.b), (t.b, t.c), (t.c, t.a)])
}

pub proof fn a_closed_mesh_balances(ray: Ray, triangles: [Triangle]) {
  require is_closed(triangles)
  claim triangles.sum(triangle => ray.crossing(triangle)) == 0

  shared_edges_cancel(triangles, (from, to) => ray.turn(from, to))
}

// If a count is negated by walking an edge the other way, its total over a closed mesh is zero.
pub proof fn shared_edges_cancel(triangles: [Triangle], count: fn(Point, Point) -> Int) {
  require is_closed(triangles), every p: Point, q: Point { count(p, q) == -count(q, p) }
  claim triangles.sum(t => count(t.a, t.b) + count(t.b, t.c) + count(t.c, t.a)) == 0

  triangles_are_their_edges(triangles, count)
  reversing_negates(edges(triangles), count)
}

proof fn triangles_are_their_edges(triangles: [Triangle], count: fn(Point, Point) -> Int) {
  claim triangles.sum(t => count(t.a, t.b) + count(t.b, t.c) + count(t.c, t.a))
    == edges(triangles).sum(edge => count(edge.0, edge.1))

  if triangles.last() is some(t) {
    rest = triangles[..triangles.size - 1]
    triangles_are_their_edges(rest, count)
    prove edges(triangles) == edges(rest) + [(t.a, t.b), (t.b, t.c), (t.c, t.a)]
  }
}

proof fn reversing_negates(walks: [(Point, Point)], count: fn(Point, Point) -> Int) {
  require every p: Point, q: Point { count(p, q) == -count(q, p) }
  claim reversed(walks).sum(edge => count(edge.0, edge.1))
    == -walks.sum(edge => count(edge.0, edge.1))
}

// It's 1 for a walk along this edge, -1 for one back along it, and otherwise 0.
pub spec fn along(edge: Edge, from: Point, to: Point) -> Int {
  Int(from == edge.from and to == edge.to) - Int(from == edge.to and to == edge.from)
}

// How many more times the faces walk an edge this way than the other.
pub spec fn surplus(triangles: [Triangle], edge: Edge) -> Int {
  triangles.sum(t => along(edge, t.a, t.b) + along(edge, t.b, t.c) + along(edge, t.c, t.a))
}

pub proof fn open_edges_have_a_surplus(triangles: [Triangle]) {
  claim every edge: Edge {
    is_open(triangles, edge) == (surplus(triangles, edge) > 0)
      and is_open(triangles, edge)
        == (surplus(triangles, Edge { from: edge.to, to: edge.from }) < 0)
  } by {
    surplus_is_counted(triangles, edge)
  }
}

proof fn surplus_is_counted(triangles: [Triangle], edge: Edge) {
  claim surplus(triangles, edge)
    == edges(triangles).count_of((edge.from, edge.to))
      - edges(triangles).count_of((edge.to, edge.from))

  triangles_are_their_edges(triangles, (from, to) => along(edge, from, to))
}

pub proof fn closed_is_never_open(triangles: [Triangle]) {
  claim is_closed(triangles) == every edge: Edge { not is_open(triangles, edge) }

  walks = edges(triangles)
  prove every walk: (Point, Point) {
    reversed(walks).count_of(walk) == walks.count_of((walk.1, walk.0))
  }

  if not is_closed(triangles) {
    prove every walk in walks + reversed(walks) {
      walks.count_of(walk) == reversed(walks).count_of(walk)
        or is_open(triangles, Edge { from: walk.0, to: walk.1 })
        or is_open(triangles, Edge { from: walk.1, to: walk.0 })
    }
  }
}
