import ./edges { Tally }
import ./model
import ./shapes { cube, triangle }

// With eight places for a vertex, faces often share an edge or a point, repeat or have no area.
type Corner = Int where 0 <= it < 8
type Faces = List<[Corner; 3]> where it.size <= 12

test "faces have one label just when the model puts them in one part" (faces: Faces) {
  points = cube(0, 1).vertices
  triangles = faces.map(([a, b, c]) => triangle(points[a], points[b], points[c]))
  labels = label(Tally(triangles).numbers)

  // Copies of a face that's a single point share a label. They have no volume, so that never shows.
  firsts = model.parts(triangles).map(first => triangles.find(triangles[first]))
  expect labels.map(each => labels.find(each)) == firsts
}
