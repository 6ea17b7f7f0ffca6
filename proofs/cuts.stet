// Why cutting a solid into pieces changes no count, even at a centre that's on the cut.
//
// The faces of the pieces, with those of the whole turned round, make up flat closed sheets. A ray
// crosses a sheet at just one height, and its crossings there cancel, so a sheet counts for
// nothing.
import ../crossing { a_closed_mesh_balances, is_closed }
import ../geometry { CubeSize, Index, Point, Triangle }
import ../rules {
  Cut, Sheet, balance, centre_winding, flipped, meeting, meets_above_centre, ray_down, sign_of,
}

pub proof fn a_cut_keeps_the_count(
  cut: Cut,
  whole: [Triangle],
  pieces: [Triangle],
  size: CubeSize,
  x: Index,
  y: Index,
  z: Index,
) {
  require cut.divides(whole, pieces)
  claim centre_winding(pieces, size, x, y, z) == centre_winding(whole, size, x, y, z)

  sheets_count_nothing(cut.sheets, size, x, y, z)
  prove every t in cut.slivers { sign_of(t, size, x, y) == 0 }

  turning_round_negates(whole, size, x, y, z)
  prove centre_winding(pieces + whole.map(flipped) + cut.slivers, size, x, y, z) == 0
}

proof fn turning_round_negates(faces: [Triangle], size: CubeSize, x: Index, y: Index, z: Index) {
  claim centre_winding(faces.map(flipped), size, x, y, z) == -centre_winding(faces, size, x, y, z)

  t = faces.last() else return
  turning_round_negates(faces[..faces.size - 1], size, x, y, z)
  prove sign_of(flipped(t), size, x, y) == -sign_of(t, size, x, y)
  if sign_of(t, size, x, y) == 0 { return }
  p = meeting(ray_down(size, x, y), t)
  prove meeting(ray_down(size, x, y), flipped(t)) == rules.Weights { a: p.a, b: p.c, c: p.b }
  prove meets_above_centre(flipped(t), size, x, y, z) == meets_above_centre(t, size, x, y, z)
}

proof fn sheets_count_nothing(sheets: [Sheet], size: CubeSize, x: Index, y: Index, z: Index) {
  require every sheet in sheets { sheet.is_flat() and is_closed(sheet.faces) }
  claim centre_winding(sheets.flat_map(sheet => sheet.faces), size, x, y, z) == 0

  last = sheets.last() else return
  rest = sheets[..sheets.size - 1]
  sheets_count_nothing(rest, size, x, y, z)
  a_sheet_counts_nothing(last, size, x, y, z)
}

proof fn a_sheet_counts_nothing(sheet: Sheet, size: CubeSize, x: Index, y: Index, z: Index) {
  require sheet.is_flat(), is_closed(sheet.faces)
  claim centre_winding(sheet.faces, size, x, y, z) == 0

  a_closed_mesh_balances(ray_down(size, x, y), sheet.faces)
  prove balance(sheet.faces, size, x, y) == 0
  is_above = is_above_centre(sheet, size, x, y, z)
  prove every t in sheet.faces {
    if sign_of(t, size, x, y) != 0 { meets_above_centre(t, size, x, y, z) == is_above }
  } by {
    a_face_is_with_its_sheet(sheet, t, size, x, y, z)
  }
}

// Whether a sheet's plane passes above a cube's centre.
spec fn is_above_centre(sheet: Sheet, size: CubeSize, x: Index, y: Index, z: Index) -> Bool {
  opaque
  ray = ray_down(size, x, y)
  gap = 2 * sheet.d - sheet.u * ray.x - sheet.v * ray.y - sheet.w * (z * size + (z + 1) * size)
  if sheet.w > 0 { gap > 0 } else { gap < 0 }
}

proof fn a_face_is_with_its_sheet(
  sheet: Sheet,
  t: Triangle,
  size: CubeSize,
  x: Index,
  y: Index,
  z: Index,
) {
  require (sheet.u, sheet.v, sheet.w) != (0, 0, 0), sheet.has(t.a), sheet.has(t.b), sheet.has(t.c)
  require sign_of(t, size, x, y) != 0
  claim meets_above_centre(t, size, x, y, z) == is_above_centre(sheet, size, x, y, z)

  if sheet.w == 0 {
    a_wall_is_not_crossed(t, size, x, y)
    return
  }

  ray = ray_down(size, x, y)
  p = meeting(ray, t)
  height = p.a * t.a.z + p.b * t.b.z + p.c * t.c.z
  centre = z * size + (z + 1) * size
  gap = 2 * sheet.d - sheet.u * ray.x - sheet.v * ray.y - sheet.w * centre

  // The meeting is in the plane, so its height over the centre is in proportion to the gap.
  prove sheet.w * (2 * height - centre * p.total()) == gap * p.total()
  signs_agree(sheet.w, 2 * height - centre * p.total(), gap, p.total())
}

proof fn signs_agree(w: Int, rise: Int, gap: Int, total: Int) {
  require w != 0, total > 0, w * rise == gap * total
  claim (rise > 0) == if w > 0 { gap > 0 } else { gap < 0 }
}

// Twice a triangle's signed area, as it's seen from above.
spec fn shadow(t: Triangle) -> Int {
  (t.b.x - t.a.x) * (t.c.y - t.a.y) - (t.b.y - t.a.y) * (t.c.x - t.a.x)
}

proof fn a_wall_is_not_crossed(t: Triangle, size: CubeSize, x: Index, y: Index) {
  require shadow(t) == 0
  claim sign_of(t, size, x, y) == 0
}

spec fn face(a: Point, b: Point, c: Point) -> Triangle { Triangle { a, b, c } }

spec fn tetrahedron(a: Point, b: Point, c: Point, d: Point) -> [Triangle] {
  [face(a, c, b), face(a, b, d), face(b, c, d), face(c, a, d)]
}

// An example of `divides`, which shows that it can be met: a tetrahedron is cut in two through m,
// the middle of the edge from a to b.
pub proof fn halving_a_tetrahedron_divides_it() {
  spec a = Point { x: 0, y: 0, z: 0 }
  spec m = Point { x: 1, y: 0, z: 0 }
  spec b = Point { x: 2, y: 0, z: 0 }
  spec c = Point { x: 0, y: 1, z: 0 }
  spec d = Point { x: 0, y: 0, z: 1 }
  spec cut = Cut {
    sheets: [
      Sheet {
        faces: [face(a, c, m), face(m, c, b), face(a, b, c), face(a, m, b)],
        u: 0,
        v: 0,
        w: 1,
        d: 0,
      },
      Sheet {
        faces: [face(a, m, d), face(m, b, d), face(a, d, b), face(a, b, m)],
        u: 0,
        v: 1,
        w: 0,
        d: 0,
      },
      Sheet { faces: [face(m, c, d), face(c, m, d)], u: 1, v: 1, w: 1, d: 1 },
      Sheet { faces: [face(c, a, d), face(c, d, a)], u: 1, v: 0, w: 0, d: 0 },
      Sheet { faces: [face(b, c, d), face(b, d, c)], u: 1, v: 2, w: 2, d: 2 },
    ],
    slivers: [face(a, m, b), face(a, b, m)],
  }

  // It has no inputs, so one test of it is complete.
  tested claim cut.divides(
    tetrahedron(a, b, c, d),
    tetrahedron(a, m, c, d) + tetrahedron(m, b, c, d),
  )
}
