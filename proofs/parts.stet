// The lemmas behind the claims about parts.

part of parts

spec fn is_in_one_set(sets: UnionFind, face: [u32; 3]) -> Bool {
  every i in 0..3 {
    sets.smallest_in_set(face[i]) == sets.smallest_in_set(face[0])
  }
}

// Some of a mesh's edges, by their numbers, as a Group is some of its faces.
spec data EdgeGroup { numbers: List<Int> }

// Whether it has all of each face's edges, or none.
spec fn EdgeGroup.divides_no_face(self, faces: [[u32; 3]]) -> Bool {
  every face in faces {
    @numbers.has(face[1]) == @numbers.has(face[0])
      and @numbers.has(face[2]) == @numbers.has(face[0])
  }
}

// Whether faces that meet have one label, and no group of edges divides a label's faces unless it
// also divides some face's edges.
spec fn are_components(numbers: [[u32; 3]], labels: [Size]) -> Bool {
  labels.size == numbers.size and every i in 0..labels.size {
    every j in 0..labels.size {
      if labels[i] == labels[j] {
        every chosen: EdgeGroup {
          if chosen.divides_no_face(numbers) {
            chosen.numbers.has(numbers[i][0]) == chosen.numbers.has(numbers[j][0])
          }
        }
      } else {
        not meet(numbers[i], numbers[j])
      }
    }
  }
}

// Whether two faces have the same label just when they belong to one part.
spec fn are_labeled(mesh: [Triangle], labels: [Size]) -> Bool {
  labels.size == mesh.size and every i, s in mesh {
    every j, t in mesh { (labels[i] == labels[j]) == are_joined(mesh, s, t) }
  }
}

proof fn components_are_parts(mesh: [Triangle], numbers: [[u32; 3]], labels: [Size]) {
  require are_numbered(mesh, numbers), are_components(numbers, labels)
  claim are_labeled(mesh, labels)

  prove every i, s in mesh {
    every j, t in mesh { (labels[i] == labels[j]) == are_joined(mesh, s, t) }
  } by {
    if labels[i] == labels[j] {
      one_label_is_joined(mesh, numbers, labels, i, j)
    } else {
      other_labels_are_apart(mesh, labels, i, j)
    }
  }
}

proof fn one_label_is_joined(
  mesh: [Triangle],
  numbers: [[u32; 3]],
  labels: [Size],
  i: Int,
  j: Int,
) {
  require are_numbered(mesh, numbers), are_components(numbers, labels)
  require 0 <= i < mesh.size, 0 <= j < mesh.size, labels[i] == labels[j]
  claim are_joined(mesh, mesh[i], mesh[j])

  prove every group: Group {
    if group.is_apart(mesh) { group.faces.has(mesh[i]) == group.faces.has(mesh[j]) }
  } by {
    chosen = edges_of(group, mesh, numbers, mesh.size)
    prove every k, face in numbers {
      every side in 0..3 { chosen.numbers.has(face[side]) == group.faces.has(mesh[k]) }
    }

    prove chosen.divides_no_face(numbers)
  }
}

// The edges of those of the first faces that are in a group.
spec fn edges_of(group: Group, mesh: [Triangle], numbers: [[u32; 3]], end: Int) -> EdgeGroup {
  opaque

  require 0 <= end <= mesh.size, numbers.size == mesh.size
  claim every n: Int {
    result.numbers.has(n) == any k in 0..end {
      group.faces.has(mesh[k]) and (n == numbers[k][0] or n == numbers[k][1] or n == numbers[k][2])
    }
  }

  if end == 0 { return EdgeGroup { numbers: [] } }
  (before, face) = (edges_of(group, mesh, numbers, end - 1), numbers[end - 1])
  if not group.faces.has(mesh[end - 1]) { return before }
  EdgeGroup { numbers: before.numbers + [Int(face[0]), Int(face[1]), Int(face[2])] }
}

proof fn other_labels_are_apart(mesh: [Triangle], labels: [Size], i: Int, j: Int) {
  require labels.size == mesh.size, 0 <= i < mesh.size, 0 <= j < mesh.size, labels[i] != labels[j]
  require every m, s in mesh {
    every n, t in mesh {
      if s == t or share_an_edge(s, t) { labels[m] == labels[n] }
    }
  }

  claim not are_joined(mesh, mesh[i], mesh[j])

  group = Group { faces: labeled(mesh, labels, labels[i], mesh.size) }
  prove every k, t in mesh { group.faces.has(t) == (labels[k] == labels[i]) }
  prove group.is_apart(mesh)
}

// Those of the first faces that have this label.
spec fn labeled(mesh: [Triangle], labels: [Size], wanted: Int, end: Int) -> [Triangle] {
  require 0 <= end <= mesh.size, labels.size == mesh.size
  claim every t: Triangle {
    result.has(t) == any k in 0..end { labels[k] == wanted and mesh[k] == t }
  }

  if end == 0 { return [] }
  before = labeled(mesh, labels, wanted, end - 1)
  if labels[end - 1] == wanted { before + [mesh[end - 1]] } else { before }
}

// Whether it's the part that face i belongs to, and has a volume.
spec fn Part.is_of(self, mesh: [Triangle], labels: [Size], i: Int) -> Bool {
  labels.get(i) == @label and mesh.get(i) is some(t) and @fits(mesh, t)
}

spec fn is_box_of(hull: Bounds, mesh: [Triangle], t: Triangle) -> Bool {
  opaque
  every box: Bounds { box.contains(hull) == are_within(part_of(mesh, t), box) }
}

spec fn describe(parts: [Part], mesh: [Triangle], labels: [Size]) -> Bool {
  (every part in parts {
    any i in 0..labels.size { part.is_of(mesh, labels, i) }
  })
    and every i, t in mesh {
      wound(mesh, t) == 0 or any part in parts { part.is_of(mesh, labels, i) }
    }
}

proof fn a_label_is_a_part(mesh: [Triangle], labels: [Size], i: Int, end: Int) {
  require are_labeled(mesh, labels), 0 <= i < mesh.size, 0 <= end <= mesh.size
  claim labeled(mesh, labels, labels[i], end)
    == mesh[..end].filter(s => are_joined(mesh, s, mesh[i]))

  if end > 0 { a_label_is_a_part(mesh, labels, i, end - 1) }
}

proof fn a_group_is_a_part(mesh: [Triangle], labels: [Size], part: Part) {
  require are_labeled(mesh, labels)

  spec faces = labeled(mesh, labels, part.label, mesh.size)
  spec volume = faces.sum(t => cone(t))

  require faces.size > 0, part.winding == Int(volume > 0) - Int(volume < 0)
  require every box: Bounds { box.contains(part.box) == are_within(faces, box) }

  claim any i in 0..labels.size { labels[i] == part.label }
  claim every i, t in mesh {
    if labels[i] == part.label {
      part.winding == wound(mesh, t) and is_box_of(part.box, mesh, t)
    }
  } by {
    a_label_is_a_part(mesh, labels, i, mesh.size)
  }
}

// These say of a list of parts what rules.stet says of a mesh.

spec fn Part.is_held(self, others: [Part]) -> Bool {
  opaque
  any other in others { other.box.holds(@box) }
}

spec fn Part.is_outer(self, parts: [Part]) -> Bool {
  opaque
  not any other in parts { other.box.holds(@box) }
}

spec fn Part.is_cavity(self, parts: [Part]) -> Bool {
  opaque
  any other in parts {
    other.is_outer(parts)
      and other.box.holds(@box)
      and other.winding == if @winding == 1 { -1 } else { 1 }
  }
}

spec fn are_mixed(parts: [Part]) -> Bool {
  opaque
  (any part in parts { part.is_outer(parts) and part.winding == 1 })
    and any part in parts { part.is_outer(parts) and part.winding == -1 }
}

spec fn Part.turns(self, parts: [Part]) -> Bool {
  are_mixed(parts) and @is_cavity(parts) == (@winding == 1)
}

proof fn boxes_hold_as_parts_do(mesh: [Triangle], s: Triangle, t: Triangle, a: Bounds, b: Bounds) {
  require is_box_of(a, mesh, s), is_box_of(b, mesh, t), wound(mesh, s) != 0
  claim a.holds(b) == rules.holds(mesh, s, t)

  prove are_within(part_of(mesh, s), a) and are_within(part_of(mesh, t), b)
}

// Whether it has the winding and the bounding box of this face's part.
spec fn Part.fits(self, mesh: [Triangle], t: Triangle) -> Bool {
  @winding == wound(mesh, t) and @winding != 0 and is_box_of(@box, mesh, t)
}

spec fn stand_for(parts: [Part], mesh: [Triangle]) -> Bool {
  opaque
  (every part in parts {
    any t in mesh { part.fits(mesh, t) }
  })
    and every t in mesh {
      wound(mesh, t) == 0 or any part in parts { part.fits(mesh, t) }
    }
}

spec fn face_for(parts: [Part], mesh: [Triangle], part: Part) -> Triangle {
  opaque

  require stand_for(parts, mesh), parts.has(part)
  claim mesh.has(result) and part.fits(mesh, result)

  mesh.first_where(t => part.fits(mesh, t)) else never
}

proof fn outer_parts_agree(parts: [Part], mesh: [Triangle], part: Part, t: Triangle) {
  require stand_for(parts, mesh), part.fits(mesh, t)
  claim part.is_outer(parts) == is_outer(mesh, t)

  if parts.first_where(other => other.box.holds(part.box)) is some(other) {
    boxes_hold_as_parts_do(mesh, face_for(parts, mesh, other), t, other.box, part.box)
  }
}

proof fn cavities_agree(parts: [Part], mesh: [Triangle], part: Part, t: Triangle) {
  require stand_for(parts, mesh), part.fits(mesh, t)
  claim part.is_cavity(parts) == rules.is_cavity(mesh, t)

  prove every other in parts {
    if other.is_outer(parts) and other.box.holds(part.box) and other.winding == -part.winding {
      rules.is_cavity(mesh, t)
    }
  } by {
    s = face_for(parts, mesh, other)
    outer_parts_agree(parts, mesh, other, s)
    boxes_hold_as_parts_do(mesh, s, t, other.box, part.box)
  }
}

proof fn mixtures_agree(parts: [Part], mesh: [Triangle]) {
  require stand_for(parts, mesh)
  claim are_mixed(parts) == is_mixed(mesh)

  outer_windings_agree(parts, mesh, 1)
  outer_windings_agree(parts, mesh, -1)  // A mixture needs one of each.
}

proof fn outer_windings_agree(parts: [Part], mesh: [Triangle], winding: Sign) {
  require stand_for(parts, mesh), winding != 0
  claim (any part in parts { part.is_outer(parts) and part.winding == winding })
    == any t in mesh { is_outer(mesh, t) and wound(mesh, t) == winding }

  if parts.first_where(part => part.is_outer(parts) and part.winding == winding) is some(part) {
    outer_parts_agree(parts, mesh, part, face_for(parts, mesh, part))
  }
}

proof fn a_label_fits_its_faces(mesh: [Triangle], labels: [Size], part: Part, i: Int) {
  require are_labeled(mesh, labels), labels.get(i) == part.label
  require any j in 0..labels.size { part.is_of(mesh, labels, j) }
  claim part.fits(mesh, mesh[i])

  prove every j in 0..labels.size {
    if part.is_of(mesh, labels, j) { part.fits(mesh, mesh[i]) }
  } by {
    a_label_is_a_part(mesh, labels, i, mesh.size)
    a_label_is_a_part(mesh, labels, j, mesh.size)
    prove part_of(mesh, mesh[i]) == part_of(mesh, mesh[j])
  }
}

proof fn the_right_parts_turn(mesh: [Triangle], labels: [Size], parts: [Part]) {
  require are_labeled(mesh, labels), describe(parts, mesh, labels)
  claim every i, t in mesh {
    is_turned(mesh, t) == any part in parts { part.label == labels[i] and part.turns(parts) }
  } by {
    prove every part in parts {
      if part.label == labels[i] { part.turns(parts) == is_turned(mesh, t) }
    } by {
      a_label_fits_its_faces(mesh, labels, part, i)
      turns_agree(parts, mesh, part, t)
    }
  }
}

proof fn turns_agree(parts: [Part], mesh: [Triangle], part: Part, t: Triangle) {
  require stand_for(parts, mesh), part.fits(mesh, t)
  claim part.turns(parts) == is_turned(mesh, t)

  mixtures_agree(parts, mesh)
  cavities_agree(parts, mesh, part, t)
}
