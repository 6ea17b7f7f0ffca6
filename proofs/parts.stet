// The lemmas behind the claims about parts.

part of parts

spec fn is_in_one_set(sets: UnionFind, face: [u32; 3]) -> Bool {
  every i in 0..3 {
    sets.smallest_in_set(face[i]) == sets.smallest_in_set(face[0])
  }
}

// The edges that are on one side of a cut.
spec data Cut { numbers: List<Int> }

spec fn Cut.spares(self, faces: [[u32; 3]]) -> Bool {
  every face in faces {
    @numbers.has(face[1]) == @numbers.has(face[0])
      and @numbers.has(face[2]) == @numbers.has(face[0])
  }
}

// Whether faces that meet have one label, and no cut that spares every face divides a label's.
spec fn are_components(numbers: [[u32; 3]], labels: [Size]) -> Bool {
  labels.size == numbers.size and every i in 0..labels.size {
    every j in 0..labels.size {
      if labels[i] == labels[j] {
        every cut: Cut {
          if cut.spares(numbers) {
            cut.numbers.has(numbers[i][0]) == cut.numbers.has(numbers[j][0])
          }
        }
      } else {
        not meet(numbers[i], numbers[j])
      }
    }
  }
}

// Whether two faces have the same label just when they belong to one part.
spec fn are_labeled(mesh: [Triangle], labels: [Size]) -> Bool {
  labels.size == mesh.size and every i, s in mesh {
    every j, t in mesh { (labels[i] == labels[j]) == are_joined(mesh, s, t) }
  }
}

pub proof fn components_are_parts(mesh: [Triangle], numbers: [[u32; 3]], labels: [Size]) {
  require are_numbered(mesh, numbers), are_components(numbers, labels)
  claim are_labeled(mesh, labels)

  prove every i, s in mesh {
    every j, t in mesh { (labels[i] == labels[j]) == are_joined(mesh, s, t) }
  } by {
    if labels[i] == labels[j] {
      one_label_is_joined(mesh, numbers, labels, i, j)
    } else {
      other_labels_are_apart(mesh, labels, i, j)
    }
  }
}

proof fn one_label_is_joined(
  mesh: [Triangle],
  numbers: [[u32; 3]],
  labels: [Size],
  i: Int,
  j: Int,
) {
  require are_numbered(mesh, numbers), are_components(numbers, labels)
  require 0 <= i < mesh.size, 0 <= j < mesh.size, labels[i] == labels[j]
  claim are_joined(mesh, mesh[i], mesh[j])

  prove every group: Group {
    if group.is_apart(mesh) { group.faces.has(mesh[i]) == group.faces.has(mesh[j]) }
  } by {
    cut = cut_around(group, mesh, numbers, mesh.size)
    prove every k, face in numbers {
      every side in 0..3 { cut.numbers.has(face[side]) == group.faces.has(mesh[k]) }
    }

    prove cut.spares(numbers)
  }
}

// The edges of those of the first faces that are in a group.
spec fn cut_around(group: Group, mesh: [Triangle], numbers: [[u32; 3]], end: Int) -> Cut {
  opaque

  require 0 <= end <= mesh.size, numbers.size == mesh.size
  claim every n: Int {
    result.numbers.has(n) == any k in 0..end {
      group.faces.has(mesh[k]) and (n == numbers[k][0] or n == numbers[k][1] or n == numbers[k][2])
    }
  }

  if end == 0 { return Cut { numbers: [] } }
  (before, face) = (cut_around(group, mesh, numbers, end - 1), numbers[end - 1])
  if not group.faces.has(mesh[end - 1]) { return before }
  Cut { numbers: before.numbers + [Int(face[0]), Int(face[1]), Int(face[2])] }
}

proof fn other_labels_are_apart(mesh: [Triangle], labels: [Size], i: Int, j: Int) {
  require labels.size == mesh.size, 0 <= i < mesh.size, 0 <= j < mesh.size, labels[i] != labels[j]
  require every m, s in mesh {
    every n, t in mesh {
      if s == t or share_an_edge(s, t) { labels[m] == labels[n] }
    }
  }

  claim not are_joined(mesh, mesh[i], mesh[j])

  group = Group { faces: labeled(mesh, labels, labels[i], mesh.size) }
  prove every k, t in mesh { group.faces.has(t) == (labels[k] == labels[i]) }
  prove group.is_apart(mesh)
}

// Those of the first faces that have this label.
spec fn labeled(mesh: [Triangle], labels: [Size], wanted: Int, end: Int) -> [Triangle] {
  require 0 <= end <= mesh.size, labels.size == mesh.size
  claim every t: Triangle {
    result.has(t) == any k in 0..end { labels[k] == wanted and mesh[k] == t }
  }

  if end == 0 { return [] }
  before = labeled(mesh, labels, wanted, end - 1)
  if labels[end - 1] == wanted { before + [mesh[end - 1]] } else { before }
}
