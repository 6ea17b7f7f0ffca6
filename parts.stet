// Splits a closed mesh into its parts, and turns round those that are wound the wrong way.

part proofs/parts

import graph { UnionFind }
import ./bounds { Bounds }
import ./crossing { Sign, is_closed }
import ./edges { are_numbered, meet }
import ./geometry { Triangle }
import ./holders { held_boxes }
import ./rules {
  Group, are_joined, are_within, cone, is_mixed, is_outer, is_turned, oriented, part_of,
  share_an_edge, wound,
}

data Part { label: Size, box: Bounds, winding: Sign }

// Winds every solid positively and every cavity negatively, unless the outer parts are wound alike.
pub fn orient(edit triangles: List<Triangle>, numbers: [[u32; 3]]) {
  proved require is_closed(triangles) and are_numbered(triangles, numbers)
  claim triangles == oriented(old triangles)

  labels = label(numbers)
  proof components_are_parts(triangles, numbers, labels)
  parts = measure(triangles, labels)
  proof the_right_parts_turn(triangles, labels, parts)
  turned = labels_of(parts_to_turn(parts))
  prove every i, t in triangles { turned.has(labels[i]) == is_turned(triangles, t) }
  for at, each in labels {
    if turned.has(each) {
      Triangle { a, b, c } = triangles[at]
      triangles[at] = Triangle { a, b: c, c: b }
    }
  }
}

// Gives each face a label for its part, from the numbers of its edges.
fn label(numbers: [[u32; 3]]) -> List<Size> {
  claim are_components(numbers, result)

  var sets = UnionFind()
  for at, face in numbers {
    invariant every each in numbers[..at] { is_in_one_set(sets, each) }
    invariant every chosen: EdgeGroup, n: Size {
      if chosen.divides_no_face(numbers) {
        chosen.numbers.has(sets.smallest_in_set(n)) == chosen.numbers.has(n)
      }
    }

    _ = sets.union(face[0], face[1])
    _ = sets.union(face[0], face[2])
  }

  spec joined = sets
  var labels = List<Size>()
  for at, face in numbers {
    invariant every n: Int { sets.smallest_in_set(n) == joined.smallest_in_set(n) }
    invariant labels.size == at
      and every i in 0..at { labels[i] == joined.smallest_in_set(numbers[i][0]) }

    labels.push(sets.find(face[0]))
  }

  labels
}

// The parts whose signed volume isn't zero.
fn measure(triangles: [Triangle], labels: [Size]) -> List<Part> {
  proved require are_labeled(triangles, labels)
  claim describe(result, triangles, labels)

  var groups = Map<Size, List<Triangle>>()
  for at, t in triangles {
    invariant every each: Size {
      if groups.get(each) is some(faces) {
        faces.size > 0 and faces == labeled(triangles, labels, each, at)
      } else {
        labeled(triangles, labels, each, at).is_empty()
      }
    }

    groups.get_or_insert(labels[at], []).push(t)
  }

  var parts = List<Part>()
  for each, faces in groups {
    invariant every part in parts {
      any i in 0..labels.size { part.is_of(triangles, labels, i) }
    }

    invariant every i, t in triangles {
      _rest.has(labels[i])
        or wound(triangles, t) == 0
        or any part in parts { part.is_of(triangles, labels, i) }
    }

    part = Part { label: each, box: box_of(faces), winding: winding_of(faces) }
    proof a_group_is_a_part(triangles, labels, part)
    if part.winding != 0 { parts.push(part) }
  }

  parts
}

fn box_of(faces: [Triangle]) -> Bounds {
  proved require faces.size > 0
  claim every box: Bounds { box.contains(result) == are_within(faces, box) }

  var hull = Bounds.around(faces[0])
  for t in faces { hull = hull.joined(Bounds.around(t)) }

  hull
}

// The sign of a part's volume. Billions of faces could overflow an i128, so the high and low halves
// of their cones are added up apart.
fn winding_of(faces: [Triangle]) -> Sign {
  spec volume = faces.sum(t => cone(t))
  claim result == Int(volume > 0) - Int(volume < 0)

  var high = i128(0), low = i128(0)
  for at, t in faces {
    invariant high * half + low == faces[..at].sum(s => cone(s))
    invariant 0 <= low < half and -at * half <= high <= at * half

    sum = low + cone_of(t)
    high += sum.floor_div(half)
    low = sum.floor_mod(half)
  }

  if high < 0 { -1 } else { Int(high > 0 or low > 0) }
}

const half: i128 = 1 << 48

fn cone_of(t: Triangle) -> i128 {
  claim result == cone(t) and -(6 << 93) <= result <= 6 << 93

  Triangle { a, b, c } = t
  a.x * (i128(b.y) * c.z - i128(b.z) * c.y)
    + a.y * (i128(b.z) * c.x - i128(b.x) * c.z)
    + a.z * (i128(b.x) * c.y - i128(b.y) * c.x)
}

// Turning every part of a mesh would change how they add up with one that has no volume. So none is
// turned if the outer ones are wound alike.
fn parts_to_turn(parts: [Part]) -> List<Part> {
  proved require every part in parts { part.winding != 0 }
  claim every part: Part { result.has(part) == (parts.has(part) and part.turns(parts)) }

  if not has_both_windings(parts) { return [] }
  (outer, held) = free_and_held(parts, parts)
  prove every part in parts { outer.has(part) == part.is_outer(parts) }
  if not has_both_windings(outer) { return [] }

  // A positive part is turned if it's a cavity, and a negative one if it's a solid.
  (outer_positive, outer_negative) = by_winding(outer)
  (positive, negative) = by_winding(held)
  (_, cavities) = free_and_held(positive, outer_negative)
  (solids, _) = free_and_held(negative, outer_positive)
  prove every part in positive { cavities.has(part) == part.is_cavity(parts) }
  prove every part in negative { solids.has(part) == not part.is_cavity(parts) }
  outer_negative + solids + cavities
}

fn by_winding(parts: [Part]) -> (List<Part>, List<Part>) {
  (parts.filter(part => part.winding == 1), parts.filter(part => part.winding == -1))
}

fn labels_of(parts: [Part]) -> Set<Size> {
  claim every each: Size {
    result.has(each) == any part in parts { part.label == each }
  }

  Set.of(parts.map(part => part.label))
}

fn has_both_windings(parts: [Part]) -> Bool {
  parts.any(part => part.winding == 1) and parts.any(part => part.winding == -1)
}

// The parts that none of the others holds, and those that one does.
fn free_and_held(parts: [Part], others: [Part]) -> (List<Part>, List<Part>) {
  claim every part: Part {
    result.0.has(part) == (parts.has(part) and not part.is_held(others))
  }

  claim every part: Part {
    result.1.has(part) == (parts.has(part) and part.is_held(others))
  }

  held = held_boxes(parts.map(part => part.box), others.map(part => part.box))
  (parts.filter(part => not held.has(part.box)), parts.filter(part => held.has(part.box)))
}
