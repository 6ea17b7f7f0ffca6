// Matches up the edges of a mesh's faces, by the positions of their ends.

part proofs/edges

import ./crossing { is_open, surplus }
import ./geometry { Edge, Point, Triangle }
import ./rules { edges_rise, share_an_edge }

pub type Tally {
  // Each edge from its lesser point, and how many more times it's walked that way than back.
  surpluses: Map<Edge, Int>,
  // For each face, the positions of its edges in that map.
  pub readonly numbers: List<[u32; 3]>,
}
  claim every edge: Edge { edge.from < edge.to or tallied(@surpluses, edge) == 0 }

pub fn Tally.new(triangles: [Triangle]) -> Tally {
  claim result.is_of(triangles) and are_numbered(triangles, result.numbers)

  var surpluses = Map<Edge, Int>(), numbers = List<[u32; 3]>()
  for at, t in triangles {
    invariant every edge: Edge {
      tallied(surpluses, edge)
        == if edge.from < edge.to { surplus(triangles[..at], edge) } else { 0 }
    }

    invariant numbers.size == at
    invariant every i in 0..at { finds(surpluses.keys(), numbers[i], keys_of(triangles[i])) }

    ab = walk(edit surpluses, t.a, t.b)
    bc = walk(edit surpluses, t.b, t.c)
    ca = walk(edit surpluses, t.c, t.a)

    // Two corners at one point aren't an edge, so they mustn't join this face to another.
    numbers.push(
      if t.a == t.b { [bc; 3] } else if t.c == t.a or t.c == t.b { [ab; 3] } else { [ab, bc, ca] }
    )
  }

  proof crossing.open_edges_have_a_surplus(triangles)
  proof numbers_meet_at_edges(triangles, numbers, surpluses.keys())
  Tally { surpluses, numbers }
}

// Counts one walk along an edge, and returns the edge's position.
fn walk(edit surpluses: Map<Edge, Int>, from: Point, to: Point) -> u32 {
  proved require every edge: Edge { -(1 << 62) < tallied(surpluses, edge) < 1 << 62 }
  claim every edge: Edge {
    tallied(surpluses, edge)
      == tallied(old surpluses, edge)
        + if edge.from < edge.to { crossing.along(edge, from, to) } else { 0 }
  }

  claim (old surpluses).keys().is_prefix_of(surpluses.keys())
  claim surpluses.keys().get(result) == key_of(from, to)

  position = surpluses.position_or_insert(key_of(from, to), 0)
  surpluses.value_at(position) += Int(from < to) - Int(to < from)
  u32(position)
}

fn key_of(from: Point, to: Point) -> Edge {
  if from < to { Edge { from, to } } else { Edge { from: to, to: from } }
}

pub fn Tally.open_edges(self) -> List<Edge> {
  claim every edge: Edge { result.has(edge) == @says_open(edge) }
  claim edges_rise(result)

  var open = List<Edge>()
  for edge, more in @surpluses {
    invariant every each: Edge {
      open.has(each)
        == (@says_open(each) and not _rest.has(if each.from < each.to { each } else { back(each) }))
    }

    invariant open.all_distinct(each => each)

    if more != 0 {
      open.push(if more > 0 { edge } else { back(edge) })
    }
  }

  // The first sort is a fast one, by x and then y, which leaves the second little to do. No two ys
  // differ by more than this multiplier, so y never outweighs x, and one more would overflow an
  // Int.
  open.sort_by_int(edge => Int(edge.from.x) * 0xffff_ffff + edge.from.y)
  open.sort()
  open
}

fn back(edge: Edge) -> Edge { Edge { from: edge.to, to: edge.from } }

// The claims above are written in terms of these definitions.

spec fn tallied(surpluses: Map<Edge, Int>, edge: Edge) -> Int { surpluses.get(edge) else 0 }

pub spec fn Tally.says_open(self, edge: Edge) -> Bool {
  tallied(@surpluses, edge) > 0 or tallied(@surpluses, back(edge)) < 0
}

pub spec fn Tally.is_of(self, triangles: [Triangle]) -> Bool {
  every edge: Edge { @says_open(edge) == is_open(triangles, edge) }
}

pub spec fn meet(these: [u32; 3], those: [u32; 3]) -> Bool {
  any i in 0..3 {
    any j in 0..3 { these[i] == those[j] }
  }
}

// Whether two different faces have a number in common just when they share an edge.
pub spec fn are_numbered(triangles: [Triangle], numbers: [[u32; 3]]) -> Bool {
  numbers.size == triangles.size and every i, s in triangles {
    every j, t in triangles {
      meet(numbers[i], numbers[j]) == (s == t or share_an_edge(s, t))
    }
  }
}
