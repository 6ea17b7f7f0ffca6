// Matches up the edges of a mesh's faces, by the positions of their ends.

import ./crossing { is_open, surplus }
import ./geometry { Edge, Point, Triangle }
import ./rules { edges_rise }

pub type Tally {
  // Each edge from its lesser point, and how many more times it's walked that way than back.
  surpluses: Map<Edge, Int>,
}
  claim every edge: Edge { edge.from < edge.to or tallied(@surpluses, edge) == 0 }

pub fn Tally.new(triangles: [Triangle]) -> Tally {
  claim result.is_of(triangles)

  var surpluses = Map<Edge, Int>()
  for at, t in triangles {
    invariant every edge: Edge {
      tallied(surpluses, edge)
        == if edge.from < edge.to { surplus(triangles[..at], edge) } else { 0 }
    }

    invariant every edge: Edge { -3 * at <= tallied(surpluses, edge) <= 3 * at }

    walk(edit surpluses, t.a, t.b)
    walk(edit surpluses, t.b, t.c)
    walk(edit surpluses, t.c, t.a)
  }

  proof crossing.open_edges_have_a_surplus(triangles)
  Tally { surpluses }
}

fn walk(edit surpluses: Map<Edge, Int>, from: Point, to: Point) {
  proved require every edge: Edge { -(1 << 62) < tallied(surpluses, edge) < 1 << 62 }
  claim every edge: Edge {
    tallied(surpluses, edge)
      == tallied(old surpluses, edge)
        + if edge.from < edge.to { crossing.along(edge, from, to) } else { 0 }
  }

  key = if from < to { Edge { from, to } } else { Edge { from: to, to: from } }
  surpluses.get_or_insert(key, 0) += Int(from < to) - Int(to < from)
}

pub fn Tally.open_edges(self) -> List<Edge> {
  claim every edge: Edge { result.has(edge) == @says_open(edge) }
  claim edges_rise(result)

  var open = List<Edge>()
  for edge, more in @surpluses {
    invariant every each: Edge {
      open.has(each)
        == (@says_open(each) and not _rest.has(if each.from < each.to { each } else { back(each) }))
    }

    invariant open.all_distinct(each => each)

    if more != 0 {
      open.push(if more > 0 { edge } else { back(edge) })
    }
  }

  // The first sort is a fast one, which leaves the second little to do.
  open.sort_by_int(edge => Int(edge.from.x) * 0xffff_ffff + edge.from.y)
  open.sort()
  open
}

fn back(edge: Edge) -> Edge { Edge { from: edge.to, to: edge.from } }

// The claims above are written in terms of these definitions.

spec fn tallied(surpluses: Map<Edge, Int>, edge: Edge) -> Int { surpluses.get(edge) else 0 }

pub spec fn Tally.says_open(self, edge: Edge) -> Bool {
  tallied(@surpluses, edge) > 0 or tallied(@surpluses, back(edge)) < 0
}

pub spec fn Tally.is_of(self, triangles: [Triangle]) -> Bool {
  every edge: Edge { @says_open(edge) == is_open(triangles, edge) }
}
