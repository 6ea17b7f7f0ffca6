// The lemmas behind the numbering of edges.

part of edges

spec fn keys_of(t: Triangle) -> [Edge; 3] {
  (ab, bc, ca) = (key_of(t.a, t.b), key_of(t.b, t.c), key_of(t.c, t.a))
  if t.a == t.b {
    [bc, bc, bc]
  } else if t.c == t.a or t.c == t.b {
    [ab, ab, ab]
  } else {
    [ab, bc, ca]
  }
}

spec fn finds(all: [Edge], numbers: [u32; 3], keys: [Edge; 3]) -> Bool {
  all.get(numbers[0]) == keys[0]
    and all.get(numbers[1]) == keys[1]
    and all.get(numbers[2]) == keys[2]
}

proof fn numbers_meet_at_edges(triangles: [Triangle], numbers: [[u32; 3]], all: [Edge]) {
  require numbers.size == triangles.size, all.all_distinct(edge => edge)
  require every i, t in triangles { finds(all, numbers[i], keys_of(t)) }
  claim are_numbered(triangles, numbers)

  prove every i, s in triangles {
    every j, t in triangles {
      meet(numbers[i], numbers[j]) == (s == t or share_an_edge(s, t))
    }
  } by {
    keys_meet_at_edges(s, t)
  }
}

spec fn has_key(keys: [Edge; 3], key: Edge) -> Bool {
  keys[0] == key or keys[1] == key or keys[2] == key
}

spec fn keys_meet(these: [Edge; 3], those: [Edge; 3]) -> Bool {
  opaque
  has_key(these, those[0]) or has_key(these, those[1]) or has_key(these, those[2])
}

proof fn keys_meet_at_edges(s: Triangle, t: Triangle) {
  claim keys_meet(keys_of(s), keys_of(t)) == (s == t or share_an_edge(s, t))

  // Any of the three edges may be the shared one.
  a_key_is_an_edge(s, t.a, t.b)
  a_key_is_an_edge(s, t.b, t.c)
  a_key_is_an_edge(s, t.c, t.a)  // The third edge.
}

proof fn a_key_is_an_edge(s: Triangle, from: Point, to: Point) {
  claim has_key(keys_of(s), key_of(from, to))
    == if from == to {
      s == Triangle { a: to, b: to, c: to }
    } else {
      rules.has_edge(s, Edge { from, to })
    }
}
