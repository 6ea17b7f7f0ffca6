// Bounding boxes, and a search among many of them for one that holds another.
import ./geometry { Point, Triangle }

// A box, by its lowest and highest corners. It includes its boundary.
pub data Bounds { low: Point, high: Point }

pub fn Bounds.around(t: Triangle) -> Bounds {
  Bounds { low: least(t.a, least(t.b, t.c)), high: most(t.a, most(t.b, t.c)) }
}

pub fn Bounds.joined(self, other: Bounds) -> Bounds {
  Bounds { low: least(@low, other.low), high: most(@high, other.high) }
}

// This has no branches, since a search couldn't predict them.
pub fn Bounds.contains(self, other: Bounds) -> Bool {
  claim result == (is_below(@low, other.low) and is_below(other.high, @high))

  min(least_rise(@low, other.low), least_rise(other.high, @high)) >= 0
}

// A box differs from one that it contains just when its girth is greater.
fn Bounds.girth(self) -> Int { Int(@high.x) + @high.y + @high.z - @low.x - @low.y - @low.z }

// The Z-order of boxes, as points with six coordinates, which puts similar boxes near each other.
pub fn Bounds.is_before(self, other: Bounds) -> Bool {
  i = @gap(other) % 6
  @coordinates()[i] < other.coordinates()[i]
}

// The highest bit in which two boxes differ, when the bits of their coordinates are interleaved.
fn Bounds.gap(self, other: Bounds) -> Size {
  (these, those) = (@coordinates(), other.coordinates())
  var gap = 0
  for i in 0..6 {
    bits = 32 - Int(u32.wrap(these[i] ^ those[i]).leading_zeros())
    gap = max(gap, bits * 6 + i)
  }

  gap
}

fn Bounds.coordinates(self) -> [i32; 6] { [@low.x, @low.y, @low.z, @high.x, @high.y, @high.z] }

fn least(p: Point, q: Point) -> Point {
  Point { x: min(p.x, q.x), y: min(p.y, q.y), z: min(p.z, q.z) }
}

fn most(p: Point, q: Point) -> Point {
  Point { x: max(p.x, q.x), y: max(p.y, q.y), z: max(p.z, q.z) }
}

fn least_rise(p: Point, q: Point) -> Int {
  min(Int(q.x) - p.x, min(Int(q.y) - p.y, Int(q.z) - p.z))
}

// Binary trees whose leaves are boxes. Each node comes right after those below it.
pub type Forest { nodes: List<Node> }
  claim are_sound(@nodes)

data Node {
  // The box around its leaves, and the greatest of their girths.
  hull: Bounds,
  girth: Int,
  // The number of nodes below it, and its first leaf's gap from the leaf before.
  below: Size,
  gap: Size,
}

// The boxes can be in any order, but searches are only fast if they're in that of `is_before`.
pub fn Forest.new(boxes: [Bounds]) -> Forest {
  claim every box: Bounds { result.has(box) == boxes.has(box) }

  var nodes = List<Node>()
  for at, box in boxes {
    gap = if at == 0 { 0 } else { box.gap(boxes[at - 1]) }
    join_trees(edit nodes, gap)
    nodes.push(Node { hull: box, girth: box.girth(), below: 0, gap })
  }

  Forest { nodes }
}

// Joins the last two trees for as long as there's at most this gap between them.
fn join_trees(edit nodes: List<Node>, gap: Size) {
  proved require are_sound(nodes)
  claim are_sound(nodes)
  claim every box: Bounds { has_leaf(nodes, box) == has_leaf(old nodes, box) }

  var right = nodes.last() else return
  var start = nodes.size - 1 - right.below
  while start > 0 and right.gap <= gap {
    invariant are_sound(nodes) and nodes.last() == right and start == nodes.size - 1 - right.below

    left = nodes[start - 1]
    right = Node {
      hull: left.hull.joined(right.hull),
      girth: max(left.girth, right.girth),
      below: left.below + right.below + 2,
      gap: left.gap,
    }

    nodes.push(right)
    start -= left.below + 1
  }
}

pub fn Forest.any_holds(self, box: Bounds) -> Bool {
  claim result == any each: Bounds { @has(each) and each.holds(box) }

  var at = @nodes.size - 1
  while @nodes.get(at) is some(node) {
    invariant -1 <= at < @nodes.size
    invariant every i in at + 1..@nodes.size {
      not (@nodes[i].below == 0 and @nodes[i].hull.holds(box))
    }

    decreases at + 1

    if node.hull.contains(box) and node.girth > box.girth() {
      if node.below == 0 {
        prove @has(node.hull) and node.hull.holds(box)
        return true
      }

      at -= 1
    } else {
      at -= node.below + 1
    }
  }

  false
}

// The claims above are written in terms of these definitions.

spec fn is_below(p: Point, q: Point) -> Bool { p.x <= q.x and p.y <= q.y and p.z <= q.z }

pub spec fn Bounds.holds(self, other: Bounds) -> Bool { @contains(other) and self != other }

pub spec fn Forest.has(self, box: Bounds) -> Bool { has_leaf(@nodes, box) }

spec fn has_leaf(nodes: [Node], box: Bounds) -> Bool {
  any node in nodes { node.below == 0 and node.hull == box }
}

spec fn are_sound(nodes: [Node]) -> Bool {
  every at, node in nodes {
    node.below <= at
      and (node.below > 0 or node.girth == node.hull.girth())
      and every i in at - node.below..at {
        node.hull.contains(nodes[i].hull) and node.girth >= nodes[i].girth
      }
  }
}
