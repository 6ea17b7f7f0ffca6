import random
import ./geometry { Point }
import ./model { Cuboid }

// Each side is at one of these places, so boxes often tie or coincide.
fn random_box(edit rng: random.Rng, places: [i32]) -> Bounds {
  ends = List.filled_by(2, _ => {
    coordinates = List.filled_by(3, _ => places[rng.below(places.size)])
    Point { x: coordinates[0], y: coordinates[1], z: coordinates[2] }
  })

  Bounds { low: ends[0], high: ends[0] }.joined(Bounds { low: ends[1], high: ends[1] })
}

fn Bounds.cuboid(self) -> Cuboid { Cuboid { low: @low, high: @high } }

fn expect_plain_answer(boxes: [Bounds], holders: [Bounds]) {
  expected = boxes.filter(box => holders.any(each => each.cuboid().holds(box.cuboid())))
  expect held_boxes(boxes, holders) == Set.of(expected)
}

test "a search finds just the boxes that trying every pair does, out to the ends of space" (
  seed: u64,
) {
  var rng = random.new(seed)
  places: [i32; 6] = [-0x8000_0000, -3, -1, 0, 2, 0x7fff_ffff]
  (count, used) = (rng.below(200), 2 + rng.below(5))
  holders = List.filled_by(count, _ => random_box(edit rng, places[6 - used..]))
  expect_plain_answer(holders + List.filled_by(40, _ => random_box(edit rng, places)), holders)
}

// Its sides are set in from a common box's by amounts that add up to about the same.
fn crowded_box(edit rng: random.Rng, slack: Int) -> Bounds {
  var insets = [i32(0); 6]
  for _ in 0..30 + rng.below(slack) { insets[rng.below(6)] += 1 }
  [a, b, c, d, e, f] = insets
  Bounds { low: Point { x: a, y: b, z: c }, high: Point { x: 99 - d, y: 99 - e, z: 99 - f } }
}

test "so it does in a crowd that's split many times, where few boxes are held" {
  var rng = random.new(u64(each(0..4)))
  slack = each(1, 2, 6)
  boxes = List.filled_by(600, _ => crowded_box(edit rng, slack))
  expect_plain_answer(boxes, each(boxes, boxes[..300]))
}

test "equal boxes don't hold each other, however many there are" {
  box = Bounds { low: Point { x: 0, y: 0, z: 0 }, high: Point { x: 9, y: 9, z: 9 } }
  wider = Bounds { ..box, low: Point { x: -1, y: 0, z: 0 } }
  copies = List.filled(100_000, box)
  expect held_boxes(copies, copies).is_empty()
  expect held_boxes(copies, copies + [wider]) == Set.of([box])
}
