import random
import ./model { Block }
import ./shapes { at, triangle }

// Its coordinates are a few that include the ends of space, so boxes often tie or coincide.
fn random_box(edit rng: random.Rng) -> Bounds {
  places: [i32; 6] = [-0x8000_0000, -3, -1, 0, 2, 0x7fff_ffff]
  ends =
    List.filled_by(2, _ => at(places[rng.below(6)], places[rng.below(6)], places[rng.below(6)]))
  Bounds.around(triangle(ends[0], ends[1], ends[1]))
}

fn Bounds.block(self) -> Block { Block { low: @low, high: @high } }

test "a search finds a holder just when trying every box does, in any order" (
  seed: u64,
  is_sorted: Bool,
) {
  var rng = random.new(seed)
  count = rng.below(40)
  var boxes = List.filled_by(count, _ => random_box(edit rng))
  if is_sorted { boxes.sort_with((a, b) => a.is_before(b)) }
  forest = Forest(boxes)
  for box in boxes + List.filled_by(10, _ => random_box(edit rng)) {
    expect forest.any_holds(box) == boxes.any(each => each.block().holds(box.block()))
  }
}
