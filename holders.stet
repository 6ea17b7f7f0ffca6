// Finds which of many boxes are held by any of many others, without trying every pair.
//
// A search is split at the median of one side, and the boxes that reach out past that needn't be
// tried against the holders that don't. That leaves three searches. Two are about half the size,
// and in the third that side is settled, so it's never split there again. With only six sides to
// settle, the time is at worst n times a power of log n, however the boxes lie.

// The line in voxels.stet covers this file too, but `stet add` only believes one that's here.
must not panic

import ./bounds { Bounds, Side }

// With this few holders or boxes, it's quicker to try every pair.
const few = 32

// The sides take turns to be split, starting with `side`.
data Search { boxes: List<Bounds>, holders: List<Bounds>, side: Side }

data Split { side: Side, inset: i32 }

// Those of the boxes that one of the holders holds.
pub fn held_boxes(take boxes: List<Bounds>, holders: [Bounds]) -> Set<Bounds> {
  claim every box: Bounds {
    result.has(box) == ((old boxes).has(box) and is_held(box, holders))
  }

  // Equal boxes can't be split up, and don't hold each other, so each holder is only kept once.
  whole = Search { boxes, holders: Set.of(holders).keys(), side: 0 }

  // The steps are proved not to run out. Counting them lets `stet add` see that this loop ends.
  var steps = whole.most_steps(), held = Set<Bounds>()
  var searches: List<Search> = [whole]
  while steps > 0 and searches.pop() is some(next) {
    invariant steps_for(searches) <= steps
    invariant every box: Bounds {
      (held.has(box) or any search in searches { search.finds(box) })
        == ((old boxes).has(box) and is_held(box, holders))
    }

    decreases steps

    steps -= 1
    search = next.narrowed(held)
    if search.split() is some(split) {
      searches.append(search.divided(split))
    } else {
      search.try_every_pair(edit held)
    }
  }

  held
}

// Each split rules out a pair and adds three searches, and each search takes one step.
fn Search.most_steps(self) -> i128 {
  claim result == steps_of(self)

  3 * i128(@boxes.size) * @holders.size + 1
}

// Leaves out the boxes that are known to be held, and whatever plainly can't be held or hold.
fn Search.narrowed(take self, held: Set<Bounds>) -> Search {
  claim every box: Bounds {
    (held.has(box) or result.finds(box)) == (held.has(box) or (old self).finds(box))
  }

  claim steps_of(result) <= steps_of(old self)

  hull = hull_of(@holders) else return self
  @boxes.retain(box => hull.contains(box) and not held.has(box))
  core = core_of(@boxes) else return self
  @holders.retain(holder => holder.contains(core))
  self
}

// The box around them all.
fn hull_of(boxes: [Bounds]) -> Bounds? {
  claim if result is some(hull) {
    every box in boxes { hull.contains(box) }
  }

  var hull = try boxes.first()
  for box in boxes { hull = hull.joined(box) }
  hull
}

// The box that's common to them all.
fn core_of(boxes: [Bounds]) -> Bounds? {
  claim if result is some(core) {
    every box in boxes { box.contains(core) }
  }

  var core = try boxes.first()
  for box in boxes { core = core.common(box) }
  core
}

// Where to split a search, or none if it's small or all of its sides are settled. A side is settled
// once no holder is further in there than any box.
fn Search.split(self) -> Split? {
  claim if result is some(split) { split.parts_a_pair(self) }

  if min(@boxes.size, @holders.size) <= few { return none }
  for turn in 0..6 {
    side = (@side + turn) % 6
    var insets = @boxes.map(box => box.inset(side))
    of_holders = @holders.map(holder => holder.inset(side))
    if insets.min() is some(least) and of_holders.max() is some(most) and least < most {
      insets.extend(of_holders)

      // A median that's outside this range would rule out no pair.
      return Split { side, inset: median(insets).clamp(least, most - 1) }
    }
  }

  none
}

fn median(take insets: List<i32>) -> i32 {
  proved require insets.size > 0

  insets.sort_by_int(inset => inset)
  insets[insets.size / 2]
}

// The last of the three is done first, since it's the likeliest to find boxes that are held.
fn Search.divided(self, split: Split) -> List<Search> {
  proved require split.parts_a_pair(self)
  claim every box: Bounds {
    @finds(box) == any search in result { search.finds(box) }
  }

  claim steps_for(result) < steps_of(self)

  (outer_boxes, inner_boxes) = split.outer_and_inner(@boxes)
  (outer_holders, inner_holders) = split.outer_and_inner(@holders)
  prove outer_boxes.size + inner_boxes.size == @boxes.size and outer_boxes.size > 0
  prove outer_holders.size + inner_holders.size == @holders.size and inner_holders.size > 0
  side = (split.side + 1) % 6
  [
    Search { boxes: outer_boxes, holders: outer_holders, side },
    Search { boxes: inner_boxes, holders: inner_holders, side },
    Search { boxes: inner_boxes, holders: outer_holders, side },
  ]
}

fn Split.outer_and_inner(self, boxes: [Bounds]) -> (List<Bounds>, List<Bounds>) {
  (boxes.filter(box => not @is_inner(box)), boxes.filter(box => @is_inner(box)))
}

fn Split.is_inner(self, box: Bounds) -> Bool { box.inset(@side) > @inset }

// This is quick for any search that isn't split. Either it has few boxes or few holders, or all of
// its sides are settled. Then every holder contains every box, and no two holders are equal, so
// `any` stops at the first or the second.
fn Search.try_every_pair(self, edit held: Set<Bounds>) {
  claim every box: Bounds { held.has(box) == ((old held).has(box) or @finds(box)) }

  for box in @boxes {
    if @holders.any(holder => holder.contains(box) and holder != box) { held.add(box) }
  }
}

// The claims above are written in terms of these definitions.

spec fn is_held(box: Bounds, holders: [Bounds]) -> Bool {
  any holder in holders { holder.holds(box) }
}

spec fn Search.finds(self, box: Bounds) -> Bool { @boxes.has(box) and is_held(box, @holders) }

// Whether it has a box on its outer side, and a holder on its inner side.
spec fn Split.parts_a_pair(self, search: Search) -> Bool {
  (any box in search.boxes { not @is_inner(box) })
    and any holder in search.holders { @is_inner(holder) }
}

spec fn steps_of(search: Search) -> Int {
  claim result >= 1

  3 * search.boxes.size * search.holders.size + 1
}

spec fn steps_for(searches: [Search]) -> Int {
  claim result >= searches.size

  searches.sum(search => steps_of(search))
}
