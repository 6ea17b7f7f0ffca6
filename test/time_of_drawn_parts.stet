// Times crowds of overlapping parts, drawn so that it's hard to tell which hold others. However
// they lie and are wound, a call may take at most ten times as long as with none inside out.
import arrays
import random
import ./support/crowds { check_time, crowd, parts, time_of, turned }

// Each side of a part's bounding box is set in from a common one by less than this.
const most = 400_000_000

type Arrangement = scattered | opposed | balanced | near_misses | ties | layers

// How far each of one part's six sides is set in. One part holds another if none of its is further.
fn insets(edit rng: random.Rng, arrangement: Arrangement, i: Int) -> [Int; 6] {
  var sides = arrays.map([0; 6], _ => rng.below(most / 2))
  match arrangement {
    :scattered => {}
    // Two sides move against each other, by far less than the rest move.
    :opposed => (sides[0], sides[1]) = (i, parts - i)
    // What one side gains the others lose, but not in proportion.
    :balanced => {
      total = sides.sum() + 1
      sides = arrays.map(sides, side => (side * most / total * most).isqrt())
    }
    // Half of the parts would each hold the whole of the other half, but for one side.
    :near_misses => {
      (sides[0], sides[1]) = (i, parts - i)
      if i % 2 == 0 {
        sides = arrays.map(sides, side => most / 2 + side / 2)
      } else {
        sides[2 + rng.below(4)] = most - 1 - rng.below(most / 8)
      }
    }
    // Most sides are level with those of many other parts.
    :ties => {
      sides = arrays.map(sides, side => side % 4)
      (sides[0], sides[1]) = (i / 8, parts - i / 8)
      sides[2] += 4 * (i % 8)
    }
    // Half of the parts are outer, and each holds just a few of the rest.
    :layers => {
      (sides[0], sides[1]) = (i / 2 + 40 * (i % 2), parts - i / 2 + 40 * (i % 2))
    }
  }

  sides
}

fn main() {
  var rng = random.new(1)
  for arrangement in Arrangement.all {
    var order = [0, 1, 2, 3, 4, 5]
    rng.shuffle(edit order)
    plain = crowd(i => {
      sides = insets(edit rng, arrangement, i)
      arrays.map([0, 1, 2, 3, 4, 5], n => if n < 3 {
        1 + sides[order[n]]
      } else {
        3 * most - sides[order[n]]
      })
    })

    is_turned = List.filled_by(parts + 1, _ => rng.below(2) == 0)
    check_time(arrangement.name, :blocks, turned(plain, i => is_turned[i]), time_of(:blocks, plain))
  }
}
