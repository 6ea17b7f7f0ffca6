// Splits a mesh into its parts.

part proofs/parts

import graph { UnionFind }
import ./edges { are_numbered, meet }
import ./geometry { Triangle }
import ./rules { Group, are_joined, share_an_edge }

// Gives each face a label for its part, from the numbers of its edges.
fn label(numbers: [[u32; 3]]) -> List<Size> {
  claim are_components(numbers, result)

  var sets = UnionFind()
  for at, face in numbers {
    invariant every each in numbers[..at] { is_in_one_set(sets, each) }
    invariant every cut: Cut, n: Size {
      if cut.spares(numbers) {
        cut.numbers.has(sets.smallest_in_set(n)) == cut.numbers.has(n)
      }
    }

    _ = sets.union(face[0], face[1])
    _ = sets.union(face[0], face[2])
  }

  spec joined = sets
  var labels = List<Size>()
  for at, face in numbers {
    invariant every n: Int { sets.smallest_in_set(n) == joined.smallest_in_set(n) }
    invariant labels.size == at
      and every i in 0..at { labels[i] == joined.smallest_in_set(numbers[i][0]) }

    labels.push(sets.find(face[0]))
  }

  labels
}
