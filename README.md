# voxels
This Stet package turns a triangle mesh into the small cubes of a grid. Use it to estimate a model's
volume, to find the blocks to build it from, or to cut one model out of another. It uses integers
throughout, so there's no tolerance to tune.

| If you want | Use |
|-|-|
| The cubes that the surface touches and encloses, bounds on the volume, or a list of the holes | [`voxelize(mesh, cube_size)`](#cubes-and-volume) |
| Blocks that are close to the model's true size, though a thin wall may vanish | [`blocks_of(mesh, cube_size)`](#a-meshs-own-blocks) |
| Blocks that keep every wall, though it comes out too thick, or that are wholly inside | [`voxelize(mesh, cube_size).blocks(choice)`](#blocks-from-cubes) |

Read [Limits](#limits) before you rely on an answer, above all if your mesh has holes or mirrored
parts, or comes from a stranger.

## Cubes and volume
Add the package to your program with `stet add PATH/TO/THIS/FOLDER shapes/voxels`. Then put this in
src/main.stet, and run it with `stet run`:

```stet
import shapes/voxels { Mesh, Point }

fn main() {
  tetrahedron = Mesh {
    vertices: [
      Point { x: 0, y: 0, z: 0 },
      Point { x: 600, y: 0, z: 0 },
      Point { x: 0, y: 600, z: 0 },
      Point { x: 0, y: 0, z: 600 },
    ],
    faces: [[0, 2, 1], [0, 1, 3], [1, 2, 3], [2, 0, 3]],
  }

  solid = voxels.voxelize(tetrahedron, 10)
  if not solid.open_edges.is_empty() {
    Log.line("the mesh has {solid.open_edges.size} open edges, so don't rely on its volume")
  }

  volume = solid.volume()
  Console.print("volume from {volume.lower} to {volume.upper}")
  for run in solid.runs {
    if run.x == 5 and run.y == 5 { Console.print("{run.kind.name} {run.bottom} to {run.top}") }
  }
}
```
```text
volume from 27720000 to 45568000
surface -1 to 0
interior 1 to 46
surface 47 to 50
```

`voxelize` returns the `Voxels` below. It fails if the size isn't from 1 to 2^31 - 1, if a face uses
a missing vertex, or if you give a [`work_limit`](#cost) and the mesh is over it.

| Name | What it is |
|-|-|
| `runs` | Vertical runs of `:surface` or `:interior` cubes, from `bottom` to `top` including both. They're in order of x, y and z, and no two overlap or could be joined. |
| `unbalanced` | The columns that don't [balance](#how-a-mesh-is-read), each once and in order of x and y. They keep their surface cubes, and aren't filled. |
| `open_edges` | The edges that the faces walk more often one way than the other. Each is listed once, `from` one point `to` another in the direction that's walked more. They're in order of `from` and then `to`, by x, y and z. |
| `kind_at(x, y, z)` | What one cube is, or none if it's empty. |
| `count(kind)` | The number of cubes of one kind. |
| `volume()` | `lower` is the interior's volume, and `upper` adds the surface's. `upper` counts an unbalanced column at the model's whole height. |

demo/main.stet draws a slice through two overlapping parts, with and without a hole. Build it with
`stet build demo/main.stet -o tmp/demo`, and run tmp/demo.

## A mesh's own blocks
A mesh's own *blocks* are the cubes whose centres are inside it. This cuts one model out of another:

```stet
import shapes/voxels { Mesh, Point }

fn tetrahedron(start: i32, length: i32) -> Mesh {
  Mesh {
    vertices: [
      Point { x: start, y: start, z: start },
      Point { x: start + length, y: start, z: start },
      Point { x: start, y: start + length, z: start },
      Point { x: start, y: start, z: start + length },
    ],
    faces: [[0, 2, 1], [0, 1, 3], [1, 2, 3], [2, 0, 3]],
  }
}

fn main() {
  solid = voxels.blocks_of(tetrahedron(0, 600), 10)
  cavity = voxels.blocks_of(tetrahedron(50, 300), 10)
  shell = solid.without(cavity)
  if not shell.is_closed { Log.line("a mesh has open edges, so don't rely on the estimate") }

  Console.print("{shell.count()} blocks, with a volume of about {shell.estimate()}")
}
```
```text
31495 blocks, with a volume of about 31495000
```

`blocks_of` takes a `work_limit` and fails just as `voxelize` does. It returns a set of `Blocks`:

| Name | What it is |
|-|-|
| `cube_size` | The size that they were found at. |
| `runs` | Vertical runs of blocks, from `bottom` to `top` including both. They're in order of x, y and z, and no two overlap or could be joined. |
| `unbalanced` | The columns that don't [balance](#how-a-mesh-is-read), each once and in order of x and y. They have no blocks. |
| `is_closed` | Whether the mesh has no open edge. A closed set has no unbalanced column. |
| `has(x, y, z)` | Whether one cube is a block. |
| `count()` | The number of blocks. |
| `estimate()` | That number times one cube's volume, exactly. |
| `a.union(b)`, `a.intersection(b)`, `a.without(b)` | A new set, of the blocks that are in either, in both, or in `a` and not `b`. A column that's unbalanced in either set is listed, and has no blocks. The new set is closed just when both are. They fail with `DifferentSizes { first, second }` if the cube sizes differ. |

## Blocks from cubes
`blocks(choice)` makes a set of blocks from what `voxelize` returned. The `Choice` is `:surface`,
`:interior` or `:both`. It doesn't need the mesh, and can't fail. This sliver is 4 thick at most:

```stet
import shapes/voxels { Mesh, Point }

fn main() {
  sliver = Mesh {
    vertices: [
      Point { x: 1, y: 1, z: 6 },
      Point { x: 98, y: 1, z: 6 },
      Point { x: 1, y: 98, z: 6 },
      Point { x: 1, y: 1, z: 10 },
    ],
    faces: [[0, 2, 1], [0, 1, 3], [1, 2, 3], [2, 0, 3]],
  }

  own = voxels.blocks_of(sliver, 10)
  kept = voxels.voxelize(sliver, 10).blocks(:both)
  if not kept.is_closed { Log.line("the mesh has open edges, so some columns may have no blocks") }

  Console.print("{own.count()} blocks of its own, and {kept.count()} from its cubes")
}
```
```text
0 blocks of its own, and 56 from its cubes
```

The set has the cubes of the chosen kinds that aren't in an unbalanced column. It has the result's
cube size and unbalanced columns, and is closed just when the result lists no open edge. It's a set
like any other, so it combines with any of the same cube size, and with `:both`, surface and
interior cubes that stand on each other are in one run.

## How a mesh is read
- Coordinates are `i32`s. Cube (x, y, z) reaches from `x * cube_size` to `(x + 1) * cube_size`, and
  likewise in y and z.
- A cube is *surface* when it contains a point of some triangle. It includes its faces, edges and
  corners, so a face in a grid plane marks both sides.
- A ray goes down the middle of each column, along z. It crosses each triangle that it goes through
  once, as 1 if the triangle faces up and -1 if it faces down, and crosses no other. A ray that's on
  an edge counts as if it were a hair toward +y, and a far finer hair toward +x. A column *balances*
  if its crossings add up to zero.
- An untouched cube is *interior* when its column balances and the crossings above it don't add up
  to zero.
- A cube is one of the mesh's own blocks when its column balances and the crossings above its centre
  don't add up to zero. A centre that's exactly on a face, edge or vertex counts as if it were a
  hair higher, a far finer hair toward +y, and a finer one still toward +x. Nothing is rounded, even
  for an odd cube size.
- A mesh is *closed* when its faces walk each edge as often one way as the other, which is just when
  `open_edges` is empty. Vertices at the same position are one point, and the list doesn't depend on
  the cube size or the order of the faces.

### Solids and cavities
Mirroring a part turns it inside out, and a mesh can't always tell that from a cavity. So:

- An edge joins two different points, and faces that share an edge belong to one *part*.
- A part's *winding* is the sign of its signed volume. A part whose signed volume is zero is counted
  as given, and is otherwise left out of this rule.
- One part *holds* another if its bounding box contains the other's, boundary included, and the
  boxes differ. A part that none holds is *outer*.
- An outer part is a solid, however it's wound. Any other part is a cavity if it's wound against
  some outer part that holds it, and else a solid.
- Crossings are counted as if every solid were wound positively, and every cavity negatively.
- A mesh that has an open edge, or whose outer parts are all wound alike, is counted as it's given.

## Limits
Only open edges and unbalanced columns are reported. Nothing warns you of the rest.

### Holes
- The volume bounds are for closed meshes, as the rule for solids and cavities reads them. One stray
  face turns that rule off for the whole mesh.
- An empty `unbalanced` doesn't show that a mesh is closed, since a hole can be in a vertical wall,
  between the rays, or right above another hole. An upright tube with open ends isn't filled, and
  the gap between an open cup and an open cap above it is. So look at `open_edges`.
- Faces that meet partway along an edge do leave open edges, though nothing leaks there.
- An unbalanced column has no blocks in any set, even a union with a sound model, and its surface
  cubes are left out too. A level sheet with no thickness loses nearly all of them. Make it a closed
  plate to keep it.

### Mirrored parts
To avoid the trouble with mirrored parts, swap two corners of each face whenever you mirror one.

- A mirrored part that another holds is a cavity.
- Likewise an ordinary part is a cavity if a mirrored outer part holds it, even if they don't touch.
- A mirrored part that shares an edge with its original is one part with it, so their overlap is
  empty. Likewise a mesh that has every face in both windings has no interior.
- Mirroring half of a hollow model can fill the original half's cavity, though nothing overlaps, and
  then even the lower bound can be above the true volume. If the two shells share an edge, they're
  one part whose signed volume is zero. That holds nothing, so the cavities are read as outer parts.

### Cavities and cuts
- A cavity is a solid if its bounding box equals its solid's, or sticks out of it, and no other part
  holds it.
- A cavity is filled where it's inside two solids, overlaps another cavity or is in no solid. To cut
  cavities that overlap, give each a mesh of its own, facing either way, and subtract their blocks,
  as in `solid.without(first).without(second)`.
- Each piece of a model that you cut up is read alone. So blocks can be lost where a part is a solid
  in the whole and a cavity in a piece, and gained where it's the reverse.

### Blocks
- The estimate of a mesh's own blocks is no bound, and the true volume may be more or less. For
  bounds, use `volume()`.
- A wall that's thinner than a cube can fall between the centres, and have no blocks of its own. To
  keep it, use `blocks(:both)` or `blocks(:surface)`.
- With those, every cube that a face touches is a whole block. So a wall comes out too thick, and
  two models that only come near each other can have blocks in common.

### Time and memory
- A call has no limit on its work unless you give one, and running out of memory ends the program.
  So give a `work_limit` if the mesh comes from a stranger.
- Finding which parts hold others isn't counted as work. The next section gives its time.

## Cost
A face's *work* is the number of columns that its bounding box touches, grazing included, and a
mesh's work is the sum over its faces. With `work_limit: n`, a mesh whose work is more than `n`
fails with `:too_much_work(work, limit)`, before any cube is found. A bad cube size or a missing
vertex is reported first.

Time grows with the number of columns that each triangle touches, and not with their height. These
are the times of `voxelize` for a globe, on one core:

| Faces | Cubes across | Runs | Time |
|-:|-:|-:|-:|
| 1,000,000 | 128 | 38,000 | 1 s |
| 1,000,000 | 1,024 | 2,500,000 | 3 s |
| 256 | 6,000 | 83,000,000 | 10 s |
| 16,000,000 | 4,096 | 40,000,000 | 60 s |

- For a million faces at 1,024 cubes across, `blocks_of` takes 50 to 70% as long as `voxelize`,
  depending on the machine and the run. At 128 cubes across, it takes about three quarters as long.
- A million faces in 250,000 small parts that are wound both ways take 1 to 3 s. Finding which parts
  hold others is slowest where many bounding boxes overlap and few hold another. Of about 90 such
  arrangements of a million faces, with a work of a million, the slowest took 5 s. None took over
  four times as long as with no part inside out.
- `blocks(choice)` takes time in proportion to the runs and columns that the result lists: about
  0.1 s for 10 million runs, and 1 s more for 10 million unbalanced columns. Combining takes time in
  proportion to those that the two sets list, and `has` is a binary search.

Memory is in proportion to the mesh's size plus what the result lists, whichever way the model lies.
A run of cubes takes 40 bytes, and a run of blocks 32. Each face that reaches the row of cubes being
worked on takes about 1 KB, and matching up a closed mesh's edges and parts first takes about 200
bytes a face. So a wall of 12,000 long faces takes about 13 MB along x, and 16 MB along y.

## What's proved
These hold for every mesh and cube size. The claims are in voxels.stet, blocks.stet, proved.stet and
crossing.stet, and rules.stet defines their words. They read a mesh by the rule for solids and
cavities, so they share its limits.

- Each call fails just when this page says, before it looks for any cube, and its failure gives the
  real size, vertex or work that's at fault.
- The cubes, own blocks, unbalanced columns and open edges are exactly those that are defined under
  [How a mesh is read](#how-a-mesh-is-read). A crossing that's at a centre isn't above it.
- The two tables of names are exact, and so is what's said under
  [Blocks from cubes](#blocks-from-cubes).
- No call overflows, panics or runs forever, though one can run out of memory.
- A limit never changes an answer: the call is refused, or gives what it gives with no limit.
- A shared edge or vertex is counted once: cutting a triangle into three around a point, or a
  quadrilateral along its other diagonal, doesn't change what a ray's crossings add up to.
- Even in a mesh with holes, an interior cube has a surface cube somewhere above it and one below,
  and the upper bound is never less than the volume of all the marked cubes.
- A mesh's own blocks include every interior cube, and the rest are surface cubes. Their estimate is
  never outside what `volume` gives, even if the mesh has holes.
- A closed mesh has no unbalanced column, and none of its interior cubes shares a face with an empty
  one.
- For a closed mesh, the interior's set has exactly the interior cubes, the surface's has exactly
  the surface cubes, and the set of both is their union. So no wall vanishes from the last two. The
  estimate of the interior's set is the lower bound on volume, and that of both kinds is the upper.

Three more are proved on conditions:

- A closed mesh of outer parts alone fills as their union, however each is wound. That doesn't cover
  a place where a part is inside out compared with the rest of itself, as when it passes through
  itself or shares an edge with its mirror image.
- Two closed meshes that are joined into one give just the cubes that either gives alone, whatever
  the order of their faces. That's proved if the outer parts are wound alike in each mesh and in the
  joined one. It doesn't cover a place that both enclose with opposite windings, as when one is a
  cavity in the other.
- If a closed solid is cut into two closed pieces, each of its own blocks belongs to exactly one,
  and they have no others, even where the cut goes through centres. That doesn't cover a place where
  the solid's parts overlap, where a piece is inside out, or where a part is a solid in the whole
  and a cavity in a piece, or the reverse.

Some of the proof that nothing panics rests on the other claims, so a program that adds the package
proves those again. That takes about 40 s the first time. Your own function that calls the package
can have `claim never panics` and `claim terminates`, and your program can have `must terminate` and
`must only panic explicitly`. But its `must not panic` doesn't use a package's claims, and refuses
calls of `voxelize`, `volume`, `blocks_of` and `estimate`.

## What's only tested
- That a closed mesh's true volume is between the bounds, since no claim defines a true volume. It's
  compared with exact volumes for tetrahedra, overlapping boxes, solids with cavities and large
  globes.
- That a part which doesn't pass through itself is nowhere inside out compared with the rest of
  itself, as the proofs of a union need. Overlapping tetrahedra are compared with a model that uses
  no rays, and with the same ones turned inside out.
- That ordinary solids and real cuts meet the conditions of the proof about cuts. Wedges, hollow
  boxes and tetrahedra in eight pieces, wound either way, are checked to share out their blocks.
  So are overlapping boxes, except inside two that add up in the whole and cancel in a piece, or the
  reverse.
- That a mesh whose faces meet exactly partway along an edge balances, and fills like a closed one
  that's counted as given. It has open edges, so the proofs about closed meshes don't cover it.
- That memory is in proportion to the mesh and the result. It's measured for walls, rods and plates
  that lie in many directions.
- That a million faces in overlapping parts take at most ten times as long with some of those inside
  out. Nine arrangements are timed.
- The wording of a problem's message.

`voxelize`, `blocks_of` and `blocks` are also compared with a model, cube by cube, on meshes of
about 300 faces, at many scales and out to the corners of space. The times under Cost are only
measured, and nothing proves that a call is quick or takes little memory, even with a `work_limit`.
