# Reviews

## 2027-01-08, of 3bf9b5f
One bug, in the time that a call takes. No answer broke the rules in README.md.

### Bug: a mesh that's within its `work_limit` can take minutes
**Input.** For each i from 1 to n, a tetrahedron with these four corners, and the faces of
README.md's first example. Swap two corners of each face of the first tetrahedron, and no other.

    x = i                          X = 1,000,000,000 + i
    y = 1 + i² % 499,979 * 1000    Y = 1,000,000,000 + i² % 499,969 * 1000
    z = 1 + i³ % 499,973 * 1000    Z = 1,000,000,000 + i³ % 499,957 * 1000
    corners: (x, y, z), (X, y, z), (x, Y, z), (x, y, Z)

Call `voxelize(mesh, 2_000_000_000, work_limit: 4 * n)`. The whole mesh is in one cube, so each
face's work is 1, and the answer is one run.

**Right answer.** That run in a few seconds, as it is with no tetrahedron reversed, or a refusal.
README.md says that time grows with the columns that each triangle touches, and offers `work_limit`
as the defence against a stranger's mesh.

**What it did.** It accepted the mesh, and gave the right run after these times:

| n | Faces, and work | None reversed | One reversed |
|-:|-:|-:|-:|
| 62,500 | 250,000 | 0.3 s | 1.1 s |
| 125,000 | 500,000 | 0.7 s | 3.5 s |
| 250,000 | 1,000,000 | 1.4 s | 62 s |
| 500,000 | 2,000,000 | 2.9 s | 353 s |

A like mesh of a million faces, with random y and z, took 100 s in `voxelize` and 91 s in
`blocks_of`. No limit can refuse these and still admit an ordinary mesh with as many faces.
README.md does say that finding which parts hold others isn't counted as work, but the times that it
gives are 1 to 3 s. The input is contrived, so this matters most for a stranger's mesh: 250,000
random fibres with one reversed took under 5 s.

### For the owner to decide
These follow README.md's rules, so I don't count them as bugs, but each could hurt a user. The cube
size is 10, volumes are in millions, and G is the box from (5, 5, 5) to (1005, 1005, 1005). In 1 to
5 the result lists no open edge and no unbalanced column.

1. **A mirrored part can hollow out a model that it doesn't touch.** G and the box from
   (205, 205, 205) to (805, 805, 1205), both facing outward, have volume 1,072 and bounds of 1,014
   to 1,105. Add a thin rod that's inside out and touches neither: the tetrahedron
   (-2000, 1500, 100), (-2000, 1520, 100), (-1980, 1500, 120), (1500, -2000, 1500). The bounds
   become 739 to 832, since the rod's bounding box holds the second box, which turns into a cavity.
   README.md's limits only warned of the opposite case, where the mirrored part is the one held.
2. **A mirrored part that another holds is a cavity, even if it sticks out of it.** The tetrahedron
   from the origin to 3,000 along each axis, and the box from (505, 505, 505) to (1505, 1505, 1505)
   inside out, have a union of about 5,000 and bounds of 4,272 to 4,780.
3. **A mirror image that shares an edge empties whatever overlaps it.** Take the box from the origin
   to (1000, 1000, 1000), its copy with x negated, and the box from (-800, 100, 100) to
   (-200, 900, 1100). The union is 2,048, and the bounds are 1,461 to 1,754. The two halves only
   meet at a face, as in any model that's made by mirroring one half.
4. **A two-sided mesh has no interior.** G with each face in both windings has bounds of 0 to 60,
   for a volume of 1,000, and no blocks of its own.
5. **A cavity is easily lost.** G with the cavity from (205, 205, 205) to (805, 805, 805) has volume
   784. With the shell given twice, or the cavity twice, the bounds are 949 to 1,030. A cavity that
   reaches one unit past G's side is filled too.
6. **One stray face turns off the rule for mirrored parts.** G and an inside-out copy moved 500
   along x have bounds of 1,441 to 1,540. With one loose upright triangle far away, they're 960 to
   1,060. Only that triangle's three edges are listed.
7. **A union can delete a sound model.** The box from the origin to (100, 100, 100) has 1,728 blocks
   of both kinds. Their union with the blocks of a level sheet from (-50, -50, 500) to
   (150, 150, 500), far above it, has none. The columns are listed. This goes with the open question
   in NOTES.md.
8. **A cut can lose blocks.** That same box, with a pin from (20, 20, 20) to (80, 80, 150) inside
   out, has 1,180 blocks of its own. Cut at z = 60, its pieces have 456 and 580, since the pin is a
   cavity in the lower one. The owner has settled that each piece is read alone, but rule 12 in
   NOTES.md still has no exception for it.

### Tried, with no fault found
All of it went through a separate program that adds the package.

- 3,000 random meshes against a model in Python, which clips with exact fractions and really moves
  the ray by a hair. They had boxes and tetrahedra wound both ways, many ties, repeated parts, faces
  with no area, holes, cube sizes from 1 to 2^31 - 1 and the corners of space. The runs, bounds,
  number of open edges, own blocks, three choices of `blocks` and three combinations all matched.
- Times for up to a million faces: nested, identical and stacked parts, a lattice at powers of two,
  loose triangles far apart, and a fan in three orders. Each took 8 s or less.
- Bad cube sizes and vertices, limits at and around the work, sets of different sizes, every
  problem's message, and `kind_at` and `has` at the ends of Int.
- An importer's `claim never panics`, `claim terminates`, `must terminate` and
  `must only panic explicitly` are proved, as README.md says.

## 2027-01-08, of 26bcae9
A second review of the same code, which looks where the first didn't. One more bug, in the memory
that a call takes. No answer broke the rules in README.md. The bug above is still open.

### Bug: a model that lies along y can take gigabytes, where along x it takes megabytes
**Input.** A wall of n slats, at cube size 10. For each i from 0 to n - 1, the box from
(1, 1, 10i + 2) to (8, 40958, 10i + 5), facing outward. To lay it along x, swap x and y in those two
corners. Either way the mesh is closed, its work is the same, and the answer is 4,096 runs.

**Right answer.** Those runs, in about 12 MB for 1,000 slats and 48 MB for 4,000. README.md's Cost
gives 40 bytes for a run, about 1 KB for each face that reaches the row, and about 100 bytes a face
for the edges. Along x, that's what it takes.

**What it did.** It gave that many runs, at these peaks of resident memory:

| Call | Slats | Faces | Along x | Along y |
|-|-:|-:|-:|-:|
| `voxelize` | 1,000 | 12,000 | 13 MB | 2,065 MB |
| `voxelize` | 4,000 | 48,000 | 44 MB | 8,247 MB |
| `blocks_of` | 1,000 | 12,000 | 13 MB | 400 MB |
| `blocks_of` | 4,000 | 48,000 | 44 MB | 1,591 MB |

A round rod does the same in `voxelize`. One with 1,024 sides and 4,096 faces, inside one line of
10,000 cubes, took 4 MB along x and 1,286 MB along y. At 100,000 cubes, it took 8 MB and 12,807 MB.

README.md does say that memory grows with the columns that each triangle touches, and a `work_limit`
can refuse these meshes. But none of its figures covers this, which is about 64 bytes for each unit
of work, so a caller can't choose a limit from them. Running out of memory ends the program. It
takes long faces that share a row, as in an extrusion, and I didn't let any run get that far.

### For the owner to decide
These go on from the list above, with the same cube size and units. Both follow the rule for solids
and cavities, and list no open edge and no unbalanced column. In both, the mesh would be right if it
were counted as given, and turning a part is what makes it wrong.

9. **Mirroring half of a hollow model fills the original's cavity.** Take the box from the origin to
   (1000, 1000, 1000), with the cavity from (105, 105, 105) to (895, 895, 895), and a copy of both
   with x negated. Nothing overlaps. The volume is 1,014, but the bounds are 1,333 to 1,627, and its
   own blocks give 1,507. The original's cavity is interior, and the copy's is empty. With the
   halves one unit apart, or the original's shell one unit longer, the bounds are 868 to 1,153. So
   it's exact symmetry that fails: the two shells are one part with no signed volume, which holds
   nothing. Unlike case 3, it needs no third part, and no limit in README.md warns of it.
10. **A cavity that spans two solids is filled, though nothing is mirrored.** The boxes from the
    origin to (600, 1000, 1000) and from (600, 1, 1) to (1200, 999, 999) face outward, and the
    cavity from (105, 105, 105) to (1095, 895, 895) is wholly inside the two. The volume is 580, and
    the bounds are 1,071 to 1,245. With the second box flush with the first, they're 487 to 685.
    README.md does warn of a cavity that sticks out of its solid's bounding box.

### Tried, with no fault found
All but the last went through a separate program that adds the package.

- 300 random sets of blocks, made into meshes and read back. They had cavities, cubes that meet only
  at an edge or a corner, buried faces, faces through the centres, either winding, and the ends of
  space. Each gave back its own blocks, and had its volume between the bounds.
- A hollow ring linked with a mirrored one, in all 48 turns and reflections, at two cube sizes. The
  surface and the interior turned with it.
- Two open meshes of 100,000 faces that reach the ends of space. Their 46,667 and 285,359 open edges
  matched a count in Python, in order. These three checks passed in a plain build and in a release.
- Times for a million faces: unbalanced columns at strides of powers of two, one face repeated,
  faces round one edge, points, upright segments, a strip in three orders, and crossing beams with
  half of them mirrored. Each call took 6 s or less.
- An importer can't build a `Blocks`, or reorder, edit or take the runs of a result. It can print
  runs, write them as JSON, combine a set with itself, and call the package through `tasks.map`.
- The demo builds and runs, and the tests of voxels.tests pass as JavaScript and as Wasm.
