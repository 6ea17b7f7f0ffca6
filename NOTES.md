# Notes

## Open questions about the spec
None.

## Rules that must always hold
1. A cube is marked as surface exactly when a triangle touches it.
2. A ray through a shared edge or vertex counts that crossing once, so a closed mesh always
   balances. A mesh is closed exactly when no open edge is listed.
3. A closed mesh of outer parts alone, none passing through itself, fills as their union, however
   each is wound. Pieces that share an edge and are wound opposite ways are one part, which passes
   through itself there.
4. A column that doesn't balance is reported and left unfilled. It has no blocks, in the mesh's own
   set, in one that's made from the mesh's cubes, or in any combination with those. Outside such
   columns, a combination has exactly the blocks that it should, cube by cube.
5. For a closed mesh, the volume of the space whose count isn't zero, by README.md's rule for solids
   and cavities, is never outside the bounds. Under rule 3, that space is the union.
6. No cube is listed twice, and no two runs could be joined into one.
7. An interior cube of a closed mesh never shares a face with an empty one.
8. No mesh makes a call overflow, panic or run forever.
9. A limit never changes an answer: the call is refused, or gives what it gives with no limit.
10. Every interior cube is one of the mesh's own blocks, and each of those is an interior or a
    surface cube, so their estimate is never outside the mesh's bounds.
11. If a closed solid is cut into closed pieces, each of its own blocks belongs to exactly one
    piece, and the pieces have no others, even where a cut goes through centres. The one exception
    is a centre inside two parts whose counts add up in the whole and cancel in their piece, or the
    reverse, since each piece is read alone. A mirrored part that's a solid in the whole and a
    cavity in a piece can lose blocks there, and a cavity that's a solid in a piece can gain them.
12. For a closed mesh, the interior's set has exactly the interior cubes, the surface's has exactly
    the surface cubes, and the set of both is their union. So the estimate of the interior's set is
    the lower bound on volume, and that of both kinds is the upper bound.
13. A call's memory is in proportion to the mesh's size plus what the result lists, however many
    faces share a column or a line of columns.
14. A million faces with a work of a million take seconds, not minutes, however their parts lie and
    are wound. With any parts inside out, they take at most ten times as long as with none.

## Other rules
- A triangle with no area is a segment or a point. It marks the cubes that it touches, and no ray
  crosses it.
- At the rim of a hole, README.md's rule for a ray that meets an edge or a vertex decides which
  columns are reported.
- A negative limit on work refuses every mesh, even one with no faces.
