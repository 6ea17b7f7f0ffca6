# Notes

## Open questions about the spec
- **Do parts that face opposite ways fill as their union?** Signed crossings can't tell an
  inside-out part from the wall of a cavity. Here a cube is inside when its count isn't zero, so
  parts that face the same way fill as their union, and parts that face opposite ways cancel where
  they overlap. That keeps a hollow model hollow, but it's an exception to rules 3 and 5, and
  nothing reports it. A box that overlaps its mirror image has a volume of 1,590 million, and gets
  bounds of 1,137 to 1,240 million. The alternative is to split the mesh into connected parts and
  fill each alone. A hollow model would then be solid, unless a part that's wholly inside another
  were exempt.
- **Should cavities that overlap stay empty?** Here the count in their overlap is -1, so it's
  filled, and the lower bound can be above the volume that was meant. The alternative is to fill
  only where the count is positive, which would leave an inside-out part empty.
- **Does a triangle touch a cube that it only grazes?** Here it does: a cube includes its faces,
  edges and corners. So a face that lies in a grid plane marks the cubes on both sides of it.
- **What bounds the volume of a mesh with holes?** It encloses no definite volume. Here a column
  that doesn't balance adds nothing to the lower bound, and the model's whole height to the upper.
- **How large is an integer?** Here a coordinate and the cube size have 32 bits, so that every test
  is exact in 128.

## Rules that must always hold
1. A cube is marked as surface exactly when a triangle touches it.
2. A ray through a shared edge or vertex counts that crossing once, so a closed mesh always
   balances.
3. Overlapping closed parts fill as their union.
4. A column that doesn't balance is reported and left unfilled.
5. The volume of a closed mesh is never outside the bounds that I'm given.
6. No cube is listed twice, and no two runs could be joined into one.
7. An interior cube of a closed mesh never shares a face with an empty one.
8. No mesh makes a call overflow, panic or run forever.
9. No open edge is listed exactly when the mesh is closed, and then no column is unbalanced.
10. A limit never changes an answer: the call is refused, or gives what it gives with no limit.

## Other rules
- A triangle with no area is a segment or a point. It marks the cubes that it touches, and no ray
  crosses it.
- A ray that meets an edge or a vertex is counted as if it passed a hair to the +y side, and a far
  finer hair to the +x side. That only shows at the rim of a hole, where it decides which columns
  are reported.
- A negative limit on work refuses every mesh, even one with no faces.
