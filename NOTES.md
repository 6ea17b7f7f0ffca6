# Notes

## Open questions about the spec
- **Which wins when every outer part is inside out, and another part has no volume?** Winding the
  solids positively, with that part left as given, would change cubes where they overlap. But a mesh
  whose outer parts are wound alike is to keep its cubes. Here it keeps them: no part is turned.

## Settled
- Grazing counts as touching: a cube includes its faces, edges and corners.
- The overlap of two cavities is filled.
- An unbalanced column adds nothing to the lower bound, and the model's whole height to the upper.
- Coordinates and the cube size have 32 bits.

## Rules that must always hold
1. A cube is marked as surface exactly when a triangle touches it.
2. A ray through a shared edge or vertex counts that crossing once, so a closed mesh always
   balances.
3. A closed mesh of outer parts alone, none passing through itself, fills as their union, however
   each is wound. Pieces that share an edge and are wound opposite ways are one part, which passes
   through itself there.
4. A column that doesn't balance is reported and left unfilled.
5. For a closed mesh, the volume of the space whose count isn't zero, by README.md's rule for solids
   and cavities, is never outside the bounds that I'm given. Under rule 3, that space is the union.
6. No cube is listed twice, and no two runs could be joined into one.
7. An interior cube of a closed mesh never shares a face with an empty one.
8. No mesh makes a call overflow, panic or run forever.
9. No open edge is listed exactly when the mesh is closed, and then no column is unbalanced.
10. A limit never changes an answer: the call is refused, or gives what it gives with no limit.

## Other rules
- A triangle with no area is a segment or a point. It marks the cubes that it touches, and no ray
  crosses it.
- A ray that meets an edge or a vertex is counted as if it passed a hair to the +y side, and a far
  finer hair to the +x side. That only shows at the rim of a hole, where it decides which columns
  are reported.
- A negative limit on work refuses every mesh, even one with no faces.
