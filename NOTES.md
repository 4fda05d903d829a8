# Notes

## Open questions
- **Where is the old Python module?** It didn't come with SPEC.md, so legacy/patch_order.py was
  written from the spec's description. The class's real one can take its place behind the glue in
  src/old_module.py.
- **What does a design file look like?** The spec names no format, so designs are plain text, with
  each patch drawn on a grid of cells. Machine formats, such as DST and PES, aren't read or written.
- **Where does a jump begin and end?** The spec doesn't say. A patch is taken to be sewn row by row,
  from its top left cell to its bottom right one. A jump is the straight line from the end of one
  patch to the start of the next on the same thread.

## Rules that must always hold
1. Every patch is sewn exactly once.
2. Every patch is sewn in its own color.
3. Patches that overlap are sewn in their original order.
4. The finished picture is the same as the old order's, cell for cell.
5. The new order never needs more thread changes than the old one.
6. Shortening the jumps never makes them longer, and never costs a thread change.
7. If I'm told that no order needs fewer changes, then none does.
