# Notes

## Open questions
- **Where is the old Python module?** It didn't come with SPEC.md, so legacy/patch_order.py was
  written from the spec's description. The class's real one can take its place behind the glue in
  src/old_module.py.
- **Does the class's module mean the same by an overlap?** Here it means sharing a cell. A module
  that lists other pairs too, such as patches that only come close, is refused with exit code 3,
  since the fewest changes couldn't be found from its answer.
- **What does a design file look like?** The spec names no format, so designs are plain text, with
  each patch drawn on a grid of cells. Machine formats, such as DST and PES, aren't read or written.
- **Where does a jump begin and end?** The spec doesn't say. A patch is taken to be sewn row by row,
  from its top left cell to its bottom right one. A jump is the straight line from the end of one
  patch to the start of the next on the same thread.
- **Should there be a limit on time or on colors?** The spec gives none, so there's none. The
  command waits for Python however long it takes, and the search's time can grow as the cube of a
  design with thousands of colors: 8,000 patches in 4,000 colors took 23 s. It could refuse those
  instead.
- **How short do the jumps have to be?** The spec only says "shortens", and they can be far from the
  shortest: a line of 5,000 two-cell patches, listed in no order, gets 2.4 times the least length.
  A stronger search would take longer.

## Rules that must always hold
1. Every patch is sewn exactly once.
2. Every patch is sewn in its own color.
3. Patches that overlap are sewn in their original order.
4. The finished picture is the same as the old order's, cell for cell.
5. The new order never needs more thread changes than the old one.
6. Shortening the jumps never makes them longer, and never costs a thread change.
7. If I'm told that no order needs fewer changes, then none does.
8. Every threading has something to sew, and is of another color than the one before it.

## Other rules
- The first threading doesn't count as a change.
- Patches overlap only if they share a cell. Touching at an edge doesn't count.
- Overlapping patches keep their order even if they have the same color.
- A patch that ends up completely hidden is still sewn.
- If no thread change is saved, the new order's jumps are no longer in total than the old one's.
- Shortening the jumps stops after a fixed number of rounds, even if another would gain a little.
- A design always gets the same order, however fast the machine is, and whether the old module lists
  every pair in a stack or just the patch directly beneath.
- Two colors are one thread if they differ only in capitals, in how an accent is typed, or in
  characters that can't be seen. It's printed as it was first spelled, in lower case. Capitals
  follow Unicode's default rules and not Turkish ones, so KIRMIZI and kırmızı are two threads.
- Patches may share a name. The instructions also number them from 1, in the file's order.
- X and Y are whole numbers from -2147483648 to 2147483647.
- A blank line ends a patch's rows. A line that has only a comment doesn't.
- Lines end with LF or CR LF. One with another kind of break inside it, such as a lone CR, is
  refused.
- A design with no patches, a patch with no cells, and a control character in a name or a color are
  refused.
- Pictures are drawn if they're at most 200 cells each way and show at most 62 colors. Others are
  still compared. They go side by side if that fits in 100 columns.
