# Notes

## Open questions
None.

## Rules that must always hold
1. Every patch is sewn exactly once.
2. Every patch is sewn in its own color.
3. Patches that overlap are sewn in their original order.
4. The finished picture is the same as the old order's, cell for cell.
5. The new order never needs more thread changes than the old one, from the same needle. That's so
   for a design alone, for each turn of a queue, and for the whole queue.
6. Shortening the jumps never makes them longer, and never costs a thread change.
7. If I'm told that no order needs fewer changes, then none does. In a queue, that covers every
   order of turns and patches that `--wait` allows.
8. Every threading has something to sew, and is of another color than the one before it.
9. Every design in a queue is sewn whole, exactly once, and no later than `--wait` allows.
10. A queue never needs more changes than sewing, as listed and from the same needle, the plan that
    each design gets alone.
11. The steps match what's really in the needle, and the count of changes is the number of "Change
    to" steps.
12. With `--outward`, the turns, the steps' colors and the patches in each step are just those
    without it, so it never costs a thread change.
13. The table's jumps are those of the order that's printed.
14. No two neighboring turns have traded places for nothing, however large the queue.
15. Rows that I cut off by commenting out their `patch` line are never added to a patch that already
    has rows.
16. Every line of the report that begins like a step is a real step.

## Other rules
- Threading an empty needle doesn't count as a change.
- Patches overlap only if they share a cell. Touching at an edge doesn't count, and an old module
  that lists such a pair is refused with exit code 3.
- legacy/patch_order.py stands in for the class's old module, and was written from the spec.
- The old module may be given a large design in pieces, one call for each. Every cell is in just one
  piece, and a patch with no cells there has an empty shape.
- Overlapping patches keep their order even if they have the same color.
- A patch that ends up completely hidden is still sewn.
- A patch is sewn row by row, from its top left cell to its bottom right one. A jump is the straight
  line from the end of one patch to the start of the next, on the same thread and the same cloth.
- If no thread change is saved, in a design or in a whole queue, the new order's jumps are no longer
  in total than the old one's, unless `--outward` is given.
- With `--outward`, a step always goes on to the patch that's nearest the design's middle, of those
  with nothing left to sew beneath them. The lower number wins a tie. A far patch isn't brought
  forward because a near one is waiting for it.
- Hidden cells count toward a design's middle and a patch's distance, like any other `#`.
- Of the orders of turns that are found to save the most changes, the one in which the fewest pairs
  of designs trade places is chosen.
- When two neighboring turns are put back in listed order, a turn that would then need more changes
  than its design's own order is sewn in that order.
- A turn may have one more step than its design's old order, if it starts with the thread that's in
  the needle and so can end with the one that the next turn needs.
- `--wait` takes a whole number of any size. A `--needle` color that starts with a dash is written
  as `--needle=-x`. If an option is given twice, the last one counts.
- Every design in a queue is read before any is planned. If Python fails on one, the message names
  its file.
- Shortening the jumps stops after a fixed number of rounds, even if another would gain a little.
- A design or a queue always gets the same order, however fast the machine is, and whether the old
  module lists every pair in a stack or just the patch directly beneath.
- Two colors are one thread if they differ only in capitals, in how an accent is typed, or in
  characters that can't be seen. It's printed as it was first spelled, in lower case. Capitals
  follow Unicode's default rules and not Turkish ones, so KIRMIZI and kırmızı are two threads.
- Patches may share a name. The instructions also number them from 1, in the file's order.
- Designs are plain text. Machine formats, such as DST and PES, aren't read or written.
- X and Y are whole numbers from -2147483648 to 2147483647.
- A blank line ends a patch's rows. A line that has only a comment doesn't, unless it's a correct
  `patch` line without its first `//` and the patch has a row, even one with no `#`.
- Lines end with LF or CR LF. One with another kind of break inside it, such as a lone CR, is
  refused.
- A design with no patches, a patch with no cells, and a control character in a name or a color are
  refused. So is a name or a color of nothing but direction marks.
- A tab in a file's name is printed as it is. Bytes that aren't UTF-8 are shown as in `\x{ff}`.
- Pictures are drawn if they're at most 200 cells each way and show at most 62 colors. Others are
  still compared. They go side by side if that fits in 100 columns.
