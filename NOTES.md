# Notes

## Open questions
- Should a commented-out `patch` line end a patch's rows if it's indented with a no-break space or
  the like? Today that line is refused as a bad row, though any other comment may be indented so.

## Rules that must always hold
1. Every patch is sewn exactly once, in its own color.
2. Patches that overlap are sewn in their original order, so the finished picture is the same as the
   old order's, cell for cell.
3. The new order never needs more thread changes than the old one, from the same needle. That's so
   for a design alone, for each turn of a queue, and for the whole queue. Nor does a queue need more
   than sewing, as listed and from the same needle, the plan that each design gets alone.
4. Shortening the jumps never makes them longer, and never costs a thread change.
5. If I'm told that no order needs fewer changes, then none does. In a queue, that covers every
   order of turns and patches that `--wait` allows.
6. Every step has something to sew, is of another color than the one before it in its turn, and
   matches what's really in the needle. Every line of the report that begins like a step is one.
7. The table describes the order that's printed. Its count of changes is the number of "Change to"
   steps, and its jumps are that order's.
8. Every design in a queue is sewn whole, exactly once, and no later than `--wait` allows.
9. No two neighboring turns have traded places for nothing, however large the queue.
10. With `--outward`, the turns, the steps' colors and the patches in each step are just those
    without it, so it never costs a thread change.
11. Rows that I cut off by commenting out their `patch` line are never added to a patch that already
    has rows.

## Other rules
### Designs
- X and Y are whole numbers from -2147483648 to 2147483647.
- Patches may share a name. The instructions also number them from 1, in the file's order.
- Two colors are one thread if they differ only in capitals, in how an accent is typed, or in
  characters that can't be seen. It's printed as it was first spelled, in lower case. Capitals
  follow Unicode's default rules and not Turkish ones, so KIRMIZI and kırmızı are two threads.
- A blank line ends a patch's rows. A line that has only a comment doesn't, unless it's a correct
  `patch` line without its first `//` and the patch has a row, even one with no `#`.
- Lines end with LF or CR LF. One with another kind of break inside it, such as a lone CR, is
  refused.
- A design with no patches, a patch with no cells, and a control character in a name or a color are
  refused. So is a name or a color of nothing but direction marks.

### The order and the report
- A patch that ends up completely hidden is still sewn. With `--outward`, hidden cells count toward
  a design's middle and a patch's distance, like any other `#`.
- A patch is sewn row by row, from its top left cell to its bottom right one. A jump's length is the
  straight line from the end of one patch to the start of the next.
- A design or a queue always gets the same order, however fast the machine is, and whether the old
  module lists every pair in a stack or just the patch directly beneath.
- Pictures are drawn if they're at most 200 cells each way and show at most 62 colors. Others are
  still compared. They go side by side if that fits in 100 columns.

### Queues
- Of the orders of turns that are found to save the most changes, the one in which the fewest pairs
  of designs trade places is chosen.
- When two neighboring turns are put back in listed order, a turn that would then need more changes
  than its design's own order is sewn in that order.
- A turn may have one more step than its design's old order, if it starts with the thread that's in
  the needle and so can end with the one that the next turn needs.
- `--wait` takes a whole number of any size. A `--needle` color that starts with a dash is written
  as `--needle=-x`. If an option is given twice, the last one counts.
- Every design in a queue is read before any is planned. If Python fails on one, the message names
  its file.
- A tab in a file's name is printed as it is. Bytes that aren't UTF-8 are shown as in `\x{ff}`.
