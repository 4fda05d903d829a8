# Fewer Changes of Thread

`rethread` orders an embroidery design's patches so that a single-needle machine is rethreaded less
often, without changing the finished picture. It prints threading instructions, and compares the new
order with the one from the old Python module.

The old module, legacy/patch_order.py, still finds the overlaps and the old order, in a sandbox. The
command searches over everything that's free to be sewn next, and then shortens the jumps within
each color.

## Running it
Building needs Python 3.11 or later and a C compiler. Keep the folder main.foreign beside the
program.

    stet build
    tmp/main examples/garden.txt

That design goes from 11 thread changes to 4. With `-`, the design comes from standard input:

    tmp/main - <<END
    patch left red at 0 0
      ##
    patch middle white at 1 0
      ##
    patch right red at 5 0
      ##
    END

This prints:

    1. Thread the needle with red, and sew:
         left (patch 1), starting at 0 0
         right (patch 3), starting at 5 0
    2. Change to white, and sew:
         middle (patch 2), starting at 1 0

    Old order        New order
    r w w . . r r    r w w . . r r
    Key: r = red, w = white

                           Old order  New order
    Thread changes                 2          1
    Jumps                          0          1
    Jump length, in cells        0.0        4.0

    The new order saves 1 thread change. No order needs fewer.
    The finished pictures match cell for cell (5 cells).

A jump is a move between two patches on the same thread. Each change that's saved becomes a jump, so
the new order may have more jumping than the old one.

If a design has too many orders to try them all, the command gives the best that it found, and says
so. Hundreds of patches take up to a few seconds, and 20,000 take about a minute. With thousands of
different colors it can take far longer.

The exit code is 1 for a mistake in the design, 2 for a wrong argument, a failure to read or write,
or a Python module that can't be loaded, and 3 if Python failed, or its answers or the new order
didn't pass the checks.

## Design files
List the patches from the bottom layer up. Each begins with `patch NAME COLOR at X Y`, where the name
and the color are one word each, X counts to the right and Y counts down. Its rows follow, all
indented alike, with `#` for a cell to sew and `.` for one to leave. X Y is where the first row
begins. `//` starts a comment.

## How far to trust it
**Checked on every run,** before any instruction is printed:
- Each overlap that Python reports is real: the two patches share a cell.
- Every patch is sewn exactly once, in its own color.
- Patches that share a cell keep their original order.
- Every threading has something to sew, and is of another color than the one before it.
- The old order is the design's own, with a change only where the color changes, and the new order
  has no more changes than that.

**Proved,** for designs of any size:
- Whatever Python or the search returns, those checks accept exactly the overlaps and the orders
  that follow those rules (src/overlaps.stet, src/rules.stet and src/plan.stet).
- Any order that passes gives the same finished picture as the old one, cell for cell, where a cell
  shows the color of the last patch that's sewn over it (src/picture.stet).
- If it says "No order needs fewer", then no order that sews each patch once and keeps the overlaps
  has fewer changes (src/search.stet and src/planner.stet).
- Shortening the jumps never makes them longer in total, and keeps the same threadings
  (src/regroup.stet). If no change is saved, they're no longer than the old order's
  (src/planner.stet). Each jump is rounded to a hundredth of a cell before they're added up.
- The instructions list just the order that passed the checks, with each patch's name, number and
  first cell. The numbers of changes, jumps and saved changes are what you'd count while sewing each
  order, and the jump length is the sum of its jumps (src/report.stet and src/figures.stet).
- The search and the shortening of jumps always come to an end (src/search.stet and
  src/regroup.stet).
- Apart from help on the arguments, all that the Stet code writes to standard output is the report
  on the design that was read (src/main.stet).

The proofs begin with the patches as they were read. They don't say that the command always gives an
answer, or how soon. If Python never answers, the command waits for it.

**Only tested:**
- Reading the design, including which spellings of a color are one thread.
- The exit codes, and that six awkward layouts take at most about three times as long as a random
  one.
- That Python misses no overlap, and that the search and the shortening always give an order that
  passes. If an order doesn't, the command prints no instructions and exits with 3.
- That the search gets far enough to say "No order needs fewer". It's compared with trying every
  order of up to 12 patches, and with an exact answer for three stacks of 218 patches in all.
- The straight-line length of a single jump, and that shortening gains anything. The jumps aren't
  always the shortest possible.
- Turning the pictures into letters, counting their cells, lining up the table, and rounding its
  lengths to a tenth of a cell. A script follows the printed instructions, checks every layer of the
  result, and compares both drawings and all the numbers with it.
