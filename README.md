# Fewer Changes of Thread

`rethread` orders an embroidery design's patches so that a single-needle machine is rethreaded less
often, without changing the finished picture. It prints threading instructions, and compares the new
order with the one from the old Python module. It can also plan a whole class's queue of designs.

The old module still finds the overlaps and the old order, in a sandbox, with legacy/patch_order.py
standing in for it. The command searches over everything that's free to be sewn next, and then
shortens the jumps within each color.

## Running it
Building needs Python 3.11 or later and a C compiler. Keep the folder main.foreign beside the
program.

    stet build
    tmp/main examples/garden.txt

That design goes from 11 thread changes to 4. With `-`, the design comes from standard input:

    tmp/main - <<END
    patch left red at 0 0
      ##
    patch middle white at 1 0
      ##
    patch right red at 5 0
      ##
    END

This prints:

    1. Thread the needle with red, and sew:
         left (patch 1), starting at 0 0
         right (patch 3), starting at 5 0
    2. Change to white, and sew:
         middle (patch 2), starting at 1 0

    Old order        New order
    r w w . . r r    r w w . . r r
    Key: r = red, w = white

                           Old order  New order
    Thread changes                 2          1
    Jumps                          0          1
    Jump length, in cells        0.0        4.0

    The new order saves 1 thread change. No order needs fewer.
    The finished pictures match cell for cell (5 cells).

A jump is a move between two patches on the same thread. Each change that's saved becomes a jump, so
the new order may have more jumping than the old one. The jumps are shortened, but needn't be the
shortest: a shuffled line of 5,000 patches gets 2.4 times the least length.

If a design has too many orders to try them all, the command gives the best that it found, and says
so. Hundreds of patches take up to a few seconds, and 20,000 take about a minute. There's no limit
on time or colors. With thousands of different colors it can take far longer, and if Python never
answers, the command waits for it.

The exit code is 1 for a mistake in the design, 2 for a wrong argument, a failure to read or write,
or a Python module that can't be loaded, and 3 if Python failed, or its answers or the new order
didn't pass the checks.

## Sewing from the middle outward
    rethread --outward DESIGN...

Thin cloth puckers when it's sewn from the edges inward. With `--outward`, each step sews its
patches nearest the middle first. Only the order inside each step changes, so it never costs a
thread change, but the jumps may get longer, even when no change is saved. The option doesn't make a
queue.

- A design's middle is the center of the smallest upright rectangle that holds all its `#` cells. In
  a queue, each design has its own.
- A patch's distance is the straight line from the middle to its nearest `#` cell, so a border is
  far away. Of two patches that are equally near, the one with the lower number comes first.
- Patches that overlap still keep their order, even if they're of one color. So a near patch waits
  for those beneath it, and the step goes on with the nearest that doesn't have to wait.

## Queues
    rethread [--outward] [--needle COLOR] [--wait N] DESIGN...

With several designs, `--needle` or `--wait`, it plans a queue. Each design is on its own cloth and
is sewn whole in one turn. The turns, and the patches within each, are ordered for the fewest
changes in all, so that the thread that one pupil leaves can serve the next.

- `--needle COLOR` says what's already threaded. Without it, the first threading is free.
- `--wait N` lets no design's turn come more than N places later than it was listed. 0 keeps the
  listed turns, and without it there's no limit.
- A file that's listed twice gets two turns, but `-` can only be listed once.

The report gives each turn's instructions and drawings under a line such as `Turn 1: ann.txt`, and
then the totals. The old order is the designs as listed, each in its own order, from the same
needle. Moving from one cloth to the next isn't a jump. If a design is mistaken or can't be read,
nothing is planned, and the message names the first such file. In a message or a `Turn` line, a
control character in a file's name is escaped, so a line break is `\x0a`.

Up to 8 designs of up to 10 patches each always get the fewest changes. A larger queue may get the
best that was found, and then says so.

Turns stay as listed unless moving them saves a change. In a small queue, or one of up to 30 designs
of up to 40 patches of which none overlap, they only move if no plan for the listed turns does as
well. Other large queues compare with the best plan that was found for the listed turns. In a queue
of any size, two neighboring turns are only out of listed order if swapping them, each sewn as
printed, would cost a change.

Thirty designs of 40 patches in 8 colors, with up to 700,000 `#` cells each, take at most 10 seconds
by the clock. On 4 cores, designs of that many cells take 5 to 8 if the machine is otherwise
idle, over half of it in the old module. Those with small patches usually take under a second.

## Design files
List the patches from the bottom layer up. Each begins with `patch NAME COLOR at X Y`, where the
name and the color are one word each, X counts to the right and Y counts down. Its rows follow, all
indented alike, with `#` for a cell to sew and `.` for one to leave. X Y is where the first row
begins. The unseen direction marks U+200E, U+200F and U+061C are ignored in a name, a color and
`--needle`, and aren't printed.

`//` starts a comment. A commented-out `patch` line ends the rows of the patch above it, so its own
rows are refused unless they're commented out too. Above a patch's first row, it's just a spare.

## How far to trust it
**Checked on every run,** before any instruction is printed:
- Each overlap that Python reports is real: the two patches share a cell.
- Every patch is sewn exactly once, in its own color.
- Patches that share a cell keep their original order.
- Every threading has something to sew, and is of another color than the one before it.
- The old order is the design's own, with a change only where the color changes, and the new order
  has no more changes than that, from the same needle.
- In a queue, all of that holds for each turn. Every design gets exactly one turn, no later than
  `--wait` allows. The whole queue has no more changes than the old order, or than sewing, as
  listed, the plan that each design gets alone.

**Proved,** for designs and queues of any size:
- Whatever Python or the search returns, the checks on a design accept exactly the overlaps and the
  orders that follow those rules (src/overlaps.stet, src/rules.stet and src/plan.stet).
- A queue that passes gives each design one whole turn in time, and has no more changes than the old
  order. Each turn's steps start from the thread that's really in the needle (src/schedules.stet).
- Two neighboring turns are only out of listed order if swapping them, each sewn in the same order
  of patches, would give the queue more changes (src/queue_planner.stet and src/trades.stet).
- Any order that passes gives the same finished picture as the old one, cell for cell, where a cell
  shows the color of the last patch that's sewn over it (src/picture.stet).
- If it says "No order needs fewer", then no order that sews each patch once and keeps the overlaps
  has fewer changes (src/search.stet and src/planner.stet). For a queue, that covers every order of
  turns that `--wait` allows (src/queue_planner.stet).
- Shortening the jumps keeps the same threadings, and never makes the jumps longer in total than
  the search left them (src/regroup.stet). If a design alone saves no change, they're no longer than
  the old order's, unless `--outward` is given (src/planner.stet). Each jump is rounded to a
  hundredth of a cell before they're added up.
- With `--outward`, the turns, the steps' colors, the patches in each step and the number of changes
  are those of the plan without it (src/planner.stet and src/queue_planner.stet).
- With `--outward`, a patch only comes after a farther one in its step, or an equally near one with
  a higher number, if a patch beneath it had yet to be sewn at that point. Distances are exact
  (src/outward.stet and src/middle.stet).
- The instructions list just the order that passed the checks, with each patch's name, number and
  first cell. The numbers of changes, jumps and saved changes are what you'd count while sewing each
  order, and the jump length is the sum of its jumps (src/report.stet, src/figures.stet and
  src/queue_report.stet).
- The searches within a design and the shortening of jumps always come to an end (src/search.stet,
  src/ways.stet and src/regroup.stet).
- Apart from help on the arguments, all that the Stet code writes to standard output is the report
  on the design or the queue that was read (src/main.stet).

The proofs begin with the patches as they were read. They end before the numbers are put into the
table, and before a queue's turns, totals and "No order needs fewer" are put together as one report.
They don't say that the command always gives an answer, or how soon.

**Only tested:**
- Reading the designs and the options, including which spellings of a color are one thread, and
  which comments end a patch's rows.
- The exit codes, and that six awkward layouts take at most about three times as long as a random
  one.
- That Python misses no overlap, and that the search, putting turns back, the shortening and
  `--outward` always give an order that passes. If an order doesn't, the command prints no
  instructions and exits with 3.
- That the search gets far enough to say "No order needs fewer". It's compared with trying every
  order of up to 12 patches, and with an exact answer for three stacks of 218 patches in all.
- That a small queue always gets "No order needs fewer", and only moves turns to save a change.
  Queues of up to 4 designs are compared with trying every order of turns and patches.
- That up to 30 designs of up to 40 patches, none overlapping, get the best plan for their listed
  turns, or a better one.
- That thirty designs of 40 patches in 8 colors take under 10 seconds. test/large_patches.py times
  nested squares of nearly 700,000 cells, and slow/large_layouts.py six other layouts.
- That the check against planning each design alone uses the plans that they really get alone.
- That a queue which saves no change has no longer jumps than the old order, unless `--outward` is
  given.
- Putting a queue's report together, under the right file names, that no name can start a false
  step, and that the count of changes is the number of "Change to" steps.
- The straight-line length of a single jump, and that shortening gains anything. The jumps aren't
  always the shortest possible.
- Turning the pictures into letters, counting their cells, filling in the table, and rounding its
  lengths to a tenth of a cell. A script follows the printed instructions, checks every layer of the
  result, and compares both drawings and all the numbers with it.
