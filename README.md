# Fewer Changes of Thread

A class shares one single-needle embroidery machine, and every change of thread eats into the
lesson. This command orders a design's patches so that the thread is changed less often, without
changing the finished picture. It can also plan a whole class's queue, so that the thread that one
pupil leaves serves the next.

It prints threading instructions, and compares its new order with the old one, which comes from the
class's older Python module. That module also finds which patches overlap. Here a stand-in takes its
place.

## Building it
You need Stet, Python 3.11 or later and a C compiler. Run this, and the examples below, from the
project's top folder.

    stet build -o tmp/rethread

If you move the program, keep the folder rethread.foreign beside it.

## Design files
A design is a text file that lists patches from the bottom layer up. This is examples/flags.txt:

    patch left red at 0 0
      ##
    patch middle white at 1 0
      ##
    patch right red at 5 0
      ##

Each patch begins with `patch NAME COLOR at X Y`, where the name and the color are one word each.
Its rows follow, all indented alike, with `#` for a cell to sew and `.` for one to leave. X Y is
where the first row begins. X counts to the right, and Y counts down.

Two patches overlap if they share a cell, as `left` and `middle` do here, and not if they only
touch. Patches that overlap keep their order, even if they're of one color.

`//` starts a comment. A commented-out `patch` line ends the rows of the patch above it, so its own
rows are refused unless they're commented out too. Above a patch's first row, it's just a spare.

The unseen direction marks U+200E, U+200F and U+061C are ignored in a name, a color and `--needle`,
and aren't printed.

## Planning one design
    tmp/rethread examples/flags.txt

This prints:

    1. Thread the needle with red, and sew:
         left (patch 1), starting at 0 0
         right (patch 3), starting at 5 0
    2. Change to white, and sew:
         middle (patch 2), starting at 1 0

    Old order        New order
    r w w . . r r    r w w . . r r
    Key: r = red, w = white

                           Old order  New order
    Thread changes                 2          1
    Jumps                          0          1
    Jump length, in cells        0.0        4.0

    The new order saves 1 thread change. No order needs fewer.
    The finished pictures match cell for cell (5 cells).

Each numbered instruction is a *step*, which is all that's sewn with one thread before the next.
Threading an empty needle doesn't count as a change.

A *jump* is a move between two patches on the same thread. Each change that's saved becomes a jump,
so the new order may have more jumping than the old one.

For a larger design, try examples/garden.txt, which goes from 11 thread changes to 4. With `-` in
place of a file's name, the design comes from standard input.

## Planning a class's queue
List several designs to plan a queue. Each is on its own cloth, and is sewn whole in one *turn*. The
turns, and the patches within each, are ordered for the fewest changes in all. Here Ann sews her red
heart last, so that Ben can start with her thread.

    tmp/rethread examples/ann.txt examples/ben.txt

This prints:

    Turn 1: examples/ann.txt
    1. Thread the needle with white, and sew:
         moon (patch 2), starting at 3 0
    2. Change to red, and sew:
         heart (patch 1), starting at 0 0

    Old order    New order
    r r . w w    r r . w w
    Key: r = red, w = white

    Turn 2: examples/ben.txt
    1. Keep red in the needle, and sew:
         ground (patch 1), starting at 0 0
    2. Change to blue, and sew:
         dot (patch 2), starting at 1 0

    Old order    New order
    r b r        r b r
    Key: r = red, b = blue

                           Old order  New order
    Thread changes                 3          2
    Jumps                          0          0
    Jump length, in cells        0.0        0.0

    The new order saves 1 thread change. No order needs fewer.
    The finished pictures match cell for cell (7 cells).

The old order is the designs as listed, each in its own order, from the same needle. Moving from one
cloth to the next isn't a jump. Turns stay as listed unless moving them saves a change. A file
that's listed twice gets two turns, but `-` can only be listed once.

## Options
    tmp/rethread [--outward] [--needle COLOR] [--wait N] DESIGN...

`--needle COLOR` says what's already threaded. Without it, the first threading is free.

`--wait N` lets no design's turn come more than N places later than it was listed. 0 keeps the
listed turns, and without the option there's no limit. Either `--needle` or `--wait` makes a queue,
even of one design.

`--outward` is for thin cloth, which puckers when it's sewn from the edges inward. Each step then
sews its patches nearest the middle first. Only the order inside each step changes, so it never
costs a thread change, but the jumps may get longer, even when no change is saved.
- A design's middle is the center of the smallest upright rectangle that holds all its `#` cells. In
  a queue, each design has its own.
- A patch's distance is the straight line from the middle to its nearest `#` cell, so a border is
  far away. Of two patches that are equally near, the one with the lower number comes first.
- A near patch still waits for those beneath it, and the step goes on with the nearest that doesn't
  have to wait.

## When something is wrong
| Exit code | What happened |
|-|-|
| 1 | A design has a mistake. |
| 2 | An argument is wrong, reading or writing failed, or the Python module can't be loaded. |
| 3 | Python failed, or its answers or the new order didn't pass the checks. |

If a design in a queue is mistaken or can't be read, nothing is planned, and the message names the
first such file. In a message or a `Turn` line, a control character in a file's name is escaped, so
a line break is `\x0a`.

## Limits on time and search
**The fewest changes.** Up to 8 designs of up to 10 patches each always get the fewest changes. If a
larger design or queue has too many orders to try them all, the command gives the best that it
found, and says so.

**Moving turns.** In a queue that small, or one of up to 30 designs of up to 40 patches of which
none overlap, turns only move if no plan for the listed turns does as well. Other large queues
compare with the best plan that was found for the listed turns. In a queue of any size, two
neighboring turns are only out of listed order if swapping them, each sewn as printed, would cost a
change.

**Jumps.** The jumps are shortened for a fixed number of rounds, even if another would gain a
little. So they needn't be the shortest, and a shuffled line of 5,000 patches gets 2.4 times the
least length.

**Time for one design.** Hundreds of patches take up to a few seconds, and 20,000 take about a
minute. There's no limit on time or colors. With thousands of different colors it can take far
longer, and if Python never answers, the command waits for it.

**Time for a class.** Thirty designs of 40 patches in 8 colors, with up to 700,000 `#` cells each,
take at most 10 seconds by the clock. On 4 cores, designs of that many cells take 5 to 8 if the
machine is otherwise idle, over half of it in the old module. Those with small patches usually take
under a second.

## Using the class's real Python module
The stand-in, legacy/patch_order.py, was written from SPEC.md. To use the real module, put it in
that file's place, list any packages that it needs in requirements.txt, and build again. It runs in
a sandbox, and needs these two functions. Both number the patches from 0.

`merge_neighbors(colors)` gets a list with each patch's color. It has to return a list with a
`(color, indexes)` pair for each stretch of neighboring patches of one color, in the design's order.

`find_overlaps(shapes)` gets a shape for each patch, which is a list of `(x, y)` cells. It has to
return a list with an entry for each shape, which lists the earlier shapes that lie directly beneath
one of its cells. It may also list those that are further down. If it lists one that shares no cell,
the command exits with 3. It has to accept all of this:
- `shapes` is a generator, so it can be read only once, and has no length.
- x and y may be negative, and may not fit in 32 bits.
- A large design comes in pieces, with one call for each. Every cell of the cloth is in just one
  piece, and a piece's cells needn't be next to each other.
- A patch with no cells in a piece has an empty shape there. It keeps its number, and still needs
  its own entry, which is an empty list.

## What's proved and what's only tested
In short, no order is printed until it has passed checks that are proved to keep the picture the
same and to allow no more changes than the old order. It's also proved that "No order needs fewer"
is true when the search says so. Reading the files and the options, parts of the report, and the
speed are only tested.

The proofs hold for designs and queues of any size. They begin with the patches as they were read.
They end before the numbers are put into the table, and before a queue's turns, totals and "No order
needs fewer" are put together as one report. They don't say that the command always gives an answer,
or how soon.

### The order and the picture
**Checked on every run,** before any instruction is printed:
- Each overlap that Python reports is real.
- Every patch is sewn exactly once, in its own color, and patches that overlap keep their order.
- Every step has something to sew, and is of another color than the one before it.
- The old order is the design's own, with a change only where the color changes. The new order has
  no more changes than that, from the same needle.

**Proved:**
- Whatever Python or the search returns, those checks accept exactly the overlaps and the orders
  that follow those rules (src/overlaps.stet, src/rules.stet and src/plan.stet).
- Any order that passes gives the same finished picture as the old one, cell for cell. A cell shows
  the color of the last patch that's sewn over it (src/picture.stet).

**Only tested:**
- Python misses no overlap.
- The search, putting turns back, the shortening and `--outward` always give an order that passes.
  If one doesn't, the command prints no instructions and exits with 3.

### The fewest changes
**Proved:**
- If it says "No order needs fewer", then no order that sews each patch once and keeps the overlaps
  has fewer changes (src/planner.stet). For a queue, that covers every order of turns that `--wait`
  allows (src/queue_planner.stet).

**Only tested:**
- The search gets far enough to say so. It's compared with trying every order of up to 12 patches,
  and with an exact answer for three stacks of 218 patches in all.
- A small queue always gets "No order needs fewer", and only moves turns to save a change. Queues of
  up to 4 designs are compared with trying every order of turns and patches.
- Up to 30 designs of up to 40 patches, none overlapping, get the best plan for their listed turns,
  or a better one.

### Queues
**Checked on every run:**
- Each turn passes the checks on a design.
- Every design gets exactly one turn, no later than `--wait` allows.
- The whole queue has no more changes than the old order, or than sewing, as listed, the plan that
  each design gets alone.

**Proved:**
- A queue that passes gives each design one whole turn in time, and has no more changes than the old
  order. Each turn's steps start from the thread that's really in the needle (src/schedules.stet).
- Two neighboring turns are only out of listed order if swapping them, each sewn in the same order
  of patches, would give the queue more changes (src/queue_planner.stet).

**Only tested:**
- The check against planning each design alone uses the plans that they really get alone.

### Jumps and `--outward`
**Proved,** with each jump rounded to a hundredth of a cell:
- Shortening the jumps keeps the steps' colors, and never makes the jumps longer in total than the
  search left them (src/regroup.stet).
- If a design alone saves no change, its jumps are no longer than the old order's, unless
  `--outward` is given (src/planner.stet).

**Proved** of `--outward`, with exact distances:
- The turns, the steps' colors, the patches in each step and the number of changes are those of the
  plan without it (src/planner.stet and src/queue_planner.stet).
- A patch only comes after a farther one in its step, or an equally near one with a higher number,
  if a patch beneath it had yet to be sewn at that point (src/outward.stet and src/middle.stet).

**Only tested:**
- A single jump's length is that of a straight line, and shortening gains something.
- A queue that saves no change has no longer jumps than the old order, unless `--outward` is given.

### Reading and reporting
**Proved:**
- The instructions list just the order that passed the checks, with each patch's name, number and
  first cell (src/report.stet).
- The numbers of changes, jumps and saved changes are what you'd count while sewing each order, and
  the jump length is the sum of its jumps (src/figures.stet, src/report.stet and
  src/queue_report.stet).
- Apart from help on the arguments, all that the Stet code writes to standard output is the report
  on the design or the queue that was read (src/main.stet).

**Only tested:**
- The designs and the options are read rightly, including which spellings of a color are one thread
  and which comments end a patch's rows. The exit codes are those above.
- A queue's report is put together under the right file names, and no name can start a false step.
  Its count of changes is the number of "Change to" steps.
- The pictures' letters, their count of cells and the table, with its lengths rounded to a tenth of
  a cell, are right. A script follows the printed instructions, checks every layer of the result,
  and compares both drawings and all the numbers with it.

### Time
**Proved:**
- The searches within a design and the shortening of jumps always come to an end (src/search.stet,
  src/ways.stet and src/regroup.stet).

**Only tested:**
- Six awkward layouts take at most about three times as long as a random one.
- Thirty designs of 40 patches in 8 colors take under 10 seconds. test/large_patches.py times nested
  squares of nearly 700,000 cells, and slow/large_layouts.py times six other layouts.
