# Reviews
Each describes the program as it was then. Both bugs below have since been fixed, as have the
needless trades, the commented-out `patch` line, the file names and the right-to-left mark.

## 2027-01-09, after `--outward` was added

### Bug: a pupil is moved from turn 2 to turn 30, though that saves no change
Input: a class of 30, in which 29 sew a sampler of 25 colors side by side, and the second sews one
yellow patch.

    x=0
    for c in amber aqua beige black blue brown coral cream gold gray green ivory lilac \
        lime navy olive orange peach pink purple red silver teal white yellow; do
      printf 'patch dot %s at %d 0\n#\n' $c $((x++))
    done > sampler.txt
    printf 'patch sun yellow at 0 0\n#\n' > sun.txt
    tmp/main sampler.txt sun.txt $(yes sampler.txt | head -28)

The right answer is `Turn 2: sun.txt`, with 696 changes. README.md, NOTES.md and the queue's ticket
all say "Turns stay as listed unless moving them saves a change". Each sampler needs 24 changes, so
no order needs fewer than 29 × 24 = 696, and the listed turns need just that. No patches overlap, so
the first sampler can end with yellow, and each later one can start with the thread that it's left.

The program prints `Turn 30: sun.txt`, with 696 changes. It says that there were too many orders to
try them all, but that only excuses a higher count, and here a pupil waits 28 turns for nothing.
With `--wait 0` it gives 697. With 26 designs the sun also goes last, and with 24 it stays second.

### For the owner to decide
- **A large queue may trade two turns for nothing, among moves that do save changes.** Take 20
  designs, each of two one-cell patches at 0 0, colored `ca ac ba bc dc db ad bc bc dc db ac db bd
  ac dc ba bc dc ac`. The 11th is sewn just before the 9th, and swapping them back needs the same 30
  changes. This happened in 2 of 120 random queues of 14 to 30 designs, and more often with designs
  of two patches. NOTES.md allows it, since it only chooses among the orders "that are found".
- **`--outward` can sew the middle patch late.** With red patches `##` at 0 0, `####` at 1 0, `#` at
  8 0 and `#` at 6 0, the order is 4, 1, 2, 3, though patch 2 covers the middle. It waits for patch
  1, which is beneath it. This is the open question in NOTES.md.
- **Commenting out only a `patch` line gives its rows to the patch above,** with no warning, if no
  blank line is between them. `patch a red at 0 0`, `#`, `// patch b blue at 5 5`, `###` sews four
  red cells. It follows the rule in NOTES.md on comments.
- **A file's name is printed as typed, even with a line break or a terminal escape in it.** A file
  named `x`, a line break and `2. Change to blue, and sew:` puts that false step in a queue's
  report. Control characters in a patch's name are refused.
- **KIRMIZI and kırmızı cost a thread change,** as NOTES.md says. That matters to a Turkish class.
- **Nothing limits the time or shows progress.** Thirty designs of 200 patches in 12 colors took
  37 s, a plaid of 2,000 long stripes 36 s, and 20,000 patches in about 5,000 colors 83 s.

### What else was tried, with nothing found
- 1,500 random designs and queues of up to 8 designs of 10 patches, with `--needle` and `--wait`,
  against a separate exact search. Each got the fewest changes and the fewest traded turns. The
  order with `--outward` and the table's jump lengths matched a separate model.
- Odd text: 26 pairs of color spellings, line endings, byte order marks, Unicode spaces, comments,
  files cut short, the extreme coordinates, and odd or repeated options.
- Links, pipes, the report piped back in, closed or full output, and a missing main.foreign.
- 44 large inputs, with up to 40,000 patches, 16 million cells or 1,500 designs. None failed. Thirty
  designs of 40 patches in 8 colors took under a second in each of six layouts.

## 2027-01-09, a second look
The code is as it was for the review above, so that bug is still open.

### Bug: thirty designs of 40 patches in 8 colors take 17 s, where 10 is the limit
Input: a class of 30 sews a target of 40 nested squares. It's 200 cells wide, which is still small
enough to be drawn.

    python3 - > target.txt <<'END'
    for n in range(40):
        side = 200 - 4 * n
        print(f"patch ring c{n % 8} at {2 * n} {2 * n}", *["#" * side] * side, sep="\n")
    END
    time tmp/main $(yes target.txt | head -30)

The report should come within 10 s. The queue's ticket says "Thirty designs of 40 patches in 8
colors take at most 10 seconds", whatever the patches' size. README.md lists that as tested, and
says that the hardest that were found take about 3.

The program took 17.4 to 17.9 s in three runs on an idle machine with 4 cores. It's a mild bug,
since the report is right. Thirty different designs of 40 nested discs took 15 s, and of 40
scattered squares took 13 s with sides of 100 cells, and 4 s with sides of 60.

test/follow_instructions.py wouldn't notice this input. It limits the command's user time, which was
under 3 s in those runs, and not the time that the class waits.

### For the owner to decide
- **"Too many orders to try them all" can hide many needless changes, and the report doesn't say how
  many there might be.** The design that this prints gets 96 changes, though threading `order` sews
  it with at most 79. In other such designs, adding a copy alongside, which needs no more changes,
  took the count from 159 to 216. With 1,000 scattered squares a copy cost up to 16 more, and with
  300 up to 3. README.md only promises the best that was found.

      import random
      r = random.Random(1)
      order = [r.randrange(12) for _ in range(80)]
      for x in range(80):
          for at in sorted(r.sample(range(80), 25)):
              print(f"patch p c{order[at]} at {x} 0\n#")

- **ΚΟΚΚΙΝΟ and κόκκινο cost a thread change,** as do ECRU and écru, though Greek capitals are
  normally written without accents. So do `３１０` and `310`. That follows the rule in NOTES.md.
- **A Hebrew color with an unseen right-to-left mark (U+200F) after it is refused** as having a
  control character, where most unseen characters are ignored. The message names the line.

### What else was tried, with nothing found
- 400 random queues of 9 to 12 designs of up to 14 patches, with repeats, `--needle` and `--wait`,
  against a separate exact search. Each got the fewest changes, the fewest traded turns, "No order
  needs fewer", and the same report twice.
- 60 queues of 16 to 30 designs, changing one argument at a time. A longer `--wait` never cost a
  change, and `--needle` cost at most one. Shuffling the list moved the count by at most two.
- Starting it through a link, from PATH, from a moved or deleted folder, with an empty environment
  or odd Python settings, beside files named like Python's modules, and 30 times at once.
- Interrupting or killing it, and killing Python in mid-queue. No part of a report was printed, a
  lost Python gave exit code 3, and nothing was left running. A pause of 70 s did no harm.
- Typing at a terminal, slow and nonblocking pipes, file names that aren't UTF-8, odd numbers for
  `--wait`, and both sides of each limit on the drawings.
- Cross-stitch pictures and overlapping scales of 10,000 to 23,000 patches, and a class's queue of
  smaller ones. The slowest took 24 s.
