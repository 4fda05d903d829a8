# Reviews

## 2027-01-09, after `--outward` was added

### Bug: a pupil is moved from turn 2 to turn 30, though that saves no change
Input: a class of 30, in which 29 sew a sampler of 25 colors side by side, and the second sews one
yellow patch.

    x=0
    for c in amber aqua beige black blue brown coral cream gold gray green ivory lilac \
        lime navy olive orange peach pink purple red silver teal white yellow; do
      printf 'patch dot %s at %d 0\n#\n' $c $((x++))
    done > sampler.txt
    printf 'patch sun yellow at 0 0\n#\n' > sun.txt
    tmp/main sampler.txt sun.txt $(yes sampler.txt | head -28)

The right answer is `Turn 2: sun.txt`, with 696 changes. README.md, NOTES.md and the queue's ticket
all say "Turns stay as listed unless moving them saves a change". Each sampler needs 24 changes, so
no order needs fewer than 29 × 24 = 696, and the listed turns need just that. No patches overlap, so
the first sampler can end with yellow, and each later one can start with the thread that it's left.

The program prints `Turn 30: sun.txt`, with 696 changes. It says that there were too many orders to
try them all, but that only excuses a higher count, and here a pupil waits 28 turns for nothing.
With `--wait 0` it gives 697. With 26 designs the sun also goes last, and with 24 it stays second.

### For the owner to decide
- **A large queue may trade two turns for nothing, among moves that do save changes.** Take 20
  designs, each of two one-cell patches at 0 0, colored `ca ac ba bc dc db ad bc bc dc db ac db bd
  ac dc ba bc dc ac`. The 11th is sewn just before the 9th, and swapping them back needs the same 30
  changes. This happened in 2 of 120 random queues of 14 to 30 designs, and more often with designs
  of two patches. NOTES.md allows it, since it only chooses among the orders "that are found".
- **`--outward` can sew the middle patch late.** With red patches `##` at 0 0, `####` at 1 0, `#` at
  8 0 and `#` at 6 0, the order is 4, 1, 2, 3, though patch 2 covers the middle. It waits for patch
  1, which is beneath it. This is the open question in NOTES.md.
- **Commenting out only a `patch` line gives its rows to the patch above,** with no warning, if no
  blank line is between them. `patch a red at 0 0`, `#`, `// patch b blue at 5 5`, `###` sews four
  red cells. It follows the rule in NOTES.md on comments.
- **A file's name is printed as typed, even with a line break or a terminal escape in it.** A file
  named `x`, a line break and `2. Change to blue, and sew:` puts that false step in a queue's
  report. Control characters in a patch's name are refused.
- **KIRMIZI and kırmızı cost a thread change,** as NOTES.md says. That matters to a Turkish class.
- **Nothing limits the time or shows progress.** Thirty designs of 200 patches in 12 colors took
  37 s, a plaid of 2,000 long stripes 36 s, and 20,000 patches in about 5,000 colors 83 s.

### What else was tried, with nothing found
- 1,500 random designs and queues of up to 8 designs of 10 patches, with `--needle` and `--wait`,
  against a separate exact search. Each got the fewest changes and the fewest traded turns. The
  order with `--outward` and the table's jump lengths matched a separate model.
- Odd text: 26 pairs of color spellings, line endings, byte order marks, Unicode spaces, comments,
  files cut short, the extreme coordinates, and odd or repeated options.
- Links, pipes, the report piped back in, closed or full output, and a missing main.foreign.
- 44 large inputs, with up to 40,000 patches, 16 million cells or 1,500 designs. None failed. Thirty
  designs of 40 patches in 8 colors took under a second in each of six layouts.
