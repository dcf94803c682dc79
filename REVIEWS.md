# Reviews

## 2027-01-09, after the TIFF ticket (45aa97a)
I found one bug, which costs time. I found no wrong dot and no wrong message.

### Bug: `--marks` takes minutes where two nets graze each other
Slanted tracks that are about a dot apart touch every few dots, and each place is a short. That's
the kind of mistake that `--marks` is for. Here are sixteen tracks of a bus, 0.3 mm wide and 6 µm
apart, on a board of 100 × 80 mm:

    python3 -c '
    print("board 100 80")
    for i in range(16): print(f"track D{i} 0.3 5,{5+i*.368:.3f} 95,{65+i*.368:.3f}")' > bus.board
    copperfilm bus.board film.pbm --dpi 4800 --marks check.pbm

- **Right:** seconds at most. Without `--marks`, the same run lists all 67,918 shorts and writes the
  film in 0.07 s. The marks are one more picture of that size, and README.md's Speed gives a second
  for thousands of overlapping shapes.
- **Seen:** 102 s on four cores, with exit code 1. With a step of 0.375 at 2400 dpi it took 17 s,
  and with 0.39 at 1200 dpi, 4 s.

Two tracks are enough. This took 106 s at 25400 dpi with both pictures sent to /dev/null, and 0.02 s
without `--marks`:

    board 100 80
    track A 0.3 5,5 95,65
    track B 0.3 5,5.362 95,65.362

Pads do it too. A grid of 190 × 190 abutting 0.5 mm squares, each of its own net, took 31 s at the
default dpi, and 0.1 s without `--marks`.

### For the owner to decide
README.md or NOTES.md names each of these. I tried them, and each ends with exit code 0 and no word.
- **A text file that begins with `P4` is replaced.** A parts list whose first line is
  `P4,header 2x5,1` was lost when I named it as the film, though rule 8 keeps what isn't a film.
- **A scan is replaced** if it's a TIFF of one uncompressed one-bit page. That's the open question
  in NOTES.md.
- **A file that's saved under the output's name while the film is synced is lost.** I hit that
  moment at the first try, with a film of 1.6 GB.
- **A net that hangs by one dot counts as joined.** On `board 20 10`, with `pad G circle 2 4,5 16,5`
  and a G fill over it all, add `track S 0.5 10,0 10,4.41` and `track S 0.5 10,5.59 10,10`. The pads
  are joined by 0.02 mm of copper, which won't survive etching.
- **A thin `clear` slit is lost.** With the same pads and fill, `clear 0,1 20,1 20,1.005 0,1.005`
  changes no dot, though a track that thin is refused.
- **A whole fill can vanish.** With `pad G circle 2 2,5` and `fill G 5,0 20,0 20,10 5,10`, the film
  has just the pad.

### Noticed, and not counted as bugs
- Slivers of fill that are a few dots wide and nearly upright are slow. At 25400 dpi, `board 10 500`
  with `fill A 0.003,74.152 0.01,74.152 0.003,469.621` and `fill A 0.005,299.385 0.004,377.855
  0.003,124.527` takes 5 s, and a generated board with ten such fills took 42 s. The slowest of
  1,200 more likely boards, with a bus in a ground plane, took 5 s.
- A carriage return alone doesn't end a line. So if a file has only those, and a comment on its
  `board` line, the film is blank with no warning.

### What I tried
- About 50,000 generated boards against my own dot-by-dot model, written after reading README.md
  and src/model.tests. Most were on grids that give ties. The dots, the number of shorts between
  each two nets, the broken nets and the pads with no spoke all agreed. So did some 400 larger ones,
  with up to 990,000 dots on a side or thousands of shapes.
- About 20,000 boards against exact fractions, with the spacing just at a gap, for the narrow gaps
  and thin rings and their order. Their TIFFs, film and marks, had the PBMs' dots and dpi.
- Outputs that are links, dangling links, hard links, pipes, folders, a full device, TIFFs that are
  cut short, and long or non-UTF-8 names. Closed standard streams, a film read as a board, and odd
  numbers, names and line ends.
- Signals while writing and while syncing, `nohup`, SIGKILL and then another save, and two runs that
  write one film at once.
- For time: a coil of 360,000 pieces, a million pads, 157,000 cleared areas, a slot of 8,000 holes,
  8,740 piled fills, and a board with its settings and shapes at 1000 mm. None took over 12 s.
