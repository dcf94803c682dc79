# Reviews

## 2027-01-09, after the TIFF ticket (45aa97a)
I found one bug, which costs time. I found no wrong dot and no wrong message.

### Bug: `--marks` takes minutes where two nets graze each other
Slanted tracks that are about a dot apart touch every few dots, and each place is a short. That's
the kind of mistake that `--marks` is for. Here are sixteen tracks of a bus, 0.3 mm wide and 6 µm
apart, on a board of 100 × 80 mm:

    python3 -c '
    print("board 100 80")
    for i in range(16): print(f"track D{i} 0.3 5,{5+i*.368:.3f} 95,{65+i*.368:.3f}")' > bus.board
    copperfilm bus.board film.pbm --dpi 4800 --marks check.pbm

- **Right:** seconds at most. Without `--marks`, the same run lists all 67,918 shorts and writes the
  film in 0.07 s. The marks are one more picture of that size, and README.md's Speed gives a second
  for thousands of overlapping shapes.
- **Seen:** 102 s on four cores, with exit code 1. With a step of 0.375 at 2400 dpi it took 17 s,
  and with 0.39 at 1200 dpi, 4 s.

Two tracks are enough. This took 106 s at 25400 dpi with both pictures sent to /dev/null, and 0.02 s
without `--marks`:

    board 100 80
    track A 0.3 5,5 95,65
    track B 0.3 5,5.362 95,65.362

Pads do it too. A grid of 190 × 190 abutting 0.5 mm squares, each of its own net, took 31 s at the
default dpi, and 0.1 s without `--marks`.

### For the owner to decide
README.md or NOTES.md names each of these. I tried them, and each ends with exit code 0 and no word.
- **A text file that begins with `P4` is replaced.** A parts list whose first line is
  `P4,header 2x5,1` was lost when I named it as the film, though rule 8 keeps what isn't a film.
- **A scan is replaced** if it's a TIFF of one uncompressed one-bit page. That's the open question
  in NOTES.md.
- **A file that's saved under the output's name while the film is synced is lost.** I hit that
  moment at the first try, with a film of 1.6 GB.
- **A net that hangs by one dot counts as joined.** On `board 20 10`, with `pad G circle 2 4,5 16,5`
  and a G fill over it all, add `track S 0.5 10,0 10,4.41` and `track S 0.5 10,5.59 10,10`. The pads
  are joined by 0.02 mm of copper, which won't survive etching.
- **A thin `clear` slit is lost.** With the same pads and fill, `clear 0,1 20,1 20,1.005 0,1.005`
  changes no dot, though a track that thin is refused.
- **A whole fill can vanish.** With `pad G circle 2 2,5` and `fill G 5,0 20,0 20,10 5,10`, the film
  has just the pad.

### Noticed, and not counted as bugs
- Slivers of fill that are a few dots wide and nearly upright are slow. At 25400 dpi, `board 10 500`
  with `fill A 0.003,74.152 0.01,74.152 0.003,469.621` and `fill A 0.005,299.385 0.004,377.855
  0.003,124.527` takes 5 s, and a generated board with ten such fills took 42 s. The slowest of
  1,200 more likely boards, with a bus in a ground plane, took 5 s.
- A carriage return alone doesn't end a line. So if a file has only those, and a comment on its
  `board` line, the film is blank with no warning.

### What I tried
- About 50,000 generated boards against my own dot-by-dot model, written after reading README.md
  and src/model.tests. Most were on grids that give ties. The dots, the number of shorts between
  each two nets, the broken nets and the pads with no spoke all agreed. So did some 400 larger ones,
  with up to 990,000 dots on a side or thousands of shapes.
- About 20,000 boards against exact fractions, with the spacing just at a gap, for the narrow gaps
  and thin rings and their order. Their TIFFs, film and marks, had the PBMs' dots and dpi.
- Outputs that are links, dangling links, hard links, pipes, folders, a full device, TIFFs that are
  cut short, and long or non-UTF-8 names. Closed standard streams, a film read as a board, and odd
  numbers, names and line ends.
- Signals while writing and while syncing, `nohup`, SIGKILL and then another save, and two runs that
  write one film at once.
- For time: a coil of 360,000 pieces, a million pads, 157,000 cleared areas, a slot of 8,000 holes,
  8,740 piled fills, and a board with its settings and shapes at 1000 mm. None took over 12 s.

## 2027-01-09, a second look at the same code (50d794c)
I looked where the review above didn't. I found one small bug, and no wrong dot or message. The bug
above is still open.

### Bug: stopping a slow `--marks` leaves a hidden file behind
With bus.board from above, press Ctrl-C two seconds into the run, as this does:

    timeout -s INT 2 copperfilm bus.board film.pbm --dpi 4800 --marks check.pbm
    ls -A

- **Right:** no file is left but the board and film.pbm. NOTES.md says that "Ctrl-C, SIGTERM or
  SIGHUP during a save keeps the old file, and leaves no other", and that only SIGKILL or a power cut
  can leave a hidden one.
- **Seen:** it ran on, printed `stopped: the grace period after a signal ran out` and `waits: cores
  not shown, because they're blocked: 2`, and left `.check.pbm.….saving~`. SIGTERM and SIGHUP did
  the same, 5 s after the signal, and left 4.5 MB. A second Ctrl-C ends the run at once, and leaves
  the file too.

It depends on the moment: a signal at 12 s left nothing. An old marks file is kept, and the next
save of that name removes the hidden one. I only saw it while `--marks` was slow, and not while a
film of 4 GB was written or synced.

### For the owner to decide
README.md or NOTES.md gives the rule behind each of these. Each ends with exit code 0 and no word.
The first three are added to `board 20 10`, `pad GND circle 2 4,5` and `fill GND 0,0 20,0 20,10 0,10`.
- **A slip in a net's capitals cuts its pad off.** `pad Gnd circle 2 16,5` is a net of its own, so
  it gets no spoke, and no warning of a broken net.
- **Corners in the wrong order lose half of a cleared area.** `clear 10,2 16,2 10,8 16,8` is a bow
  tie, so the fill covers 11,5, which was meant to be bare.
- **A fill may be nearer than the spacing.** With `clearance 0.03`, a slip for 0.3, and
  `track S 0.5 12,2 12,8`, the gap is three dots, or 0.06 mm. Between two tracks it gets a warning.
- **A pad that sticks out of the board is cut off,** as `pad A circle 3 0.5,5` is.

### Noticed, and not counted as bugs
- In `--marks`, two shorts that are 2.54 mm apart, the usual pitch of pins, rub each other out. Each
  lies in the white border of the other's ring, so the nets seem not to touch there. Both are still
  listed and ringed. Try `board 12 10`, `track A 0.1 5,1 5,9`, `track B 0.1 7.54,1 7.54,9` and
  `track C 0.1 1,5 11,5`.
- `--marks -` is refused, with exit code 2, though README.md's "Any other name, and `-`, gets a
  binary PBM" can be read as allowing it. `--marks /dev/stdout` works.

### What I tried
- About 5,200 generated boards of up to 60 million dots, against a new model in exact integers,
  written after reading the code. They had tangent, concentric and nearly equal shapes, and half
  were mirrored. Every dot agreed, as did the broken nets and the pads with no spoke. Each short's
  point was in its own place, and no place was missed. For 3,200, every dot of the marks agreed too.
- About 6,300 more, of up to a meter and 25400 dpi, for panics and time alone. None panicked, and
  the slowest took 7 s. Contrived boards of 0.04 × 950 mm took up to 22 s.
- 300 TIFFs read by libtiff, with the PBM's size, dots and dpi.
- Both drilled panels with every shape given twice, and on one and three cores, and the example
  under Valgrind. The films were the same.
- Odd options, a board that arrives a few bytes at a time, pipes that don't block, a full standard
  error, and outputs that lead to the board by `/dev/fd` and `/proc`.
- For time: logos of up to 180,000 pads or fills, hatched planes, teardrops, 150 nested fills, finely
  divided curves under a wide clearance, and settings in the wrong unit. None took over 10 s.
