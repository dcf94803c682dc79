# copperfilm

Turns a circuit board's pads, tracks, fills and drill holes into a one-bit film, for etching the
board at home. It clears a margin around other nets, joins pads to their fill by spokes, removes
stranded copper, and tells you where a net is broken, where different nets touch or come too near,
and where a hole leaves too little copper.

    stet build -o tmp/copperfilm
    tmp/copperfilm examples/blinker.board tmp/film.tif
    tmp/copperfilm examples/blinker.board tmp/film.pbm --dpi 2400 --mirror --marks tmp/check.pbm

Copper is black on the film. `--dpi` is from 1 to 25400, and 1200 by default. The board or the film
may be `-`, for standard input or output. The film and `--marks` each get a format by their name:
- A name that ends in `.tif` or `.tiff`, in any capitals, gets an uncompressed TIFF with one bit for
  each dot. It carries the dpi, so **it prints at true size** if you print it without scaling. If
  its rows would take more than 4,000,000,000 bytes, neither output is written, and the exit code
  is 2.
- Any other name, and `-`, gets a binary PBM with the same dots. PBM has only a comment for the dpi,
  so **set the same dpi when you print**.

An output only replaces a file that's empty or can be seen to be a film, in either format. That's a
file that begins with `P4`, or a TIFF of one uncompressed page with one bit for each dot. Any other,
such as a photo, is kept, and then neither output is written, and the exit code is 2. That doesn't
apply to `-`, a pipe or a device.

Each place where nets touch is listed on standard error, as in `short: IN touches OUT at
2.000,3.000`. `--marks` writes a second picture with a ring around each. The exit code is 0 if all
is well, 1 if nets touch (the film is still written), 2 for a mistake in the input, and 3 if a file
couldn't be written.

Three other faults get a warning, which doesn't change the exit code:

    warning: the GND pad at 16.000,5.000 isn't joined to the one at 4.000,5.000
    warning: the IN pad at 2.400,3.300 is too near the OUT track from 1.000,1.000 to 5.000,4.000
    warning: the hole at 14.000,5.000 leaves a thin ring in the C pad at 14.000,5.000

- **A broken net.** Two pads are joined if their net's own dots lead from one to the other, each
  sharing a side with the next, once the holes are drilled. Joined pads make a part, and there's a
  line for each part that lacks the net's first pad.
- **A narrow gap.** There's a line for each two pads or straight pieces of track, of different nets,
  whose edges are nearer than the spacing. They're measured exactly as drawn, and not by their dots.
  Exactly the spacing is fine. Two nets that have a short between them get none of these lines.
  Each pad and piece of track is measured against each mounting hole too, and no short hides that.
- **A thin ring.** There's a line for each hole and each pad that holds it, if their edges are
  nearer than `ring`, as drawn. Exactly that width is fine.

## The board's file
Lengths are in millimeters, up to 1000, with at most three decimals. A point is `X,Y`, measured
from the top left corner, and has to be on the board. A net is any word without a comma. `#` starts
a comment.

| Line | Meaning |
|-|-|
| `board WIDTH HEIGHT` | The film's size. It has to come first. |
| `clearance DISTANCE` | How far fills stay from other nets. The default is 0.3. |
| `spacing DISTANCE` | How near the pads and tracks of different nets may be without a warning, to each other or to a mounting hole. The default is 0.15, and 0 turns the check off. |
| `relief GAP SPOKE` | The gap between a pad and its own fill, and the width of the spokes across it. The default is 0.3 and 0.4. |
| `ring WIDTH` | How near a hole's edge may be to its pad's without a warning. The default is 0.25, and 0 turns the check off. |
| `pilot DIAMETER` | Shows each pad's hole that's wider only this wide, to guide the drill. |
| `pad NET circle DIAMETER POINT…` | A round pad centered on each point. |
| `pad NET rect WIDTH HEIGHT POINT…` | The same, with rectangles. |
| `pad NET oval WIDTH HEIGHT POINT…` | The same, with straight sides and round ends. |
| `track NET WIDTH POINT POINT…` | A track through the points, with round ends and bends. |
| `hole DIAMETER POINT…` | A round hole at each point. It has no net, and may overlap other holes. |
| `fill NET POINT POINT POINT…` | A polygon to fill with copper. A later fill lies over an earlier one. |
| `clear POINT POINT POINT…` | A polygon that fills stay out of. |

- A dot is black if its center is in a shape. A board, pad, track, hole, pilot or relief with a
  size under two dots is refused, since the film could lose it.
- The clearance holds from the edge of one dot to the edge of another. To make sure of that, a
  fill's dots stay the clearance and one dot's diagonal away from other nets' shapes.
- A pad gets up to four spokes: left, right, up and down. Each is laid only if all of it fits and it
  ends on the fill. There's a warning for a pad that's in its fill but gets none.
- Fill is kept if it leads to a pad of its net, through fill, spokes or tracks. Dots that share only
  a corner don't keep a piece of fill, but they do count as a short.

Three things pass without a word:
- A neck of one dot still connects, though it may etch away.
- A thin polygon isn't refused. So a `clear` slit that falls between two rows of dots is lost, and
  the fill runs across it.
- A fill that vanishes gets no warning of its own, unless its net has no pad at all.

### Holes
A dot whose center is in a hole or on its edge is white, in both pictures. A hole that overlaps or
touches a pad, as drawn, is a *pad's hole*. Any other is a *mounting hole*.
- A hole has to lie two dots' width inside the board's edge, and inside that of each pad that it
  overlaps or touches. Otherwise nothing is written, and the exit code is 2, as in `line 3: the hole
  at 1.500,8.000 breaks the edge of the board`.
- Fills and spokes keep clear of a mounting hole as they do of another net's round pad.
- Stranded fill and broken nets are judged by the copper that's left after drilling. Shorts are
  found as if there were no holes, since a lead or a screw can bridge one.
- A pilot mark only changes the pictures. Mounting holes, fills and messages go by the full size.

## Speed
On four cores, with the film sent to /dev/null. A disk or a pipe is far slower than the program.

| Board | dpi | Dots | Time | Memory |
|-|-:|-:|-:|-:|
| The panel of 500 boards that slow/panel.py prints | 9600 | 143 billion | 0.4 s | 31 MB |
| 300 × 200 mm, with a pad every 2.54 mm and a ground plane | 4800 | 2 billion | 0.07 s | 14 MB |
| The same at 1000 × 1000 mm | 4800 | 36 billion | 0.9 s | 62 MB |
| The same | 25400 | a trillion | 2.3 s | 69 MB |

With a hole in every pad, these take about 1.2 times the time and the memory. A panel of nothing but
square pads takes about twice the time, since the holes double its outline. A TIFF takes about the
PBM's time and memory.

The time goes by the length of the copper's outline and by how often its sides cross, and hardly by
the number of dots. So thousands of shapes that all overlap each other can take a second, even on a
small board. The cores wait for each other after every 32 rows, so a busy machine slows it more than
its share. Each pad also goes through its fill's whole outline, so a meter of ground plane with
120,000 small fills on it takes 6 s. A wide spacing can give millions of warnings, which take about
half a second for each million.

The film is never whole in memory. A sweep finds the copper's outline and its connected pieces, and
only stops at rows where sides meet. One band of 32 packed rows is then moved down the film, by
flipping the dots that the outline passes over. src/film.stet is the place to start reading.

## What's proved, and what's tested
A film is made in three stages. Each shape is given a left and a right side, a sweep finds the
outline of the copper among those sides, and the plotter draws that outline. The first and the last
are proved, apart from what's named below. **The sweep is only tested,** and so is the code that
chooses its shapes and turns its outline into strokes. So of SPEC.md's three rules, the mirror is
proved of the rows that are written, and the other two are proved only in part.

### Proved, for every input
A proof is about runs that finish. Any index or sum that isn't proved safe is checked at run time.

**The mirror is exact** (src/plotter, src/flips, src/writer). Each band of the film that's written has
just the dots that its strip's strokes stand for, from right to left if it's mirrored, with white
padding. The strokes are made without knowing whether it's mirrored, so the two films are
reflections, dot for dot. The strips have each row of the film once. It's only tested that every
band is written, that a PBM's header is right, that `--mirror` reaches this code, and that the rings of
`--marks` are laid over the film rightly. That the strokes' rows and columns are in range, and that
the level ones are in order, is checked on every run.

**A TIFF's header gives the true size** (src/tiff, src/grid). For any size up to the limit, it
describes one uncompressed page of that width and height, with a bit for each dot and set bits
black. It gives exactly the dpi, across and down, and has a reader look for the rows just after it,
in order. At that dpi, a film is as large as its board, and less than a dot larger. The same code
writes the rows of both formats, but it's only tested that a TIFF's are the PBM's, that the header
is given the film's size and dpi, that a name gets its format, and that the limit is the right one.

**A pad's, a track's or a hole's sides hold just the dots whose centers are in it** (src/shape,
src/side). So do those of the margin or the gap around it. A polygon's edge has its exact column in
each row. This covers the floats' rounding, at every size and resolution. But for all but polygons
it takes as given that floats multiply whole numbers exactly, and round roots below 2^26 rightly, as
IEEE 754 says. A test tries each such square and the number before it. The spokes' rectangles, the
bounds that are used to skip sides, and which side of its edges is inside a polygon are only tested.
So is that a hole's dots end up white, and which holes get a pilot mark.

**The margin is wide enough** (src/layout). A dot that's outside the margin which the program puts
around a pad or a track has more than the board's clearance between its edge and that of each of
their dots. No part of a dot that's outside a hole's margin is within the clearance of the hole as
it was drawn. This takes the same facts about floats as given. That a fill and its spokes stay
outside the margins of other nets and of mounting holes is only tested, and so is the clearance
between two fills.

**Joining the strips keeps just the pieces that lead to a pad** (src/islands, src/sets). Given each
strip's pieces, one that has no pad of its own is kept exactly if a chain of pieces leads from it to
a pad, where each shares a dot's side with the next. Finding the pieces within a strip, which of
them have a pad, and which reach the strip's top or bottom, is only tested. That the runs of those
rows are in order is checked on every run.

**Joining the strips gives just the right parts** (src/islands, src/parts). Given the same pieces,
and the one that each pad is in, two pads of a net with a fill are in one part exactly if a chain of
pieces leads from one to the other. Given each pad's part, in any net, the pads to warn of are just
the first of each part but the first pad's. Finding a pad's piece, passing each pad's part on, the
parts of a net with no fill, which holes can part a net, and sorting and printing the lines are only
tested.

**Two shapes that are nearer than the spacing are never judged to be apart** (src/exact,
src/spacing). That's of any two points in the pads, tracks or holes as they were drawn. It's only
tested that shapes which are far enough apart are judged so, that every near pair is looked at, and
that just the nets with a short are left out.

**The tests of a hole against an edge let nothing bad pass** (src/exact). A hole that shares a point
with a pad is judged to touch it. If a hole is judged to be some width inside a pad or the board,
then all that's within that width of the hole is in it. It's only tested that good holes pass, that
every pad near a hole is looked at, and that the widths asked for are two dots and `ring`.

**No file is written without being checked first** (src/main). That the checks let only films and
empty files be replaced, and refuse a TIFF that's too large, is only tested. A file that takes the
output's name between the last check and the end of the save, while the film is synced to the disk,
would still be replaced.

Some smaller parts are proved too:
- Two sides whose positions the sweep takes to be in order have their columns in order. How many
  rows it may pass over is only tested.
- A border gives back the side and the rows that were packed into it.
- A range of positions gets exactly the rows or columns whose centers are in it.
- The whole-number square root is rounded down.

### Tested
- On generated boards, the bytes that are written are compared dot for dot with a slow model.
  They're also measured against the rules: the clearance from edge to edge, the spokes, that all
  fill can be reached from a pad, and that no more could be. That includes films of more than eight
  strips, and small boards in the far corner of a 1000 mm film at up to 25400 dpi.
- Many of those boards have holes, and some have pilot marks. No copper may be in a hole except
  around a pilot mark, and no fill within the clearance of a mounting hole.
- The shorts, the choice of spokes, the broken nets, the narrow gaps, the thin rings and the holes
  that break an edge are compared with the model's too. For pairs of shapes up to a meter long, so
  is the widest spacing that they meet.
- src/plain has a slower version that stamps every shape into packed rows, which only the tests use.
  On generated boards, the example and a small panel, its film, its marks, its shorts and its
  warnings about spokes are compared with the program's. Its painting, its reflection and its pads'
  dots are proved, which makes it a better judge, but proves nothing about the program.
- With shapes up to a meter long, sample bands are compared with that version's at under 1200 dpi.
  At 9600 dpi and more, the model is asked about the ends of the runs in sample rows, which wouldn't
  notice a whole piece that's wrongly kept or removed.
- On generated boards, the TIFFs of the film and of the marks are read back and compared with the
  PBMs. So are the built program's widest and tallest films of 4,000,000,000 bytes.
- Other tests read boards and refuse bad ones, cut the power during a save, check the built program
  on two billion dots, and run it on a trillion, with holes and without.
- Runs are tried with generated files under both outputs' names. On real files, a script tries to
  overwrite the board, the film or another file by name, by link and by redirection, and stops saves
  halfway.
