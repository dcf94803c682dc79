# copperfilm

Turns a circuit board's pads, tracks, fills and drill holes into a one-bit film, for etching the
board at home. It clears a margin around other nets, joins pads to their fill by spokes, removes
stranded copper, and tells you where a net is broken, where different nets touch or come too near,
and where a hole leaves too little copper.

    stet build -o tmp/copperfilm
    tmp/copperfilm examples/blinker.board tmp/film.tif
    tmp/copperfilm examples/blinker.board tmp/film.pbm --dpi 2400 --mirror --marks tmp/check.pbm

Copper is black on the film. `--dpi` is from 1 to 25400, and 1200 by default. The board or the film
may be `-`, for standard input or output. The film and `--marks` each get a format by their name:
- A name that ends in `.tif` or `.tiff`, in any capitals, gets an uncompressed TIFF with one bit for
  each dot. It carries the dpi, so **it prints at true size** if you print it without scaling. If
  its rows would take more than 4,000,000,000 bytes, neither output is written, and the exit code
  is 2.
- Any other name, and `-`, gets a binary PBM with the same dots. PBM has only a comment for the dpi,
  so **set the same dpi when you print**.

An output only replaces a file that's empty or can be seen to be a film. That's a file that begins
with the whole header that this program writes, as PBM or as TIFF, for some size and dpi. Any other,
such as a scan or a film that another program converted, is kept, and then neither output is
written, and the exit code is 2. That doesn't apply to `-`, a pipe or a device. Only the header is
looked at, so **any file with the same header passes for a film**, whoever wrote it.

Each place where nets touch is listed on standard error, as in `short: IN touches OUT at
2.000,3.000`. `--marks` writes a second picture with a ring around each. Rings that meet merge into
one outline, since each dot is drawn as if only the listed point nearest to its center had a ring.
The exit code is 0 if all is well, 1 if nets touch (the film is still written), 2 for a mistake in
the input, and 3 if a file couldn't be written.

Three other faults get a warning, which doesn't change the exit code:

    warning: the GND pad at 16.000,5.000 isn't joined to the one at 4.000,5.000
    warning: the IN pad at 2.400,3.300 is too near the OUT track from 1.000,1.000 to 5.000,4.000
    warning: the hole at 14.000,5.000 leaves a thin ring in the C pad at 14.000,5.000

- **A broken net.** Two pads are joined if their net's own dots lead from one to the other, each
  sharing a side with the next, once the holes are drilled. Joined pads make a part, and there's a
  line for each part that lacks the net's first pad.
- **A narrow gap.** There's a line for each two pads or straight pieces of track, of different nets,
  whose edges are nearer than the spacing. They're measured exactly as drawn, and not by their dots.
  Exactly the spacing is fine. Two nets that have a short between them get none of these lines.
  Each pad and piece of track is measured against each mounting hole too, and no short hides that.
- **A thin ring.** There's a line for each hole and each pad that holds it, if their edges are
  nearer than `ring`, as drawn. Exactly that width is fine.

## The board's file
Lengths are in millimeters, up to 1000, with at most three decimals. A point is `X,Y`, measured
from the top left corner, and has to be on the board. A net is any word without a comma. `#` starts
a comment. A line and its comment end at a line feed, a carriage return, or a carriage return and
then a line feed, and a file may mix these.

| Line | Meaning |
|-|-|
| `board WIDTH HEIGHT` | The film's size. It has to come first. |
| `clearance DISTANCE` | How far fills stay from other nets. The default is 0.3. |
| `spacing DISTANCE` | How near the pads and tracks of different nets may be without a warning, to each other or to a mounting hole. The default is 0.15, and 0 turns the check off. |
| `relief GAP SPOKE` | The gap between a pad and its own fill, and the width of the spokes across it. The default is 0.3 and 0.4. |
| `ring WIDTH` | How near a hole's edge may be to its pad's without a warning. The default is 0.25, and 0 turns the check off. |
| `pilot DIAMETER` | Shows each pad's hole that's wider only this wide, to guide the drill. |
| `pad NET circle DIAMETER POINT…` | A round pad centered on each point. |
| `pad NET rect WIDTH HEIGHT POINT…` | The same, with rectangles. |
| `pad NET oval WIDTH HEIGHT POINT…` | The same, with straight sides and round ends. |
| `track NET WIDTH POINT POINT…` | A track through the points, with round ends and bends. |
| `hole DIAMETER POINT…` | A round hole at each point. It has no net, and may overlap other holes. |
| `fill NET POINT POINT POINT…` | A polygon to fill with copper. A later fill lies over an earlier one. |
| `clear POINT POINT POINT…` | A polygon that fills stay out of. |

- A dot is black if its center is in a shape. A board, pad, track, hole, pilot or relief with a
  size under two dots is refused, since the film could lose it.
- The clearance holds from the edge of one dot to the edge of another. To make sure of that, a
  fill's dots stay the clearance and one dot's diagonal away from other nets' shapes.
- A pad gets up to four spokes: left, right, up and down. Each is laid only if all of it fits and it
  ends on the fill. There's a warning for a pad that's in its fill but gets none.
- Fill is kept if it leads to a pad of its net, through fill, spokes or tracks. Dots that share only
  a corner don't keep a piece of fill, but they do count as a short.

Three things pass without a word:
- A neck of one dot still connects, though it may etch away.
- A thin polygon isn't refused. So a `clear` slit that falls between two rows of dots is lost, and
  the fill runs across it.
- A fill that vanishes gets no warning of its own, unless its net has no pad at all.

### Holes
A dot whose center is in a hole or on its edge is white, in both pictures. A hole that overlaps or
touches a pad, as drawn, is a *pad's hole*. Any other is a *mounting hole*.
- A hole has to lie two dots' width inside the board's edge, and inside that of each pad that it
  overlaps or touches. Otherwise nothing is written, and the exit code is 2, as in `line 3: the hole
  at 1.500,8.000 breaks the edge of the board`.
- Fills and spokes keep clear of a mounting hole as they do of another net's round pad.
- Stranded fill and broken nets are judged by the copper that's left after drilling. Shorts are
  found as if there were no holes, since a lead or a screw can bridge one.
- A pilot mark only changes the pictures. Mounting holes, fills and messages go by the full size.

## Speed
On four cores, with the film sent to /dev/null. A disk or a pipe is far slower than the program.

| Board | dpi | Dots | Time | Memory |
|-|-:|-:|-:|-:|
| The panel of 500 boards that slow/panel.py prints | 9600 | 143 billion | 0.4 s | 31 MB |
| 300 × 200 mm, with a pad every 2.54 mm and a ground plane | 4800 | 2 billion | 0.07 s | 14 MB |
| The same at 1000 × 1000 mm | 4800 | 36 billion | 0.9 s | 62 MB |
| The same | 25400 | a trillion | 2.3 s | 69 MB |

With a hole in every pad, these take about 1.2 times the time and the memory. A panel of nothing but
square pads takes about twice the time, since the holes double its outline. A TIFF takes about the
PBM's time and memory.

The time goes by the length of the copper's outline and by how often its sides cross, and hardly by
the number of dots. So thousands of shapes that all overlap each other can take a second, even on a
small board. The cores wait for each other after every 32 rows, so a busy machine slows it more than
its share. Each pad also goes through its fill's whole outline, so a meter of ground plane with
120,000 small fills on it takes 6 s. A wide spacing can give millions of warnings, which take about
half a second for each million.

`--marks` goes over every dot of its picture. A short in a crowd adds a few microseconds, and one
with a ring of its own up to a tenth of a millisecond. A bus with 68,000 shorts takes 0.2 s at 4800
dpi. A trillion dots take 2 s, or 11 s with 100,000 shorts scattered over them.

The film is never whole in memory. A sweep finds the copper's outline and its connected pieces, and
only stops at rows where sides meet. One band of 32 packed rows is then moved down the film, by
flipping the dots that the outline passes over. src/film.stet is the place to start reading.

## What's proved, and what's tested
Of SPEC.md's three rules, the mirror is proved of the rows that are written. The clearance and the
removal of stranded fill are proved only in part.

A film is made in three stages. Each shape is given a left and a right side, a sweep finds the
outline of the copper among those sides, and the plotter draws that outline. The first and the last
are proved, apart from what's named below. **The sweep is only tested,** and so is the code that
chooses its shapes and passes its outline to the plotter. **Reading the board's file and the
options, finding the shorts, fitting the spokes, printing the messages and choosing the exit code
are only tested too.**

### Proved, for every input
A proof is about runs that finish, and says nothing of how long they take. Any index or sum that
isn't proved safe is checked at run time. The proofs about the dots of pads, tracks, holes and their
margins take as given that floats multiply whole numbers exactly, and round roots below 2^26
rightly, as IEEE 754 says. A test checks that.

**The mirror is exact** (src/plotter, src/flips, src/writer). Each row of the film that's written
has just the dots of the outline that the plotter was given, from right to left if it's mirrored.
The outline is made without knowing whether it's mirrored, so the two films are reflections, dot for
dot. It's only tested that every row is written in its turn, that a PBM's header is right, and that
the picture of `--marks` is right, mirrored or not. That the outline is in range and in order is
checked on every run.

**A TIFF's header gives the true size** (src/tiff, src/grid). For any size up to the limit, it
describes one uncompressed page of that width and height, with a bit for each dot and set bits
black. It gives exactly the dpi, across and down, and the right place for every row. At that dpi, a
film is as large as its board, and less than a dot larger. It's only tested that a TIFF has the
PBM's dots, that the header is given the film's size and dpi, that a name gets its format, and that
the limit is the right one.

**A pad, a track or a hole is given just the dots whose centers are in it** (src/shape, src/side).
So is the margin or the gap around it, and each edge of a polygon is at its exact dot in each row.
That holds at every size and resolution. It's only tested that those dots then end up black, or
white for a hole. So are which side of its edges is inside a polygon, which holes get a pilot mark,
and that no shape is skipped where it matters.

**The margin is wide enough for the clearance** (src/layout). The program puts a margin around each
pad, track and mounting hole. A dot outside it is more than the clearance from every dot of that pad
or track, edge to edge, or from that hole as it was drawn. It's only tested that fills and spokes
stay outside those margins, and that two fills keep the clearance between them.

**Fill is kept just if it leads to a pad, once its pieces are found** (src/islands, src/sets). The
film is cut into strips, and the sweep finds the pieces of copper in each. A piece that has no pad
of its own is kept exactly if a chain of pieces leads from it to a pad, where each shares a dot's
side with the next. It's only tested that the pieces are found rightly, with their pads and where
they meet the next strip, and that a piece with a pad of its own is kept. That the pieces along a
strip's edge are in order is checked on every run.

**A broken net gets the right warnings, once its pieces are found** (src/islands, src/parts). Two
pads of a net with a fill are in one part exactly if a chain of those pieces leads from one to the
other. In any net, the pads to warn of are just the first of each part that lacks the net's first
pad. It's only tested that each pad is matched with its own piece and part, that the parts of a net
with no fill are right, and that no hole which parts a net is missed.

**Two shapes that are nearer than the spacing are never judged to be apart** (src/exact,
src/spacing). That goes by the pads, tracks and holes as they were drawn. It's only tested that
shapes which are far enough apart are judged so, that every near pair is looked at, and that just
the nets with a short are left out.

**A hole that's too near an edge is never judged to be clear of it** (src/exact). A hole that shares
a point with a pad is judged to touch it. If a hole is judged to be some width inside a pad or the
board, then it is. It's only tested that good holes pass, that every hole and every pad near it is
looked at, and that the widths asked for are two dots and `ring`.

**Two checks are made before each picture is written** (src/main): whether it would replace a file
that isn't a film, and whether it's too large for a TIFF. It's only tested that they give the right
answers, and that a refusal of one picture stops the other. **The rest of what keeps your files safe
is only tested:** that no output overwrites the board, that `--marks` doesn't overwrite the film,
and that a save which fails or is stopped keeps the old file and leaves no other. A file that takes
the output's name at the very end of a save, while the film is synced to the disk, is still
replaced.

Some smaller parts are proved too:
- The strips have each row of the film once.
- Two sides that the sweep takes to be in order have their dots in that order. How many rows it may
  pass over is only tested.
- A piece of a fill's outline is the same after it's packed and unpacked.
- A stretch of the board gets exactly the rows or columns whose centers are in it.
- When `--marks` asks which of two shorts is nearer to a place, the answer is exact and can't
  overflow, for any place on the largest film. The rest of finding the rings is only tested.
- The whole-number square root is rounded down.

### Tested
- On generated boards, the bytes that are written are compared dot for dot with a slow model.
  They're also measured against the rules: the clearance from edge to edge, the spokes, that all
  fill can be reached from a pad, and that no more could be. That includes films of more than eight
  strips, and small boards in the far corner of a 1000 mm film at up to 25400 dpi.
- Many of those boards have holes, and some have pilot marks. No copper may be in a hole except
  around a pilot mark, and no fill within the clearance of a mounting hole.
- The shorts, the choice of spokes, the broken nets, the narrow gaps, the thin rings and the holes
  that break an edge are compared with the model's too. For pairs of shapes up to a meter long, so
  is the widest spacing that they meet.
- src/plain has a slower version that stamps every shape into packed rows, which only the tests use.
  On generated boards, the example and a small panel, its film, its marks, its shorts and its
  warnings about spokes are compared with the program's. Its painting, its reflection and its pads'
  dots are proved, which makes it a better judge, but proves nothing about the program.
- The marks are compared with a model that looks for each dot's nearest short, on crowds and chains
  of shorts. At 2400 dpi and more, that's for sample rows. The film's own dots have to show around
  each short, and a script times the built program on tens of thousands of them.
- Sample rows of the rings are compared with that model on films of any size and dpi, with shorts up
  to a meter apart. A script also checks the marks that the built program saves of long boards.
- With shapes up to a meter long, sample bands are compared with that version's at under 1200 dpi.
  At 9600 dpi and more, the model is asked about the ends of the runs in sample rows, which wouldn't
  notice a whole piece that's wrongly kept or removed.
- On generated boards, the TIFFs of the film and of the marks are read back and compared with the
  PBMs. So are the built program's widest and tallest films of 4,000,000,000 bytes.
- Other tests read boards with any line ends and refuse bad ones, cut the power during a save, check
  the built program on two billion dots, and run it on a trillion, with holes and without.
- Runs are tried with generated files under both outputs' names, including headers that are cut
  short or have one byte changed. On real files, a script tries to overwrite the board, the film or
  another file by name, by link and by redirection. It also stops saves halfway, both while they
  write and while they work on a slow board.
