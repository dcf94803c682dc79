# copperfilm

copperfilm makes the black-and-white film for etching a circuit board at home. You list the board's
pads, tracks, fills and drill holes in a text file. It keeps each fill clear of other nets, joins it
to its own pads by narrow spokes, and removes any of it that leads to no pad. It also tells you
where a net is broken, where different nets touch or come too near, and where a hole leaves too
little copper.

## Making a film
Run these commands in the project's folder. They build the program, write a board of 20 × 10 mm
with three drilled pads, a track and a ground plane, and make its film:

    stet build -o tmp/copperfilm
    cat > tmp/small.board <<'END'
    board 20 10
    pad GND circle 2 3,5
    pad SIG circle 2 8,5 17,5
    hole 0.8 3,5 8,5 17,5
    track SIG 0.5 8,5 17,5
    fill GND 0,0 20,0 20,10 0,10
    END
    tmp/copperfilm tmp/small.board tmp/film.tif

The last command prints nothing, since all is well. Copper is black in tmp/film.tif, which comes out
at the board's true size if you print it without scaling.

Now add a ground track that crosses the signal's, and ask for a second picture that shows where:

    echo 'track GND 0.5 12,1 12,9' >> tmp/small.board
    tmp/copperfilm tmp/small.board tmp/film.tif --marks tmp/check.tif

This prints the place where the two nets touch, and tmp/check.tif has a ring around it:

    short: GND touches SIG at 12.001,4.995

examples/blinker.board is a whole circuit. This makes a finer film of it, with left and right
swapped, and prints nothing:

    tmp/copperfilm examples/blinker.board tmp/blinker.tif --dpi 2400 --mirror

## The command
    copperfilm BOARD FILM [--dpi N] [--mirror] [--marks FILE]

- `BOARD` may be `-` for standard input, and `FILM` may be `-` for standard output.
- `--dpi` is from 1 to 25400, and is 1200 by default.
- `--mirror` swaps left and right.
- `--marks` writes a copy of the film with a ring around each short. Rings that meet merge into one
  outline, since each dot is drawn as if only the listed point nearest to its center had a ring.
  `--marks -` is refused, but `--marks /dev/stdout` works.

The exit code is 0 if all is well, 1 if nets touch (the film is still written), 2 for a mistake in
the input or an output that's refused, and 3 if a file couldn't be written.

### The pictures
The film and the marks each get a format by their name.
- A name that ends in `.tif` or `.tiff`, in any capitals, gets an uncompressed TIFF with one bit for
  each dot, which carries the dpi.
- Any other name gets a binary PBM with the same dots, and so does a `FILM` of `-`. A PBM has only a
  comment for the dpi, so **set the same dpi when you print**.

An output only replaces a file that's empty or can be seen to be a film. That's a file that begins
with the whole header that this program writes, as PBM or as TIFF, for some size and dpi. Any other,
such as a scan or a film that another program converted, is kept, and then neither output is
written, and the exit code is 2. That doesn't apply to standard output, a pipe or a device. Only the
header is looked at, so **any file with the same header passes for a film**, whoever wrote it.

### The messages
Each place where different nets touch is listed on standard error as a short. These faults get a
warning there, which doesn't change the exit code:

    warning: Gnd has no pad, so its fill is removed
    warning: no spoke fits the GND pad at 1.000,1.000
    warning: the GND pad at 16.000,5.000 isn't joined to the one at 4.000,5.000
    warning: the IN pad at 2.400,3.300 is too near the OUT track from 1.000,1.000 to 5.000,4.000
    warning: the hole at 14.000,5.000 leaves a thin ring in the C pad at 14.000,5.000

- **A fill with no pad.** There's a line for each net that has a fill, but no pad at all.
- **A pad with no spoke.** There's a line for each pad that's in its own fill but gets no spoke.
- **A broken net.** Two pads are joined if their net's own dots lead from one to the other, each
  sharing a side with the next, once the holes are drilled. Joined pads make a part, and there's a
  line for each part that lacks the net's first pad.
- **A narrow gap.** There's a line for each two pads or straight pieces of track, of different nets,
  whose edges are nearer than the spacing. They're measured exactly as drawn, and not by their dots.
  Exactly the spacing is fine. Two nets that have a short between them get none of these lines.
  Each pad and piece of track is measured against each mounting hole too, and no short hides that.
- **A thin ring.** There's a line for each hole and each pad that holds it, if their edges are
  nearer than `ring`, as drawn. Exactly that width is fine.

## The board's file
Lengths are in millimeters, up to 1000, with at most three decimals. A point is `X,Y`, measured
from the top left corner, and has to be on the board. A net is any word without a comma. `#` starts
a comment. A line and its comment end at a line feed, a carriage return, or a carriage return and
then a line feed, and a file may mix these.

| Line | Meaning |
|-|-|
| `board WIDTH HEIGHT` | The film's size. It has to come first. |
| `clearance DISTANCE` | How far fills stay from other nets. The default is 0.3. |
| `spacing DISTANCE` | How near the pads and tracks of different nets may be without a warning, to each other or to a mounting hole. The default is 0.15, and 0 turns the check off. |
| `relief GAP SPOKE` | The gap between a pad and its own fill, and the width of the spokes across it. The default is 0.3 and 0.4. |
| `ring WIDTH` | How near a hole's edge may be to its pad's without a warning. The default is 0.25, and 0 turns the check off. |
| `pilot DIAMETER` | Shows each pad's hole that's wider only this wide, to guide the drill. |
| `pad NET circle DIAMETER POINT…` | A round pad centered on each point. |
| `pad NET rect WIDTH HEIGHT POINT…` | The same, with rectangles. |
| `pad NET oval WIDTH HEIGHT POINT…` | The same, with straight sides and round ends. |
| `track NET WIDTH POINT POINT…` | A track through the points, with round ends and bends. |
| `hole DIAMETER POINT…` | A round hole at each point. It has no net, and may overlap other holes. |
| `fill NET POINT POINT POINT…` | A polygon to fill with copper. A later fill lies over an earlier one. |
| `clear POINT POINT POINT…` | A polygon that fills stay out of. |

- A dot is black if its center is in a shape. A board, pad, track, hole, pilot or relief with a
  size under two dots is refused, since the film could lose it.
- The clearance holds from the edge of one dot to the edge of another. To make sure of that, a
  fill's dots stay the clearance and one dot's diagonal away from other nets' shapes.
- A pad gets up to four spokes: left, right, up and down. Each is laid only if all of it fits and it
  ends on the fill.
- Fill is kept if it leads to a pad of its net, through fill, spokes or tracks. Dots that share only
  a corner don't keep a piece of fill, but they do count as a short.

Three things pass without a word:
- A neck of one dot still connects, though it may etch away.
- A thin polygon isn't refused. So a `clear` slit that falls between two rows of dots is lost, and
  the fill runs across it.
- A fill that vanishes gets no warning of its own, unless its net has no pad at all.

### Holes
A dot whose center is in a hole or on its edge is white, in both pictures. A hole that overlaps or
touches a pad, as drawn, is a *pad's hole*. Any other is a *mounting hole*.
- A hole has to lie two dots' width inside the board's edge, and inside that of each pad that it
  overlaps or touches. Otherwise nothing is written, and the exit code is 2, as in `line 3: the hole
  at 1.500,8.000 breaks the edge of the board`.
- Fills and spokes keep clear of a mounting hole as they do of another net's round pad.
- Stranded fill and broken nets are judged by the copper that's left after drilling. Shorts are
  found as if there were no holes, since a lead or a screw can bridge one.
- A pilot mark only changes the pictures. Mounting holes, fills and messages go by the full size.

## Limits
- If a TIFF's rows would take more than 4,000,000,000 bytes, neither output is written, and the exit
  code is 2.
- An output that's a link to /dev/null fails with exit code 3. /dev/null itself works.
- Nearly upright slivers of fill, a few dots wide, can take many seconds.
- A fill of 8000 random corners, whose sides cross, takes over 1 GB of memory.

## Speed
These times were taken on four cores, with the film sent to /dev/null. A disk or a pipe is far
slower than the program.

| Board | dpi | Dots | Time | Memory |
|-|-:|-:|-:|-:|
| The panel of 500 boards that slow/panel.py prints | 9600 | 143 billion | 0.4 s | 31 MB |
| 300 × 200 mm, with a pad every 2.54 mm and a ground plane | 4800 | 2 billion | 0.07 s | 14 MB |
| The same at 1000 × 1000 mm | 4800 | 36 billion | 0.9 s | 62 MB |
| The same | 25400 | a trillion | 2.3 s | 69 MB |

With a hole in every pad, these take about 1.2 times the time and the memory. A panel of nothing but
square pads takes about twice the time, since the holes double its outline. A TIFF takes about the
PBM's time and memory.

The time goes by the length of the copper's outline and by how often its sides cross, and hardly by
the number of dots. So thousands of shapes that all overlap each other can take a second, even on a
small board. The cores wait for each other after every 32 rows, so a busy machine slows it more than
its share. Each pad also goes through its fill's whole outline, so a meter of ground plane with
120,000 small fills on it takes 6 s. A wide spacing can give millions of warnings, which take about
half a second for each million.

`--marks` goes over every dot of its picture. A short in a crowd adds a few microseconds, and one
with a ring of its own up to a tenth of a millisecond. A bus with 68,000 shorts takes 0.2 s at 4800
dpi. A trillion dots take 2 s, or 11 s with 100,000 shorts scattered over them.

The film is never whole in memory. A sweep finds the copper's outline and its connected pieces, and
only stops at rows where sides meet. One band of 32 packed rows is then moved down the film, by
flipping the dots that the outline passes over. src/film.stet is the place to start reading.

## What's proved, and what's only tested
Of SPEC.md's three rules, the mirror is proved of the rows that are written. The clearance and the
removal of stranded fill are proved only in part, because **the sweep, which finds the copper's
outline and its connected pieces, is only tested**.

These things are proved, for every input:
- **The mirror is exact.** Each row of the film that's written has just the dots of the outline that
  it's drawn from, from right to left if it's mirrored. Making that outline, writing the rows in
  turn and drawing the marks are only tested.
- **Each pad, track and hole is given just the dots whose centers are in it.** That those dots then
  reach the film is only tested.
- **The margin around a pad, a track or a mounting hole is wide enough for the clearance.** That
  fills and spokes stay outside those margins, and clear of other fills, is only tested.
- **A piece of fill with no pad of its own is kept just if a chain of pieces leads to a pad.**
  Finding the pieces, and keeping those that have a pad, are only tested.
- **Given a net's parts, the pads to warn of are the right ones:** the first of each part that lacks
  the net's first pad. In a net with a fill, two pads are in one part just if a chain of pieces
  joins them. Finding each pad's piece and part, and the parts of other nets, is only tested.
- **Two shapes that are nearer than the spacing are never judged to be apart, and a hole that's too
  near an edge is never judged to be clear of it.** It's only tested that every near pair is
  measured, against the right width, and that good ones pass.
- **A TIFF's header gives just the size and the dpi that it's asked for,** and the place of every
  row. At that dpi, a film is as large as its board, and less than a dot larger. That a TIFF gets
  its film's size, dpi and dots is only tested.
- **Before a picture is written, two checks are made:** whether it would replace a file that isn't a
  film, and whether it's too large for a TIFF. Their answers are only tested, and so is the rest of
  what keeps your files safe. A file that takes the output's name at the very end of a save, while
  the film is synced to the disk, is still replaced.

A proof is about runs that finish, and any index or sum that isn't proved safe is checked as the
program runs. The proofs about dots take as given that floats multiply whole numbers and round their
roots as IEEE 754 says, which a test checks. `stet prove --list-claims` lists every claim, with some
smaller ones that aren't named here.

**Everything else is only tested,** including reading the board and the options, fitting the spokes,
finding the shorts, printing the messages and choosing the exit code.
- On generated boards, the film, the marks, the shorts and the warnings are compared with a slow
  model or with a plainer version of the program. The film is also measured against the rules about
  fills. On the largest films, only sample rows are compared, which wouldn't show a whole piece
  that's wrongly kept or removed.
- TIFFs are read back and compared with the PBMs, up to the largest that's allowed.
- Other tests give it bad boards, try to overwrite files by name, by link and by redirection, and
  stop saves by signals and power cuts.
- The scripts in test/ run the built program on up to a trillion dots, and time `--marks` on tens of
  thousands of shorts.

`stet prove --thorough` checks the proofs, and `stet test --thorough --scripts` runs all the tests.
