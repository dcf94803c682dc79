# copperfilm

Turns a circuit board's pads, tracks and fills into a one-bit film, for etching the board at home.
It clears a margin around other nets, joins pads to their fill by spokes, removes stranded copper,
and tells you where different nets touch.

    stet build -o tmp/copperfilm
    tmp/copperfilm examples/blinker.board tmp/film.pbm
    tmp/copperfilm examples/blinker.board tmp/film.pbm --dpi 2400 --mirror --marks tmp/check.pbm

The film is a binary PBM file in which copper is black. `--dpi` is from 1 to 25400, and 1200 by
default. PBM has only a comment for it, so **set the same dpi when you print**. The board or the
film may be `-`, for standard input or output.

Each place where nets touch is listed on standard error, as in `short: IN touches OUT at
2.000,3.000`. `--marks` writes a second picture with a ring around each. The exit code is 0 if all
is well, 1 if nets touch (the film is still written), 2 for a mistake in the input, and 3 if a file
couldn't be written.

## The board's file
Lengths are in millimeters, up to 1000, with at most three decimals. A point is `X,Y`, measured
from the top left corner, and has to be on the board. A net is any word without a comma. `#` starts
a comment.

| Line | Meaning |
|-|-|
| `board WIDTH HEIGHT` | The film's size. It has to come first. |
| `clearance DISTANCE` | How far fills stay from other nets. The default is 0.3. |
| `relief GAP SPOKE` | The gap between a pad and its own fill, and the width of the spokes across it. The default is 0.3 and 0.4. |
| `pad NET circle DIAMETER POINT…` | A round pad centered on each point. |
| `pad NET rect WIDTH HEIGHT POINT…` | The same, with rectangles. |
| `pad NET oval WIDTH HEIGHT POINT…` | The same, with straight sides and round ends. |
| `track NET WIDTH POINT POINT…` | A track through the points, with round ends and bends. |
| `fill NET POINT POINT POINT…` | A polygon to fill with copper. A later fill lies over an earlier one. |
| `clear POINT POINT POINT…` | A polygon that fills stay out of. |

- A dot is black if its center is in a shape. Any size under two dots is refused, since the film
  could lose it.
- The clearance holds from the edge of one dot to the edge of another. To make sure of that, a
  fill's dots stay the clearance and one dot's diagonal away from other nets' shapes.
- A pad gets up to four spokes: left, right, up and down. Each is laid only if all of it fits and it
  ends on the fill. There's a warning for a pad that's in its fill but gets none.
- Fill is kept if it leads to a pad of its net, through fill, spokes or tracks. Dots that share only
  a corner don't keep a piece of fill, but they do count as a short.

## Speed
On four cores, with the film sent to /dev/null. A disk or a pipe is far slower than the program.

| Board | dpi | Dots | Time | Memory |
|-|-:|-:|-:|-:|
| The panel of 500 boards that slow/panel.py prints | 9600 | 143 billion | 0.4 s | 31 MB |
| 300 × 200 mm, with a pad every 2.54 mm and a ground plane | 4800 | 2 billion | 0.07 s | 14 MB |
| The same at 1000 × 1000 mm | 4800 | 36 billion | 0.9 s | 62 MB |
| The same | 25400 | a trillion | 2.3 s | 69 MB |

The time goes by the length of the copper's outline and by how often its sides cross, and hardly by
the number of dots. So thousands of shapes that all overlap each other can take a second, even on a
small board. The cores wait for each other after every 32 rows, so a busy machine slows it more than
its share.

The film is never whole in memory. A sweep finds the copper's outline and its connected pieces, and
only stops at rows where sides meet. One band of 32 packed rows is then moved down the film, by
flipping the dots that the outline passes over. src/film.stet is the place to start reading.

## What's proved, and what's tested
These parts of the program are proved, for every input:
- Two dots whose centers are further apart than the margin have more than the clearance between
  their edges. That every fill keeps that margin is only tested.
- A range of positions gets exactly the rows or columns whose centers are in it.
- The whole-number square root is rounded down. The floats that usually stand in for it are only
  tested.

The rest is only tested: the dots of each shape, the sweep, the spokes, the shorts, the drawing and
the mirror. src/plain has a slower version that stamps every shape into packed rows, which only the
tests use. On generated boards, the example and a small panel, its film, its marks, its shorts and
its warnings about spokes are compared with the program's. These parts of that version are proved:
- Painting a stretch of a packed row changes those dots and no others.
- Reflecting a packed row gives the same dots from right to left, with white padding.
- In each row, a rounded rectangle gets exactly the dots whose centers are in it.

On generated boards, the film is also compared dot for dot with a slow model, and so are the shorts.
Separate tests measure the clearance and the spokes on the dots, walk from the pads to all of the
fill, and compare the mirrored film with the unmirrored one. Others cut the power during a save,
check the built program on two billion dots, and run it on a trillion. Any index or sum that isn't
proved safe is checked at run time.
