# Notes

## Open questions about the spec
None.

## Rules that must always hold
1. My pads and tracks are on the film exactly as I drew them: a dot is black if its center is in
   one or on its edge, and isn't in a hole. No copper is left in a hole, except around a pilot mark.
2. A fill never comes closer to another net, or to a mounting hole, than the clearance.
3. Every piece of fill on the film is connected to a pad of its own net after all the holes are
   drilled, and no piece that is connected is removed.
4. A fill reaches a pad of its net only by narrow spokes, or by a track that I drew.
5. I'm told of every place where different nets touch before drilling, and of no other.
6. I'm told of every pad that's cut off from its net's first pad after drilling, once for each
   part, and of no other.
7. Two nets whose pads or tracks are nearer than the spacing always get a warning or a short.
8. The mirrored film is an exact reflection, dot for dot.
9. A TIFF has exactly the dots of the PBM, and prints at the board's size.
10. Any board that gives a film gives its marks too, at every size and dpi, wherever its shorts lie,
    unless that output is refused or can't be written.
11. Each dot of the marks goes by the nearest short, however far apart the shorts are. So no ring
    covers a short: around each one, the marks show the film's own dots.
12. No run replaces a file that isn't one of this program's films, unless it's empty or I redirected
    the output there.
13. A run that fails or is stopped never costs me my board file, or leaves half a film under the
    film's name. One Ctrl-C, SIGTERM or SIGHUP during the save of either picture ends the run, keeps
    the old file and leaves no other, however slow the board is. A second Ctrl-C, SIGKILL or a power
    cut can leave a hidden `.NAME.….saving~`, which the next save of that name removes.

## Other rules that a user would notice

### The pictures
- The film's size is rounded up to whole dots, and a shape that sticks out of it is cut off. The
  mirror reflects that whole film.
- A polygon whose sides cross is filled by the even-odd rule. A dot's center that's exactly on its
  outline is inside on the left and top sides.
- An earlier fill keeps clear of a later one's whole outline, even where no copper is left in it.
- A spoke is never wider than its pad's narrower side, and isn't laid if it would end in the gap
  around another pad of its net.
- A track merges with a fill of its own net, with no relief.
- Holes that overlap can cut an island out of a pad. The island stays on the film, but the pad is
  joined to others only by its rim. So a smaller pad on the island is cut off.
- The rings of `--marks` are drawn over the holes, so that no hole hides a short.

### The messages
- Net names are case-sensitive. A pad that connects to nothing needs a net of its own.
- Every message uses the board's coordinates, even with `--mirror`.
- Standard error has fills with no pad, pads with no spoke, parts, spacing, thin rings and
  shorts, in that order.
- A part's warning names its first pad in the file, and then the net's first. These lines follow the
  file's order of the pads that they begin with. Copper without a pad isn't a part.
- For the spacing, the pads are in the file's order, then the pieces of track, and then the mounting
  holes. A line names the earlier of its two first, and the lines are sorted by their first, then
  their second.
- Thin rings are listed in the file's order of holes, and then of pads.
- Shorts are listed from top to bottom, one for each connected place and pair of nets.

### The refusals
- A run gives the first of these refusals that applies, and then writes nothing and lists no warning
  or short:
  1. A mistake in the board's file.
  2. A hole that breaks an edge. The two dots' width that it needs isn't rounded to micrometers.
  3. An output that leads to the board's file, even through a link, `<` or `>>`.
  4. Both outputs lead to the same file that isn't a film, which is `--marks would overwrite FILM`.
  5. An output would replace a file that isn't a film.
  6. A TIFF would be too large.
- If `--marks` leads to the film's file in any other case, it's refused once the film has been
  written. A pipe or a device may be named twice.
- An output's file is looked at again just before it's replaced. If it's no longer a film, it's kept
  and the exit code is 2, even if the other output has been written.
- A picture's format goes by the name that's given, even if that's a link or a pipe. Whether a file
  is a film goes by what's in it, and not by its name.
- A film's header may give any dpi that `--dpi` takes, and from 1 to 1,000,000 dots each way, even
  if no board has that size at that dpi. A TIFF's header includes its lists of strips.
- `/dev/stdout`, `/dev/stderr`, `/dev/fd/1` and `/dev/fd/2` are written even if they're redirected
  to a file that isn't a film. A link to one of them is judged by that file.
