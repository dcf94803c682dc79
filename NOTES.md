# Notes

## Open questions about the spec
- **What is a "cleared area"?** It's taken to be an area that fills stay out of. It doesn't erase
  pads or tracks, since that could cut a track without a word.
- **Where are touching nets marked?** Not on the film, where a mark would be etched into the board.
  They're listed, and ringed in a separate copy of the film.
- **Which of two overlapping fills wins?** The later one, so that a small fill can follow a ground
  plane. The earlier one keeps clear of its whole outline, even where no copper is left in it.
- **How thin may a fill be?** A neck of one dot counts as a connection, though it may etch away and
  strand what's behind it. The alternative is a minimum width.
- **Should nets that nearly touch be reported?** Pads and tracks that are nearer than the clearance
  aren't, unless their dots touch. One white dot is enough, and may not survive printing.
- **Should a net that's in several parts be reported?** It isn't, even when a track cuts its plane in
  two with a pad on each side. Nor is a fill that's wholly removed, if its net has a pad elsewhere.
- **Should a thin polygon be refused, as a thin track is?** It isn't. So a `clear` slit that falls
  between two rows of dots is lost without a word, and the fill runs across it.
- **May FILM replace a file that isn't a film?** It may, unless that's known to be the board's. So
  `copperfilm top.board bottom.board` and `cat board | copperfilm - board` each cost a board.

## Rules that must always hold
1. My pads and tracks are on the film exactly as I drew them: a dot is black if its center is in one.
2. A fill never comes closer to another net than the clearance.
3. Every piece of fill on the film is connected to a pad of its own net, and no piece that is
   connected is removed.
4. A fill reaches a pad of its net only by narrow spokes, or by a track that I drew.
5. I'm told of every place where different nets touch, and of no other.
6. The mirrored film is an exact reflection, dot for dot.
7. A run that fails never costs me my board file, or leaves half a film under the film's name.

## Other rules that a user would notice
- The film's size is rounded up to whole dots, and a shape that sticks out of it is cut off. The
  mirror reflects that whole film.
- A polygon whose sides cross is filled by the even-odd rule. A dot's center that's exactly on its
  outline is inside on the left and top sides. On a pad's or a track's edge, it's always inside.
- A spoke is never wider than its pad's narrower side, and isn't laid if it would end in the gap
  around another pad of its net.
- A track merges with a fill of its own net, with no relief. It stays even if it reaches no pad.
- Shorts are listed from top to bottom, one for each connected place and pair of nets, in the
  board's coordinates even with `--mirror`.
- A fill whose net has no pad at all gets a warning. Warnings don't change the exit code.
- Net names are case-sensitive. A pad that connects to nothing needs a net of its own.
- An output that leads to the board's file is refused, even through a link, `<` or `>>`. So is
  `--marks` if it leads to the film's, once the film has been written. A pipe or a device may be
  named twice.
- Ctrl-C, SIGTERM or SIGHUP during a save keeps the old file, and leaves no other. SIGKILL or a power
  cut can leave a hidden `.NAME.….saving~`, which the next save of that name removes.
