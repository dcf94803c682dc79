# Notes

## Open questions about the spec
- **What is a "cleared area"?** It's taken to be an area that fills stay out of. It doesn't erase
  pads or tracks, since that could cut a track without a word.
- **Where are touching nets marked?** Not on the film, where a mark would be etched into the board.
  They're listed, and ringed in a separate copy of the film.
- **Which of two overlapping fills wins?** The later one, so that a small fill can follow a ground
  plane. The earlier one keeps clear of its whole outline, even where no copper is left in it.

## Rules that must always hold
1. My pads and tracks are on the film exactly as I drew them: a dot is black if its center is in one.
2. A fill never comes closer to another net than the clearance.
3. Every piece of fill on the film is connected to a pad of its own net, and no piece that is
   connected is removed.
4. A fill reaches a pad of its net only by narrow spokes, or by a track that I drew.
5. I'm told of every place where different nets touch, and of no other.
6. The mirrored film is an exact reflection, dot for dot.
7. A run that fails never costs me my board file, or leaves half a film under the film's name.
