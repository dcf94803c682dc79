// Works out the copper of one net's fills.
import parallel
import ../board { Net, Pad }
import ./canvas { Canvas }
import ./figure { Figure }
import ../grid { Area, Dot, Span }
import ./layer { Layer }
import ./layout { Layout }
import ./region { Region }
import ./spoke

// `copper` is the net's fills and spokes, with the pads and tracks that join them up.
// `spokeless` is the pads that are in a fill, but have no room for any spoke.
pub data Pour { net: Net, copper: Region, spokeless: List<Pad> }

// `pads` is the net's own pads.
pub fn Pour.new(layout: Layout, net: Net, pads: [Pad]) -> Pour {
  // A track can connect a fill to a pad that's far outside it.
  extent = layout.outlines.extent(net).hull(layout.copper.extent(net))
  room = room_for(layout, net, extent)
  gaps = gaps_around(layout, net, pads)

  var spokes = Layer.new(layout.outlines.extent(net)), spokeless = List<Pad>()
  by_pad = parallel.map(pads, pad => spoke.fitting(pad, layout.relief, layout.grid, room, gaps))
  for index, pad in pads {
    for body in by_pad[index] { spokes.add(Figure.of_area(body)) }
    if by_pad[index].is_empty() and is_in(Figure.of_pad(pad, layout.grid), room) {
      spokeless.push(pad)
    }
  }

  var copper = take room
  copper.redraw(extent, (band, room_in_band) => {
    window = layout.outlines.extent_in(band, net).hull(layout.copper.extent_in(band, net))
    var canvas = Canvas.new(window)
    canvas.paint(room_in_band, :black)
    canvas.paint(gaps.band_at(band.rows.from), :white)
    spokes.each_in(window, item => canvas.stamp(item.figure, :black))
    layout.copper.each_in(window, item => {
      if item.net == net { canvas.stamp(item.figure, :black) }
    })

    layout.holes.each_in(window, item => canvas.stamp(item.figure, :white))
    canvas.runs()
  })

  copper.keep_connected(pads.map(pad => last_dot_of(pad, layout)))
  Pour { net, copper, spokeless }
}

// Holes leave a pad's rim in one piece. This is the dot of it that's to the right of the center.
fn last_dot_of(pad: Pad, layout: Layout) -> Dot {
  var last = layout.dot_at(pad.center)
  Figure.of_pad(pad, layout.grid).each_span(Span { from: last.y, to: last.y + 1 }, (_, span) => {
    last.x = min(span.to, layout.film.columns.to) - 1
  })

  last
}

// Where the net's fills may go: inside their outlines, and clear of every other net.
fn room_for(layout: Layout, net: Net, extent: Area) -> Region {
  Region.draw(extent, band => {
    window = layout.outlines.extent_in(band, net)
    var canvas = Canvas.new(window)

    // Going in order lets a later fill clear an earlier one.
    layout.outlines.each_in(window, item => {
      if item.net != net {
        canvas.stamp(item.figure, :white)
      } else if item.figure is :polygon(_) {
        canvas.stamp(item.figure, :black)
      }
    })

    layout.margins.each_in(window, item => {
      if item.net != net { canvas.stamp(item.figure, :white) }
    })

    canvas.runs()
  })
}

// The pads, grown by the relief's gap.
fn gaps_around(layout: Layout, net: Net, pads: [Pad]) -> Region {
  var grown = Layer.new(layout.outlines.extent(net))
  gap = layout.grid.fine(layout.relief.gap)
  for pad in pads { grown.add(Figure.of_pad(pad, layout.grid, gap), net) }

  Region.draw(grown.extent(net), band => {
    window = grown.extent_in(band, net)
    var canvas = Canvas.new(window)
    grown.each_in(window, item => canvas.stamp(item.figure, :black))
    canvas.runs()
  })
}

// Whether any of the figure's dots is in the region.
fn is_in(figure: Figure, region: Region) -> Bool {
  var is_met = false
  figure.each_span(figure.area().rows, (y, span) => { is_met = is_met or region.meets(y, span) })
  is_met
}
