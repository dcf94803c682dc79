// Works out the copper of one net's fills.
import ./board { Net }
import ./canvas { Canvas }
import ./layout { Layout }
import ./region { Region }

pub data Pour { net: Net, copper: Region }

pub fn Pour.new(layout: Layout, net: Net) -> Pour { Pour { net, copper: room_for(layout, net) } }

// Where the net's fills may go: inside their outlines, and clear of every other net.
fn room_for(layout: Layout, net: Net) -> Region {
  Region.draw(layout.outlines.extent(net), band => {
    window = layout.outlines.extent_in(band, net)
    var canvas = Canvas.new(window)

    // Going in order lets a later fill clear an earlier one.
    layout.outlines.each_in(window, item => {
      if item.net != net {
        canvas.stamp(item.figure, :white)
      } else if item.figure is :polygon(_) {
        canvas.stamp(item.figure, :black)
      }
    })

    layout.margins.each_in(window, item => {
      if item.net != net { canvas.stamp(item.figure, :white) }
    })

    canvas.runs()
  })
}
