// Figures that are filed by the bands that they reach, so that a band only looks at its own.
import ./bands
import ../board { Net }
import ./figure { Figure }
import ../grid { Area, no_area }

// `area` is the part of the film that the figure may cover.
pub data Item { figure: Figure, net: Net?, area: Area }

pub type Layer {
  pub readonly bounds: Area,
  items: List<Item>,
  by_band: List<List<u32>>,
  extents: Map<Net, Area> = Map(),
}

// It only keeps what reaches into `bounds`.
pub fn Layer.new(bounds: Area) -> Layer {
  Layer { bounds, items: [], by_band: List.filled(bands.over(bounds).size(), List<u32>()) }
}

pub fn Layer.add(edit self, take figure: Figure, net: Net? = none) {
  area = figure.area().within(@bounds)
  if area.is_empty() { return }

  reached = bands.over(area)
  for band in reached.from..reached.to {
    @by_band[band - bands.over(@bounds).from].push(u32(@items.size))
  }

  if net is some(owner) { @extents[owner] = @extent(owner).hull(area) }
  @items.push(Item { figure, net, area })
}

// Passes on the items that may reach into `window`, which lies in one band, in the order that they
// were added.
pub inline fn Layer.each_in(self, window: Area, found: fn(Item)) {
  if window.within(@bounds).is_empty() { return }
  for index in @by_band[bands.over(window).from - bands.over(@bounds).from] {
    item = @items[index]
    if not item.area.within(window).is_empty() { found(item) }
  }
}

// A rectangle that holds all of a net's items.
pub fn Layer.extent(self, net: Net) -> Area { @extents.get(net) else no_area }

// A rectangle that holds what a net's items cover of `window`, which lies in one band.
pub fn Layer.extent_in(self, window: Area, net: Net) -> Area {
  var extent = no_area
  @each_in(window, item => {
    if item.net == net { extent = extent.hull(item.area.within(window)) }
  })

  extent
}
