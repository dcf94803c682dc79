// Figures that are filed by the bands that they reach, so that a band only looks at its own.
import ./board { Net }
import ./figure { Figure }
import ./grid { Area, band_height }

// `area` is the part of the film that the figure may cover.
pub data Item { figure: Figure, net: Net?, area: Area }

pub type Layer { film: Area, items: List<Item>, by_band: List<List<u32>> }

pub fn Layer.new(film: Area) -> Layer {
  Layer { film, items: [], by_band: List.filled(film.band_count(), List<u32>()) }
}

pub fn Layer.add(edit self, take figure: Figure, net: Net? = none) {
  area = figure.area().within(@film)
  if area.is_empty() { return }

  for band in area.rows.from / band_height..area.band_count() {
    @by_band[band].push(u32(@items.size))
  }

  @items.push(Item { figure, net, area })
}

// Passes on the items that may reach into `window`, which lies in one band, in the order that they
// were added.
pub inline fn Layer.each_in(self, window: Area, found: fn(Item)) {
  if window.is_empty() { return }
  for index in @by_band[window.rows.from / band_height] {
    item = @items[index]
    if not item.area.within(window).is_empty() { found(item) }
  }
}
