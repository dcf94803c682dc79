// Finds which of many rectangles reach into a window. It's a tree whose nodes each hold the bounds
// of eight children, with rectangles that are near each other under the same node.
import ./grid { Area, Span, no_area }

const fan_out = 8

type Bounds = [i32; fan_out]

// A child that isn't there has bounds that no window reaches.
data Node {
  left: Bounds = [i32.max_value(); fan_out],
  top: Bounds = [i32.max_value(); fan_out],
  right: Bounds = [i32.min_value(); fan_out],
  bottom: Bounds = [i32.min_value(); fan_out],
}

// The leaves are the first level, and the root is the last. `order` has the rectangles' numbers, as
// the leaves hold them.
pub type AreaIndex { levels: List<List<Node>>, order: List<u32> }

// Each area has to be empty, or on the film.
pub fn AreaIndex.new(count: Size, area_of: fn(Int) -> Area) -> AreaIndex {
  var keyed = List<(u32, u32)>()
  keyed.reserve(count)
  for number in 0..count {
    area = area_of(number)
    if not area.is_empty() { keyed.push((z_order(area), u32(number))) }
  }

  keyed.sort_by_int(((key, _)) => key)
  order = keyed.map(((_, number)) => number)
  var levels: List<List<Node>> = [nodes_over(order.size, at => area_of(order[at]))]
  while levels.last() is some(below) and below.size > 1 {
    levels.push(nodes_over(below.size, at => below[at].area()))
  }

  AreaIndex { levels, order }
}

// Interleaves the top 16 of the 20 bits that the middle's column and row can have.
inline fn z_order(area: Area) -> u32 { spread(area.columns) | (spread(area.rows) << 1) }

inline fn spread(span: Span) -> u32 {
  var bits = u32((span.from + span.to) >> 5)
  bits = (bits | (bits << 8)) & 0x00ff_00ff
  bits = (bits | (bits << 4)) & 0x0f0f_0f0f
  bits = (bits | (bits << 2)) & 0x3333_3333
  (bits | (bits << 1)) & 0x5555_5555
}

inline fn nodes_over(count: Size, area_of: fn(Int) -> Area) -> List<Node> {
  var nodes = List.filled(count.ceil_div(fan_out), Node {})
  for at in 0..count {
    (area, k) = (area_of(at), at % fan_out)
    edit node = nodes[at / fan_out]
    (node.left[k], node.right[k]) = (i32(area.columns.from), i32(area.columns.to))
    (node.top[k], node.bottom[k]) = (i32(area.rows.from), i32(area.rows.to))
  }

  nodes
}

fn Node.area(self) -> Area {
  var area = no_area
  for k in 0..fan_out {
    columns = Span { from: @left[k], to: @right[k] }
    area = area.hull(Area { columns, rows: Span { from: @top[k], to: @bottom[k] } })
  }

  area
}

// Adds the numbers of the rectangles that share a dot with the window.
pub fn AreaIndex.find(self, window: Area, edit found: List<u32>) {
  if not @order.is_empty() and not window.is_empty() {
    @find_under(@levels.size - 1, 0, window, edit found)
  }
}

simd fn AreaIndex.find_under(self, level: Int, at: Int, window: Area, edit found: List<u32>) {
  node = @levels[level][at]
  (left, right) = (i32(window.columns.from), i32(window.columns.to))
  (top, bottom) = (i32(window.rows.from), i32(window.rows.to))
  var met: u32 = 0
  for k in 0..fan_out {
    is_met = (node.left[k] < right)
      & (left < node.right[k])
      & (node.top[k] < bottom)
      & (top < node.bottom[k])
    met |= if is_met { u32(1) << k } else { 0 }
  }

  while met != 0 {
    child = at * fan_out + met.trailing_zeros()
    met &= met - 1
    if level == 0 {
      found.push(@order[child])
    } else {
      @find_under(level - 1, child, window, edit found)
    }
  }
}
