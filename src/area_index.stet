// Finds which of many rectangles reach into a window. It's a tree whose nodes each hold the bounds
// of 16 children, with rectangles that are near each other under the same node.
import parallel
import ./grid { Area, Span, no_area }

const fan_out = 16

type Bounds = [i32; fan_out]

// A child that isn't there has bounds that no window reaches.
data Node {
  left: Bounds = [i32.max_value(); fan_out],
  top: Bounds = [i32.max_value(); fan_out],
  right: Bounds = [i32.min_value(); fan_out],
  bottom: Bounds = [i32.min_value(); fan_out],
}

// The leaves are the first level, and the root is the last. `order` has the rectangles' numbers, as
// the leaves hold them.
pub type AreaIndex { levels: List<List<Node>>, order: List<u32> }

// Each area has to be empty, or on the film.
pub inline fn AreaIndex.new(count: Size, area_of: pure fn(Int) -> Area) -> AreaIndex {
  order = in_order(parallel.filled_by(count, number => (z_order(area_of(number)), u32(number))))
  AreaIndex.over(nodes_over(order.size, at => area_of(order[at])), order)
}

fn in_order(take keyed: List<(u32, u32)>) -> List<u32> {
  keyed.sort_by_int(((key, _)) => key)
  keyed.map(((_, number)) => number)
}

fn AreaIndex.over(take leaves: List<Node>, take order: List<u32>) -> AreaIndex {
  var levels: List<List<Node>> = [leaves]
  while levels.last() is some(below) and below.size > 1 {
    levels.push(nodes_over(below.size, at => below[at].area()))
  }

  AreaIndex { levels, order }
}

// Interleaves the top 16 of the 20 bits that the middle's column and row can have.
inline fn z_order(area: Area) -> u32 {
  if area.is_empty() { 0 } else { spread(area.columns) | (spread(area.rows) << 1) }
}

inline fn spread(span: Span) -> u32 {
  var bits = u32((span.from + span.to) >> 5)
  bits = (bits | (bits << 8)) & 0x00ff_00ff
  bits = (bits | (bits << 4)) & 0x0f0f_0f0f
  bits = (bits | (bits << 2)) & 0x3333_3333
  (bits | (bits << 1)) & 0x5555_5555
}

inline fn nodes_over(count: Size, area_of: pure fn(Int) -> Area) -> List<Node> {
  parallel.filled_by(count.ceil_div(fan_out), at => {
    var node = Node {}
    for k in 0..min(count - at * fan_out, fan_out) {
      area = area_of(at * fan_out + k)
      if area.is_empty() { continue }
      (node.left[k], node.right[k]) = (i32(area.columns.from), i32(area.columns.to))
      (node.top[k], node.bottom[k]) = (i32(area.rows.from), i32(area.rows.to))
    }

    node
  })
}

fn Node.area(self) -> Area {
  var area = no_area
  for k in 0..fan_out {
    columns = Span { from: @left[k], to: @right[k] }
    area = area.hull(Area { columns, rows: Span { from: @top[k], to: @bottom[k] } })
  }

  area
}

// These are enough for as many rectangles as a u32 can number.
const max_levels = 8

// Adds the numbers of the rectangles that share a dot with the window.
pub simd fn AreaIndex.find(self, window: Area, edit found: List<u32>) {
  if @order.is_empty() or window.is_empty() { return }
  (left, right) = (i32(window.columns.from), i32(window.columns.to))
  (top, bottom) = (i32(window.rows.from), i32(window.rows.to))

  // For each level on the way down, the node that's being searched and its children that are left.
  var nodes = [0; max_levels], children = [u32(0); max_levels], level = @levels.size - 1
  loop {
    node = @levels[level][nodes[level]]
    var met: u32 = 0
    for k in 0..fan_out {
      is_met = (node.left[k] < right)
        & (left < node.right[k])
        & (node.top[k] < bottom)
        & (top < node.bottom[k])
      met |= if is_met { u32(1) << k } else { 0 }
    }

    while level == 0 and met != 0 {
      found.push(@order[nodes[0] * fan_out + met.trailing_zeros()])
      met &= met - 1
    }

    while met == 0 {
      level += 1
      if level == @levels.size { return }
      met = children[level]
    }

    children[level] = met & (met - 1)
    nodes[level - 1] = nodes[level] * fan_out + met.trailing_zeros()
    level -= 1
  }
}
