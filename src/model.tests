// A slow and plain version of README.md's rules, which asks about one dot at a time. It shares only
// the board's types with the program.
import ./board { Board, Hole, Net, Pad, Point, Track }

// A place in units of which a micrometer has 2 × dpi, and so a dot has 50,800.
pub data Place { x: i128, y: i128 }

pub fn scaled(length: Int, dpi: Int) -> i128 { i128(length) * 2 * dpi }

pub fn place_of(point: Point, dpi: Int) -> Place {
  Place { x: scaled(point.x, dpi), y: scaled(point.y, dpi) }
}

pub fn dot_center(x: Int, y: Int) -> Place {
  Place { x: i128(x) * 50_800 + 25_400, y: i128(y) * 50_800 + 25_400 }
}

fn is_within(dx: i128, dy: i128, distance: i128) -> Bool {
  dx * dx + dy * dy <= distance * distance
}

pub fn is_near_line(place: Place, from: Point, to: Point, dpi: Int, distance: i128) -> Bool {
  (a, b) = (place_of(from, dpi), place_of(to, dpi))
  (dx, dy) = (i128(to.x) - from.x, i128(to.y) - from.y)
  if (place.x - a.x) * dx + (place.y - a.y) * dy <= 0 {
    return is_within(place.x - a.x, place.y - a.y, distance)
  }

  if (place.x - b.x) * dx + (place.y - b.y) * dy >= 0 {
    return is_within(place.x - b.x, place.y - b.y, distance)
  }

  cross = (place.x - a.x) * dy - (place.y - a.y) * dx
  cross * cross <= distance * distance * (dx * dx + dy * dy)
}

pub fn is_near_pad(place: Place, pad: Pad, dpi: Int, distance: i128) -> Bool {
  center = place_of(pad.center, dpi)
  (dx, dy) = ((place.x - center.x).abs(), (place.y - center.y).abs())
  (half_width, half_height) = (scaled(pad.width, dpi) / 2, scaled(pad.height, dpi) / 2)
  match pad.shape {
    :rect => is_within(max(dx - half_width, 0), max(dy - half_height, 0), distance)
    :oval if pad.width >= pad.height =>
      is_within(max(dx - (half_width - half_height), 0), dy, half_height + distance)
    :oval => is_within(dx, max(dy - (half_height - half_width), 0), half_width + distance)
  }
}

pub fn is_near_hole(place: Place, hole: Hole, dpi: Int, distance: i128) -> Bool {
  center = place_of(hole.center, dpi)
  is_within(place.x - center.x, place.y - center.y, scaled(hole.diameter, dpi) / 2 + distance)
}

// Rows of dots, where true is black.
pub type Dots = List<List<Bool>>

fn dots_where(board: Board, dpi: Int, is_black: fn(Int, Int) -> Bool) -> Dots {
  (width, height) = ((board.width * dpi).ceil_div(25_400), (board.height * dpi).ceil_div(25_400))
  List.filled_by(height, y => List.filled_by(width, x => is_black(x, y)))
}

// Whether a pad or a track of one of the chosen nets is within `distance`.
pub fn is_near_drawn(
  place: Place,
  board: Board,
  dpi: Int,
  distance: i128,
  chosen: fn(Net) -> Bool,
) -> Bool {
  board.pads.any(pad => chosen(pad.net) and is_near_pad(place, pad, dpi, distance))
    or board.tracks.any(track => {
      reach = scaled(track.width, dpi) / 2 + distance
      chosen(track.net) and is_near_line(place, track.from, track.to, dpi, reach)
    })
}

// Counts the sides that a ray crosses on its way to the left.
pub fn is_in_polygon(place: Place, corners: [Point], dpi: Int) -> Bool {
  var is_inside = false, a = place_of(corners[corners.size - 1], dpi)
  for corner in corners {
    b = place_of(corner, dpi)
    if (a.y <= place.y) != (b.y <= place.y) {
      side = (place.x - a.x) * (b.y - a.y) - (place.y - a.y) * (b.x - a.x)
      if side == 0 or (side > 0) == (b.y > a.y) { is_inside = not is_inside }
    }

    a = b
  }

  is_inside
}

fn is_near_polygon(place: Place, corners: [Point], dpi: Int, distance: i128) -> Bool {
  for i, corner in corners {
    if is_near_line(place, corner, corners[(i + 1) % corners.size], dpi, distance) { return true }
  }

  is_in_polygon(place, corners, dpi)
}

pub fn is_room(place: Place, board: Board, dpi: Int, net: Net) -> Bool {
  margin = scaled(board.clearance, dpi) + (2 * 50_800 * 50_800).isqrt() + 1
  top = board.fills.find_last_where(
    fill => fill.net == net and is_in_polygon(place, fill.corners, dpi)
  ) else return false
  not board.fills[top..].any(
    fill => fill.net != net and is_near_polygon(place, fill.corners, dpi, margin)
  )
    and not board.cleared.any(corners => is_in_polygon(place, corners, dpi))
    and not is_near_drawn(place, board, dpi, margin, other => other != net)
    and not board.holes.any(
      hole => is_near_hole(place, hole, dpi, margin) and is_mounting(hole, board)
    )
}

// The dots of a net's pads and tracks.
pub fn drawn_copper(board: Board, dpi: Int, net: Net) -> Dots {
  dots_where(board, dpi, (x, y) => is_near_drawn(dot_center(x, y), board, dpi, 0, it => it == net))
}

pub fn is_in_gap(place: Place, board: Board, dpi: Int, net: Net) -> Bool {
  board.pads.any(
    pad => pad.net == net and is_near_pad(place, pad, dpi, scaled(board.relief.gap, dpi))
  )
}

// The dots of the spoke that leaves a pad in one direction, or none if it doesn't fit.
pub fn spoke(board: Board, dpi: Int, pad: Pad, right: Int, down: Int) -> List<(Int, Int)> {
  center = place_of(pad.center, dpi)
  thickness = scaled(min(board.relief.spoke, min(pad.width, pad.height)), dpi)
  gap_end =
    scaled(if down == 0 { pad.width } else { pad.height }, dpi) / 2 + scaled(board.relief.gap, dpi)
  (column, row, reach) = (Int(center.x / 50_800), Int(center.y / 50_800), Int(gap_end / 50_800) + 3)
  var dots = List<(Int, Int)>()
  for y in row - reach..=row + reach {
    for x in column - reach..=column + reach {
      place = dot_center(x, y)
      along = (place.x - center.x) * right + (place.y - center.y) * down
      across = (place.x - center.x) * down + (place.y - center.y) * right
      if not 0 <= along <= gap_end + 50_800 or 2 * across.abs() > thickness { continue }
      if is_near_pad(place, pad, dpi, 0) { continue }
      if not is_room(place, board, dpi, pad.net) { return [] }
      if along > gap_end and is_in_gap(place, board, dpi, pad.net) { return [] }
      dots.push((x, y))
    }
  }

  dots
}

pub fn is_drilled(place: Place, board: Board, dpi: Int) -> Bool {
  board.holes.any(hole => is_near_hole(place, hole, dpi, 0))
}

// Whether it's in a hole, and not in the copper around a pilot mark.
pub fn is_shown_drilled(place: Place, board: Board, dpi: Int) -> Bool {
  board.holes.any(hole => {
    is_near_hole(place, hole, dpi, 0)
      and (is_mounting(hole, board)
        or is_near_hole(place, Hole { ..hole, diameter: board.pilot else hole.diameter }, dpi, 0))
  })
}

fn after_drilling(dots: Dots, board: Board, dpi: Int) -> Dots {
  dots_where(board, dpi, (x, y) => dots[y][x] and not is_drilled(dot_center(x, y), board, dpi))
}

// The dots of `copper` that a walk from one of the net's pads can reach after drilling.
pub fn connected(copper: Dots, board: Board, dpi: Int, net: Net) -> Dots {
  pads = drawn_copper(Board { ..board, tracks: [] }, dpi, net)
  walk(after_drilling(copper, board, dpi), from: after_drilling(pads, board, dpi))
}

fn walk(copper: Dots, from: Dots) -> Dots {
  var reached = copy from, todo = List<(Int, Int)>()
  for y, row in reached {
    for x, is_pad in row {
      if is_pad { todo.push((x, y)) }
    }
  }

  while todo.pop() is some((from_x, from_y)) {
    for (x, y) in [
      (from_x - 1, from_y),
      (from_x + 1, from_y),
      (from_x, from_y - 1),
      (from_x, from_y + 1),
    ] {
      if 0 <= y < copper.size and 0 <= x < copper[y].size and copper[y][x] and not reached[y][x] {
        reached[y][x] = true
        todo.push((x, y))
      }
    }
  }

  reached
}

fn all_copper(board: Board, dpi: Int, net: Net) -> Dots {
  drawn = drawn_copper(board, dpi, net)
  var copper = dots_where(board, dpi, (x, y) => {
    place = dot_center(x, y)
    drawn[y][x] or is_room(place, board, dpi, net) and not is_in_gap(place, board, dpi, net)
  })

  for pad in board.pads.filter(pad => pad.net == net) {
    for (right, down) in [(1, 0), (-1, 0), (0, 1), (0, -1)] {
      for (x, y) in spoke(board, dpi, pad, right, down) { copper[y][x] = true }
    }
  }

  reached = connected(copper, board, dpi, net)
  dots_where(board, dpi, (x, y) => drawn[y][x] or reached[y][x])
}

pub fn film(board: Board, dpi: Int) -> Dots {
  nets = List.filled_by(board.nets.size, net => all_copper(board, dpi, Net(net)))
  dots_where(
    board,
    dpi,
    (x, y) => nets.any(dots => dots[y][x]) and not is_shown_drilled(dot_center(x, y), board, dpi),
  )
}

// The positions of each pad that's joined to no earlier one of its net, and of that net's first.
pub fn breaks(board: Board, dpi: Int) -> List<(Int, Int)> {
  nets = List.filled_by(
    board.nets.size,
    net => after_drilling(all_copper(board, dpi, Net(net)), board, dpi),
  )
  var reached = List<Dots>(), found = List<(Int, Int)>()
  for index, pad in board.pads {
    own = dots_where(board, dpi, (x, y) => is_near_pad(dot_center(x, y), pad, dpi, 0))
    rim = dots_where(board, dpi, (x, y) => {
      own[y][x]
        and [(x - 1, y), (x + 1, y), (x, y - 1), (x, y + 1)].any(
          ((a, b)) => own.get(b)?.get(a) != true
        )
    })

    reached.push(walk(nets[Int(pad.net)], from: rim))
    earlier = List.filled_by(index, at => at).filter(at => board.pads[at].net == pad.net)
    if earlier.first() is some(first) and not earlier.any(at => reached[at] == reached[index]) {
      found.push((index, first))
    }
  }

  found
}

// The places where two nets touch. Each is a connected set of corners that both have a dot at.
pub fn touching_places(board: Board, dpi: Int, a: Net, b: Net) -> List<Set<(Int, Int)>> {
  var left =
    corners_of(drawn_copper(board, dpi, a)).intersection(corners_of(drawn_copper(board, dpi, b)))
  var places = List<Set<(Int, Int)>>()
  for start in left.keys() {
    var place = Set<(Int, Int)>(), todo: List<(Int, Int)> = [start]
    while todo.pop() is some((x, y)) {
      if not left.has((x, y)) { continue }
      _ = left.swap_remove((x, y))
      place.add((x, y))
      for step in 0..9 { todo.push((x + step % 3 - 1, y + step / 3 - 1)) }
    }

    if place.size > 0 { places.push(place) }
  }

  places
}

fn corners_of(dots: Dots) -> Set<(Int, Int)> {
  var corners = Set<(Int, Int)>()
  for y, row in dots {
    for x, is_black in row {
      if is_black {
        corners.extend([(x, y), (x + 1, y), (x, y + 1), (x + 1, y + 1)])
      }
    }
  }

  corners
}

pub type Drawn = pad(Pad) | track(Track)

pub fn all_drawn(board: Board) -> List<Drawn> {
  board.pads.map(it => Drawn.pad(it)) + board.tracks.map(it => Drawn.track(it))
}

// It's all that's within a radius of a polygon, which may be flat. These are that polygon's corners
// and the radius, as places at 1 dpi.
fn core_of(it: Drawn) -> (List<Place>, i128) {
  match it {
    :track(track) => ([place_of(track.from, 1), place_of(track.to, 1)], track.width)
    :pad(pad) => {
      center = place_of(pad.center, 1)
      radius = i128(if pad.shape is :rect { 0 } else { min(pad.width, pad.height) })
      corners = [(-1, -1), (1, -1), (1, 1), (-1, 1)].map(((right, down)) => Place {
        x: center.x + right * (pad.width - radius),
        y: center.y + down * (pad.height - radius),
      })

      (corners, radius)
    }
  }
}

fn sides_of(corners: [Place]) -> List<(Place, Place)> {
  List.filled_by(corners.size, at => (corners[at], corners[(at + 1) % corners.size]))
}

// Its sign says which side of the line the place is on.
fn turn(from: Place, to: Place, place: Place) -> i128 {
  (to.x - from.x) * (place.y - from.y) - (to.y - from.y) * (place.x - from.x)
}

fn is_nearer(place: Place, from: Place, to: Place, distance: i128) -> Bool {
  (dx, dy, x, y) = (to.x - from.x, to.y - from.y, place.x - from.x, place.y - from.y)
  if not 0 < x * dx + y * dy < dx * dx + dy * dy { return x * x + y * y < distance * distance }
  turn(from, to, place) * turn(from, to, place) < distance * distance * (dx * dx + dy * dy)
}

// Whether a corner of one polygon is inside the other or too near its outline, or their sides
// cross.
fn comes_near(own: [Place], other: [Place], distance: i128) -> Bool {
  sides_of(own).any(((a, b)) => {
    sides_of(other).all(((c, d)) => turn(c, d, a) > 0) or sides_of(other).any(((c, d)) => {
      is_nearer(a, c, d, distance)
        or turn(a, b, c) * turn(a, b, d) < 0 and turn(c, d, a) * turn(c, d, b) < 0
    })
  })
}

// The spacing has to be more than 0.
pub fn are_too_near(a: Drawn, b: Drawn, spacing: Int) -> Bool {
  ((a_core, a_radius), (b_core, b_radius)) = (core_of(a), core_of(b))
  distance = a_radius + b_radius + scaled(spacing, 1)
  comes_near(a_core, b_core, distance) or comes_near(b_core, a_core, distance)
}

fn Drawn.net(self) -> Net {
  match self {
    :pad(pad) => pad.net
    :track(track) => track.net
  }
}

// Each two positions in `all_drawn` that get a warning. The holes' positions come after those.
pub fn narrow_gaps(board: Board, dpi: Int) -> List<(Int, Int)> {
  var found = List<(Int, Int)>()
  for first, a in all_drawn(board) {
    for second, b in all_drawn(board) {
      if first >= second or a.net() == b.net() or board.spacing == 0 { continue }
      if are_too_near(a, b, board.spacing)
          and touching_places(board, dpi, a.net(), b.net()).is_empty() {
        found.push((first, second))
      }
    }

    for index, hole in board.holes {
      (width, center) = (hole.diameter, hole.center)
      round = Drawn.pad(Pad { net: a.net(), shape: :oval, width, height: width, center })
      if board.spacing > 0 and is_mounting(hole, board) and are_too_near(a, round, board.spacing) {
        found.push((first, all_drawn(board).size + index))
      }
    }
  }

  found
}

pub fn touches(hole: Hole, pad: Pad) -> Bool {
  is_near_pad(place_of(hole.center, 1), pad, 1, hole.diameter)
}

pub fn is_mounting(hole: Hole, board: Board) -> Bool {
  not board.pads.any(pad => touches(hole, pad))
}

// Whether the pad has all that's within `width` of the hole.
pub fn is_inside(hole: Hole, pad: Pad, dpi: Int, width: i128) -> Bool {
  (center, reach) = (place_of(hole.center, dpi), scaled(hole.diameter, dpi) / 2 + width)
  has_extremes = [(1, 0), (-1, 0), (0, 1), (0, -1)].all(((right, down)) => {
    is_near_pad(Place { x: center.x + right * reach, y: center.y + down * reach }, pad, dpi, 0)
  })

  has_extremes and (pad.shape is :rect or is_near_pad(center, pad, dpi, -reach))
}

// The line of the first hole that breaks an edge, and the position of the pad unless it's the
// board's edge.
pub fn first_fault(board: Board, dpi: Int) -> (Int, Int?)? {
  for hole in board.holes {
    (center, reach) = (place_of(hole.center, dpi), scaled(hole.diameter, dpi) / 2 + 2 * 50_800)
    if not reach <= center.x <= scaled(board.width, dpi) - reach
        or not reach <= center.y <= scaled(board.height, dpi) - reach {
      return (hole.line, none)
    }

    for index, pad in board.pads {
      if touches(hole, pad) and not is_inside(hole, pad, dpi, 2 * 50_800) {
        return (hole.line, index)
      }
    }
  }

  none
}

// Each hole and the position of each pad that gets a warning with it.
pub fn thin_rings(board: Board) -> List<(Hole, Int)> {
  var found = List<(Hole, Int)>()
  for hole in board.holes {
    for index, pad in board.pads {
      if board.ring > 0
          and touches(hole, pad)
          and not is_inside(hole, pad, 1, scaled(board.ring, 1)) {
        found.push((hole, index))
      }
    }
  }

  found
}

// The picture of `--marks`, in which each dot goes by the nearest short alone. A ring is 0.3 mm of
// black, between two of white, and the black begins 2 mm out. It's larger on a coarse film.
pub fn is_marked_black(x: Int, y: Int, is_copper: Bool, shorts: [Point], dpi: Int) -> Bool {
  center = dot_center(x, y)
  offsets = shorts.map(at => (place_of(at, dpi).x - center.x, place_of(at, dpi).y - center.y))
  (dx, dy) = offsets.min_by(((dx, dy)) => dx * dx + dy * dy) else return is_copper
  width = max(scaled(300, dpi), 2 * 50_800)
  radius = max(scaled(2000, dpi), 3 * width)
  if is_within(dx, dy, radius - width) or not is_within(dx, dy, radius + 2 * width) {
    return is_copper
  }

  is_within(dx, dy, radius + width) and not is_within(dx, dy, radius)
}
