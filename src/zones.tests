import ./board { Board, Fill, Net, Point }
import ./grid { Grid }
import ./model
import ./samples { Sample }

fn Zone.dots(self, placed: Layout) -> List<List<Int>> {
  film = placed.film
  var dots = List.filled(film.rows.size(), List.filled(film.columns.size(), 0))
  @each_side(placed.edges, film.rows, (it, facing, _) => {
    for y in it.rows.from..it.rows.to {
      for x in max(it.column(y), 0)..film.columns.to { dots[y][x] += facing }
    }
  })

  dots
}

fn expect_zones(sample: Sample) {
  (grid, bare) = (
    Grid { dpi: sample.dpi },
    Board { ..sample.board, pads: [], tracks: [], holes: [], cleared: [] },
  )
  film = grid.film_for(bare)
  placed = Layout.new(bare, grid)
  zones = Zones.new(placed)
  by_fill = zones.fills.map(zone => zone.dots(placed))
  for y in 0..film.rows.to {
    for x in 0..film.columns.to {
      var by_net = [0; 3]
      for index, dots in by_fill {
        by_net[Int(bare.fills[index].net)] += dots[y][x]
        one_dot = Area { columns: Span { from: x, to: x + 1 }, rows: Span { from: y, to: y + 1 } }
        expect dots[y][x] == 0 or zones.fills[index].area.meets(one_dot)
      }

      for net, count in by_net {
        expect count == Int(model.is_room(model.dot_center(x, y), bare, sample.dpi, Net(net)))
      }
    }
  }
}

test "a dot is in one of a net's zones if its fills may go there" (seed: u64) {
  expect_zones(samples.generated(seed))
}

test "a pile of fills is taken out in several rounds" {
  var sample = samples.parsed("board 6 6\nclearance 0\nfill A 0,0 6,0 6,6 0,6\npad B circle 1 1,1")
  for index in 0..60 {
    (x, y) = (i32(index % 8 * 700), i32(index / 8 * 700))
    corners = [Point { x, y }, Point { x: x + 900, y: y + 100 }, Point { x: x + 200, y: y + 400 }]
    sample.board.fills.push(Fill { net: Net(index % 2), corners })
  }

  expect_zones(sample)
}
