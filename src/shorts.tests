import ./grid { Grid }
import ./model
import ./plain/layout as plain_layout
import ./plain/shorts as plain_shorts
import ./samples { Sample }

fn shorts_of(sample: Sample) -> List<Short> {
  find(Layout.new(sample.board, Grid { dpi: sample.dpi }))
}

fn places_in(lines: Str) -> List<Text> {
  shorts_of(samples.parsed("board 20 20\n{lines}")).map(short => short.at.text())
}

test "each place where two nets touch is reported once, at a point in it" (seed: u64) {
  sample = samples.generated(seed)
  shorts = shorts_of(sample)
  var expected_count = 0
  for nets in [(Net(0), Net(1)), (Net(0), Net(2)), (Net(1), Net(2))] {
    corners = shorts.filter(short => short.nets == nets).map(short => {
      ((short.at.x * sample.dpi).ceil_div(25_400), (short.at.y * sample.dpi).ceil_div(25_400))
    })

    for place in model.touching_places(sample.board, sample.dpi, nets.0, nets.1) {
      expect corners.count(corner => place.has(corner)) == 1
      expected_count += 1
    }
  }

  expect shorts.size == expected_count
}

test "tracks that cross twice have two shorts" {
  expect places_in("track A 0.4 0,5 20,5\ntrack B 0.4 3,1 3,9 15,9 15,1")
    == ["3.000,5.000", "15.000,5.000"]
}

// The second band starts at 6.4 mm.
test "pads touch by a side or a corner, even across bands, but not over one white dot" {
  pad = "pad A rect 1 1 5,5.9\npad B rect 1 1"
  expect places_in("{pad} 5,6.9") == ["5.000,6.400"]
  expect places_in("{pad} 6,6.9") == ["5.500,6.400"]
  expect places_in("{pad} 6,5.9") == ["5.500,5.900"]
  expect places_in("{pad} {each("5,7", "6.1,5.9", "6.1,6.9")}").is_empty()
}

test "a net may touch itself" {
  expect places_in("pad A circle 2 5,5\ntrack A 0.4 5,5 9,9").is_empty()
}

test "a pile of pads is one place" {
  expect places_in("pad A circle 2 5,5\npad B circle 2 5,5\n".repeat(40)) == ["5.000,5.000"]
}

test "the shorts are the plain version's, on a finer film too" (seed: u64) {
  coarse = samples.generated(seed)
  sample = Sample { ..coarse, dpi: coarse.dpi * (1 + Int(seed % 8)) }
  expected = plain_shorts.find(plain_layout.Layout.new(sample.board, Grid { dpi: sample.dpi }))
  expect shorts_of(sample) == expected.map(short => Short { nets: short.nets, at: short.at })
}

test "a place is one short even if its pads are in different batches" {
  row = List.filled_by(2 * batch_size, index => "{F64(200 + 3 * index) / 100.0},5").join(" ")
  expect places_in("pad A rect 0.2 0.2 {row}\ntrack B 0.4 0,5 20,5").size == 1
}

test "every pad of a large net is looked at" {
  count = each(batch_size, batch_size + 1, 2 * batch_size + 7)
  centers = List.filled_by(count, index => "{F64(1 + index % 30) / 2.0},{1 + index / 30}").join(" ")
  expect places_in("pad A rect 0.2 0.2 {centers}\npad B rect 0.2 0.2 {centers}").size == count
}
