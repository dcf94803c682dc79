import random
import ./board { Board, Length }
import ./model
import ./samples { Sample }

fn gaps_of(sample: Sample) -> List<(Int, Int)> {
  var found = List<(Int, Int)>()
  sample.film()
    .each_narrow_gap(gaps => found.append(gaps.map(it => (Int(it.first), Int(it.second)))))
  found
}

test "the narrow gaps are the model's" (seed: u64) {
  var rng = random.new(seed)
  generated = samples.generated(seed)
  spacing = Length(rng.below([2, 300, 3000, 30_000][rng.below(4)]))
  sample = Sample { ..generated, board: Board { ..generated.board, spacing } }
  expect gaps_of(sample) == model.narrow_gaps(sample.board, sample.dpi)
}

fn gaps_in(lines: Str) -> List<(Int, Int)> { gaps_of(samples.parsed("board 50 50\n{lines}")) }

// Both pads can stop just short of a dot's center, which leaves their dots furthest apart.
test "a gap is found wherever the dots fall" {
  (edge, gap) = (each(2000, 2049, 2050, 2051), each(102, 150, 199, 200, 202, 299))
  (a, b) = (F64(edge - 500) / 1000.0, F64(edge + gap + 500) / 1000.0)
  (first, second) = each(("{a},5", "{b},5"), ("{b},5", "{a},5"), ("5,{a}", "5,{b}"))
  pads = "pad A rect 1 1 {first}\npad B rect 1 1 {second}"
  expect gaps_in("spacing {F64(gap + 1) / 1000.0}\n{pads}") == [(0, 1)]
  expect gaps_in("spacing {F64(gap) / 1000.0}\n{pads}").is_empty()
}

test "a spacing of 0 turns the check off" {
  // They overlap between two rows of dots, so they have no short.
  pads = "pad A circle 0.31 5,5\npad B circle 0.31 5.3,5"
  expect gaps_in("spacing 0.001\n{pads}") == [(0, 1)]
  expect gaps_in("spacing 0\n{pads}").is_empty()
}

test "two nets that have a short get no warning, but others still do" {
  pads = "pad A rect 1 1 2,2\npad B rect 1 1 3.1,2\npad C rect 1 1 4.2,2"
  expect gaps_in(pads) == [(0, 1), (1, 2)]
  expect gaps_in("{pads}\ntrack B 1 9,9 12,9\ntrack A 1 9,9 9,12") == [(1, 2)]
}

test "a mounting hole may be just the spacing from a pad or a track" {
  (copper, center) = each(("pad A rect 2 2 3,5", "4.6,6.8"), ("track A 1 1,1 9,7", "4.1,5.2"))
  expect gaps_in("spacing 0.5\nhole 1 {center}\n{copper}").is_empty()
  expect gaps_in("spacing 0.501\nhole 1 {center}\n{copper}") == [(0, 1)]
}

test "holes aren't measured against each other, nor a pad's hole against anything" {
  expect gaps_in("hole 2 5,5 5,5 6,5 8.1,5").is_empty()
  expect gaps_in("spacing 1\npad A circle 2 5,5\ntrack A 1 5,5 9,5\nhole 1 5,5").is_empty()
}

test "holes come after the tracks, and a short doesn't hide them" {
  lines = "hole 1 9,9 5,5\ntrack A 1 1,5 9,5 9,9\ntrack B 1 5,1 5,9\npad C rect 1 1 2,6.1"
  expect gaps_in(lines) == [(0, 1), (1, 5), (2, 4), (3, 5)]
  expect gaps_in("{lines}\nspacing 0").is_empty()
}

test "every item of a large board is looked at" {
  count = items_per_batch * batches_per_round + items_per_batch + 2
  pads = List.filled_by(
    count,
    at => "pad N{at} rect 0.2 0.2 {F64(1 + at % 99 * 3) / 10.0},{1 + at / 99}",
  )
  expect gaps_in(pads.join("\n"))
    == List.filled_by(count - 1, at => (at, at + 1)).filter(it => it.1 % 99 > 0)
}
