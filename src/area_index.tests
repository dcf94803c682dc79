import random

test "an index finds just the areas that a window reaches" (seed: u64) {
  var rng = random.new(seed)
  size = [20, 1000, 500_000][rng.below(3)]
  spans = List.filled_by(2 * (5 + rng.below(400)), _ => {
    from = rng.below(size)
    Span { from, to: from + rng.below(size / [1, 5][rng.below(2)]) }
  })

  all = spans.chunks(2).map(pair => Area { columns: pair[0], rows: pair[1] })
  (windows, areas) = (all[..5], all[5..])
  index = AreaIndex.new(areas.size, number => areas[number])
  for window in windows {
    var found = List<u32>()
    index.find(window, edit found)
    numbers = List.filled_by(areas.size, number => u32(number))
    expect found.sorted() == numbers.filter(number => not areas[number].within(window).is_empty())
  }
}
