// Asks whether any dot of a small window is covered, without working out the whole outline.
import ./grid { Area, Span }
import ./side { Side }

// Crossing the side from left to right adds `weight` to a dot's score.
pub data Step { side: Side, weight: Int }

// Whether any dot of the window scores more than 0, if scores start from `start`.
pub simd fn any_positive(window: Area, steps: [Step], start: Int) -> Bool {
  // In each row, a step up is at its first column or later, and a step down at its last or earlier.
  var best_case = List<(Int, Int)>(), score = start, is_exact = true
  for step in steps {
    rows = step.side.rows.within(window.rows)
    if rows.is_empty() or step.side.columns.from >= window.columns.to { continue }
    is_throughout = rows == window.rows
    is_before = step.side.columns.to <= window.columns.from + 1
    columns = if is_before { step.side.columns } else { step.side.columns_in(rows) }
    if columns.from >= window.columns.to { continue }
    is_exact =
      is_exact and is_throughout and (columns.size() == 1 or columns.to <= window.columns.from + 1)
    if step.weight < 0 and not is_throughout { continue }
    column = if step.weight > 0 { columns.from } else { columns.to - 1 }
    if column <= window.columns.from {
      score += step.weight
    } else if column < window.columns.to {
      best_case.push((column, step.weight))
    }
  }

  // Within a column the steps down come first, so no score is seen that a dot couldn't have.
  best_case.sort()
  for (_, weight) in best_case {
    if score > 0 { break }
    score += weight
  }

  if score <= 0 or is_exact { return score > 0 }
  middle = (window.rows.from + window.rows.to) >> 1
  any_positive(Area { ..window, rows: Span { ..window.rows, to: middle } }, steps, start)
    or any_positive(Area { ..window, rows: Span { ..window.rows, from: middle } }, steps, start)
}
