// Lays a bar's rows out in columns, so that what sounds together is in the same column. A fill's
// span is stretched to the width of a bar.
import ./bars { Hit }
import ./fraction { Fraction, Span }

const usual_width = 48  // Most subdivisions divide this evenly.
const finest_grid = 96  // Thirty-second notes and their triplets.

// Text that begins in the column for `time`. It's always ASCII.
pub data Cell { time: Fraction, text: Text }

// The fewest equal steps of the span that have all of these times, unless that's too many to read.
fn common_steps(span: Span, times: [Fraction]) -> Int? {
  var steps = 1
  for time in times {
    needed = try span.steps_for(time)
    steps = try (steps / steps.gcd(needed)).checked_mul(needed)
    if steps > finest_grid { return none }
  }

  // In a very fine span even a few steps need more than 64 bits, and a song can't have those.
  if span.step(0, steps) is none { none } else { steps }
}

// Writes one instrument's hits as steps, or else as timed hits.
pub fn cells(span: Span, hits: [Hit]) -> List<Cell> {
  steps = common_steps(span, hits.map(hit => hit.time))
    else return hits.map(hit => Cell { time: hit.time, text: "{hit.mark}@{hit.time} " })
  marks = Map.of(hits, hit => (hit.time, hit.mark))
  List.filled_by(steps, index => {
    time = span.step(index, steps) else panic("these steps were found to fit")
    Cell { time, text: "{marks.get(time) else '.'}" }
  })
}

pub type Grid { columns: Map<Fraction, Int>, width: Int }

// The spacing is to scale if the cells have a readable grid in common. Otherwise it's as near as it
// can be while each time has a column of its own, in order.
pub fn Grid.new(span: Span, cells: [Cell]) -> Grid {
  var times = List<Fraction>(), widths = Map<Fraction, Int>()
  for time, together in cells.group_by(cell => cell.time) {
    times.push(time)
    for cell in together { widths[time] = max(widths.get(time) else 0, cell.text.size) }
  }

  times.sort_with((a, b) => a.is_before(b))
  scale = if common_steps(span, times) is some(steps) {
    usual_width.round_up(steps)
  } else {
    usual_width
  }

  var columns = Map<Fraction, Int>(), free = 0
  for time in times {
    column = max(free, span.column_of(time, scale))
    columns[time] = column
    free = column + widths[time]
  }

  Grid { columns, width: max(free, scale) }
}

// The cells have to be in order, and at times that the grid was made for.
pub fn Grid.draw(self, cells: [Cell]) -> Text {
  var line = ""
  for cell in cells {
    line.add(" ".repeat(@columns[cell.time] - line.size))
    line.add(cell.text)
  }

  line.pad_end(@width)
}
