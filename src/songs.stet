// Reads a song's text, and works out which bars are played.
import ./bars { Bar }
import ./fraction
import ./rows
import ./source { Line }

// `bars` has each different bar once, in the order that they're first played, so songs with the
// same hits are equal. `order` has an index into it for each bar that's played.
pub data Song { bars: List<Bar>, order: List<Int> }

// Gives each different bar the next number.
type BarNumbers { numbers: Map<Bar, Int> = Map() }

fn BarNumbers.number(edit self, bar: Bar) -> Int {
  next = @numbers.size
  @numbers.get_or_insert(bar, next)
}

// Splits the lines into blocks of rows. A blank line ends a block.
fn blocks(lines: [Line]) -> List<[Line]> {
  lines.split_where(line => line.text.is_empty()).filter(block => not block.is_empty())
}

pub fn read(input: [u8]) -> Song {
  var played = BarNumbers {}, order = List<Int>()
  lines = source.lines(input)
  for block in blocks(lines) {
    if block.first_where(line => not rows.is_row(line)) is some(line) {
      fail line.mistake("expected a row, such as snare |. x . x|")
    }

    for bar in rows.read_block(block, fraction.whole_bar) { order.push(played.number(bar)) }
  }

  Song { bars: played.numbers.keys(), order }
}
