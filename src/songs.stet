// Reads a song's text, and works out which bars are played.
import ./bars { Bar }
import ./fraction
import ./kits { Kit }
import ./rows
import ./scores { Score }
import ./sheets { Block, Sheet }
import ./source { Line }

// `bars` has each different bar once, in the order that they're first played, so songs with the
// same hits are equal. `order` has an index into it for each bar that's played.
pub data Song { bars: List<Bar>, order: List<Int> }

// Gives each different bar the next number.
type BarNumbers { numbers: Map<Bar, Int> = Map() }
  claim every index, entry in @numbers.entry_list() { entry.value == index }

fn BarNumbers.number(edit self, bar: Bar) -> Int {
  // The number stands for this bar, and the numbers that were given before keep their bars.
  claim @numbers.keys().get(result) == bar
  claim (old @numbers).keys().is_prefix_of(@numbers.keys())
  claim @numbers.size == (old @numbers).size + Int(not (old @numbers).has(bar))

  next = @numbers.size
  @numbers.get_or_insert(bar, next)
}

// This moves the bars, since copying them would double the memory that they take.
fn BarNumbers.into_bars(take self) -> List<Bar> {
  claim result == (old @numbers).keys()

  var bars = List<Bar>()
  for (bar, _) in take @numbers.into_list() { bars.push(bar) }
  bars
}

fn play_in_order(blocks: [Block]) -> Song {
  var played = BarNumbers {}, order = List<Int>()
  for block in blocks {
    if block.heading is :pattern(line) | :fill(line) {
      fail line.mistake("a song with headings needs a play line")
    }

    for bar in rows.read_block(block.rows, fraction.whole_bar) { order.push(played.number(bar)) }
  }

  Song { bars: played.into_bars(), order }
}

fn play_by_name(score: Score) -> Song {
  var played = BarNumbers {}
  numbers = score.cues.flat_map(cue => score.library.bars_of(cue).map(bar => played.number(bar)))
  Song { bars: played.into_bars(), order: score.in_playing_order(numbers) }
}

// What a song plays, and how it was written. One with no play line has no names, and so no score.
pub data Reading { song: Song, score: Score? }

// A song is either plain blocks of rows, or named patterns and play lines. A mixture is refused, so
// that a stray blank line can't cut rows off from their pattern unnoticed.
fn Reading.new(blocks: [Block], take play_lines: List<Line>) -> Reading {
  if play_lines.is_empty() { return Reading { song: play_in_order(blocks), score: none } }
  score = Score(blocks, play_lines)
  Reading { song: play_by_name(score), score }
}

pub fn read(input: [u8]) -> Song {
  Sheet { blocks, play_lines } = sheets.read(input, [])
  Reading(blocks, play_lines).song
}

// The kit's instruments help to notice two rows on one line. An instrument that it lacks is only
// refused if the song has no other mistake.
pub fn read_with_kit(input: [u8], kit: Kit) -> Reading {
  Sheet { blocks, play_lines } = sheets.read(input, kit.reach.keys())
  reading = Reading(blocks, play_lines)
  kit.check_instruments(sheets.row_instruments(blocks) + (reading.score?.library.kept else []))
  reading
}

// A song that's accepted with a kit isn't refused without one, and has the same hits.
pub proof fn kit_changes_no_hit(input: [u8], kit: Kit) {
  claim if read_with_kit(input, kit) returns _ { not read(input) fails _ }
  claim if read_with_kit(input, kit) returns reading and read(input) returns same {
    same == reading.song
  }
}
