// Reads a song's text, and works out which bars are played.
import ./bars { Bar }
import ./fill_headings
import ./form
import ./fraction
import ./libraries { Cue, Library }
import ./play
import ./rows
import ./sheets { Block, Sheet }
import ./source { Line }

// `bars` has each different bar once, in the order that they're first played, so songs with the
// same hits are equal. `order` has an index into it for each bar that's played.
pub data Song { bars: List<Bar>, order: List<Int> }

// Gives each different bar the next number.
type BarNumbers { numbers: Map<Bar, Int> = Map() }
  claim every index, entry in @numbers.entry_list() { entry.value == index }

fn BarNumbers.number(edit self, bar: Bar) -> Int {
  // The number stands for this bar, and the numbers that were given before keep their bars.
  claim @numbers.keys().get(result) == bar
  claim (old @numbers).keys().is_prefix_of(@numbers.keys())
  claim @numbers.size == (old @numbers).size + Int(not (old @numbers).has(bar))

  next = @numbers.size
  @numbers.get_or_insert(bar, next)
}

// A row's instrument, or those that a fill's heading keeps.
pub fn instruments_on(line: Line) -> List<Text> {
  if rows.is_row(line) { return [rows.instrument_of(line)] }
  (keyword, rest) = sheets.cut_keyword(line)
  if keyword == "fill" { fill_headings.read(rest).kept.keys() } else { [] }
}

fn play_in_order(blocks: [Block]) -> Song {
  var played = BarNumbers {}, order = List<Int>()
  for block in blocks {
    if block.heading is :pattern(line) | :fill(line) {
      fail line.mistake("a song with headings needs a play line")
    }

    for bar in rows.read_block(block.rows, fraction.whole_bar) { order.push(played.number(bar)) }
  }

  Song { bars: played.numbers.keys(), order }
}

fn play_by_name(sheet: Sheet) -> Song {
  library = Library(sheet.blocks)
  var played = BarNumbers {}
  order = play.read(
    sheet.play_lines,
    (line, word) => library.bars_of(library.read_cue(line, word)).map(bar => played.number(bar)),
  )

  Song { bars: played.numbers.keys(), order: form.expand(order.parts) }
}

// A song is either plain blocks of rows, or named patterns and play lines. A mixture is refused, so
// that a stray blank line can't cut rows off from their pattern unnoticed. A kit's instruments
// help to notice two rows on one line.
pub fn read(input: [u8], kit_instruments: [Text] = []) -> Song {
  lines = source.lines(input)
  rows.check_none_are_joined(lines, kit_instruments)
  sheet = Sheet(lines)
  if sheet.play_lines.is_empty() { play_in_order(sheet.blocks) } else { play_by_name(sheet) }
}

// A song that's accepted with a kit isn't refused without one, and has the same hits.
pub proof fn kit_changes_no_hit(input: [u8], kit_instruments: [Text]) {
  claim if read(input, kit_instruments) returns _ { not read(input) fails _ }
  claim if read(input, kit_instruments) returns song and read(input) returns same { same == song }
}

// A song in its writer's own names. `cues` has each different cue once, in the order that they're
// first played, and `order` has an index into it for each bar that's played.
pub data Score {
  library: Library,
  play_lines: List<Line>,
  sections: List<play.Section>,
  cues: List<Cue>,
  order: List<Int>,
}

// Reads a song that `read` has accepted. One with no play line has no names, and so no score.
pub fn read_score(input: [u8]) -> Score? {
  Sheet { blocks, play_lines } = Sheet(source.lines(input))
  if play_lines.is_empty() { return none }

  library = Library(blocks)
  var numbers = Map<Cue, Int>()
  order = play.read(play_lines, (line, word) => {
    cue = library.read_cue(line, word)
    next = numbers.size
    List.filled(library.patterns[cue.pattern].size, numbers.get_or_insert(cue, next))
  })

  Score {
    library,
    play_lines,
    sections: order.sections,
    cues: numbers.keys(),
    order: form.expand(order.parts),
  }
}
