// Reads a song's text, and works out which bars are played.
import ./bars { Bar, Fill, Hit }
import ./form
import ./fraction { Span }
import ./play
import ./rows
import ./source { Line }

// `bars` has each different bar once, in the order that they're first played, so songs with the
// same hits are equal. `order` has an index into it for each bar that's played.
pub data Song { bars: List<Bar>, order: List<Int> }

// Gives each different bar the next number.
type BarNumbers { numbers: Map<Bar, Int> = Map() }
  claim every index, entry in @numbers.entry_list() { entry.value == index }

fn BarNumbers.number(edit self, bar: Bar) -> Int {
  // The number stands for this bar, and the numbers that were given before keep their bars.
  claim @numbers.keys().get(result) == bar
  claim (old @numbers).keys().is_prefix_of(@numbers.keys())
  claim @numbers.size == (old @numbers).size + Int(not (old @numbers).has(bar))

  next = @numbers.size
  @numbers.get_or_insert(bar, next)
}

// Rows that are played together, with the line that names them, less its keyword. A block that
// follows `then` has more of a pattern's bars, and that pattern's line.
type Block { heading: Heading, rows: List<Line> = [] }
type Heading = unnamed | pattern(Line) | more_of(Line) | fill(Line)

// A song's lines, sorted by what they're for.
type Sheet { blocks: List<Block> = [], play_lines: List<Line> = [] }

fn cut_keyword(line: Line) -> (Str, Line) {
  keyword = line.text.words().first() else ""
  (keyword, Line { number: line.number, text: line.text.trim_prefix(keyword).trim() })
}

fn Sheet.new(lines: [Line]) -> Sheet {
  var sheet = Sheet {}, in_block = false
  for line in lines {
    if rows.is_row(line) {
      if not in_block { sheet.blocks.push(Block { heading: :unnamed }) }
      sheet.blocks[sheet.blocks.size - 1].rows.push(line)
      in_block = true
      continue
    }

    if line.text == "then" {
      above = if in_block { sheet.blocks[sheet.blocks.size - 1].heading } else { Heading.unnamed }
      :pattern(name) | :more_of(name) = above
        else fail line.mistake("then can only come inside a pattern, with no blank line above it")
      sheet.blocks.push(Block { heading: :more_of(name) })
      continue
    }

    (keyword, rest) = cut_keyword(line)
    in_block = keyword is "pattern" | "fill"
    match keyword {
      "" => {}
      "pattern" => sheet.blocks.push(Block { heading: :pattern(rest) })
      "fill" => sheet.blocks.push(Block { heading: :fill(rest) })
      "play" => sheet.play_lines.push(rest)
      else => fail line.mistake("expected pattern, fill, play or a row such as snare |. x . x|")
    }
  }

  sheet
}

// Reads the instruments after `keep`.
fn read_kept(line: Line, words: [Str]) -> Set<Text> {
  if words.is_empty() { fail line.mistake("there's no instrument after keep") }
  var kept = Set<Text>()
  for word in words {
    if not kept.add(line.read_name(word)) { fail line.mistake("{word} is listed twice") }
  }

  kept
}

// Reads `roll from 1/2 to 3/4 keep kick`. Without `to`, the fill lasts until the end of the bar.
fn read_fill_heading(line: Line) -> (Str, Span, Set<Text>) {
  words = line.text.words().list()
  (name, from, to, kept) = match words {
    [name, "from", from] => (name, from, "1", Set<Text>())
    [name, "from", from, "to", to] => (name, from, to, Set<Text>())
    [name, "from", from, "keep", ..] => (name, from, "1", read_kept(line, words[4..]))
    [name, "from", from, "to", to, "keep", ..] => (name, from, to, read_kept(line, words[6..]))
    else => fail line.mistake("expected a heading such as fill roll from 1/2 to 3/4")
  }

  start = line.read_time(from)
  end = line.read_time(to)
  if not start.is_before(end) { fail line.mistake("a fill has to start before it ends") }
  (name, Span { start, end }, kept)
}

// A row's instrument, or those that a fill's heading keeps.
pub fn instruments_on(line: Line) -> List<Text> {
  if rows.is_row(line) { return [rows.instrument_of(line)] }
  (keyword, rest) = cut_keyword(line)
  if keyword == "fill" { read_fill_heading(rest).2.keys() } else { [] }
}

// What a play line can name.
pub data Library { patterns: Map<Text, List<Bar>> = Map(), fills: Map<Text, Fill> = Map() }

fn Library.new(blocks: [Block]) -> Library {
  var library = Library {}
  for block in blocks { library.add(block) }
  library
}

fn Library.new_name(self, line: Line, text: Str) -> Text {
  name = line.read_name(text)
  if play.is_count(name) {
    fail line.mistake("{name} can't be a name, since it's a repeat count")
  }

  if @patterns.has(name) or @fills.has(name) {
    fail line.mistake("the name {name} is already used")
  }

  name
}

fn Library.add(edit self, block: Block) {
  match block.heading {
    :unnamed =>
      fail block.rows[0].mistake("these rows need a heading, since the song has a play line")
    :pattern(line) => {
      name = @new_name(line, line.text)
      @patterns[name] = rows.read_block(block.rows, fraction.whole_bar)
    }
    :more_of(line) => @patterns[line.text].append(rows.read_block(block.rows, fraction.whole_bar))
    :fill(line) => {
      (word, span, kept) = read_fill_heading(line)
      name = @new_name(line, word)
      filled = rows.read_block(block.rows, span)
      [bar] = filled else fail line.mistake("a fill's rows can only have one pair of bar lines")
      for row in block.rows {
        instrument = rows.instrument_of(row)
        if kept.has(instrument) {
          fail line.mistake("{instrument} can't be kept, since it has a row in this fill")
        }
      }

      @fills[name] = Fill(span, bar, kept)
    }
  }
}

// A pattern's last bar, or a fill's only one.
pub fn Library.last_bar(self, name: Text) -> read Bar {
  bars = @patterns.get(name) else return @fills[name].bar
  bars[bars.size - 1]
}

// A word of a play line, such as `groove` or `groove+roll+crash`.
pub data Cue { pattern: Text, fills: List<Text> }

fn Library.read_cue(self, line: Line, word: Str) -> Cue {
  var fills = word.split('+').map(name => line.read_name(name))
  pattern = fills.remove(0)
  if not @patterns.has(pattern) { fail line.mistake("there's no pattern named {pattern}") }
  for name in fills {
    if not @fills.has(name) { fail line.mistake("there's no fill named {name}") }
  }

  Cue { pattern, fills }
}

// One of these fills replaces the hit.
pub spec fn Library.replaces(self, fills: [Text], hit: Hit) -> Bool {
  any name in fills { @fills.get(name) is some(fill) and fill.replaces(hit) }
}

// Whether none of these fills replaces any of the hits.
pub fn Library.leaves(self, fills: [Text], hits: [Hit]) -> Bool {
  claim result == every hit in hits { not @replaces(fills, hit) }

  fills.all(name => {
    fill = @fills[name]
    hits.all(hit => not fill.replaces(hit))
  })
}

// The hit is written in `bar` or in one of the fills, and no fill that comes later replaces it.
spec fn Library.is_left(self, bar: Bar, fills: [Text], hit: Hit) -> Bool {
  (bar.has(hit) and not @replaces(fills, hit)) or any at, name in fills {
    @fills.get(name) is some(fill) and fill.bar.has(hit) and not @replaces(fills[at + 1..], hit)
  }
}

// Fills go on a pattern's last bar, from left to right.
fn Library.bars_of(self, cue: Cue) -> List<Bar> {
  spec written = @patterns[cue.pattern]
  claim result.size == written.size
  claim every index, bar in result {
    if index + 1 < result.size {
      bar == written[index]
    } else {
      every hit: Hit { bar.has(hit) == @is_left(written[index], cue.fills, hit) }
    }
  }

  var bars = @patterns[cue.pattern]
  last = bars.size - 1
  for at, name in cue.fills {
    invariant if last >= 0 {
      every hit: Hit {
        bars[last].has(hit) == @is_left(written[last], cue.fills[..at], hit)
      }
    }

    bars[last] = bars[last].with_fill(@fills[name])
  }

  bars
}

fn play_in_order(blocks: [Block]) -> Song {
  var played = BarNumbers {}, order = List<Int>()
  for block in blocks {
    if block.heading is :pattern(line) | :fill(line) {
      fail line.mistake("a song with headings needs a play line")
    }

    for bar in rows.read_block(block.rows, fraction.whole_bar) { order.push(played.number(bar)) }
  }

  Song { bars: played.numbers.keys(), order }
}

fn play_by_name(sheet: Sheet) -> Song {
  library = Library(sheet.blocks)
  var played = BarNumbers {}
  order = play.read(
    sheet.play_lines,
    (line, word) => library.bars_of(library.read_cue(line, word)).map(bar => played.number(bar)),
  )

  Song { bars: played.numbers.keys(), order: form.expand(order.parts) }
}

// A song is either plain blocks of rows, or named patterns and play lines. A mixture is refused, so
// that a stray blank line can't cut rows off from their pattern unnoticed. A kit's instruments
// help to notice two rows on one line.
pub fn read(input: [u8], kit_instruments: [Text] = []) -> Song {
  lines = source.lines(input)
  rows.check_none_are_joined(lines, kit_instruments)
  sheet = Sheet(lines)
  if sheet.play_lines.is_empty() { play_in_order(sheet.blocks) } else { play_by_name(sheet) }
}

// A song that's accepted with a kit isn't refused without one, and has the same hits.
pub proof fn kit_changes_no_hit(input: [u8], kit_instruments: [Text]) {
  claim if read(input, kit_instruments) returns _ { not read(input) fails _ }
  claim if read(input, kit_instruments) returns song and read(input) returns same { same == song }
}

// A song in its writer's own names. `cues` has each different cue once, in the order that they're
// first played, and `order` has an index into it for each bar that's played.
pub data Score {
  library: Library,
  play_lines: List<Line>,
  sections: List<play.Section>,
  cues: List<Cue>,
  order: List<Int>,
}

// Reads a song that `read` has accepted. One with no play line has no names, and so no score.
pub fn read_score(input: [u8]) -> Score? {
  Sheet { blocks, play_lines } = Sheet(source.lines(input))
  if play_lines.is_empty() { return none }

  library = Library(blocks)
  var numbers = Map<Cue, Int>()
  order = play.read(play_lines, (line, word) => {
    cue = library.read_cue(line, word)
    next = numbers.size
    List.filled(library.patterns[cue.pattern].size, numbers.get_or_insert(cue, next))
  })

  Score {
    library,
    play_lines,
    sections: order.sections,
    cues: numbers.keys(),
    order: form.expand(order.parts),
  }
}
