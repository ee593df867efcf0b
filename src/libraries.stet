// A song's patterns and fills, and the bars that they make when they're played together.
import ./bars { Bar, Fill, Hit }
import ./fill_headings
import ./fraction
import ./play
import ./rows
import ./sheets { Block }
import ./source { Line, Mention }

// What a play line can name. `kept` has each instrument that a fill keeps, with that heading's
// line.
pub data Library {
  patterns: Map<Text, List<Bar>> = Map(),
  fills: Map<Text, Fill> = Map(),
  kept: List<Mention> = [],
}

pub fn Library.new(blocks: [Block]) -> Library {
  var library = Library {}
  for block in blocks { library.add(block) }
  library
}

fn Library.new_name(self, line: Line, text: Str) -> Text {
  name = line.read_name(text)
  if play.is_count(name) {
    fail line.mistake("{name} can't be a name, since it's a repeat count")
  }

  if @patterns.has(name) or @fills.has(name) {
    fail line.mistake("the name {name} is already used")
  }

  name
}

fn Library.add(edit self, block: Block) {
  match block.heading {
    :unnamed =>
      fail block.rows[0].mistake("these rows need a heading, since the song has a play line")
    :pattern(line) => {
      name = @new_name(line, line.text)
      @patterns[name] = rows.read_block(block.rows, fraction.whole_bar)
    }
    :more_of(line) => @patterns[line.text].append(rows.read_block(block.rows, fraction.whole_bar))
    :fill(line) => @add_fill(line, block.rows)
  }
}

fn Library.add_fill(edit self, line: Line, row_lines: [Line]) {
  heading = fill_headings.read(line)
  name = @new_name(line, heading.name)
  filled = rows.read_block(row_lines, heading.span)
  [bar] = filled else fail line.mistake("a fill's rows can only have one pair of bar lines")
  for row in row_lines {
    instrument = rows.instrument_of(row)
    if heading.kept.has(instrument) {
      fail line.mistake("{instrument} can't be kept, since it has a row in this fill")
    }
  }

  for instrument in heading.kept { @kept.push(line.mention(instrument)) }
  @fills[name] = Fill(heading.span, bar, heading.kept)
}

// A pattern's last bar, or a fill's only one.
pub fn Library.last_bar(self, name: Text) -> read Bar {
  bars = @patterns.get(name) else return @fills[name].bar
  bars[bars.size - 1]
}

// A word of a play line, such as `groove` or `groove+roll+crash`.
pub data Cue { pattern: Text, fills: List<Text> }

pub fn Library.read_cue(self, line: Line, word: Str) -> Cue {
  var fills = word.split('+').map(name => line.read_name(name))
  pattern = fills.remove(0)
  if not @patterns.has(pattern) { fail line.mistake("there's no pattern named {pattern}") }
  for name in fills {
    if not @fills.has(name) { fail line.mistake("there's no fill named {name}") }
  }

  Cue { pattern, fills }
}

// One of these fills replaces the hit.
pub spec fn Library.replaces(self, fills: [Text], hit: Hit) -> Bool {
  any name in fills { @fills.get(name) is some(fill) and fill.replaces(hit) }
}

// Whether none of these fills replaces any of the hits.
pub fn Library.leaves(self, fills: [Text], hits: [Hit]) -> Bool {
  claim result == every hit in hits { not @replaces(fills, hit) }

  fills.all(name => {
    fill = @fills[name]
    hits.all(hit => not fill.replaces(hit))
  })
}

// The hit is written in `bar` or in one of the fills, and no fill that comes later replaces it.
pub spec fn Library.ends_up_played(self, bar: Bar, fills: [Text], hit: Hit) -> Bool {
  (bar.has(hit) and not @replaces(fills, hit)) or any at, name in fills {
    @fills.get(name) is some(fill) and fill.bar.has(hit) and not @replaces(fills[at + 1..], hit)
  }
}

// Fills go on a pattern's last bar, from left to right.
pub fn Library.bars_of(self, cue: Cue) -> List<Bar> {
  spec written = @patterns[cue.pattern]
  claim result.size == written.size
  claim every index, bar in result {
    if index + 1 < result.size {
      bar == written[index]
    } else {
      every hit: Hit {
        bar.has(hit) == @ends_up_played(written[index], cue.fills, hit)
      }
    }
  }

  bars = @patterns[cue.pattern]
  first = cue.fills.first() else return bars
  last = bars.size - 1
  var filled = bars[last].with_fill(@fills[first])  // This saves copying the bar as it's written.
  for at in 1..cue.fills.size {
    invariant every hit: Hit {
      filled.has(hit) == @ends_up_played(written[last], cue.fills[..at], hit)
    }

    filled = filled.with_fill(@fills[cue.fills[at]])
  }

  bars[..last] + [filled]
}
