// Reads a block of rows, such as `snare |. x . x|`, into bars.
import unicode
import ./bars { Bar, Hit }
import ./fraction { Span }
import ./source { Line }

data Row { instrument: Text, bars: List<List<Hit>> }

// What one row plays in one bar: hits on its own instrument, inside the span, one after another.
spec fn is_one_part(hits: [Hit], instrument: Str, span: Span) -> Bool {
  (every hit in hits { hit.instrument == instrument and span.has(hit.time) })
    and every i in 0..hits.size {
      every j in 0..i { hits[j].time.is_before(hits[i].time) }
    }
}

pub fn is_row(line: Line) -> Bool { line.text.has('|') }

// What's in front of a row's bars. It may not be a valid name.
fn typed_name(row: Line) -> Str { row.text.cut('|').0.trim() }

pub fn instrument_of(row: Line) -> Text { row.read_name(typed_name(row)) }

// The text of each bar but the first and the last, with no white space at either end.
fn inner_bars(row: Line) -> List<Str> {
  // The first piece is the name, and the last is what follows the closing bar line.
  pieces = row.text.split('|').list()
  if pieces.size < 5 { return [] }
  pieces[2..pieces.size - 2].map(bar => unicode.trim(bar))
}

// The name is in the kit, or has a row anywhere in the song.
spec fn is_known(name: Str, lines: [Line], kit_instruments: [Text]) -> Bool {
  kit_instruments.has(name) or any line in lines { is_row(line) and typed_name(line) == name }
}

// When a line break is lost, as in `kick |x.x.| snare |.x.x|`, the second row's name lands between
// two bars, where its letters would pass for hits.
pub fn check_none_are_joined(lines: [Line], kit_instruments: [Text]) {
  claim fails == any line in lines {
    any bar in inner_bars(line) {
      is_known(bar, lines, kit_instruments) and source.is_name(bar)
    }
  }

  var known = Set.of(kit_instruments)
  for at, line in lines {
    invariant every name: Text {
      known.has(name) == is_known(name, lines[..at], kit_instruments)
    }

    if is_row(line) { known.add(typed_name(line)) }
  }

  for line in lines {
    if inner_bars(line).first_where(bar => known.has(bar) and source.is_name(bar)) is some(name) {
      fail line.mistake("{name} is an instrument, not a bar: each row needs its own line")
    }
  }
}

fn is_mark(c: Char) -> Bool { c is 'a'..='z' | 'A'..='Z' }

// The steps between two bar lines divide `span` equally.
fn read_steps(line: Line, instrument: Str, steps: [Char], span: Span) -> List<Hit> {
  claim if succeeds { is_one_part(result, instrument, span) }

  // Every step but a rest is a hit, at that step's time and with its mark, and there's no other.
  claim if succeeds {
    every index, mark in steps {
      mark is '.' | '-' or any hit in result {
        hit.mark == mark and span.step(index, steps.size) == hit.time
      }
    }
  }

  claim if succeeds { result.size == steps.count(mark => mark is not '.' | '-') }

  if steps.is_empty() {
    fail line.mistake("a bar has no steps: write |.| for a silent one")
  }

  var hits = List<Hit>()
  for index, mark in steps {
    invariant every hit in hits {
      any at in 0..index { span.step(at, steps.size) == hit.time }
    }

    if mark is '.' | '-' { continue }
    if not is_mark(mark) {
      fail line.mistake("'{mark}' isn't a step: use a letter for a hit, and . or - for a rest")
    }

    time = span.step(index, steps.size)
      else fail line.mistake("these steps are too fine for a fraction of 64-bit numbers")
    prove every at in 0..index {
      if span.step(at, steps.size) is some(earlier) { earlier.is_before(time) }
    } by {
      fraction.steps_rise(span, at, index, steps.size)
    }

    hits.push(Hit { time, instrument, mark })
  }

  hits
}

// Reads hits that give their own times, as in `x@0 x@5/11`.
fn read_timed_hits(line: Line, instrument: Str, text: Str, span: Span) -> List<Hit> {
  claim if succeeds { is_one_part(result, instrument, span) }

  claim if succeeds { result.size == text.word_list().size }

  var hits = List<Hit>()
  for word in text.words() {
    invariant hits.size + _rest.remaining().size == text.word_list().size

    (before, after) = word.cut('@')
    marks = before.char_list()
    if marks.size != 1 or not is_mark(marks[0]) or after is none {
      fail line.mistake("'{word}' isn't a timed hit, such as x@3/4")
    }

    time = line.read_time(word[2..])
    if not span.has(time) {
      fail line.mistake("{word} has to be at {span.start} or later, and before {span.end}")
    }

    if hits.last() is some(previous) and not previous.time.is_before(time) {
      fail line.mistake("{word} has to be later than the hit before it")
    }

    hits.push(Hit { time, instrument, mark: marks[0] })
  }

  hits
}

fn read_hits(line: Line, instrument: Str, text: Str, span: Span) -> List<Hit> {
  claim if succeeds { is_one_part(result, instrument, span) }

  if text.has('@') { return read_timed_hits(line, instrument, text, span) }
  read_steps(line, instrument, text.char_list().filter(c => not c.is_space()), span)
}

fn read_row(line: Line, span: Span) -> Row {
  claim if succeeds {
    every hits in result.bars { is_one_part(hits, result.instrument, span) }
  }

  instrument = instrument_of(line)
  (_, rest) = line.text.cut('|')
  inside = rest?.strip_suffix("|") else fail line.mistake("a row has to end with |")
  Row { instrument, bars: inside.split('|').map(text => read_hits(line, instrument, text, span)) }
}

// The rows are for different instruments, and have the same number of bars.
spec fn are_parallel(rows: [Row], span: Span) -> Bool {
  rows.all_distinct(row => row.instrument) and every row in rows {
    row.bars.size == rows[0].bars.size
      and every hits in row.bars { is_one_part(hits, row.instrument, span) }
  }
}

proof fn rows_have_no_double(rows: [Row], span: Span, index: Int) {
  require are_parallel(rows, span), every row in rows { 0 <= index < row.bars.size }

  spec hits = rows.flat_map(row => row.bars[index])
  claim bars.has_no_double(hits)
  claim every hit in hits { span.has(hit.time) }
  claim every hit in hits {
    any row in rows { row.instrument == hit.instrument }
  }

  if rows.last() is some(last) {
    earlier = rows[..rows.size - 1]
    rows_have_no_double(earlier, span, index)
  }
}

// Reads a row from each line.
fn read_rows(lines: [Line], span: Span) -> List<Row> {
  claim if succeeds { result.size == lines.size and are_parallel(result, span) }

  var rows = List<Row>(), instruments = Set<Text>()
  for line in lines {
    invariant every row in rows { instruments.has(row.instrument) }

    row = read_row(line, span)
    if instruments.has(row.instrument) {
      fail line.mistake("{row.instrument} already has a row in this block")
    }

    if rows.first() is some(top) and top.bars.size != row.bars.size {
      count = row.bars.size.with_noun("bar", "bars")
      fail line.mistake("this row has {count}, but the one above has {top.bars.size}")
    }

    instruments.add(row.instrument)
    rows.push(row)
  }

  rows
}

// The bar has the hits that the rows have at `index`, each once, and no others.
spec fn has_just(bar: Bar, rows: [Row], index: Int) -> Bool {
  (every row in rows { 0 <= index < row.bars.size })
    and is_permutation(bars.hits_in(bar.instants), rows.flat_map(row => row.bars[index]))
}

fn line_up(rows: [Row], span: Span, index: Int) -> Bar {
  proved require are_parallel(rows, span), every row in rows { 0 <= index < row.bars.size }
  claim has_just(result, rows, index) and result.is_inside(span)

  proof rows_have_no_double(rows, span, index)
  hits = rows.flat_map(row => row.bars[index])
  bar = Bar(hits)
  prove every instant in bar.instants { span.has(instant.time) } by {
    prove hits.has(instant.hits[0])
  }

  bar
}

// Lines up rows that are played together. A block with no rows is one silent bar.
pub fn read_block(lines: [Line], span: Span) -> List<Bar> {
  claim if succeeds {
    every bar in result { bar.is_inside(span) }
  }

  // No row is cut short, and no hit changes its bar.
  claim if read_rows(lines, span) returns rows {
    succeeds
      and (every row in rows { row.bars.size == result.size })
      and every index, bar in result { has_just(bar, rows, index) }
  }

  rows = read_rows(lines, span)
  top = rows.first() else return [Bar([])]
  List.filled_by(top.bars.size, index => line_up(rows, span, index))
}
