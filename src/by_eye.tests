// Reads a printed chart of a generated song as a drummer would, with none of the program's code.
// So a slip in the program's reader can't hide one in its writer.
import ./generated { Tap, ticks_per_bar }

pub const limb_titles = ["right hand", "left hand", "right foot", "left foot"]
const limb_letters = "RLrl"
const first_column = 5  // After `  a |`.

pub data Hit { tap: Tap, column: Int, limb: Int? = none }

// `steps` is none for a row of timed hits.
pub data Row { drum: Text, steps: Int?, hits: List<Hit>, has_letters: Bool = false }

// One bar of a pattern, or a fill. `ticks` has the start and the end of what its rows divide.
pub data Pattern {
  name: Text,
  note: Text,
  ticks: (Int, Int),
  rows: List<Row>,
  flagged_columns: List<Int>,
  explanations: List<Text>,
}

// `order` has the name of each bar that's played.
pub data Chart { summary: List<Text>, order: List<Text>, patterns: List<Pattern> }

fn number(text: Str) -> Int { text.to_int() else panic("'{text}' isn't a number") }

fn tick_of(time: Str) -> Int {
  (above, below) = time.cut('/')
  expect ticks_per_bar % number(below else "1") == 0
  ticks_per_bar / number(below else "1") * number(above)
}

// The columns of a line that aren't blank, from the first step on.
fn inked_columns(line: Str) -> List<Int> {
  List.filled_by(line.size, column => column)[first_column..].filter(column => line[column] != ' ')
}

fn read_row(line: Str, start: Int, end: Int) -> Row {
  expect line.starts_with("  ") and line[3..first_column] == " |"
  drum = line[2..3]
  cells = line.cut_last('|').0
  columns = inked_columns(cells)
  if cells.has('@') {
    hits = columns.filter(column => cells.get(column + 1) == '@').map(column => {
      tick = tick_of(cells[column + 2..].cut(' ').0)
      Hit { tap: (tick, drum, cells[column..column + 1]), column }
    })

    return Row { drum, steps: none, hits }
  }

  expect (end - start) % columns.size == 0
  var hits = List<Hit>()
  for step, column in columns {
    tap: Tap = (start + (end - start) / columns.size * step, drum, cells[column..column + 1])
    if tap.2 != "." { hits.push(Hit { tap, column }) }
  }

  Row { drum, steps: columns.size, hits }
}

// A row's comment names its one limb, or else is a key to the letters in the line below it.
fn read_limbs(edit row: Row, comment: Str, below: Str?, flagged_columns: [Int]) {
  if limb_titles.find_where(title => title == comment) is some(limb) {
    for edit hit in row.hits {
      if not flagged_columns.has(hit.column) { hit.limb = limb }
    }

    expect row.hits.any(hit => hit.limb is not none)
    return
  }

  letters = below else panic("a key has no letters below it")
  expect letters.starts_with("  #  ")
  for column in inked_columns(letters) {
    edit hit =
      row.hits.first_where(hit => hit.column == column) else panic("a letter has no hit above it")
    hit.limb = limb_letters.find(letters[column]) else panic("a letter isn't a limb's")
  }

  used = [0, 1, 2, 3].filter(limb => row.hits.any(hit => hit.limb == limb))
  row.has_letters = true
  expect comment
    == used.map(limb => "{limb_letters[limb..limb + 1]} {limb_titles[limb]}").join(", ")
}

fn read_bar(heading: Str, lines: [Str]) -> Pattern {
  (title, some(note)) = heading.cut_text("  # ") else panic("a heading has no note")
  (name, from, to) = match title.cut_text(" keep ").0.split(' ').list() {
    ["pattern", name] => (name, "0", "1")
    ["fill", name, "from", from] => (name, from, "1")
    ["fill", name, "from", from, "to", to] => (name, from, to)
    else => panic("a block has no heading")
  }

  ticks = (tick_of(from), tick_of(to))
  end = lines.find_where(line => line.has('!') or line.starts_with("  # limbs at ")) else lines.size
  has_flags = end < lines.size and lines[end].has('!')
  flagged_columns = if has_flags { inked_columns(lines[end]) } else { [] }
  expect flagged_columns.all(column => lines[end][column] == '!')

  var rows = List<Row>(), at = 0
  while at < end {
    var row = read_row(lines[at], ticks.0, ticks.1)
    comment = lines[at].cut_text("|  # ").1
    at += 1
    if comment is some(text) {
      read_limbs(edit row, text, lines[at..end].first(), flagged_columns)
      if row.has_letters { at += 1 }
    }

    rows.push(row)
  }

  explanations = lines[end + Int(has_flags)..].map(line => Text(line))
  Pattern { name, note, ticks, rows, flagged_columns, explanations }
}

fn read_pattern(lines: [Str]) -> Pattern {
  expect lines[0].starts_with("pattern ")
  read_bar(lines[0], lines[1..])
}

// Plays words from `at` up to the bracket that closes their group, or to the end.
fn play(words: [Str], edit at: Int) -> List<Text> {
  var order = List<Text>(), phrase_start = 0
  while words.get(at) is some(word) {
    at += 1
    if word == ")" { break }
    if word.strip_prefix("x") is some(times) {
      order.append(order[phrase_start..].repeat(number(times) - 1))
    } else {
      phrase_start = order.size
      if word == "(" { order.append(play(words, edit at)) } else { order.push(word) }
    }
  }

  order
}

pub fn read(text: Str) -> Chart {
  lines = text.lines()
  blocks = lines.split_where(line => line.is_empty())
  summary = blocks[0].filter(line => not line.starts_with("play ")).map(line => Text(line))
  form = blocks[0].filter_map(line => line.strip_prefix("play ")).join(" ")
  expect form.count("(") == form.count(")")

  spaced = form.replace("(", "( ").replace(")", " )")
  words = spaced.words().list()
  var at = 0
  order = play(words, edit at)
  expect at == words.size
  Chart { summary, order, patterns: blocks[1..].map(read_pattern) }
}

pub data Block { heading: Text, bars: List<Pattern> }

// `top` has the lines above the first heading.
pub data NamedChart { top: List<Text>, blocks: List<Block> }

pub fn read_named(text: Str) -> NamedChart {
  lines = text.lines()
  parts = lines.split_where(line => line.is_empty())
  blocks = parts[1..].map(block => Block {
    heading: block[0],
    bars: block[1..].split_where(line => line == "then").map(bar => read_bar(block[0], bar)),
  })

  NamedChart { top: parts[0].map(line => Text(line)), blocks }
}

// A row's one limb is named for the whole row, so only a `!` shows which hits it skips. This skips
// those at these ticks too. A row with letters shows that by itself, and is left as it was read.
pub fn Pattern.skipping(take self, ticks: [Int]) -> Pattern {
  for edit row in @rows {
    if Set.of(row.hits.filter_map(hit => hit.limb)).size != 1 { continue }
    for edit hit in row.hits {
      if ticks.has(hit.tap.0) { hit.limb = none }
    }

    expect row.hits.any(hit => hit.limb is not none)
  }

  self
}

// What the comments below the rows that begin with `start` say of one word of the play lines.
pub fn Pattern.remarks(self, start: Str, word: Str) -> List<Text> {
  @explanations.filter_map(line => {
    (remark, words) = (try line.strip_prefix("  # {start}: ")).cut_text(" in ")
    if words is some(list) and not list.split_text(", ").has(word) { none } else { Text(remark) }
  })
}

// In order of time, and then of instrument.
pub fn Pattern.hits(self) -> List<Hit> { @rows.flat_map(row => row.hits).sorted_by(hit => hit.tap) }

// The hits at each time.
pub fn Pattern.moments(self) -> List<List<Hit>> { @hits().group_by(hit => hit.tap.0).values() }
