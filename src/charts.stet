// Writes the chart. A chart is itself a song, and all that it adds is in comments.
import unicode
import ./bars { Bar, Hit, Instant }
import ./form
import ./fraction { Fraction, Span }
import ./grid { Cell, Grid }
import ./kits { Kit, Limb }
import ./limbs { Sticking }
import ./songs { Song }

const page_width = 80

pub data Chart { text: Text, is_playable: Bool }

// A to Z, then AA, AB and so on.
fn bar_name(number: Int) -> Text {
  letter = "{Char('A' + u8(number % 26))}"
  if number < 26 { letter } else { bar_name(number / 26 - 1) + letter }
}

fn play_lines(order: [Int], names: [Text]) -> Text {
  var lines = List<Text>()
  for word in form.words(form.fold(order), names) {
    if edit lines.last() is some(line) and line.size + 1 + word.size <= page_width {
      line.add(" {word}")
    } else {
      lines.push("play {word}")
    }
  }

  lines.map(line => "{line}\n").join("")
}

// Where a bar is first played, counting from 1, and how often.
data Use { first: Int = 0, times: Int = 0 }

fn find_uses(song: Song) -> List<Use> {
  var all = List.filled(song.bars.size, Use {})
  for index, number in song.order {
    edit use = all[number]
    if use.times == 0 { use.first = index + 1 }
    use.times += 1
  }

  all
}

fn heading(name: Str, use: Use) -> Text {
  if use.times == 1 { return "pattern {name}  # bar {use.first}\n" }
  "pattern {name}  # {use.times} times, first at bar {use.first}\n"
}

// What all of a chart's bars have in common: the order of the rows, and the room for their names.
type Page { ranks: Map<Text, Int> = Map(), label_width: Int = 1 }

fn Page.new(kit: Kit, song: Song) -> Page {
  var page = Page {}
  for rank, instrument in kit.reach.keys() { page.ranks[instrument] = rank }
  for hit in song.bars.flat_map(bar => bar.hits()) {
    page.label_width = max(page.label_width, unicode.display_width(hit.instrument))
  }

  page
}

fn Page.label(self, text: Str) -> Text { "  {unicode.pad_end(text, @label_width)} " }

// A comment whose cells are in the same columns as the steps above it.
fn Page.underline(self, columns: Grid, cells: [Cell]) -> Text {
  "{@label("#")} {columns.draw(cells).trim_end()}\n"
}

// One instrument's part in a bar. A hit at an impossible moment has no stroke.
data Row { instrument: Text, hits: List<Hit> = [], strokes: List<Stroke> = [] }
data Stroke { time: Fraction, limb: Limb }

fn Page.rows(self, bar: Bar, stickings: [Sticking]) -> List<Row> {
  var rows = Map<Text, Row>()
  for index, instant in bar.instants {
    for place, hit in instant.hits {
      edit row = rows.get_or_insert(hit.instrument, Row { instrument: hit.instrument })
      row.hits.push(hit)
      if stickings[index] is some(chosen) {
        row.strokes.push(Stroke { time: hit.time, limb: chosen[place] })
      }
    }
  }

  rows.values().sorted_by(row => @ranks[row.instrument])
}

// Names the row's limb beside it, or if it has several, puts a letter under each hit.
fn Page.draw_row(self, span: Span, columns: Grid, row: Row) -> Text {
  steps = "{@label(row.instrument)}|{columns.draw(grid.cells(span, row.hits))}|"
  used = Limb.all.filter(limb => row.strokes.any(stroke => stroke.limb == limb))
  match used {
    [] => "{steps}\n"
    [only] => "{steps}  # {only.title}\n"
    else => {
      key = used.map(limb => "{limb.letter} {limb.title}").join(", ")
      letters = row.strokes.map(stroke => Cell { time: stroke.time, text: stroke.limb.letter })
      "{steps}  # {key}\n{@underline(columns, letters)}"
    }
  }
}

fn explain_impossible(kit: Kit, instant: Instant) -> Text {
  needs = instant.hits.map(hit => {
    able = kit.reach[hit.instrument].map(limb => "{limb.code}").join(" ")
    "{hit.instrument} ({able})"
  })

  "  # impossible at {instant.time}: {needs.join(", ")}\n"
}

fn Page.draw_bar(self, kit: Kit, span: Span, bar: Bar, stickings: [Sticking]) -> Text {
  rows = @rows(bar, stickings)
  columns = Grid(span, rows.flat_map(row => grid.cells(span, row.hits)))
  var text = rows.map(row => @draw_row(span, columns, row)).join("")
  var impossible = List<Instant>()
  for index, instant in bar.instants {
    if stickings[index] is none { impossible.push(instant) }
  }

  if impossible.is_empty() { return text }
  text.add(@underline(columns, impossible.map(instant => Cell { time: instant.time, text: "!" })))
  for instant in impossible { text.add(explain_impossible(kit, instant)) }
  text
}

fn draw(kit: Kit, song: Song) -> Chart {
  claim result.is_playable == every bar in song.bars { limbs.can_play_bar(kit, bar) }

  names = List.filled_by(song.bars.size, bar_name)
  page = Page(kit, song)
  var patterns = "", flagged = List<Text>()
  for number, use in find_uses(song) {
    invariant flagged.is_empty()
      == every done in song.bars[..number] { limbs.can_play_bar(kit, done) }

    bar = song.bars[number]
    stickings = limbs.assign(kit, bar)
    if stickings.has(none) { flagged.push(names[number]) }
    drawing = page.draw_bar(kit, fraction.whole_bar, bar, stickings)
    patterns.add("\n{heading(names[number], use)}{drawing}")
  }

  var summary =
    "# {song.order.size.with_noun("bar", "bars")}, {song.bars.size.with_commas()} different\n"
  if not flagged.is_empty() {
    summary.add("# ! marks impossible moments in {flagged.join(", ")}\n")
  }

  Chart {
    text: summary + play_lines(song.order, names) + patterns,
    is_playable: flagged.is_empty(),
  }
}

// Fails if the song has a mistake, or an instrument that the kit lacks.
pub fn make(kit: Kit, input: [u8]) -> Chart {
  // This holds because the chart is read back before it's returned.
  claim if succeeds {
    songs.read(result.text) == songs.read(input, kit.reach.keys())
  }

  claim if succeeds and songs.read(input, kit.reach.keys()) returns song {
    result.is_playable == every bar in song.bars { limbs.can_play_bar(kit, bar) }
  }

  song = songs.read(input, kit.reach.keys())
  kit.check_instruments(input)
  chart = draw(kit, song)
  read_back = songs.read(chart.text) catch _ { panic("the chart can't be read as a song") }
  if read_back != song { panic("the chart doesn't expand to the song's hits") }
  chart
}
