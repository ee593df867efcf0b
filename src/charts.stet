// Writes the chart. A chart is itself a song, and all that it adds is in comments.
import unicode
import ./bars { Bar }
import ./form
import ./grid { Grid }
import ./kits { Kit }
import ./songs { Song }

const page_width = 80

pub data Chart { text: Text }

// A to Z, then AA, AB and so on.
fn bar_name(number: Int) -> Text {
  letter = "{Char('A' + u8(number % 26))}"
  if number < 26 { letter } else { bar_name(number / 26 - 1) + letter }
}

fn play_lines(order: [Int], names: [Text]) -> Text {
  var lines = List<Text>()
  for word in form.words(form.fold(order), names) {
    if edit lines.last() is some(line) and line.size + 1 + word.size <= page_width {
      line.add(" {word}")
    } else {
      lines.push("play {word}")
    }
  }

  lines.map(line => "{line}\n").join("")
}

// Where a bar is first played, counting from 1, and how often.
data Use { first: Int = 0, times: Int = 0 }

fn find_uses(song: Song) -> List<Use> {
  var all = List.filled(song.bars.size, Use {})
  for index, number in song.order {
    edit use = all[number]
    if use.times == 0 { use.first = index + 1 }
    use.times += 1
  }

  all
}

fn heading(name: Str, use: Use) -> Text {
  if use.times == 1 { return "pattern {name}  # bar {use.first}\n" }
  "pattern {name}  # {use.times} times, first at bar {use.first}\n"
}

// What all of a chart's bars have in common: the order of the rows, and the room for their names.
type Page { ranks: Map<Text, Int> = Map(), label_width: Int = 1 }

fn Page.new(kit: Kit, song: Song) -> Page {
  var page = Page {}
  for rank, instrument in kit.reach.keys() { page.ranks[instrument] = rank }
  for hit in song.bars.flat_map(bar => bar.hits()) {
    page.label_width = max(page.label_width, unicode.display_width(hit.instrument))
  }

  page
}

fn Page.label(self, text: Str) -> Text { "  {unicode.pad_end(text, @label_width)} " }

fn Page.draw_bar(self, bar: Bar) -> Text {
  var rows = bar.hits().group_by(hit => hit.instrument).values()
  rows.sort_by(hits => @ranks[hits[0].instrument])
  cells = rows.map(grid.cells)
  columns = Grid(cells.flatten())
  var text = ""
  for index, hits in rows {
    text.add("{@label(hits[0].instrument)}|{columns.draw(cells[index])}|\n")
  }

  text
}

fn draw(kit: Kit, song: Song) -> Chart {
  names = List.filled_by(song.bars.size, bar_name)
  var text = "# {song.order.size.with_noun("bar", "bars")}, {song.bars.size} different\n"
  text.add(play_lines(song.order, names))
  page = Page(kit, song)
  for number, use in find_uses(song) {
    text.add("\n{heading(names[number], use)}{page.draw_bar(song.bars[number])}")
  }

  Chart { text }
}

// Fails if the song has a mistake, or an instrument that the kit lacks.
pub fn make(kit: Kit, input: [u8]) -> Chart {
  // This holds because the chart is read back before it's returned.
  claim if succeeds { songs.read(result.text) == songs.read(input) }

  song = songs.read(input)
  kit.check_instruments(input)
  chart = draw(kit, song)
  read_back = songs.read(chart.text) catch _ { panic("the chart can't be read as a song") }
  if read_back != song { panic("the chart doesn't expand to the song's hits") }
  chart
}
