// Draws the pieces that plain and named charts have in common: headings, rows and `!` marks.
import unicode
import ./bars { Bar, Hit }
import ./fraction { Span }
import ./grid { Cell, Grid }
import ./judgments { Judgment }
import ./kits { Kit, Limb }
import ./limbs { Stroke }

// A whole chart, or a piece of one. It's playable if nothing in it is flagged.
pub data Chart { text: Text, is_playable: Bool }

// The bar where something is first played, counting from 1, and how often it's played.
pub data Use { first: Int = 0, times: Int = 0 }

// Returns a use for each number below `count`, where `order` has a number for each bar.
pub fn find_uses(order: [Int], count: Size) -> List<Use> {
  var all = List.filled(count, Use {})
  for index, number in order {
    edit use = all[number]
    if use.times == 0 { use.first = index + 1 }
    use.times += 1
  }

  all
}

pub fn heading(title: Str, use: Use) -> Text {
  if use.times == 1 { return "{title}  # bar {use.first}\n" }
  "{title}  # {use.times} times, first at bar {use.first}\n"
}

pub fn list_flagged(names: [Text]) -> Text {
  if names.is_empty() { "" } else { "# ! marks impossible moments in {names.join(", ")}\n" }
}

// What all of a chart's bars have in common: the order of the rows, and the room for their names.
pub type Page { ranks: Map<Text, Int> = Map(), name_width: Int = 1 }

pub fn Page.new(kit: Kit, bars: [Bar]) -> Page {
  var page = Page {}
  for rank, instrument in kit.reach.keys() { page.ranks[instrument] = rank }
  for bar in bars {
    for hit in bar.hits() {
      page.name_width = max(page.name_width, unicode.display_width(hit.instrument))
    }
  }

  page
}

// What's to the left of the steps: an instrument's name, or the `#` of a comment.
fn Page.margin(self, text: Str) -> Text { "  {unicode.pad_end(text, @name_width)} " }

// A comment whose cells are in the same columns as the steps above it.
fn Page.underline(self, columns: Grid, cells: [Cell]) -> Text {
  "{@margin("#")} {columns.draw(cells).trim_end()}\n"
}

// One instrument's part in a bar. A hit with no limb has no stroke.
data Row {
  instrument: Text,
  hits: List<Hit> = [],
  strokes: List<Stroke> = [],
  has_gap: Bool = false,
}

fn Page.rows(self, bar: Bar, judged: [Judgment]) -> List<Row> {
  var rows = Map<Text, Row>()
  for index, instant in bar.instants {
    for place, hit in instant.hits {
      edit row = rows.get_or_insert(hit.instrument, Row { instrument: hit.instrument })
      row.hits.push(hit)
      if judged[index].is_gap { row.has_gap = true }
      if judged[index].sticking is some(chosen) {
        row.strokes.push(Stroke { time: hit.time, limb: chosen[place] })
      }
    }
  }

  rows.values().sorted_by(row => @ranks[row.instrument])
}

// Names the row's limb beside it, or if it has several, puts a letter under each hit. So does a row
// with a gap, so that the hit there doesn't seem to have the row's limb.
fn Page.draw_row(self, span: Span, columns: Grid, row: Row) -> Text {
  steps = "{@margin(row.instrument)}|{columns.draw(grid.cells(span, row.hits))}|"
  used = Limb.all.filter(limb => row.strokes.any(stroke => stroke.limb == limb))
  match used {
    [] => "{steps}\n"
    [only] if not row.has_gap => "{steps}  # {only.title}\n"
    else => {
      key = used.map(limb => "{limb.letter} {limb.title}").join(", ")
      letters = row.strokes.map(stroke => Cell { time: stroke.time, text: stroke.limb.letter })
      "{steps}  # {key}\n{@underline(columns, letters)}"
    }
  }
}

// Draws one span of a bar, given a judgment for each of its instants.
pub fn Page.draw_bar(self, span: Span, bar: Bar, judged: [Judgment]) -> Chart {
  require judged.size == bar.instants.size
  claim result.is_playable == every judgment in judged { not judgment.is_flagged }

  var flags = List<Cell>(), comments = ""
  for index, judgment in judged {
    if judgment.is_flagged {
      flags.push(Cell { time: bar.instants[index].time, text: "!" })
    }

    for comment in judgment.comments { comments.add("  # {comment}\n") }
  }

  rows = @rows(bar, judged)
  columns = Grid(span, rows.flat_map(row => grid.cells(span, row.hits)))
  var text = rows.map(row => @draw_row(span, columns, row)).join("")
  if not flags.is_empty() { text.add(@underline(columns, flags)) }
  Chart { text: text + comments, is_playable: flags.is_empty() }
}
