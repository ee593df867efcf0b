// Draws the pieces that plain and named charts have in common: headings, rows and `!` marks.
import unicode
import ./bars { Bar, Hit }
import ./fraction { Fraction, Span }
import ./grid { Cell, Grid }
import ./kits { Kit, Limb }
import ./limbs { Sticking, Stroke }

// A whole chart, or a piece of one. It's playable if nothing in it is flagged.
pub data Chart { text: Text, is_playable: Bool }

// The bar where something is first played, counting from 1, and how often it's played.
pub data Use { first: Int = 0, times: Int = 0 }

// Returns a use for each number below `count`, where `order` has a number for each bar.
pub fn find_uses(order: [Int], count: Size) -> List<Use> {
  var all = List.filled(count, Use {})
  for index, number in order {
    edit use = all[number]
    if use.times == 0 { use.first = index + 1 }
    use.times += 1
  }

  all
}

pub fn heading(title: Str, use: Use) -> Text {
  if use.times == 1 { return "{title}  # bar {use.first}\n" }
  "{title}  # {use.times} times, first at bar {use.first}\n"
}

pub fn list_flagged(names: [Text]) -> Text {
  if names.is_empty() { "" } else { "# ! marks impossible moments in {names.join(", ")}\n" }
}

// What all of a chart's bars have in common: the order of the rows, and the room for their names.
pub type Page { ranks: Map<Text, Int> = Map(), label_width: Int = 1 }

pub fn Page.new(kit: Kit, bars: [Bar]) -> Page {
  var page = Page {}
  for rank, instrument in kit.reach.keys() { page.ranks[instrument] = rank }
  for hit in bars.flat_map(bar => bar.hits()) {
    page.label_width = max(page.label_width, unicode.display_width(hit.instrument))
  }

  page
}

fn Page.label(self, text: Str) -> Text { "  {unicode.pad_end(text, @label_width)} " }

// A comment whose cells are in the same columns as the steps above it.
fn Page.underline(self, columns: Grid, cells: [Cell]) -> Text {
  "{@label("#")} {columns.draw(cells).trim_end()}\n"
}

// One instrument's part in a bar. A hit with no limb has no stroke.
data Row { instrument: Text, hits: List<Hit> = [], strokes: List<Stroke> = [] }

fn Page.rows(self, bar: Bar, stickings: [Sticking]) -> List<Row> {
  var rows = Map<Text, Row>()
  for index, instant in bar.instants {
    for place, hit in instant.hits {
      edit row = rows.get_or_insert(hit.instrument, Row { instrument: hit.instrument })
      row.hits.push(hit)
      if stickings[index] is some(chosen) {
        row.strokes.push(Stroke { time: hit.time, limb: chosen[place] })
      }
    }
  }

  rows.values().sorted_by(row => @ranks[row.instrument])
}

// Names the row's limb beside it, or if it has several, puts a letter under each hit. So does a row
// with a hit in `gaps`, which is played but has no limb here, and mustn't seem to have the row's.
fn Page.draw_row(self, span: Span, columns: Grid, row: Row, gaps: Set<Fraction>) -> Text {
  steps = "{@label(row.instrument)}|{columns.draw(grid.cells(span, row.hits))}|"
  used = Limb.all.filter(limb => row.strokes.any(stroke => stroke.limb == limb))
  match used {
    [] => "{steps}\n"
    [only] if not row.hits.any(hit => gaps.has(hit.time)) => "{steps}  # {only.title}\n"
    else => {
      key = used.map(limb => "{limb.letter} {limb.title}").join(", ")
      letters = row.strokes.map(stroke => Cell { time: stroke.time, text: stroke.limb.letter })
      "{steps}  # {key}\n{@underline(columns, letters)}"
    }
  }
}

pub fn explain_impossible(kit: Kit, hits: [Hit]) -> Text {
  needs = hits.map(hit => {
    able = kit.reach[hit.instrument].map(limb => "{limb.code}").join(" ")
    "{hit.instrument} ({able})"
  })

  "impossible at {hits[0].time}: {needs.join(", ")}"
}

// What to draw at a moment, given what's played with it from other blocks.
pub data Advice {
  sticking: Sticking,
  is_heard: Bool,    // Some of its hits are played.
  clashes: Text,     // A comment for each impossible mix of hits that's flagged here.
  limb_notes: Text,  // If there's no sticking, a comment for each way that it's played.
}

pub spec fn has_no_clash(advice: Map<Fraction, Advice>, time: Fraction) -> Bool {
  advice.get(time) is not some(given) or given.clashes.is_empty()
}

// Draws one span of a bar. It flags the impossible moments that are played whole, and those that
// the advice has a clash for.
pub fn Page.draw_bar(
  self,
  kit: Kit,
  span: Span,
  bar: Bar,
  advice: Map<Fraction, Advice>,
  is_played: fn(Fraction) -> Bool,
) -> Chart {
  claim result.is_playable == every instant in bar.instants {
    has_no_clash(advice, instant.time)
      and if is_played(instant.time) {
        any chosen: List<Limb> { limbs.can_play(kit, instant.hits, chosen) }
      }
  }

  var stickings = limbs.assign(kit, bar)
  var flags = List<Cell>(), gaps = Set<Fraction>(), comments = ""
  for index, instant in bar.instants {
    here = advice.get(instant.time)
    if stickings[index] is none and is_played(instant.time) {
      flags.push(Cell { time: instant.time, text: "!" })
      comments.add("  # {explain_impossible(kit, instant.hits)}\n")
    } else if here is some(given) and not given.clashes.is_empty() {
      flags.push(Cell { time: instant.time, text: "!" })
      comments.add(given.clashes)
    } else if here is some(given) and given.is_heard and given.sticking is none {
      gaps.add(instant.time)
    }

    if here is some(given) {
      stickings[index] = given.sticking
      comments.add(given.limb_notes)
      if not given.limb_notes.is_empty() { gaps.add(instant.time) }
    }
  }

  rows = @rows(bar, stickings)
  columns = Grid(span, rows.flat_map(row => grid.cells(span, row.hits)))
  var text = rows.map(row => @draw_row(span, columns, row, gaps)).join("")
  if not flags.is_empty() { text.add(@underline(columns, flags)) }
  Chart { text: text + comments, is_playable: flags.is_empty() }
}
