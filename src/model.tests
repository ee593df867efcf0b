// Compares generated songs with a model that counts whole ticks, and reads their charts by eye, a
// column at a time. Neither uses the program's fractions, parser or search.
import ./charts
import ./generated { Played, Typed, TypedKit, ticks_per_bar }
import ./kits
import ./songs

const limb_titles = ["right hand", "left hand", "right foot", "left foot"]

fn read_by_program(text: Str) -> Played {
  song = songs.read(text)
  bars = song.bars.map(bar => bar.hits().map(hit => {
    expect ticks_per_bar % hit.time.denominator == 0
    (ticks_per_bar / hit.time.denominator * hit.time.numerator, hit.instrument, "{hit.mark}")
  }))

  Played { bars, order: song.order }
}

fn chart_of(song: Typed, kit: TypedKit) -> charts.Chart {
  charts.make(kits.read(kit.text()), song.text())
}

test "a song and its chart both have the model's hits" (song: Typed, kit: TypedKit) {
  expect read_by_program(song.text()) == song.played()
  expect read_by_program(chart_of(song, kit).text) == song.played()
}

fn has_assignment(needs: [List<Int>], busy: [Int]) -> Bool {
  first = needs.first() else return true
  first.any(limb => not busy.has(limb) and has_assignment(needs[1..], busy + [limb]))
}

// The limb that's shown for the hit in this column of the row at `at`.
fn shown_limb(lines: [Str], at: Int, column: Int) -> Int? {
  title = try lines[at].cut('#').1
  limb_titles.find_where(whole => whole == title.trim()) else "RLrl".find(lines[at + 1][column])
}

// Returns whether any column is flagged.
fn expect_right_limbs(lines: [Str], kit: TypedKit) -> Bool {
  var hit_rows = Map<Int, List<Int>>(), flags = Set<Int>()
  for at, line in lines {
    for column in 5..(line.find_last('|') else line.size) {
      if line[column] == '!' { _ = flags.add(column) }
      if line[4] == '|' and line[column] is 'x' | 'X' {
        hit_rows.get_or_insert(column, []).push(at)
      }
    }
  }

  expect flags.all(column => hit_rows.has(column))
  for column, rows in hit_rows {
    needs = rows.map(at => kit.limbs(lines[at][2..3]))
    expect flags.has(column) == not has_assignment(needs, [])
    if flags.has(column) { continue }
    limbs = rows.filter_map(at => shown_limb(lines, at, column))
    expect Set.of(limbs).size == rows.size
    for index, limb in limbs { expect needs[index].has(limb) }
  }

  not flags.is_empty()
}

test "a printed column has a free limb for each hit, or is flagged because it can't" (
  song: Typed,
  kit: TypedKit,
) {
  chart = chart_of(song, kit)
  lines = chart.text.lines()
  patterns = lines.split_where(line => line.is_empty())
  flagged = patterns[1..].filter(pattern => expect_right_limbs(pattern[1..], kit))
  expect chart.is_playable == flagged.is_empty()
}

test "a damaged song is refused or charted, and never crashes" (position: u16, byte: u8?) {
  var text = copy "pattern p\na |xx|X.o|\nb |x@1/7|.|\nfill f from 1/3 to 3/4 # c\nb |xxx|\nplay (p x2 p+f) x3".bytes
  at = Int(position) % text.size
  if byte is some(new) { text[at] = new } else { _ = text.remove(at) }
  _ = charts.make(kits.read("a: RH\nb: RH LH"), text) catch mistake {
    expect 1 <= mistake.line <= 7
  }
}
