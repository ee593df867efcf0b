// Compares generated songs with a model that counts whole ticks, and reads their charts by eye, a
// column at a time. Neither uses the program's fractions, parser or search.
import ./charts
import ./kits
import ./songs

const ticks_per_twelfth = 840  // Any number of steps up to 8 divides this.
const ticks_per_bar = 12 * ticks_per_twelfth
const drums = ["a", "b", "c", "d", "e"]
const limb_codes = ["RH", "LH", "RF", "LF"]
const limb_titles = ["right hand", "left hand", "right foot", "left foot"]

type Steps = Int where 1 <= it <= 8
type Twelfth = Int where 0 <= it <= 11
type Few = Int where 0 <= it <= 2
type Reach = Int where 1 <= it <= 15  // A bit for each limb.

data Row { steps: Steps, hits: u8, accents: u8 }
data Fill { one_end: Twelfth, other_end: Twelfth, rows: [Row; 5] }
data Word { pattern: Few, fills: List<Few>, extra_times: Few }
data Group { words: List<Word>, extra_times: Few }
data Typed { patterns: [[Row; 5]; 3], fills: [Fill; 3], groups: List<Group> }

// A tick, an instrument and a mark.
type Tap = (Int, Text, Text)

fn Row.mark(self, step: Int) -> Text {
  if ((@hits >> step) & 1) == 0 { "." } else if ((@accents >> step) & 1) == 0 { "x" } else { "X" }
}

fn Fill.from(self) -> Int { min(@one_end, @other_end) }
fn Fill.to(self) -> Int { max(@one_end, @other_end) + 1 }

fn rows_text(rows: [Row]) -> Text {
  var text = ""
  for drum, row in rows {
    text.add("{drums[drum]} |{List.filled_by(row.steps, step => row.mark(step)).join("")}|\n")
  }

  text
}

fn Typed.text(self) -> Text {
  var text = "play p0\n"
  for number, rows in @patterns { text.add("pattern p{number}\n{rows_text(rows)}") }
  for number, fill in @fills {
    text.add("fill f{number} from {fill.from()}/12 to {fill.to()}/12\n{rows_text(fill.rows)}")
  }

  for group in @groups.first_items(4).filter(group => not group.words.is_empty()) {
    words = group.words.first_items(4).map(word => {
      fills = word.fills.first_items(3).map(fill => "+f{fill}").join("")
      "p{word.pattern}{fills} x{word.extra_times + 1}"
    })

    text.add("play ({words.join(" ")}) x{group.extra_times + 1}\n")
  }

  text
}

fn taps(rows: [Row], start: Int, end: Int) -> List<Tap> {
  var all = List<Tap>()
  for drum, row in rows {
    for step in 0..row.steps {
      tick = start + (end - start) / row.steps * step
      if row.mark(step) != "." { all.push((tick, drums[drum], row.mark(step))) }
    }
  }

  all
}

fn Typed.bar(self, word: Word) -> List<Tap> {
  var bar = taps(@patterns[word.pattern], 0, ticks_per_bar)
  for number in word.fills.first_items(3) {
    fill = @fills[number]
    (start, end) = (fill.from() * ticks_per_twelfth, fill.to() * ticks_per_twelfth)
    bar.retain(tap => tap.0 < start or tap.0 >= end)
    bar.append(taps(fill.rows, start, end))
  }

  bar.sorted()
}

fn Typed.bars(self) -> List<List<Tap>> {
  var bars = List.filled(1, @bar(Word { pattern: 0, fills: [], extra_times: 0 }))
  for group in @groups.first_items(4) {
    for _ in 0..=group.extra_times {
      for word in group.words.first_items(4) {
        for _ in 0..=word.extra_times { bars.push(@bar(word)) }
      }
    }
  }

  bars
}

fn bars_read_from(text: Str) -> List<List<Tap>> {
  song = songs.read(text)
  song.order.map(number => song.bars[number].hits().map(hit => {
    expect ticks_per_bar % hit.time.denominator == 0
    (ticks_per_bar / hit.time.denominator * hit.time.numerator, hit.instrument, "{hit.mark}")
  }))
}

fn reaches(reach: Int, limb: Int) -> Bool { ((reach >> limb) & 1) == 1 }

fn chart_of(song: Typed, kit: [Reach]) -> charts.Chart {
  var text = ""
  for drum, reach in kit {
    able = [0, 1, 2, 3].filter(limb => reaches(reach, limb)).map(limb => limb_codes[limb])
    text.add("{drums[drum]}: {able.join(" ")}\n")
  }

  charts.make(kits.read(text), song.text())
}

test "a song and its chart both have the model's hits" (song: Typed, kit: [Reach; 5]) {
  expect bars_read_from(song.text()) == song.bars()
  expect bars_read_from(chart_of(song, kit).text) == song.bars()
}

fn has_assignment(needs: [Int], busy: Int = 0) -> Bool {
  first = needs.first() else return true
  [0, 1, 2, 3].any(
    limb => reaches(first, limb)
      and not reaches(busy, limb)
      and has_assignment(needs[1..], busy | (1 << limb))
  )
}

// The limb that's shown for the hit in this column of the row at `at`.
fn shown_limb(lines: [Str], at: Int, column: Int) -> Int? {
  title = try lines[at].cut('#').1
  limb_titles.find_where(whole => whole == title.trim()) else "RLrl".find(lines[at + 1][column])
}

// Returns whether any column is flagged.
fn expect_right_limbs(lines: [Str], kit: [Reach]) -> Bool {
  var hit_rows = Map<Int, List<Int>>(), flags = Set<Int>()
  for at, line in lines {
    for column in 5..(line.find_last('|') else line.size) {
      if line[column] == '!' { _ = flags.add(column) }
      if line[4] == '|' and line[column] is 'x' | 'X' {
        hit_rows.get_or_insert(column, []).push(at)
      }
    }
  }

  expect flags.all(column => hit_rows.has(column))
  for column, rows in hit_rows {
    needs = rows.map(at => Int(kit[lines[at][2] - 'a']))
    expect flags.has(column) == not has_assignment(needs)
    if flags.has(column) { continue }
    limbs = rows.filter_map(at => shown_limb(lines, at, column))
    expect Set.of(limbs).size == rows.size
    for index, limb in limbs { expect reaches(needs[index], limb) }
  }

  not flags.is_empty()
}

test "a printed column has a free limb for each hit, or is flagged because it can't" (
  song: Typed,
  kit: [Reach; 5],
) {
  chart = chart_of(song, kit)
  lines = chart.text.lines()
  patterns = lines.split_where(line => line.is_empty())
  flagged = patterns[1..].filter(pattern => expect_right_limbs(pattern[1..], kit))
  expect chart.is_playable == flagged.is_empty()
}

test "a damaged song is refused or charted, and never crashes" (position: u16, byte: u8?) {
  var text = copy "pattern p\na |xx|X.o|\nb |x@1/7|.|\nfill f from 1/3 to 3/4 # c\nb |xxx|\nplay (p x2 p+f) x3".bytes
  at = Int(position) % text.size
  if byte is some(new) { text[at] = new } else { _ = text.remove(at) }
  _ = charts.make(kits.read("a: RH\nb: RH LH"), text) catch mistake {
    expect 1 <= mistake.line <= 7
  }
}
