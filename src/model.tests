// Compares generated songs with a model that counts whole ticks, and reads their charts by eye, a
// column at a time. Neither uses the program's fractions, parser or search.
import ./brute_force { assignments, has_assignment }
import ./by_eye
import ./charts
import ./generated { Played, Typed, TypedKit, ticks_per_bar }
import ./kits
import ./pages { Chart }
import ./songs

fn read_by_program(text: Str) -> Played {
  song = songs.read(text)
  bars = song.bars.map(bar => bar.hits().map(hit => {
    expect ticks_per_bar % hit.time.denominator == 0
    (ticks_per_bar / hit.time.denominator * hit.time.numerator, hit.instrument, "{hit.mark}")
  }))

  Played { bars, order: song.order }
}

fn chart_of(song: Typed, kit: TypedKit) -> Chart { charts.make(kits.read(kit.text()), song.text()) }

test "a song and its chart both have the model's hits" (song: Typed, kit: TypedKit) {
  expect read_by_program(song.text()) == song.played()
  expect read_by_program(chart_of(song, kit).text) == song.played()
}

fn is_impossible(kit: TypedKit, moment: [by_eye.Hit]) -> Bool {
  not has_assignment(moment.map(hit => kit.limbs(hit.tap.1)), [])
}

fn explanation(kit: TypedKit, moment: [by_eye.Hit]) -> Text {
  time = generated.time_text(moment[0].tap.0)
  needs = moment.map(hit => "{hit.tap.1} ({kit.codes(hit.tap.1)})")
  "  # impossible at {time}: {needs.join(", ")}"
}

fn expect_right_limbs(pattern: by_eye.Pattern, kit: TypedKit, is_played: fn(Int) -> Bool) {
  for row in pattern.rows {
    expect row.has_letters == (Set.of(row.hits.filter_map(hit => hit.limb)).size > 1)
  }

  for moment in pattern.moments() {
    limbs = moment.filter_map(hit => hit.limb)
    expect Set.of(limbs).size == if is_impossible(kit, moment) { 0 } else { moment.size }
    for hit in moment {
      if hit.limb is some(limb) { expect kit.limbs(hit.tap.1).has(limb) }
    }
  }

  impossible =
    pattern.moments().filter(moment => is_impossible(kit, moment) and is_played(moment[0].tap.0))
  expect pattern.flagged_columns == impossible.map(moment => moment[0].column)
  expect pattern.explanations == impossible.map(moment => explanation(kit, moment))
}

test "a printed column has a free limb for each hit, or is flagged because it can't" (
  song: Typed,
  kit: TypedKit,
) {
  chart = chart_of(song, kit)
  shown = by_eye.read(chart.text)
  for pattern in shown.patterns { expect_right_limbs(pattern, kit, _ => true) }

  flagged = shown.patterns.filter(pattern => not pattern.flagged_columns.is_empty())
  names = flagged.map(pattern => pattern.name).join(", ")
  expect chart.is_playable == flagged.is_empty()
  expect shown.summary[1..].join("\n")
    == if flagged.is_empty() { "" } else { "# ! marks impossible moments in {names}" }
}

// Hits are in one column just when they sound together, and later ones are further right.
fn expect_lined_up(pattern: by_eye.Pattern) {
  var previous = -1
  for moment in pattern.moments() {
    expect moment.all(hit => hit.column == moment[0].column) and previous < moment[0].column
    previous = moment[0].column
  }
}

test "a chart that's read by eye has the model's hits, lined up" (song: Typed, kit: TypedKit) {
  shown = by_eye.read(chart_of(song, kit).text)
  played = song.played()
  expect shown.patterns.map(pattern => pattern.hits().map(hit => hit.tap)) == played.bars
  expect shown.order == played.order.map(number => shown.patterns[number].name)
  expect Set.of(shown.order).size == played.bars.size
  for pattern in shown.patterns { expect_lined_up(pattern) }
}

// The fewest steps that have all of these hits, unless that's over 96.
fn fewest_steps(hits: [by_eye.Hit], start: Int, end: Int) -> Int? {
  var step_size = end - start
  for hit in hits { step_size = step_size.gcd(hit.tap.0 - start) }
  steps = (end - start) / step_size
  if steps <= 96 { steps } else { none }
}

fn expect_right_rows(pattern: by_eye.Pattern, kit: TypedKit) {
  expect pattern.rows.map(row => row.drum)
    == kit.drums().filter(drum => pattern.hits().any(hit => hit.tap.1 == drum))
  for row in pattern.rows {
    expect row.steps == fewest_steps(row.hits, pattern.ticks.0, pattern.ticks.1)
  }
}

fn note_on(order: [Text], name: Str) -> Text {
  first = (order.find(name) else panic("a pattern isn't played")) + 1
  times = order.count(played => played == name)
  if times == 1 { "bar {first}" } else { "{times} times, first at bar {first}" }
}

test "a chart counts its bars, and has its rows in the kit's order and their fewest steps" (
  song: Typed,
  kit: TypedKit,
) {
  shown = by_eye.read(chart_of(song, kit).text)
  expect shown.summary[0]
    == "# {shown.order.size.with_noun("bar", "bars")}, {shown.patterns.size} different"
  for pattern in shown.patterns {
    expect pattern.note == note_on(shown.order, pattern.name)
    expect_right_rows(pattern, kit)
  }
}

// Limbs that have rested for an eighth of a bar come first, in the kit's order. Then come the
// others, longest rested first.
fn by_preference(limbs: [Int], tick: Int, last_struck: Map<Int, Int>) -> List<Int> {
  limbs.sorted_by(limb => match last_struck.get(limb) {
    some(struck) if tick - struck < ticks_per_bar / 8 => struck
    else => -1
  })
}

// The limbs in a chart's rows, by a hit's block, its bar in that block and its tap.
type InRows = Map<(Text, Int, generated.Tap), Int>

fn limb_in(rows: InRows, source: generated.Source) -> Int? {
  rows.get((source.name, source.bar, source.tap))
}

// No limb has two of the sound's hits, and if it can be played at all, it still can.
fn suits(kit: TypedKit, rows: InRows, sound: generated.Sound) -> Bool {
  busy = sound.hits.filter_map(source => limb_in(rows, source))
  rest = sound.hits.filter(source => limb_in(rows, source) is none)
  Set.of(busy).size == busy.size
    and (has_assignment(rest.map(source => kit.limbs(source.tap.1)), busy)
      or not has_assignment(sound.hits.map(source => kit.limbs(source.tap.1)), []))
}

// Checks one bar against the rows above it, and adds its limbs to them. With no sounds, the bar
// stands alone.
fn expect_preferred_limbs(
  edit rows: InRows,
  bar: by_eye.Pattern,
  index: Int,
  kit: TypedKit,
  sounds: [generated.Sound],
) {
  // The tick and the limb of each kept hit, and then of the bar's own.
  var strokes = sounds
    .flat_map(sound => sound.hits.filter(source => source.kept_by.has(bar.name)))
    .filter_map(source => limb_in(rows, source).map(limb => (source.tap.0, limb)))
  own_sounds = sounds
    .filter(sound => sound.hits.any(source => source.name == bar.name and source.bar == index))
    .group_by(sound => sound.hits[0].tap.0)
  for moment in bar.moments() {
    tick = moment[0].tap.0
    together = own_sounds.get(tick) else []
    is_blamed = not together.is_empty() and bar.flagged_columns.has(moment[0].column)
    if is_blamed or is_impossible(kit, moment) { continue }
    var last_struck = Map<Int, Int>()
    for (struck, limb) in strokes {
      if (last_struck.get(limb) else -1) < struck < tick { last_struck[limb] = struck }
    }

    var best = List<Int>()
    needs = moment.map(hit => by_preference(kit.limbs(hit.tap.1), tick, last_struck))
    for limbs in assignments(needs, []) {
      for at, hit in moment { rows[(bar.name, index, hit.tap)] = limbs[at] }
      if together.all(sound => suits(kit, rows, sound)) {
        best = limbs
        break
      }

      for hit in moment { _ = rows.swap_remove((bar.name, index, hit.tap)) }
    }

    expect moment.filter_map(hit => hit.limb) == best
    for limb in best { strokes.push((tick, limb)) }
  }
}

test "the first instrument by name gets the limb that it prefers, if the rest can be played" (
  song: Typed,
  kit: TypedKit,
) {
  var rows = InRows()
  for pattern in by_eye.read(chart_of(song, kit).text).patterns {
    expect_preferred_limbs(edit rows, pattern, 0, kit, [])
  }
}

fn with_names(song: Typed) -> Typed { Typed { ..song, is_plain: false } }

fn named_chart_of(song: Typed, kit: TypedKit) -> Chart {
  charts.make(kits.read(kit.text()), song.text(), :named)
}

test "a named chart has the model's hits and the plain chart's verdict, and charts as itself" (
  typed: Typed,
  kit: TypedKit,
) {
  song = with_names(typed)
  chart = named_chart_of(song, kit)
  expect read_by_program(chart.text) == song.played()
  expect chart.is_playable == chart_of(song, kit).is_playable
  expect charts.make(kits.read(kit.text()), chart.text, :named) == chart
}

fn heading_of(written: generated.Written) -> Text {
  times = if written.starts.size == 1 { "" } else { "{written.starts.size} times, first at " }
  "{written.title}  # {times}bar {written.starts[0]}"
}

test "a named chart has the model's play lines, headings and bar numbers" (
  typed: Typed,
  kit: TypedKit,
) {
  song = with_names(typed)
  shown = by_eye.read_named(named_chart_of(song, kit).text)
  expect shown.blocks.map(block => block.heading) == song.written().map(heading_of)

  var summary: List<Text> = ["# {song.played().order.size.with_noun("bar", "bars")}"]
  flagged = shown.blocks.filter(block => block.bars.any(bar => not bar.flagged_columns.is_empty()))
  names = flagged.map(block => block.bars[0].name).join(", ")
  if not flagged.is_empty() { summary.push("# ! marks impossible moments in {names}") }
  expect shown.top == summary + song.play_lines()
}

test "a named chart draws each bar as it's written, and flags just what's played and can't be" (
  typed: Typed,
  kit: TypedKit,
) {
  song = with_names(typed).keeping_nothing()
  shown = by_eye.read_named(named_chart_of(song, kit).text)
  sources = song.sounds().flat_map(sound => sound.hits)
  played = Set.of(sources.map(source => (source.name, source.bar, source.tap.0)))
  var rows = InRows()
  for number, written in song.written() {
    bars = shown.blocks[number].bars
    expect bars.map(bar => bar.hits().map(hit => hit.tap)) == written.bars
    for index, bar in bars {
      expect_lined_up(bar)
      expect_right_rows(bar, kit)
      impossible = bar.moments().filter(moment => is_impossible(kit, moment))
      unplayed = impossible
        .map(moment => moment[0].tap.0)
        .filter(tick => not played.has((bar.name, index, tick)))
      expect_right_limbs(bar.skipping(unplayed), kit, tick => not unplayed.has(tick))
      expect_preferred_limbs(edit rows, bar, index, kit, [])
    }
  }
}

// A named chart's bars, by their block's name and their place in it.
type Drawn = Map<(Text, Int), by_eye.Pattern>

fn bar_of(drawn: Drawn, source: generated.Source) -> read by_eye.Pattern {
  drawn[(source.name, source.bar)]
}

fn hit_of(drawn: Drawn, source: generated.Source) -> by_eye.Hit {
  row = bar_of(drawn, source).rows.first_where(row => row.drum == source.tap.1)
    else panic("a row isn't drawn")
  row.hits.first_where(hit => hit.tap == source.tap) else panic("a hit isn't drawn")
}

// Returns each hit's limb, from its row or else from the note below it, which has to agree with the
// rows and with any other note.
fn limbs_of(drawn: Drawn, sound: generated.Sound) -> List<Int> {
  hits = sound.hits.map(source => hit_of(drawn, source))
  start = "limbs at {generated.time_text(hits[0].tap.0)}"
  var notes = Set<Text>()
  for index, source in sound.hits {
    if hits[index].limb is not none { continue }
    [note] = bar_of(drawn, source).remarks(start, sound.word) else panic("a hit has no one limb")
    notes.add(note)
  }

  if notes.is_empty() { return hits.filter_map(hit => hit.limb) }
  [note] = notes.keys() else panic("two notes disagree")
  strokes = note.split_text(", ").list()
  expect strokes.size == hits.size
  List.filled_by(hits.size, index => {
    hit = hits[index]
    limb = by_eye.limb_titles.find_where(title => strokes[index] == "{hit.tap.1} ({title})")
      else panic("a note names no limb")
    expect hit.limb is none or hit.limb == limb
    limb
  })
}

// All that sounds together has different limbs, or is flagged because it can't.
fn expect_right_together(song: Typed, kit: TypedKit) {
  shown = by_eye.read_named(named_chart_of(song, kit).text)
  var drawn = Map<(Text, Int), by_eye.Pattern>()
  for number, written in song.written() {
    bars = shown.blocks[number].bars
    expect bars.map(bar => bar.hits().map(hit => hit.tap)) == written.bars
    for index, bar in bars {
      expect_lined_up(bar)
      expect_right_rows(bar, kit)
      drawn[(bar.name, index)] = bar
    }
  }

  // The block, the bar and the column of each hit that's ever part of an impossible moment.
  var suspects = Set<(Text, Int, Int)>()
  for sound in song.sounds() {
    hits = sound.hits.map(source => hit_of(drawn, source))
    if not is_impossible(kit, hits) {
      limbs = limbs_of(drawn, sound)
      expect Set.of(limbs).size == hits.size
      for index, hit in hits { expect kit.limbs(hit.tap.1).has(limbs[index]) }
      continue
    }

    in_rows = hits.filter_map(hit => hit.limb)
    expect Set.of(in_rows).size == in_rows.size
    start = "impossible at {generated.time_text(hits[0].tap.0)}"
    expect sound.hits.any(source => {
      bar = bar_of(drawn, source)
      bar.flagged_columns.has(hit_of(drawn, source).column)
        and bar.remarks(start, sound.word).size == 1
    })

    for index, source in sound.hits { suspects.add((source.name, source.bar, hits[index].column)) }
  }

  for (name, index), bar in drawn {
    for column in bar.flagged_columns { expect suspects.has((name, index, column)) }
  }
}

test "a named chart judges kept hits with what they're played with" (typed: Typed, kit: TypedKit) {
  expect_right_together(with_names(typed), kit)
}

test "a named chart judges kept hits rightly where many of them meet" (
  typed: Typed,
  kit: TypedKit,
) {
  song = with_names(typed).crowded()
  expect_right_together(song, kit)
  chart = named_chart_of(song, kit)
  expect read_by_program(chart.text) == song.played()
  expect charts.make(kits.read(kit.text()), chart.text, :named) == chart
}

// The program takes a shortcut if no fill keeps anything, and this makes it go the long way.
test "keeping an instrument that's never played only changes a named chart's headings" (
  typed: Typed,
  kit: TypedKit,
  is_crowded: Bool,
) {
  song = with_names(if is_crowded { typed.crowded() } else { typed }).keeping_nothing()
  text = song.text()
  keeping =
    text.lines().map(line => "{line}{if line.starts_with("fill ") { " keep z" } else { "" }}")
  chart = charts.make(kits.read("{kit.text()}z: RH"), keeping.join("\n"), :named)
  expect Chart { ..chart, text: chart.text.replace(" keep z", "") } == named_chart_of(song, kit)
}

test "each row of a named chart has the best limbs, given the rows above it and what it keeps" (
  typed: Typed,
  kit: TypedKit,
  is_crowded: Bool,
) {
  song = if is_crowded { with_names(typed).crowded() } else { with_names(typed) }
  sounds = song.sounds()
  var rows = InRows()
  for block in by_eye.read_named(named_chart_of(song, kit).text).blocks {
    for index, bar in block.bars { expect_preferred_limbs(edit rows, bar, index, kit, sounds) }
  }
}
