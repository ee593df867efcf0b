// Writes the named chart, which keeps the song's own play lines, patterns and fills.
import ./bars { Bar, Fill, Instant }
import ./charts
import ./fraction { Fraction }
import ./kits { Kit, Limb }
import ./limbs
import ./mixes
import ./pages { Advice, Chart, Page, Use }
import ./play
import ./songs { Cue, Library, Score }

// The patterns and the fills that are played, each in order of first playing.
data Uses { patterns: Map<Text, Use> = Map(), fills: Map<Text, Use> = Map() }

fn Uses.new(score: Score) -> Uses {
  var found = Uses {}
  for number, by_bar in pages.find_uses(score.order, score.cues.size) {
    cue = score.cues[number]
    length = score.library.patterns[cue.pattern].size
    starts = by_bar.times / length
    found.patterns.get_or_insert(cue.pattern, Use { first: by_bar.first }).times += starts
    for name in Set.of(cue.fills) {
      found.fills.get_or_insert(name, Use { first: by_bar.first + length - 1 }).times += starts
    }
  }

  found
}

// The moments that a fill could replace, and that are played with all their hits at least once.
// Each is a time in a fill or in a pattern's last bar, after that one's name.
type Heard = Set<(Text, Fraction)>

// There's a moment at `time`, and none of the `later` fills replaces any of its hits.
spec fn is_left(library: Library, instants: [Instant], later: [Text], time: Fraction) -> Bool {
  any instant in instants {
    instant.time == time and every hit in instant.hits { not library.replaces(later, hit) }
  }
}

// The cue plays what's written at `time` in this pattern's last bar.
spec fn plays_pattern(library: Library, cue: Cue, name: Text, time: Fraction) -> Bool {
  name == cue.pattern
    and library.patterns.get(name) is some(bars)
    and bars.last() is some(bar)
    and is_left(library, bar.instants, cue.fills, time)
}

// The cue has this fill at `at`, and plays what's written in it at `time`.
spec fn plays_fill(library: Library, cue: Cue, at: Int, name: Text, time: Fraction) -> Bool {
  cue.fills.get(at) == name
    and library.fills.get(name) is some(fill)
    and is_left(library, fill.bar.instants, cue.fills[at + 1..], time)
}

spec fn plays(library: Library, cue: Cue, name: Text, time: Fraction) -> Bool {
  plays_pattern(library, cue, name, time)
    or any at in 0..cue.fills.size { plays_fill(library, cue, at, name, time) }
}

// Adds the moments of `bar` that the `later` fills leave whole.
fn hear(edit heard: Heard, library: Library, name: Text, bar: Bar, later: [Text]) {
  claim every other: Text, time: Fraction {
    heard.has((other, time))
      == ((old heard).has((other, time))
        or (other == name and is_left(library, bar.instants, later, time)))
  }

  for instant in bar.instants {
    if library.leaves(later, instant.hits) { heard.add((name, instant.time)) }
  }
}

fn hear_cue(edit heard: Heard, library: Library, cue: Cue) {
  claim every name: Text, time: Fraction {
    heard.has((name, time)) == ((old heard).has((name, time)) or plays(library, cue, name, time))
  }

  bars = library.patterns[cue.pattern]
  hear(edit heard, library, cue.pattern, bars[bars.size - 1], cue.fills)
  for at, fill in cue.fills {
    invariant every name: Text, time: Fraction {
      heard.has((name, time))
        == ((old heard).has((name, time))
          or plays_pattern(library, cue, name, time)
          or any done in 0..at { plays_fill(library, cue, done, name, time) })
    }

    hear(edit heard, library, fill, library.fills[fill].bar, cue.fills[at + 1..])
  }
}

fn find_heard(library: Library, cues: [Cue]) -> Heard {
  claim every name: Text, time: Fraction {
    result.has((name, time)) == any cue in cues { plays(library, cue, name, time) }
  }

  var heard = Set<(Text, Fraction)>()
  for cue in cues { hear_cue(edit heard, library, cue) }
  heard
}

// The advice is for the last bar.
fn draw_pattern(
  page: Page,
  kit: Kit,
  heard: Heard,
  advice: Map<Fraction, Advice>,
  name: Text,
  bars: [Bar],
) -> Chart {
  claim result.is_playable == every index, bar in bars {
    every instant in bar.instants {
      (index + 1 < bars.size or pages.has_no_clash(advice, instant.time))
        and if index + 1 < bars.size or heard.has((name, instant.time)) {
          any chosen: List<Limb> { limbs.can_play(kit, instant.hits, chosen) }
        }
    }
  }

  var text = "", is_playable = true
  for index, bar in bars {
    is_last = index == bars.size - 1
    drawing = if is_last {
      page.draw_bar(kit, fraction.whole_bar, bar, advice, time => heard.has((name, time)))
    } else {
      page.draw_bar(kit, fraction.whole_bar, bar, Map(), _ => true)
    }

    text.add(drawing.text)
    if not is_last { text.add("then\n") }
    if not drawing.is_playable { is_playable = false }
  }

  Chart { text, is_playable }
}

fn fill_title(name: Str, fill: Fill) -> Text {
  to = if fill.span.end == fraction.whole_bar.end { "" } else { " to {fill.span.end}" }
  keep = if fill.kept.is_empty() { "" } else { " keep {fill.kept.keys().join(" ")}" }
  "fill {name} from {fill.span.start}{to}{keep}"
}

fn draw(kit: Kit, score: Score) -> Chart {
  library = score.library
  used = Uses(score)
  heard = find_heard(library, score.cues)
  plan = mixes.plan(kit, library, score.cues)
  pattern_bars = used.patterns.keys().flat_map(name => library.patterns[name])
  page = Page(kit, pattern_bars + used.fills.keys().map(name => library.fills[name].bar))

  var blocks = "", flagged = List<Text>()
  for name, use in used.patterns {
    advice = plan.get(name) else Map()
    drawing = draw_pattern(page, kit, heard, advice, name, library.patterns[name])
    if not drawing.is_playable { flagged.push(name) }
    blocks.add("\n{pages.heading("pattern {name}", use)}{drawing.text}")
  }

  for name, use in used.fills {
    fill = library.fills[name]
    advice = plan.get(name) else Map()
    drawing = page.draw_bar(kit, fill.span, fill.bar, advice, time => heard.has((name, time)))
    if not drawing.is_playable { flagged.push(name) }
    blocks.add("\n{pages.heading(fill_title(name, fill), use)}{drawing.text}")
  }

  summary = "# {score.order.size.with_noun("bar", "bars")}\n{pages.list_flagged(flagged)}"
  Chart {
    text: summary + play.write(score.play_lines, score.sections) + blocks,
    is_playable: flagged.is_empty(),
  }
}

// Refuses what the plain chart does. A song with no play line has no names, and gets that chart.
pub fn make(kit: Kit, input: [u8]) -> Chart {
  // These are the plain chart's claims. They hold because both are checked before it's returned.
  claim if succeeds {
    songs.read(result.text) == songs.read(input, kit.reach.keys())
  }

  claim if succeeds and songs.read(input, kit.reach.keys()) returns song {
    result.is_playable == every bar in song.bars { limbs.can_play_bar(kit, bar) }
  }

  song = songs.read(input, kit.reach.keys())
  kit.check_instruments(input)
  score = songs.read_score(input) else return charts.make(kit, input)
  chart = draw(kit, score)
  charts.check_hits(chart, song)
  if chart.is_playable == song.bars.any(bar => limbs.assign(kit, bar).has(none)) {
    panic("the chart's flags don't agree with the bars that are played")
  }

  chart
}
