// Writes the named chart, which keeps the song's own play lines, patterns and fills.
import ./bars { Bar, Fill }
import ./charts
import ./fraction { Fraction }
import ./judge
import ./kits { Kit, Limb }
import ./limbs
import ./pages { Advice, Chart, Page, Use }
import ./play
import ./playings { Playings }
import ./songs { Score }

// The patterns and the fills that are played, each in order of first playing.
data Uses { patterns: Map<Text, Use> = Map(), fills: Map<Text, Use> = Map() }

fn Uses.new(score: Score) -> Uses {
  var found = Uses {}
  for number, by_bar in pages.find_uses(score.order, score.cues.size) {
    cue = score.cues[number]
    length = score.library.patterns[cue.pattern].size
    starts = by_bar.times / length
    found.patterns.get_or_insert(cue.pattern, Use { first: by_bar.first }).times += starts
    for name in Set.of(cue.fills) {
      found.fills.get_or_insert(name, Use { first: by_bar.first + length - 1 }).times += starts
    }
  }

  found
}

// The advice is for the last bar.
fn draw_pattern(
  page: Page,
  kit: Kit,
  playings: Playings,
  advice: Map<Fraction, Advice>,
  name: Text,
  bars: [Bar],
) -> Chart {
  claim result.is_playable == every index, bar in bars {
    every instant in bar.instants {
      (index + 1 < bars.size or pages.has_no_clash(advice, instant.time))
        and if index + 1 < bars.size or playings.is_ever_whole(name, instant.time) {
          any chosen: List<Limb> { limbs.can_play(kit, instant.hits, chosen) }
        }
    }
  }

  var text = "", is_playable = true
  for index, bar in bars {
    is_last = index == bars.size - 1
    drawing = if is_last {
      page.draw_bar(
        kit,
        fraction.whole_bar,
        bar,
        advice,
        time => playings.at(name, time).is_ever_whole,
      )
    } else {
      page.draw_bar(kit, fraction.whole_bar, bar, Map(), _ => true)
    }

    text.add(drawing.text)
    if not is_last { text.add("then\n") }
    if not drawing.is_playable { is_playable = false }
  }

  Chart { text, is_playable }
}

fn fill_title(name: Str, fill: Fill) -> Text {
  to = if fill.span.end == fraction.whole_bar.end { "" } else { " to {fill.span.end}" }
  keep = if fill.kept.is_empty() { "" } else { " keep {fill.kept.keys().join(" ")}" }
  "fill {name} from {fill.span.start}{to}{keep}"
}

fn draw(kit: Kit, score: Score) -> Chart {
  library = score.library
  used = Uses(score)
  playings = Playings(kit, library, score.cues)
  plan = judge.plan(kit, library, score.cues, playings)
  pattern_bars = used.patterns.keys().flat_map(name => library.patterns[name])
  page = Page(kit, pattern_bars + used.fills.keys().map(name => library.fills[name].bar))

  var blocks = "", flagged = List<Text>()
  for name, use in used.patterns {
    advice = plan.get(name) else Map()
    drawing = draw_pattern(page, kit, playings, advice, name, library.patterns[name])
    if not drawing.is_playable { flagged.push(name) }
    blocks.add("\n{pages.heading("pattern {name}", use)}{drawing.text}")
  }

  for name, use in used.fills {
    fill = library.fills[name]
    advice = plan.get(name) else Map()
    drawing =
      page.draw_bar(kit, fill.span, fill.bar, advice, time => playings.at(name, time).is_ever_whole)
    if not drawing.is_playable { flagged.push(name) }
    blocks.add("\n{pages.heading(fill_title(name, fill), use)}{drawing.text}")
  }

  summary = "# {score.order.size.with_noun("bar", "bars")}\n{pages.list_flagged(flagged)}"
  Chart {
    text: summary + play.write(score.play_lines, score.sections) + blocks,
    is_playable: flagged.is_empty(),
  }
}

// Refuses what the plain chart does. A song with no play line has no names, and gets that chart.
pub fn make(kit: Kit, input: [u8]) -> Chart {
  // These are the plain chart's claims. They hold because both are checked before it's returned.
  claim if succeeds {
    songs.read(result.text) == songs.read(input, kit.reach.keys())
  }

  claim if succeeds and songs.read(input, kit.reach.keys()) returns song {
    result.is_playable == every bar in song.bars { limbs.can_play_bar(kit, bar) }
  }

  song = songs.read(input, kit.reach.keys())
  kit.check_instruments(input)
  score = songs.read_score(input) else return charts.make(kit, input)
  chart = draw(kit, score)
  charts.check_hits(chart, song)
  if chart.is_playable == song.bars.any(bar => limbs.assign(kit, bar).has(none)) {
    panic("the chart's flags don't agree with the bars that are played")
  }

  chart
}
