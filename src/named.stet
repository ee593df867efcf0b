// Writes the named chart, which keeps the song's own play lines, patterns and fills.
import ./bars { Bar, Fill }
import ./fraction
import ./judgments { Judge }
import ./kits { Kit }
import ./limbs
import ./pages { Chart, Page, Use }
import ./play
import ./playings { Playings }
import ./scores { Score }

// The patterns and the fills that are played, each in order of first playing.
data Uses { patterns: Map<Text, Use> = Map(), fills: Map<Text, Use> = Map() }

// `order` has the index of a cue for each bar.
fn Uses.new(score: Score, order: [Int]) -> Uses {
  var found = Uses {}
  for number, by_bar in pages.find_uses(order, score.cues.size) {
    cue = score.cues[number]
    length = score.library.patterns[cue.pattern].size
    starts = by_bar.times / length
    found.patterns.get_or_insert(cue.pattern, Use { first: by_bar.first }).times += starts
    for name in Set.of(cue.fills) {
      found.fills.get_or_insert(name, Use { first: by_bar.first + length - 1 }).times += starts
    }
  }

  found
}

fn draw_pattern(page: Page, kit: Kit, judge: Judge, name: Text, bars: [Bar]) -> Chart {
  claim result.is_playable == every index, bar in bars {
    if index + 1 < bars.size {
      limbs.can_play_bar(kit, bar)
    } else {
      every instant in bar.instants { not judge.must_flag(kit, name, instant) }
    }
  }

  var text = "", is_playable = true
  for index, bar in bars {
    is_last = index == bars.size - 1
    judged = if is_last { judge.last_bar(kit, name, bar) } else { judgments.as_written(kit, bar) }
    drawing = page.draw_bar(fraction.whole_bar, bar, judged)
    text.add(drawing.text)
    if not is_last { text.add("then\n") }
    if not drawing.is_playable { is_playable = false }
  }

  Chart { text, is_playable }
}

fn draw_fill(page: Page, kit: Kit, judge: Judge, name: Text, fill: Fill) -> Chart {
  claim result.is_playable
    == every instant in fill.bar.instants { not judge.must_flag(kit, name, instant) }

  page.draw_bar(fill.span, fill.bar, judge.last_bar(kit, name, fill.bar))
}

fn fill_title(name: Str, fill: Fill) -> Text {
  to = if fill.span.end == fraction.whole_bar.end { "" } else { " to {fill.span.end}" }
  keep = if fill.kept.is_empty() { "" } else { " keep {fill.kept.keys().join(" ")}" }
  "fill {name} from {fill.span.start}{to}{keep}"
}

pub fn draw(kit: Kit, score: Score) -> Chart {
  library = score.library
  order = score.cue_order()
  used = Uses(score, order)
  names = used.patterns.keys() + used.fills.keys()
  judge = Judge(kit, library, Playings(kit, library, score.cues), names)
  pattern_bars = used.patterns.keys().flat_map(name => library.patterns[name])
  page = Page(kit, pattern_bars + used.fills.keys().map(name => library.fills[name].bar))

  var blocks = "", flagged = List<Text>()
  for name, use in used.patterns {
    drawing = draw_pattern(page, kit, judge, name, library.patterns[name])
    if not drawing.is_playable { flagged.push(name) }
    blocks.add("\n{pages.heading("pattern {name}", use)}{drawing.text}")
  }

  for name, use in used.fills {
    fill = library.fills[name]
    drawing = draw_fill(page, kit, judge, name, fill)
    if not drawing.is_playable { flagged.push(name) }
    blocks.add("\n{pages.heading(fill_title(name, fill), use)}{drawing.text}")
  }

  summary = "# {order.size.with_noun("bar", "bars")}\n{pages.list_flagged(flagged)}"
  Chart {
    text: summary + play.write(score.play_lines, score.sections) + blocks,
    is_playable: flagged.is_empty(),
  }
}
