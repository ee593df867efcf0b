// Once a fill keeps an instrument, what sounds at one time may be written in several blocks of a
// named chart, or be just a part of what's written in one. This judges those hits together.
import ./bars { Bar, Hit, Instant }
import ./fraction { Fraction }
import ./kits { Kit, Limb }
import ./limbs { Sticking, Stroke }
import ./pages { Advice }
import ./songs { Cue, Library }

// A hit, with the name of the pattern or the fill where it's written.
data Written { name: Text, hit: Hit }

// All that a cue plays at one time in its last bar, in order of the instruments' names. If that's
// impossible, `culprits` has the patterns and the fills to flag.
data Mix { cue: Text, written: List<Written>, culprits: List<Text> }

fn Mix.hits(self) -> List<Hit> { @written.map(written => written.hit) }

// The hits that are written in one pattern or fill.
spec fn share_of(together: [Written], name: Text) -> [Hit] {
  together.filter(written => written.name == name).map(written => written.hit)
}

// Each pattern or fill whose own share is impossible, or else the last one.
fn find_culprits(kit: Kit, together: [Written]) -> List<Text> {
  spec hits = together.map(written => written.hit)
  claim result.is_empty() == any chosen: List<Limb> { limbs.can_play(kit, hits, chosen) }

  // If the hits can't all be played, no block is left out unless its own can.
  claim if not result.is_empty() {
    every written in together {
      result.has(written.name) or any chosen: List<Limb> {
        limbs.can_play(kit, share_of(together, written.name), chosen)
      }
    }
  }

  if limbs.is_possible(kit, together.map(written => written.hit)) { return [] }
  var culprits = List<Text>()
  shares = together.group_by(written => written.name)
  for name, share in shares {
    invariant every written in together {
      _rest.has(written.name) or culprits.has(written.name) or any chosen: List<Limb> {
        limbs.can_play(kit, share_of(together, written.name), chosen)
      }
    }

    if not limbs.is_possible(kit, share.map(written => written.hit)) { culprits.push(name) }
  }

  if culprits.is_empty() { [together[together.size - 1].name] } else { culprits }
}

// A pattern's last bar, or a fill's only one.
fn last_bar(library: Library, name: Text) -> read Bar {
  bars = library.patterns.get(name) else return library.fills[name].bar
  bars[bars.size - 1]
}

// For each fill, the hits inside its span that it keeps, and that no later fill replaces.
type Kept = Map<Text, Set<Written>>

// Also adds what the cue's fills keep to `kept`.
fn mixes_of(kit: Kit, library: Library, cue: Cue, edit kept: Kept) -> List<Mix> {
  names = [cue.pattern] + cue.fills
  var left = List<Written>()
  for at, name in names {
    if library.fills.get(name) is some(fill) {
      kept.get_or_insert(name, Set())
        .extend(left.filter(written => fill.span.has(written.hit.time)))
    }

    for hit in last_bar(library, name).hits() {
      if library.leaves(names[at + 1..], [hit]) { left.push(Written { name, hit }) }
    }
  }

  left.group_by(written => written.hit.time).map((_, together) => Mix {
    cue: names.join("+"),
    written: together.sorted_by(written => written.hit.instrument[..]),
    culprits: find_culprits(kit, together),
  })
}

// `places` has the indexes of the mixes that each written moment has a hit in, and `given` has the
// limbs that have been chosen so far.
type Mixes {
  all: List<Mix> = [],
  kept: Kept = Map(),
  places: Map<(Text, Fraction), Set<Int>> = Map(),
  given: Map<Written, Limb> = Map(),
}

fn Mixes.new(kit: Kit, library: Library, cues: [Cue]) -> Mixes {
  var mixes = Mixes {}
  for cue in cues {
    mixes.all.append(mixes_of(kit, library, cue, edit mixes.kept))
  }

  for index, mix in mixes.all {
    for written in mix.written {
      mixes.places.get_or_insert((written.name, written.hit.time), Set()).add(index)
    }
  }

  mixes
}

fn Mixes.at(self, name: Text, time: Fraction) -> List<read Mix> {
  indexes = @places.get((name, time)) else return []
  indexes.keys().map(index => @all[index])
}

fn with_limbs(name: Text, hits: [Hit], chosen: [Limb]) -> Map<Written, Limb> {
  Map.of_pairs(List.filled_by(hits.size, at => (Written { name, hit: hits[at] }, chosen[at])))
}

// With these limbs, no limb has two of the mix's hits, and the rest can be played unless it's
// impossible anyway.
fn Mix.allows(self, kit: Kit, name: Text, given: [Limb?]) -> Bool {
  if @culprits.is_empty() { return limbs.complete(kit, @hits(), given) is not none }
  busy = given.filter_map(limb => limb)
  not @culprits.has(name) and Set.of(busy).size == busy.size
}

// Whether these limbs for a written moment suit every mix that it's in.
fn Mixes.allow(self, kit: Kit, name: Text, instant: Instant, chosen: [Limb]) -> Bool {
  trial = with_limbs(name, instant.hits, chosen)
  @at(name, instant.time).all(mix => {
    mix.allows(kit, name, mix.written.map(written => trial.get(written) else @given.get(written)))
  })
}

// The strokes of the hits that a fill keeps, in order of time. Blocks choose in the chart's order,
// so only those above the fill have limbs yet.
fn Mixes.kept_strokes(self, name: Text) -> List<Stroke> {
  kept = @kept.get(name) else return []
  var strokes =
    kept.filter_map(written => Stroke { time: written.hit.time, limb: try @given.get(written) })
  strokes.sort_with((a, b) => a.time.is_before(b.time))
  strokes
}

fn Mixes.choose(edit self, kit: Kit, name: Text, bar: Bar) -> List<Sticking> {
  kept = @kept_strokes(name)
  stickings =
    limbs.assign_where(kit, bar, kept, (instant, chosen) => @allow(kit, name, instant, chosen))
  for index, instant in bar.instants {
    chosen = stickings[index] else continue
    for written, limb in with_limbs(name, instant.hits, chosen) { @given[written] = limb }
  }

  stickings
}

// The limbs for a mix that's possible, which agree with those in the rows.
fn Mixes.limbs_for(self, kit: Kit, mix: Mix) -> List<Limb> {
  limbs.complete(kit, mix.hits(), mix.written.map(written => @given.get(written)))
    else panic("the limbs in the rows leave no way to play a moment")
}

fn explain_limbs(hits: [Hit], chosen: [Limb]) -> Text {
  strokes = List.filled_by(hits.size, at => "{hits[at].instrument} ({chosen[at].title})")
  "limbs at {hits[0].time}: {strokes.join(", ")}"
}

// A line for each different remark, with the cues that it's about.
fn comments(mixes: [read Mix], remark: fn(Mix) -> Text?) -> Text {
  var cues = Map<Text, List<Text>>()
  for mix in mixes {
    if remark(mix) is some(text) { cues.get_or_insert(text, []).push(mix.cue) }
  }

  cues.map((text, names) => "  # {text} in {names.join(", ")}\n").join("")
}

fn Mixes.advice(self, kit: Kit, name: Text, time: Fraction, sticking: Sticking) -> Advice {
  here = @at(name, time)
  clashes = comments(here, mix => {
    if mix.culprits.has(name) { pages.explain_impossible(kit, mix.hits()) } else { none }
  })

  limb_notes = comments(here, mix => {
    if not mix.culprits.is_empty() { return none }
    chosen = @limbs_for(kit, mix)  // This also checks the limbs of a moment that needs no note.
    if sticking is none { explain_limbs(mix.hits(), chosen) } else { none }
  })

  Advice { sticking, is_heard: not here.is_empty(), clashes, limb_notes }
}

// Advice for the moments of each fill and each pattern's last bar.
pub type Plan = Map<Text, Map<Fraction, Advice>>

// The plan is empty if no fill that's played keeps anything, since each block then stands alone.
pub fn plan(kit: Kit, library: Library, cues: [Cue]) -> Plan {
  if cues.all(cue => cue.fills.all(name => library.fills[name].kept.is_empty())) { return Map() }

  var mixes = Mixes(kit, library, cues)
  names = Set.of(cues.map(cue => cue.pattern) + cues.flat_map(cue => cue.fills)).keys()
  stickings = names.map(name => mixes.choose(kit, name, last_bar(library, name)))

  // A note has to agree with every block's rows, so the notes wait until all have their limbs.
  var found = Map<Text, Map<Fraction, Advice>>()
  for number, name in names {
    edit advice = found.get_or_insert(name, Map())
    for index, instant in last_bar(library, name).instants {
      advice[instant.time] = mixes.advice(kit, name, instant.time, stickings[number][index])
    }
  }

  found
}
