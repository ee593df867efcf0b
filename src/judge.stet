// Chooses limbs for a named chart's moments, given what's played with them, and explains them.
import ./bars { Bar, Hit, Instant }
import ./fraction { Fraction }
import ./kits { Kit, Limb }
import ./limbs { Sticking, Stroke }
import ./mixes { Mix, Written }
import ./pages { Advice }
import ./playings { Playings }
import ./songs { Cue, Library }

// `given` has the limbs that have been chosen so far.
type Judge { playings: Playings, given: Map<Written, Limb> = Map() }

fn with_limbs(name: Text, hits: [Hit], chosen: [Limb]) -> Map<Written, Limb> {
  Map.of_pairs(List.filled_by(hits.size, at => (Written { name, hit: hits[at] }, chosen[at])))
}

// With these limbs, no limb has two of the mix's hits, and the rest can be played unless it's
// impossible anyway.
fn suits(mix: Mix, kit: Kit, name: Text, given: [Limb?]) -> Bool {
  if mix.culprits.is_empty() { return limbs.complete(kit, mix.hits(), given) is not none }
  busy = given.filter_map(limb => limb)
  not mix.culprits.has(name) and Set.of(busy).size == busy.size
}

// Whether these limbs for a written moment suit every mix that it's in.
fn Judge.suits_every_mix(self, kit: Kit, name: Text, instant: Instant, chosen: [Limb]) -> Bool {
  trial = with_limbs(name, instant.hits, chosen)
  @playings.at(name, instant.time).mixes.all(mix => {
    suits(mix, kit, name, mix.written.map(written => trial.get(written) else @given.get(written)))
  })
}

// The strokes of the hits that a fill keeps, in order of time. Blocks choose in the chart's order,
// so only those above the fill have limbs yet.
fn Judge.kept_strokes(self, name: Text) -> List<Stroke> {
  kept = @playings.kept_by(name)
  var strokes =
    kept.filter_map(written => Stroke { time: written.hit.time, limb: try @given.get(written) })
  strokes.sort_with((a, b) => a.time.is_before(b.time))
  strokes
}

fn Judge.choose(edit self, kit: Kit, name: Text, bar: Bar) -> List<Sticking> {
  kept = @kept_strokes(name)
  stickings = limbs.assign_where(
    kit,
    bar,
    kept,
    (instant, chosen) => @suits_every_mix(kit, name, instant, chosen),
  )
  for index, instant in bar.instants {
    chosen = stickings[index] else continue
    for written, limb in with_limbs(name, instant.hits, chosen) { @given[written] = limb }
  }

  stickings
}

// The limbs for a mix that's possible, which agree with those in the rows.
fn Judge.limbs_for(self, kit: Kit, mix: Mix) -> List<Limb> {
  limbs.complete(kit, mix.hits(), mix.written.map(written => @given.get(written)))
    else panic("the limbs in the rows leave no way to play a moment")
}

fn explain_limbs(hits: [Hit], chosen: [Limb]) -> Text {
  strokes = List.filled_by(hits.size, at => "{hits[at].instrument} ({chosen[at].title})")
  "limbs at {hits[0].time}: {strokes.join(", ")}"
}

// A line for each different remark, with the cues that it's about.
fn comments(mixes: [Frozen<Mix>], remark: fn(Mix) -> Text?) -> Text {
  var cues = Map<Text, List<Text>>()
  for mix in mixes {
    if remark(mix) is some(text) { cues.get_or_insert(text, []).push(mix.cue) }
  }

  cues.map((text, names) => "  # {text} in {names.join(", ")}\n").join("")
}

fn Judge.advice(self, kit: Kit, name: Text, time: Fraction, sticking: Sticking) -> Advice {
  here = @playings.at(name, time).mixes
  clashes = comments(here, mix => {
    if mix.culprits.has(name) { pages.explain_impossible(kit, mix.hits()) } else { none }
  })

  limb_notes = comments(here, mix => {
    if not mix.culprits.is_empty() { return none }
    chosen = @limbs_for(kit, mix)  // This also checks the limbs of a moment that needs no note.
    if sticking is none { explain_limbs(mix.hits(), chosen) } else { none }
  })

  Advice { sticking, is_heard: not here.is_empty(), clashes, limb_notes }
}

// Advice for the moments of each fill and each pattern's last bar.
pub type Plan = Map<Text, Map<Fraction, Advice>>

// The plan is empty if no fill that's played keeps anything, since each block then stands alone.
pub fn plan(kit: Kit, library: Library, cues: [Cue], playings: Playings) -> Plan {
  if cues.all(cue => cue.fills.all(name => library.fills[name].kept.is_empty())) { return Map() }

  var judge = Judge { playings }
  names = Set.of(cues.map(cue => cue.pattern) + cues.flat_map(cue => cue.fills)).keys()
  stickings = names.map(name => judge.choose(kit, name, library.last_bar(name)))

  // A note has to agree with every block's rows, so the notes wait until all have their limbs.
  var found = Map<Text, Map<Fraction, Advice>>()
  for number, name in names {
    edit advice = found.get_or_insert(name, Map())
    for index, instant in library.last_bar(name).instants {
      advice[instant.time] = judge.advice(kit, name, instant.time, stickings[number][index])
    }
  }

  found
}
