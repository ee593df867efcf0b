// Decides what a chart shows at each moment: its limbs, whether it's flagged, and its comments.
import ./bars { Bar, Hit, Instant }
import ./kits { Kit, Limb }
import ./libraries { Library }
import ./limbs { Sticking, Stroke }
import ./mixes { Mix, Written }
import ./playings { Playings }

pub data Judgment {
  sticking: Sticking,
  is_flagged: Bool = false,
  is_gap: Bool = false,  // Its hits have no limbs, but might seem to have those of their rows.
  comments: List<Text> = [],
}

fn explain_impossible(kit: Kit, hits: [Hit]) -> Text {
  needs = hits.map(hit => {
    able = kit.reach[hit.instrument].map(limb => "{limb.code}").join(" ")
    "{hit.instrument} ({able})"
  })

  "impossible at {hits[0].time}: {needs.join(", ")}"
}

fn explain_limbs(hits: [Hit], chosen: [Limb]) -> Text {
  strokes = List.filled_by(hits.size, at => "{hits[at].instrument} ({chosen[at].title})")
  "limbs at {hits[0].time}: {strokes.join(", ")}"
}

// Judges each instant of a bar that's played just as it's written. That's any bar of a plain chart,
// and any bar of a pattern but its last.
pub fn as_written(kit: Kit, bar: Bar) -> List<Judgment> {
  claim result.size == bar.instants.size
  claim every index, instant in bar.instants {
    limbs.is_right(kit, instant.hits, result[index].sticking)
      and result[index].is_flagged == (result[index].sticking is none)
  }

  var judgments = List<Judgment>()
  for index, sticking in take limbs.assign(kit, bar) {
    judgments.push(
      if sticking is none {
        comment = explain_impossible(kit, bar.instants[index].hits)
        Judgment { sticking, is_flagged: true, comments: [comment] }
      } else {
        Judgment { sticking }
      }
    )
  }

  judgments
}

// Judges the bars of a named chart that fills could change. `stickings` has the limbs for each of
// those bars, by its block's name, and `given` has them again for each hit that's in a mix.
pub type Judge {
  playings: Playings,
  stickings: Map<Text, List<Sticking>> = Map(),
  given: Map<Written, Limb> = Map(),
}

// `names` has the patterns and the fills in the chart's order, which is the order that they choose
// in. They all choose before any is judged, since a comment has to agree with every block's rows.
pub fn Judge.new(kit: Kit, library: Library, take playings: Playings, names: [Text]) -> Judge {
  claim identical(result.playings, old playings)

  var judge = Judge { playings }
  for name in names { judge.choose_limbs(kit, name, library.last_bar(name)) }
  judge
}

fn Judge.choose_limbs(edit self, kit: Kit, name: Text, bar: Bar) {
  stickings = limbs.assign_where(kit, bar, @kept_strokes(name), (instant, chosen) => {
    @playings.at(name, instant.time).mixes.all(mix => @suits(kit, mix, name, instant, chosen))
  })

  for index, instant in bar.instants {
    chosen = stickings[index] else continue
    if @playings.at(name, instant.time).mixes.is_empty() { continue }
    for at, hit in instant.hits { @given[Written { name, hit }] = chosen[at] }
  }

  @stickings[name] = stickings
}

// The strokes of the hits that a fill keeps, in order of time. Only those above the fill in the
// chart have limbs yet.
fn Judge.kept_strokes(self, name: Text) -> List<Stroke> {
  var strokes = @playings.kept_by(name)
    .filter_map(written => Stroke { time: written.hit.time, limb: try @given.get(written) })
  strokes.sort_with((a, b) => a.time.is_before(b.time))
  strokes
}

// Whether the limbs that are tried for one block's instant suit a mix that it's in. No limb may
// have two of the mix's hits, and the rest must still be playable unless it's impossible anyway.
fn Judge.suits(self, kit: Kit, mix: Mix, name: Text, instant: Instant, tried: [Limb]) -> Bool {
  so_far = mix.written.map(written => {
    if written.name == name and instant.hits.find(written.hit) is some(at) { return tried[at] }
    @given.get(written)
  })

  if mix.culprits.is_empty() { return limbs.complete(kit, mix.hits(), so_far) is not none }
  busy = so_far.filter_map(limb => limb)
  not mix.culprits.has(name) and Set.of(busy).size == busy.size
}

// The limbs for a mix that's possible, which agree with those in the rows.
fn Judge.limbs_for(self, kit: Kit, mix: Mix) -> List<Limb> {
  limbs.complete(kit, mix.hits(), mix.written.map(written => @given.get(written)))
    else panic("the limbs in the rows leave no way to play a moment")
}

// A comment for each different remark, with the cues that it's about.
fn comments_on(mixes: [Frozen<Mix>], remark: fn(Mix) -> Text?) -> List<Text> {
  var cues = Map<Text, List<Text>>()
  for mix in mixes {
    if remark(mix) is some(text) { cues.get_or_insert(text, []).push(mix.cue) }
  }

  cues.map((text, names) => "{text} in {names.join(", ")}")
}

// The moment is ever played whole and can't be, or its block is blamed for a mix that it's in.
pub spec fn Judge.must_flag(self, kit: Kit, name: Text, instant: Instant) -> Bool {
  @playings.is_blamed(name, instant.time)
    or (@playings.is_ever_whole(name, instant.time)
      and not any chosen: List<Limb> { limbs.can_play(kit, instant.hits, chosen) })
}

fn Judge.moment(self, kit: Kit, name: Text, instant: Instant, sticking: Sticking) -> Judgment {
  claim result.is_flagged == @must_flag(kit, name, instant)

  playing = @playings.at(name, instant.time)
  fails_alone = playing.is_ever_whole and not limbs.is_possible(kit, instant.hits)
  is_flagged = fails_alone or playing.mixes.any(mix => mix.culprits.has(name))

  // A moment that's impossible by itself is explained once, whatever is played with it.
  clashes: List<Text> = if fails_alone {
    [explain_impossible(kit, instant.hits)]
  } else {
    comments_on(playing.mixes, mix => {
      if mix.culprits.has(name) { explain_impossible(kit, mix.hits()) } else { none }
    })
  }

  limb_notes = comments_on(playing.mixes, mix => {
    if not mix.culprits.is_empty() { return none }
    chosen = @limbs_for(kit, mix)  // This also checks the limbs of a moment that needs no note.
    if sticking is none { explain_limbs(mix.hits(), chosen) } else { none }
  })

  // A `!` is enough to show that a row's limb skips a hit, unless a note gives that hit another.
  is_played_without_limbs = sticking is none and not playing.mixes.is_empty()
  is_gap = if is_flagged { not limb_notes.is_empty() } else { is_played_without_limbs }
  Judgment { sticking, is_flagged, is_gap, comments: clashes + limb_notes }
}

// Judges each instant of a pattern's last bar, or of a fill's only one.
pub fn Judge.last_bar(self, kit: Kit, name: Text, bar: Bar) -> List<Judgment> {
  claim result.size == bar.instants.size
  claim every index, instant in bar.instants {
    result[index].is_flagged == @must_flag(kit, name, instant)
  }

  stickings = @stickings[name]
  List.filled_by(bar.instants.size, at => @moment(kit, name, bar.instants[at], stickings[at]))
}
