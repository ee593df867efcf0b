// How a song's cues play each moment that a fill could change. Those are the moments of each fill,
// and of each pattern's last bar.
import ./bars { Bar, Instant }
import ./fraction { Fraction }
import ./kits { Kit }
import ./libraries { Cue, Library }
import ./mixes { Mix, Written }

// How one written moment is played. It's played whole if no fill replaces any of its hits. There's
// a mix for each cue that plays any of them, in the cues' order, unless `Playings.new` skips those.
pub data Playing { is_ever_whole: Bool = false, mixes: List<Frozen<Mix>> = [] }

const never_played = Playing {}

// A moment is found by its pattern's or its fill's name, and its time. For each fill, `kept` has
// the hits inside its span that it keeps, and that no later fill replaces.
pub type Playings {
  moments: Map<(Text, Fraction), Playing> = Map(),
  kept: Map<Text, Set<Written>> = Map(),
}

pub fn Playings.at(self, name: Text, time: Fraction) -> read Playing {
  @moments.get((name, time)) else never_played
}

pub fn Playings.kept_by(self, fill: Text) -> List<Written> { @kept.get(fill)?.keys() else [] }

// There's a moment at `time`, and none of the `later` fills replaces any of its hits.
spec fn stays_whole(library: Library, instants: [Instant], later: [Text], time: Fraction) -> Bool {
  any instant in instants {
    instant.time == time and every hit in instant.hits { not library.replaces(later, hit) }
  }
}

// The cue plays all that's written at `time` in this pattern's last bar.
spec fn plays_pattern(library: Library, cue: Cue, name: Text, time: Fraction) -> Bool {
  name == cue.pattern
    and library.patterns.get(name) is some(bars)
    and bars.last() is some(bar)
    and stays_whole(library, bar.instants, cue.fills, time)
}

// The cue has this fill at `at`, and plays all that's written in it at `time`.
spec fn plays_fill(library: Library, cue: Cue, at: Int, name: Text, time: Fraction) -> Bool {
  cue.fills.get(at) == name
    and library.fills.get(name) is some(fill)
    and stays_whole(library, fill.bar.instants, cue.fills[at + 1..], time)
}

spec fn plays_whole(library: Library, cue: Cue, name: Text, time: Fraction) -> Bool {
  plays_pattern(library, cue, name, time)
    or any at in 0..cue.fills.size { plays_fill(library, cue, at, name, time) }
}

pub spec fn Playings.is_ever_whole(self, name: Text, time: Fraction) -> Bool {
  @moments.get((name, time)) is some(playing) and playing.is_ever_whole
}

pub spec fn Playings.is_blamed(self, name: Text, time: Fraction) -> Bool {
  @moments.get((name, time)) is some(playing)
    and any mix in playing.mixes { mix.culprits.has(name) }
}

// Marks the moments of `bar` that the `later` fills leave whole.
fn Playings.mark_bar(edit self, library: Library, name: Text, bar: Bar, later: [Text]) {
  claim every other: Text, time: Fraction {
    @is_ever_whole(other, time)
      == ((old self).is_ever_whole(other, time)
        or (other == name and stays_whole(library, bar.instants, later, time)))
  }

  for instant in bar.instants {
    if library.leaves(later, instant.hits) {
      @moments.get_or_insert((name, instant.time), Playing {}).is_ever_whole = true
    }
  }
}

fn Playings.mark_cue(edit self, library: Library, cue: Cue) {
  claim every name: Text, time: Fraction {
    @is_ever_whole(name, time)
      == ((old self).is_ever_whole(name, time) or plays_whole(library, cue, name, time))
  }

  bars = library.patterns[cue.pattern]
  @mark_bar(library, cue.pattern, bars[bars.size - 1], cue.fills)
  for at, fill in cue.fills {
    invariant every name: Text, time: Fraction {
      @is_ever_whole(name, time)
        == ((old self).is_ever_whole(name, time)
          or plays_pattern(library, cue, name, time)
          or any done in 0..at { plays_fill(library, cue, done, name, time) })
    }

    @mark_bar(library, fill, library.fills[fill].bar, cue.fills[at + 1..])
  }
}

// Lists the mix under each moment that has a hit in it.
fn Playings.add_mix(edit self, mix: Frozen<Mix>) {
  claim every name: Text, time: Fraction {
    @is_ever_whole(name, time) == (old self).is_ever_whole(name, time)
  }

  for name in Set.of(mix.written.map(written => written.name[..])) {
    @moments.get_or_insert((name, mix.written[0].hit.time), Playing {}).mixes.push(mix)
  }
}

// Adds what the cue plays together, and what its fills keep.
fn Playings.add_mixes(edit self, kit: Kit, library: Library, cue: Cue) {
  claim every name: Text, time: Fraction {
    @is_ever_whole(name, time) == (old self).is_ever_whole(name, time)
  }

  layers = mixes.layers_of(library, cue)
  for at, name in cue.fills {
    span = library.fills[name].span
    edit kept = @kept.get_or_insert(name, Set())
    for below in layers[..=at] {
      kept.extend(below.filter(written => span.has(written.hit.time)))
    }
  }

  for mix in take mixes.mixes_of(kit, cue, layers) { @add_mix(Frozen.of(mix)) }
}

pub fn Playings.new(kit: Kit, library: Library, cues: [Cue]) -> Playings {
  claim every name: Text, time: Fraction {
    result.is_ever_whole(name, time) == any cue in cues { plays_whole(library, cue, name, time) }
  }

  var playings = Playings {}
  for cue in cues { playings.mark_cue(library, cue) }

  // This is only for speed. If nothing is kept, each mix is just one moment that's played whole, so
  // it would add nothing to the chart.
  if cues.all(cue => cue.fills.all(name => library.fills[name].kept.is_empty())) { return playings }

  for cue in cues { playings.add_mixes(kit, library, cue) }
  playings
}
