// Once a fill keeps an instrument, what sounds at one time may be written in several blocks of a
// named chart, or be just a part of what's written in one. This judges those hits together.
import ./bars { Bar, Hit }
import ./charts { Advice }
import ./fraction { Fraction }
import ./kits { Kit }
import ./limbs
import ./songs { Cue, Library }

// A hit, with the name of the pattern or the fill where it's written.
data Written { name: Text, hit: Hit }

// All that a cue plays at one time in its last bar, in order of the instruments' names. If that's
// impossible, `culprit` is the pattern or the fill to flag.
data Mix { cue: Text, written: List<Written>, culprit: Text? }

fn Mix.hits(self) -> List<Hit> { @written.map(written => written.hit) }

// The first pattern or fill whose own share is impossible, or else the last one.
fn find_culprit(kit: Kit, together: [Written]) -> Text? {
  if limbs.is_possible(kit, together.map(written => written.hit)) { return none }
  for name, share in together.group_by(written => written.name) {
    if not limbs.is_possible(kit, share.map(written => written.hit)) { return name }
  }

  together[together.size - 1].name
}

// A pattern's last bar, or a fill's only one.
fn last_bar(library: Library, name: Text) -> read Bar {
  bars = library.patterns.get(name) else return library.fills[name].bar
  bars[bars.size - 1]
}

fn mixes_of(kit: Kit, library: Library, cue: Cue) -> List<Mix> {
  names = [cue.pattern] + cue.fills
  var left = List<Written>()
  for at, name in names {
    for hit in last_bar(library, name).hits() {
      if library.leaves(names[at + 1..], [hit]) { left.push(Written { name, hit }) }
    }
  }

  left.group_by(written => written.hit.time).map((_, together) => Mix {
    cue: names.join("+"),
    written: together.sorted_by(written => written.hit.instrument[..]),
    culprit: find_culprit(kit, together),
  })
}

// `places` has the indexes of the mixes that each written moment has a hit in.
type Mixes { all: List<Mix>, places: Map<(Text, Fraction), Set<Int>> = Map() }

fn Mixes.new(kit: Kit, library: Library, cues: [Cue]) -> Mixes {
  var mixes = Mixes { all: cues.flat_map(cue => mixes_of(kit, library, cue)) }
  for index, mix in mixes.all {
    for written in mix.written {
      mixes.places.get_or_insert((written.name, written.hit.time), Set()).add(index)
    }
  }

  mixes
}

fn Mixes.at(self, name: Text, time: Fraction) -> List<read Mix> {
  indexes = @places.get((name, time)) else return []
  indexes.keys().map(index => @all[index])
}

// A line for each different remark, with the cues that it's about.
fn comments(mixes: [read Mix], remark: fn(Mix) -> Text?) -> Text {
  var cues = Map<Text, List<Text>>()
  for mix in mixes {
    if remark(mix) is some(text) { cues.get_or_insert(text, []).push(mix.cue) }
  }

  cues.map((text, names) => "  # {text} in {names.join(", ")}\n").join("")
}

fn Mixes.advice(self, kit: Kit, name: Text, time: Fraction) -> Advice {
  clashes = comments(@at(name, time), mix => {
    if mix.culprit == name { charts.explain_impossible(kit, mix.hits()) } else { none }
  })

  Advice { clashes }
}

// Advice for the moments of each fill and each pattern's last bar.
pub type Plan = Map<Text, Map<Fraction, Advice>>

// The plan is empty if no fill that's played keeps anything, since each block then stands alone.
pub fn plan(kit: Kit, library: Library, cues: [Cue]) -> Plan {
  if cues.all(cue => cue.fills.all(name => library.fills[name].kept.is_empty())) { return Map() }

  mixes = Mixes(kit, library, cues)
  names = Set.of(cues.map(cue => cue.pattern) + cues.flat_map(cue => cue.fills)).keys()
  Map.of(names, name => {
    times = last_bar(library, name).instants.map(instant => instant.time)
    (name, Map.of(times, time => (time, mixes.advice(kit, name, time))))
  })
}
