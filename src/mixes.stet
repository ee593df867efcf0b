// Once a fill keeps an instrument, what sounds at one time may be written in several blocks of a
// named chart, or be just a part of what's written in one. A mix has those hits together.
import ./bars { Hit }
import ./fraction { Fraction }
import ./kits { Kit, Limb }
import ./libraries { Cue, Library }
import ./limbs

// A hit, with the name of the pattern or the fill where it's written.
pub data Written { name: Text, hit: Hit }

// All that a cue plays at one time in its last bar, in order of the instruments' names. If that's
// impossible, `culprits` has the patterns and the fills to flag.
pub data Mix { cue: Text, written: List<Written>, culprits: List<Text> }

pub fn Mix.hits(self) -> List<Hit> { @written.map(written => written.hit) }

// The hits that are written in one pattern or fill.
spec fn share_of(together: [Written], name: Text) -> [Hit] {
  together.filter(written => written.name == name).map(written => written.hit)
}

// Blames each pattern or fill whose own share is impossible, or else the last fill that has a hit
// here. For that, `together` has to be in the order of its cue's layers, and not of instruments.
fn find_culprits(kit: Kit, together: [Written]) -> List<Text> {
  spec hits = together.map(written => written.hit)
  claim result.is_empty() == any chosen: List<Limb> { limbs.can_play(kit, hits, chosen) }

  // If the hits can't all be played, no block is left out unless its own can.
  claim if not result.is_empty() {
    every written in together {
      result.has(written.name) or any chosen: List<Limb> {
        limbs.can_play(kit, share_of(together, written.name), chosen)
      }
    }
  }

  if limbs.is_possible(kit, together.map(written => written.hit)) { return [] }
  var culprits = List<Text>()
  shares = together.group_by(written => written.name)
  for name, share in shares {
    invariant every written in together {
      _rest.has(written.name) or culprits.has(written.name) or any chosen: List<Limb> {
        limbs.can_play(kit, share_of(together, written.name), chosen)
      }
    }

    if not limbs.is_possible(kit, share.map(written => written.hit)) { culprits.push(name) }
  }

  if culprits.is_empty() { [together[together.size - 1].name] } else { culprits }
}

// What a cue's last bar has left of its pattern's hits, and then of each fill's from left to right.
pub type Layers = List<List<Written>>

pub fn layers_of(library: Library, cue: Cue) -> Layers {
  names = [cue.pattern] + cue.fills
  List.filled_by(names.size, at => {
    var left = List<Written>()
    for hit in take library.last_bar(names[at]).hits() {
      if library.leaves(cue.fills[at..], [hit]) { left.push(Written { name: names[at], hit }) }
    }

    left
  })
}

pub fn mixes_of(kit: Kit, cue: Cue, take layers: Layers) -> List<Mix> {
  var by_time = Map<Fraction, List<Written>>()
  for layer in take layers {
    for written in take layer { by_time.get_or_insert(written.hit.time, []).push(written) }
  }

  word = ([cue.pattern] + cue.fills).join("+")
  by_time.map((_, together) => Mix {
    cue: word,
    written: together.sorted_by(written => written.hit.instrument[..]),
    culprits: find_culprits(kit, together),
  })
}
