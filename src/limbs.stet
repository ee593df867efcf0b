// Gives each hit a hand or a foot.
import ./bars { Bar, Hit, Instant }
import ./fraction { Fraction }
import ./kits { Kit, Limb }

// A limb for each of the hits at one time, or none if they can't be played together.
pub type Sticking = List<Limb>?

// Every hit has a limb that reaches its instrument, and no limb has two hits.
pub spec fn can_play(kit: Kit, hits: [Hit], limbs: [Limb]) -> Bool {
  limbs.size == hits.size
    and every i in 0..hits.size {
      kit.reach.get(hits[i].instrument) is some(able) and able.has(limbs[i])
    }
    and every i in 0..hits.size {
      every j in 0..i { limbs[i] != limbs[j] }
    }
}

// The sticking plays the hits, and is only missing if no choice of limbs would.
pub spec fn is_right(kit: Kit, hits: [Hit], sticking: Sticking) -> Bool {
  match sticking {
    some(limbs) => can_play(kit, hits, limbs)
    none => every limbs: List<Limb> { not can_play(kit, hits, limbs) }
  }
}

// Some choice of limbs plays each of the bar's instants.
pub spec fn can_play_bar(kit: Kit, bar: Bar) -> Bool {
  every instant in bar.instants {
    any limbs: List<Limb> { can_play(kit, instant.hits, limbs) }
  }
}

pub data Stroke { time: Fraction, limb: Limb }

// When each limb that has only just struck did so.
type Recent = Map<Limb, Fraction>

// Limbs that haven't just struck all count as having rested equally long.
fn has_rested_longer(limb: Limb, other: Limb, recent: Recent) -> Bool {
  other_struck = recent.get(other) else return false
  struck = recent.get(limb) else return true
  struck.is_before(other_struck)
}

// The limb that has rested longest comes first, so that fast notes alternate. Otherwise the kit's
// order stands. No limb is left out, so this never decides whether a moment can be played.
fn by_preference(able: [Limb], recent: Recent) -> List<Limb> {
  var limbs = able.list()
  limbs.sort_with((limb, other) => has_rested_longer(limb, other, recent))
  limbs
}

// Tries every way to go on from `chosen`, which has the limbs for the first hits, until one fits.
// It runs out of limbs after four hits, however many there are.
fn search(
  kit: Kit,
  hits: [Hit],
  recent: Recent,
  chosen: [Limb],
  fits: fn([Limb]) -> Bool,
) -> Sticking {
  proved require chosen.size <= hits.size and can_play(kit, hits[..chosen.size], chosen)
  claim if result is some(limbs) { can_play(kit, hits, limbs) and fits(limbs) }
  claim if result is none {
    every limbs: List<Limb> {
      not (can_play(kit, hits, limbs) and limbs.starts_with(chosen) and fits(limbs))
    }
  }

  hit = hits.get(chosen.size) else return if fits(chosen) { chosen.list() } else { none }
  able = by_preference(try kit.reach.get(hit.instrument), recent)
  for at, limb in able {
    invariant every limbs: List<Limb> {
      if can_play(kit, hits, limbs) and limbs.starts_with(chosen) and fits(limbs) {
        not able[..at].has(limbs[chosen.size])
      }
    }

    if chosen.has(limb) { continue }
    if search(kit, hits, recent, chosen + [limb], fits) is some(limbs) { return limbs }
  }

  none
}

pub fn is_possible(kit: Kit, hits: [Hit]) -> Bool {
  claim result == any limbs: List<Limb> { can_play(kit, hits, limbs) }

  search(kit, hits, Map(), [], _ => true) is not none
}

// Each hit that was given a limb has that one.
pub spec fn follows(limbs: [Limb], given: [Limb?]) -> Bool {
  limbs.size == given.size and every i in 0..given.size { given[i] is none or given[i] == limbs[i] }
}

fn agrees(limbs: [Limb], given: [Limb?]) -> Bool {
  claim result == follows(limbs, given)

  if limbs.size != given.size { return false }
  for at, wanted in given {
    if wanted is some(limb) and limb != limbs[at] { return false }
  }

  true
}

// Finds limbs for the hits that haven't been given one.
pub fn complete(kit: Kit, hits: [Hit], given: [Limb?]) -> Sticking {
  claim match result {
    some(limbs) => can_play(kit, hits, limbs) and follows(limbs, given)
    none => every limbs: List<Limb> { not (can_play(kit, hits, limbs) and follows(limbs, given)) }
  }

  search(kit, hits, Map(), [], limbs => agrees(limbs, given))
}

// Returns the best sticking that fits for each of the bar's instants. `others` has strokes that are
// played among them, in order of time. They count as the bar's own do, in which limb is preferred.
pub fn assign_where(
  kit: Kit,
  bar: Bar,
  others: [Stroke],
  fits: fn(Instant, [Limb]) -> Bool,
) -> List<Sticking> {
  claim result.size == bar.instants.size
  claim every i, instant in bar.instants {
    match result[i] {
      some(limbs) => can_play(kit, instant.hits, limbs) and fits(instant, limbs)
      none => every limbs: List<Limb> {
        not (can_play(kit, instant.hits, limbs) and fits(instant, limbs))
      }
    }
  }

  var stickings = List<Sticking>(), recent = Map<Limb, Fraction>(), next = 0
  for instant in bar.instants {
    while others.get(next) is some(stroke) and stroke.time.is_before(instant.time) {
      recent[stroke.limb] = stroke.time
      next += 1
    }

    recent.retain((_, struck) => instant.time.is_soon_after(struck))
    sticking = search(kit, instant.hits, recent, [], limbs => fits(instant, limbs))
    if sticking is some(limbs) {
      for limb in limbs { recent[limb] = instant.time }
    }

    stickings.push(sticking)
  }

  stickings
}

// Returns a sticking for each of the bar's instants.
pub fn assign(kit: Kit, bar: Bar) -> List<Sticking> {
  claim result.size == bar.instants.size
  claim every i in 0..result.size { is_right(kit, bar.instants[i].hits, result[i]) }
  claim result.has(none) == not can_play_bar(kit, bar)

  assign_where(kit, bar, [], (_, _) => true)
}
