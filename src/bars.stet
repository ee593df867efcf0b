// What's played in one bar, however it was typed.
import ./fraction { Fraction, Span }

part proofs/bars

pub data Hit { time: Fraction, instrument: Text, mark: Char }

// No instrument is struck twice at one time.
pub spec fn has_no_double(hits: [Hit]) -> Bool {
  every i in 0..hits.size {
    every j in 0..i {
      hits[j].time != hits[i].time or hits[j].instrument != hits[i].instrument
    }
  }
}

// All the hits at one time, in order of their instruments' names, with no instrument twice.
pub type Instant { pub readonly time: Fraction, pub readonly hits: List<Hit> }
  claim @hits.size >= 1
  claim every hit in @hits { hit.time == @time }
  claim every i in 0..@hits.size {
    every j in 0..i { @hits[j].instrument < @hits[i].instrument }
  }

fn Instant.new(time: Fraction, hits: [Hit]) -> Instant {
  proved require hits.size >= 1, has_no_double(hits), every hit in hits { hit.time == time }
  claim result.time == time and is_permutation(result.hits, hits)

  Instant { time, hits: hits.sorted_by(hit => hit.instrument[..]) }
}

// Bars that have the same hits are equal, since there's only one way to store those hits.
pub type Bar { pub readonly instants: List<Instant> }
  claim times_rise(@instants)

pub spec fn times_rise(instants: [Instant]) -> Bool {
  every i in 0..instants.size {
    every j in 0..i { instants[j].time.is_before(instants[i].time) }
  }
}

pub spec fn hits_in(instants: [Instant]) -> [Hit] { instants.flat_map(instant => instant.hits) }

// Lines up hits that come in any order.
pub fn Bar.new(hits: [Hit]) -> Bar {
  proved require has_no_double(hits)

  // No hit is lost, moved or made up.
  claim every hit in hits {
    any instant in result.instants { instant.time == hit.time and instant.hits.has(hit) }
  }

  claim every instant in result.instants {
    every hit in instant.hits { hit.time == instant.time and hits.has(hit) }
  }

  // And none is doubled.
  claim is_permutation(hits_in(result.instants), hits)

  groups = hits.group_by(hit => hit.time)
  var instants = List<Instant>()
  for time, together in groups {
    invariant every hit in hits {
      _rest.has(hit.time)
        or any instant in instants { instant.time == hit.time and instant.hits.has(hit) }
    }

    invariant every instant in instants { not _rest.has(instant.time) }

    instants.push(Instant(time, together))
  }

  instants.sort_with((a, b) => a.time.is_before(b.time))
  proof sorted_times_rise(instants)
  proof each_hit_is_listed_once(instants)
  prove every instant in instants {
    every hit in instant.hits { hits.has(hit) }
  }

  proof same_hits_once_each(hits_in(instants), hits)
  Bar { instants }
}

pub fn Bar.hits(self) -> List<Hit> {
  claim result == hits_in(@instants)

  @instants.flat_map(instant => instant.hits)
}

// Folding compares bars by `==`, which is therefore the same as comparing what they play.
pub proof fn equal_hits_make_equal_bars(a: Bar, b: Bar) {
  require every hit: Hit { hits_in(a.instants).has(hit) == hits_in(b.instants).has(hit) }
  claim a == b

  instants_are_shared(a, b)
  instants_are_shared(b, a)
  same_members_sorted(a.instants, b.instants, (x, y) => x.time.is_before(y.time))
}

pub spec fn Bar.has(self, hit: Hit) -> Bool {
  any instant in @instants { instant.hits.has(hit) }
}

// What's played in place of one span of a bar. The instruments in `kept` go on as they were.
pub type Fill { pub readonly span: Span, pub readonly bar: Bar, pub readonly kept: Set<Text> }
  claim @bar.is_inside(@span)
  claim every instant in @bar.instants {
    every hit in instant.hits { not @kept.has(hit.instrument) }
  }

pub spec fn Bar.is_inside(self, span: Span) -> Bool {
  every instant in @instants { span.has(instant.time) }
}

pub fn Fill.new(span: Span, bar: Bar, take kept: Set<Text>) -> Fill {
  proved require bar.is_inside(span)
  require bar.instants.all(instant => instant.hits.all(hit => not kept.has(hit.instrument)))

  Fill { span, bar, kept }
}

pub fn Fill.replaces(self, hit: Hit) -> Bool {
  claim result == (@span.has(hit.time) and not @kept.has(hit.instrument))

  @span.has(hit.time) and not @kept.has(hit.instrument)
}

// This suits any fill, but lines up all of the bar's hits again.
fn Bar.merged_with(self, fill: Fill) -> Bar {
  claim every hit: Hit {
    result.has(hit) == (fill.bar.has(hit) or (@has(hit) and not fill.replaces(hit)))
  }

  left = @hits().filter(hit => not fill.replaces(hit))
  added = fill.bar.hits()
  proof each_hit_is_listed_once(@instants)
  proof each_hit_is_listed_once(fill.bar.instants)
  proof no_double_across(left, fill, added)
  Bar(left + added)
}

// This is only for speed. If nothing is kept, whole instants come and go, so there's no lining up.
// Without it, `hits` took 1.4 to 1.6 times as long on 120 patterns under each of 120 fills.
fn Bar.spliced_with(self, fill: Fill) -> Bar {
  proved require fill.kept.is_empty()
  claim every hit: Hit {
    result.has(hit) == (fill.bar.has(hit) or (@has(hit) and not fill.replaces(hit)))
  }

  earlier = @instants.filter(instant => instant.time.is_before(fill.span.start))
  later = @instants.filter(instant => not instant.time.is_before(fill.span.end))
  proof fill_fits_between(earlier, fill, later)
  Bar { instants: earlier + fill.bar.instants + later }
}

pub fn Bar.with_fill(self, fill: Fill) -> Bar {
  // There's the fill, what it doesn't replace, and nothing else.
  claim every hit: Hit {
    result.has(hit) == (fill.bar.has(hit) or (@has(hit) and not fill.replaces(hit)))
  }

  // No hit outside the span, or of a kept instrument, is added, lost, moved or given another mark.
  claim every hit: Hit {
    if not fill.span.has(hit.time) or fill.kept.has(hit.instrument) { result.has(hit) == @has(hit) }
  }

  if fill.kept.is_empty() { @spliced_with(fill) } else { @merged_with(fill) }
}
