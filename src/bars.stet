// What's played in one bar, however it was typed.
import ./fraction { Fraction, Span }

pub data Hit { time: Fraction, instrument: Text, mark: Char }

// All the hits at one time, in order of their instruments' names.
pub data Instant { time: Fraction, hits: List<Hit> }

// Bars that have the same hits are equal, since there's only one way to store those hits.
pub type Bar { pub readonly instants: List<Instant> }
  where every i in 1..instants.size { instants[i - 1].time.is_before(instants[i].time) }

// Lines up hits that come in any order.
pub fn Bar.new(hits: [Hit]) -> Bar {
  // No hit is lost, moved or made up.
  claim every hit in hits {
    any instant in result.instants { instant.time == hit.time and instant.hits.has(hit) }
  }

  claim every instant in result.instants {
    every hit in instant.hits { hit.time == instant.time and hits.has(hit) }
  }

  groups = hits.group_by(hit => hit.time)
  var instants = List<Instant>()
  for time, together in groups {
    invariant every hit in hits {
      _rest.has(hit.time)
        or any instant in instants { instant.time == hit.time and instant.hits.has(hit) }
    }

    instants.push(Instant { time, hits: together.sorted_by(hit => hit.instrument[..]) })
  }

  instants.sort_with((a, b) => a.time.is_before(b.time))
  Bar { instants }
}

pub fn Bar.hits(self) -> List<Hit> { @instants.flat_map(instant => instant.hits) }

// What's played in place of one span of a bar.
pub data Fill { span: Span, instants: List<Instant> }
  where every instant in instants { span.has(instant.time) }

pub fn Bar.with_fill(self, fill: Fill) -> Bar {
  // Inside the span there's the fill and nothing else. Outside it, nothing is added or lost.
  claim every instant: Instant {
    result.instants.has(instant)
      == if fill.span.has(instant.time) {
        fill.instants.has(instant)
      } else {
        @instants.has(instant)
      }
  }

  earlier = @instants.filter(instant => instant.time.is_before(fill.span.start))
  later = @instants.filter(instant => not instant.time.is_before(fill.span.end))
  Bar { instants: earlier + fill.instants + later }
}
