// Lemmas about the order of a bar's instants and hits.
part of bars

proof fn sorted_times_rise(instants: [Instant]) {
  require instants.sorted((a, b) => a.time.is_before(b.time))
  require instants.all_distinct(instant => instant.time)
  claim times_rise(instants)

  prove every i in 0..instants.size {
    every j in 0..i { instants[j].time.is_before(instants[i].time) }
  } by {
    fraction.equal_times_are_equal_values(instants[j].time, instants[i].time)
  }
}

proof fn each_hit_is_listed_once(instants: [Instant]) {
  require times_rise(instants)
  claim every instant in instants {
    every hit in instant.hits { hits_in(instants).has(hit) }
  }

  claim every hit in hits_in(instants) {
    any instant in instants { instant.hits.has(hit) }
  }

  claim has_no_double(hits_in(instants))

  if instants.last() is some(last) {
    earlier = instants[..instants.size - 1]
    each_hit_is_listed_once(earlier)
    prove hits_in(instants) == hits_in(earlier) + last.hits
  }
}

proof fn same_hits_once_each(a: [Hit], b: [Hit]) {
  require has_no_double(a), has_no_double(b)
  require every hit in a { b.has(hit) }
  require every hit in b { a.has(hit) }
  claim is_permutation(a, b)

  prove every hit in a + b { a.count_of(hit) == b.count_of(hit) }
}

// A hit can only be in the instant for its time.
proof fn hits_are_shared(a: Bar, b: Bar, ours: Instant, theirs: Instant) {
  require every hit in hits_in(a.instants) { hits_in(b.instants).has(hit) }
  require a.instants.has(ours), b.instants.has(theirs), ours.time == theirs.time
  claim every hit in ours.hits { theirs.hits.has(hit) }

  each_hit_is_listed_once(a.instants)
  each_hit_is_listed_once(b.instants)

  prove every hit in ours.hits { theirs.hits.has(hit) } by { prove hits_in(b.instants).has(hit) }
}

proof fn instants_are_shared(a: Bar, b: Bar) {
  require every hit: Hit { hits_in(a.instants).has(hit) == hits_in(b.instants).has(hit) }
  claim every ours in a.instants { b.instants.has(ours) }

  each_hit_is_listed_once(b.instants)
  prove every ours in a.instants { b.instants.has(ours) } by {
    prove hits_in(b.instants).has(ours.hits[0])
    if b.instants.first_where(instant => instant.time == ours.time) is some(theirs) {
      hits_are_shared(a, b, ours, theirs)
      hits_are_shared(b, a, theirs, ours)
      same_members_sorted(ours.hits, theirs.hits, (x, y) => x.instrument < y.instrument)
    }
  }
}

proof fn joined_times_rise(first: [Instant], middle: Fraction, second: [Instant]) {
  require times_rise(first), every instant in first { instant.time.is_before(middle) }
  require times_rise(second), every instant in second { not instant.time.is_before(middle) }
  claim times_rise(first + second)
}

// This and the lemma above are just for `Bar.spliced_with`.
proof fn fill_fits_between(earlier: [Instant], fill: Fill, later: [Instant]) {
  require times_rise(earlier), every instant in earlier { instant.time.is_before(fill.span.start) }
  require times_rise(later), every instant in later { not instant.time.is_before(fill.span.end) }
  claim times_rise(earlier + fill.bar.instants + later)

  joined_times_rise(earlier, fill.span.start, fill.bar.instants)

  // What's before the fill's start is also before its end.
  prove every instant in earlier { instant.time.is_before(fill.span.end) } by {
    fraction.times_are_ordered(instant.time, fill.span.end, fill.span.start)
  }
}

// Whether a fill replaces a hit only depends on its time and its instrument.
proof fn no_double_across(left: [Hit], fill: Fill, added: [Hit]) {
  require has_no_double(left), every hit in left { not fill.replaces(hit) }
  require has_no_double(added), every hit in added { fill.replaces(hit) }
  claim has_no_double(left + added)
}
