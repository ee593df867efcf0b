// Finds the repeat that would shorten a list of bars the most, in O(n log n) steps.

// A phrase of `length` bars that begins at `start`. Its copies after the first have `saved` bars.
pub data Repeat { start: Int, length: Int, saved: Int }

// For each position, counts how many items from there on match the start of the list. This is the
// Z algorithm.
fn prefix_matches(items: [Int]) -> List<Int> {
  var matches = List.filled(items.size, 0)
  var known_start = 0, known_end = 0  // The match that reaches furthest so far.
  for at in 1..items.size {
    var size = if at < known_end { min(matches[at - known_start], known_end - at) } else { 0 }
    while at + size < items.size and items[size] == items[at + size] { size += 1 }
    matches[at] = size
    if at + size > known_end {
      known_start = at
      known_end = at + size
    }
  }

  matches
}

// For each position, including the end, counts how many items from there on match those from
// `anchor` on.
fn matches_with(items: [Int], anchor: Int) -> List<Int> {
  pattern = items[anchor..]
  matches = prefix_matches(pattern + items)
  matches[pattern.size..].map(size => min(size, pattern.size)) + [0]
}

// A tie goes to the repeat that's nearer the middle, so that folding splits a long song evenly.
fn Repeat.beats(self, other: Repeat?, middle: Int) -> Bool {
  rival = other else return @saved > 0
  (@saved, -(@start - middle).abs()) > (rival.saved, -(rival.start - middle).abs())
}

// This is Main and Lorentz's method. A repeat either lies in one half of the window, or has a bar
// at the window's middle that matches the bar one phrase away.
fn search(order: [Int], low: Int, high: Int, edit best: Repeat?) {
  window = order[low..high]
  if window.size < 2 or (best is some(found) and found.saved >= window.size) { return }

  middle = window.size / 2
  ahead = matches_with(window, middle)
  behind = matches_with(window.reversed(), window.size - middle).reversed()
  for other in 0..=window.size {
    length = (other - middle).abs()
    matched = behind[other] + ahead[other]
    if length == 0 or matched < length { continue }
    start = low + min(other, middle) - behind[other]
    repeat = Repeat { start, length, saved: matched / length * length }
    if repeat.beats(best, order.size / 2) { best = repeat }
  }

  search(order, low, low + middle, edit best)
  search(order, low + middle, high, edit best)
}

pub fn find_best(order: [Int]) -> Repeat? {
  var best: Repeat? = none
  search(order, 0, order.size, edit best)
  var repeat = try best

  // A window may have cut off the run's beginning, where a musician would hear the phrase start.
  while repeat.start > 0 and order[repeat.start - 1] == order[repeat.start - 1 + repeat.length] {
    repeat.start -= 1
  }

  repeat
}
