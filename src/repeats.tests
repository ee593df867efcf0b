fn saved_by(order: [Int], start: Int, length: Int) -> Int {
  var end = start + length
  while order[end..].starts_with(order[start..start + length]) { end += length }
  end - start - length
}

fn most_saved(order: [Int]) -> Int {
  var most = 0
  for start in 0..order.size {
    for length in 1..=order.size - start { most = max(most, saved_by(order, start, length)) }
  }

  most
}

fn expect_best(order: [Int]) {
  match find_best(order) {
    some(repeat) => {
      expect repeat.saved == most_saved(order)
      expect repeat.saved == saved_by(order, repeat.start, repeat.length)
    }
    none => expect most_saved(order) == 0
  }
}

test "the best repeat is found in every short song of two bars" {
  for size in 0..=11 {
    for code in 0..(1 << size) { expect_best(List.filled_by(size, at => (code >> at) & 1)) }
  }
}

test "the best repeat is found in any song of three bars" (bars: List<u8>) {
  expect_best(bars.first_items(40).map(bar => Int(bar % 3)))
}

test "a phrase starts as early as it can" {
  expect find_best([0, 1, 0, 1, 0]) == Repeat { start: 0, length: 2, saved: 2 }
}

test "of equal repeats the middle one is chosen, so that a long song is folded in halves" {
  expect find_best(List.filled_by(18, at => at / 2)) == Repeat { start: 8, length: 1, saved: 1 }
}
