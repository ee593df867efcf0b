test "repeats nest" {
  verse = Part.repeat([:repeat([:bar(0)], 3), :bar(1)], 2)
  expect expand([:bar(2), verse]) == [2, 0, 0, 0, 1, 0, 0, 0, 1]
}

// Each letter is a bar.
fn folded(letters: Str) -> Text {
  words(fold(letters.bytes.map(letter => Int(letter - 'A'))), ["A", "B", "C", "D"]).join(" ")
}

test "songs fold as a drummer would write them" {
  expect folded("") == "" and folded("ABCA") == "A B C A"
  expect folded("AAAA") == "A x4"
  expect folded("AABA".repeat(4)) == "(A x2 B A) x4"
  expect folded("A" + "AAAB".repeat(4)) == "A (A x3 B) x4"
  expect folded("AAABAAABAAAC") == "(A x3 B) x2 A x3 C"
  expect folded("D" + "AAABAAABCCCC".repeat(2) + "D") == "D ((A x3 B) x2 C x4) x2 D"
}

test "a folded song expands to the same bars" (bars: List<u8>, times: u8) {
  order = bars.map(bar => Int(bar % 3)).repeat(times % 4 + 1)
  expect expand(fold(order)) == order
}

test "long runs, and many short ones, are folded quickly" {
  run = "A".repeat(20_000)
  expect folded("{run}B{run}C") == "A x20000 B A x20000 C"
  expect fold(List.filled_by(1 << 12, at => at / 2)).size == 1 << 11
}

test "a renumbered form keeps its repeats" {
  parts = renumber(fold([0, 1, 1, 0, 1, 1, 2]), [7, 5, 7])
  expect parts == fold([7, 5, 5, 7, 5, 5]) + [Part.bar(7)]
}
