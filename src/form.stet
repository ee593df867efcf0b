// A song's form: the order of its bars, written with repeats.

pub type Times = Int where it >= 1
pub type Part = bar(Int) | repeat(List<Part>, Times)

// What a form means: the numbers of the bars that it plays.
pub spec fn played(parts: [Part]) -> [Int] { parts.flat_map(part => played_by(part)) }

pub spec fn played_by(part: Part) -> [Int] {
  match part {
    :bar(number) => [number]
    :repeat(body, times) => body.flat_map(inner => played_by(inner)).repeat(times)
  }
}

pub fn expand(parts: [Part]) -> List<Int> {
  claim result == played(parts)

  var order = List<Int>()
  for part in parts {
    match part {
      :bar(number) => order.push(number)
      :repeat(body, times) => order.append(expand(body).repeat(times))
    }
  }

  order
}

test "repeats nest" {
  verse = Part.repeat([:repeat([:bar(0)], 3), :bar(1)], 2)
  expect expand([:bar(2), verse]) == [2, 0, 0, 0, 1, 0, 0, 0, 1]
}
