// A song's form: the order of its bars, written with repeats.
import ./repeats

pub type Times = Int where it >= 1
pub type Part = bar(Int) | repeat(List<Part>, Times)

// What a form means: the numbers of the bars that it plays.
pub spec fn played(parts: [Part]) -> [Int] { parts.flat_map(part => played_by(part)) }

pub spec fn played_by(part: Part) -> [Int] {
  match part {
    :bar(number) => [number]
    :repeat(body, times) => body.flat_map(inner => played_by(inner)).repeat(times)
  }
}

pub fn expand(parts: [Part]) -> List<Int> {
  claim result == played(parts)

  var order = List<Int>()
  for part in parts {
    match part {
      :bar(number) => order.push(number)
      :repeat(body, times) => order.append(expand(body).repeat(times))
    }
  }

  order
}

// The same form, with `numbers[n]` in place of each bar `n`.
pub fn renumber(parts: [Part], numbers: [Int]) -> List<Part> {
  parts.map(part => match part {
    :bar(number) => Part.bar(numbers[number])
    :repeat(body, times) => Part.repeat(renumber(body, numbers), times)
  })
}

// Folds the repeat that saves the most, and then what's before it, inside it and after it. The
// search only suggests a phrase. Its copies are counted here, so the proof doesn't rely on it.
pub fn fold(order: [Int]) -> List<Part> {
  claim played(result) == order

  best = repeats.find_best(order) else return order.map(number => Part.bar(number))
  phrase = order[best.start..best.start + best.length]
  var times = 1, end = best.start + best.length
  while order[end..].starts_with(phrase) {
    invariant order[best.start..end] == phrase.repeat(times)

    times += 1
    end += phrase.size
  }

  fold(order[..best.start]) + [Part.repeat(fold(phrase), times)] + fold(order[end..])
}

// Writes a form as it's typed after `play`, in pieces that a line break may come between.
pub fn words(parts: [Part], names: [Text]) -> List<Text> {
  parts.flat_map(part => match part {
    :bar(number) => [names[number]]
    :repeat(body, times) => {
      var inside = words(body, names)
      last = inside.size - 1
      if body.size > 1 {
        inside[0].insert(0, "(")
        inside[last].add(")")
      }

      inside[last].add(" x{times}")
      inside
    }
  })
}
