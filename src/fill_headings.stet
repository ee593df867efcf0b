// Reads what follows `fill`, such as `roll from 1/2 to 3/4 keep kick`.
import ./fraction { Span }
import ./source { Line }

// `name` is as it was typed, and may not be a valid one.
pub data FillHeading { name: Text, span: Span, kept: Set<Text> }

// Reads the instruments after `keep`.
fn read_kept(line: Line, words: [Str]) -> Set<Text> {
  if words.is_empty() { fail line.mistake("there's no instrument after keep") }
  var kept = Set<Text>()
  for word in words {
    if not kept.add(line.read_name(word)) { fail line.mistake("{word} is listed twice") }
  }

  kept
}

// Without `to`, the fill lasts until the end of the bar.
pub fn read(line: Line) -> FillHeading {
  words = line.text.words().list()
  (name, from, to, kept) = match words {
    [name, "from", from] => (name, from, "1", Set<Text>())
    [name, "from", from, "to", to] => (name, from, to, Set<Text>())
    [name, "from", from, "keep", ..] => (name, from, "1", read_kept(line, words[4..]))
    [name, "from", from, "to", to, "keep", ..] => (name, from, to, read_kept(line, words[6..]))
    else => fail line.mistake("expected a heading such as fill roll from 1/2 to 3/4")
  }

  start = line.read_time(from)
  end = line.read_time(to)
  if not start.is_before(end) { fail line.mistake("a fill has to start before it ends") }
  FillHeading { name, span: Span { start, end }, kept }
}
