// Reads what follows `play`, such as `Verse: intro (groove x3 groove+roll) x2`. A song's play lines
// are read as one, so a group may go on over several of them.
import ./form { Part }
import ./source { Line, Mistake }

// A place in the form: how many parts come before it, and how many bars they play.
data Place { parts: Int, bars: Int }
data Group { start: Place, line: Int }

// The line where a section starts, and its first and last bars, counting from 1.
pub data Section { line: Int, first: Int, last: Int }

pub data Order { parts: List<Part>, sections: List<Section> }

type Reader {
  parts: List<Part> = [],
  sections: List<Section> = [],
  bars: Int = 0,
  open_groups: List<Group> = [],
  phrase: Place? = none,  // The start of what a count would repeat.
}

pub fn is_count(word: Str) -> Bool {
  word.strip_prefix("x") is some(digits)
    and not digits.is_empty()
    and digits.bytes.all(byte => byte.is_digit())
}

fn too_many_bars(line: Line) -> Mistake { line.mistake("the song has too many bars to count") }

fn Reader.here(self) -> Place { Place { parts: @parts.size, bars: @bars } }

fn Reader.add_bars(edit self, line: Line, numbers: [Int]) {
  @phrase = @here()
  @bars = Size.of(@bars + numbers.size) else fail too_many_bars(line)
  for number in numbers { @parts.push(:bar(number)) }
}

fn Reader.open_group(edit self, line: Line) {
  @open_groups.push(Group { start: @here(), line: line.number })
  @phrase = none
}

fn Reader.close_group(edit self, line: Line) {
  group = @open_groups.pop() else fail line.mistake("this ) has no ( before it")
  if group.start == @here() { fail line.mistake("there's nothing between ( and )") }
  @phrase = group.start
}

fn Reader.repeat_phrase(edit self, line: Line, count: Str) {
  start = @phrase else fail line.mistake("{count} has nothing before it to repeat")
  times = count[1..].to_int() else fail too_many_bars(line)
  if times < 1 { fail line.mistake("a repeat has to be x1 or more") }
  @bars = Size.of(start.bars + i128(@bars - start.bars) * times) else fail too_many_bars(line)

  // Each level of nesting at least doubles the bars, so counting them also keeps the form shallow.
  if times > 1 {
    body = @parts.split_off(start.parts)
    @parts.push(:repeat(body, times))
  }
}

// Makes a word of each bracket, and one word of `groove + roll`.
fn separate_words(text: Str) -> Text {
  text.split('+').map(piece => piece.trim()).join("+").replace("(", " ( ").replace(")", " ) ")
}

// Separates a line's label, if it has one, from what it plays.
fn cut_label(text: Str) -> (Str?, Str) {
  (name, some(rest)) = text.cut(':') else return (none, text)
  if source.is_name(name) { (name, rest) } else { (none, text) }
}

// A section starts with bars of its own, so that no repeat can reach across its label.
fn Reader.check_label(self, line: Line, label: Str, first_word: Str?) {
  word = first_word else fail line.mistake("there's nothing after the label {label}")
  if is_count(word) {
    fail line.mistake("{word} can't come straight after a label")
  }

  if not @open_groups.is_empty() { fail line.mistake("a label can't be inside a group") }
}

// `look_up` returns the numbers of the bars that a word stands for. It's called in playing order.
pub fn read(lines: [Line], look_up: fn(Line, Str) -> List<Int> fails Mistake) -> Order {
  var reader = Reader {}
  for line in lines {
    if line.text.is_empty() { fail line.mistake("there's nothing after play") }
    (label, rest) = cut_label(line.text)
    spaced = separate_words(rest)
    if label is some(name) { reader.check_label(line, name, spaced.words().first()) }
    if label is not none or reader.sections.is_empty() {
      reader.sections.push(Section { line: line.number, first: reader.bars + 1, last: reader.bars })
    }

    for word in spaced.words() {
      match word {
        "(" => reader.open_group(line)
        ")" => reader.close_group(line)
        _ if is_count(word) => reader.repeat_phrase(line, word)
        else => reader.add_bars(line, look_up(line, word))
      }
    }

    reader.sections[reader.sections.size - 1].last = reader.bars
  }

  if reader.open_groups.last() is some(group) {
    fail Mistake { line: group.line, message: "this ( is never closed" }
  }

  Order { parts: reader.parts, sections: reader.sections }
}

// Spaces a line's words in the one standard way.
fn tidy(text: Str) -> Text {
  (label, rest) = cut_label(text)
  spaced = separate_words(rest)
  words = spaced.words().list().join(" ").replace("( ", "(").replace(" )", ")")
  if label is some(name) { "{name}: {words}" } else { words }
}

fn Section.note(self) -> Text {
  if @first == @last { "  # bar {@first}" } else { "  # bars {@first}-{@last}" }
}

// Writes the lines that `read` found these sections in, one for one.
pub fn write(lines: [Line], sections: [Section]) -> Text {
  notes = Map.of(sections, section => (section.line, section.note()))
  lines.map(line => "play {tidy(line.text)}{notes.get(line.number) else ""}\n").join("")
}
