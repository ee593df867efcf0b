// Songs and kits for Stet to generate. Each can be typed out, and a song also says what it plays,
// in whole ticks. Nothing here uses the program.

// Every count of steps that's generated divides this: 64, 97 and all of 1 to 32.
const ticks_per_twelfth = 64 * 27 * 25 * 7 * 11 * 13 * 17 * 19 * 23 * 29 * 31 * 97
pub const ticks_per_bar = 12 * ticks_per_twelfth
pub const drums = ["a", "b", "c", "d", "e"]
pub const limb_codes = ["RH", "LH", "RF", "LF"]

// A tick, an instrument and a mark.
pub type Tap = (Int, Text, Text)

type Few = Int where 0 <= it <= 2
type Drum = Int where 0 <= it <= 4
type Twelfth = Int where 0 <= it <= 11
type Steps = Int where 1 <= it <= 32

// The last four are around the finest grid that a chart draws.
const named_steps = [4, 8, 12, 16, 48, 64, 96, 97]
type NamedSteps = Int where 0 <= it <= 7
type Division = any_steps(Steps) | named(NamedSteps)
type Style = tight | spaced | timed

// One row in one bar. The bits of `hits` and `accents` go around again after 16 steps.
data Part { division: Division, hits: u16, accents: u8, style: Style }

fn Part.steps(self) -> Int {
  match @division {
    :any_steps(steps) => steps
    :named(index) => named_steps[index]
  }
}

fn Part.mark(self, step: Int) -> Text? {
  if ((@hits >> (step % 16)) & 1) == 0 { return none }
  if ((@accents >> (step % 8)) & 1) == 0 { "x" } else { "X" }
}

fn Part.taps(self, drum: Str, start: Int, end: Int) -> List<Tap> {
  var taps = List<Tap>()
  for step in 0..@steps() {
    if @mark(step) is some(mark) {
      taps.push((start + (end - start) / @steps() * step, drum, mark))
    }
  }

  taps
}

fn Part.text(self, start: Int, end: Int) -> Text {
  match @style {
    :tight => List.filled_by(@steps(), step => @mark(step) else ".").join("")
    :spaced => List.filled_by(@steps(), step => @mark(step) else "-").join(" ")
    :timed => {
      words = @taps("", start, end).map(tap => "{tap.2}@{tap.0}/{ticks_per_bar}")
      if words.is_empty() { "." } else { words.join(" ") }
    }
  }
}

// A part for each drum.
type Parts = [Part; 5]

fn taps_of(parts: Parts, start: Int, end: Int) -> List<Tap> {
  List.filled_by(drums.size, drum => parts[drum].taps(drums[drum], start, end)).flatten().sorted()
}

// The rows go around from the one for `top`, so they aren't always in order of their names.
fn rows_text(bars: [Parts], top: Drum, start: Int, end: Int) -> Text {
  var text = ""
  for row in 0..drums.size {
    drum = (top + row) % drums.size
    text.add("{drums[drum]} |{bars.map(parts => parts[drum].text(start, end)).join("|")}|\n")
  }

  text
}

// Under a heading, a new block starts at the bar `then_at`, unless that's the first or past the
// end.
data Pattern { all_bars: [Parts; 3], extra_bars: Few, top: Drum, then_at: Few }

fn Pattern.text(self) -> Text { rows_text(@all_bars[..=@extra_bars], @top, 0, ticks_per_bar) }

fn Pattern.blocks_text(self) -> Text {
  if not (0 < @then_at <= @extra_bars) { return @text() }
  first = rows_text(@all_bars[..@then_at], @top, 0, ticks_per_bar)
  "{first}then\n{rows_text(@all_bars[@then_at..=@extra_bars], 0, 0, ticks_per_bar)}"
}

fn Pattern.bars(self) -> List<List<Tap>> {
  @all_bars[..=@extra_bars].map(parts => taps_of(parts, 0, ticks_per_bar))
}

data Fill { one_end: Twelfth, other_end: Twelfth, parts: Parts, top: Drum }

fn Fill.from(self) -> Int { min(@one_end, @other_end) }
fn Fill.to(self) -> Int { max(@one_end, @other_end) + 1 }

fn Fill.text(self, name: Str) -> Text {
  to = if @to() == 12 { "" } else { " to {@to()}/12" }
  rows = rows_text([@parts], @top, @from() * ticks_per_twelfth, @to() * ticks_per_twelfth)
  "fill {name} from {@from()}/12{to}\n{rows}"
}

fn Fill.over(self, bar: [Tap]) -> List<Tap> {
  (start, end) = (@from() * ticks_per_twelfth, @to() * ticks_per_twelfth)
  (bar.filter(tap => tap.0 < start or tap.0 >= end) + taps_of(@parts, start, end)).sorted()
}

// A word of a play line. It's in `depth` groups: it opens those that it needs, and closes those
// that the next word doesn't, or all of its own if `ends_groups`. A group has its last word's
// count. It only shows its label if it starts a line outside every group.
type Depth = Int where 0 <= it <= 3
type Fills = List<Few> where it.size <= 3

data Word {
  pattern: Few,
  fills: Fills,
  extra_times: Few,
  depth: Depth,
  ends_groups: Bool,
  extra_group_times: Few,
  ends_line: Bool,
  label: Few?,
}

// A plain song has no headings, and is each word's pattern as a block of rows.
type Words = List<Word> where it.size <= 16

pub data Typed {
  patterns: [Pattern; 3],
  fills: [Fill; 3],
  first: Word,
  rest: Words,
  is_plain: Bool,
}

fn Typed.words(self) -> List<Word> { [@first] + @rest }

// How many groups are still open after the word at `index`.
fn depth_after(words: [Word], index: Int) -> Int {
  next = words.get(index + 1) else return 0
  if words[index].ends_groups { 0 } else { min(words[index].depth, next.depth) }
}

fn label_at(words: [Word], index: Int) -> Int? {
  may_have_one = index == 0 or (words[index - 1].ends_line and depth_after(words, index - 1) == 0)
  if may_have_one { words[index].label } else { none }
}

fn count_text(extra_times: Int) -> Text {
  if extra_times == 0 { "" } else { " x{extra_times + 1}" }
}

fn play_text(words: [Word]) -> Text {
  var text = "play", depth = 0
  for index, word in words {
    if label_at(words, index) is some(label) { text.add(" p{label}:") }
    fills = word.fills.map(fill => "+f{fill}").join("")
    text.add(" {"(".repeat(word.depth - depth)}p{word.pattern}{fills} x{word.extra_times + 1}")
    depth = depth_after(words, index)
    text.add("){count_text(word.extra_group_times)}".repeat(word.depth - depth))
    if word.ends_line and index + 1 < words.size { text.add("\nplay") }
  }

  text
}

pub fn Typed.text(self) -> Text {
  if @is_plain {
    return @words().map(word => @patterns[word.pattern].text()).join("\n")
  }

  var text = ""
  for number, pattern in @patterns { text.add("pattern p{number}\n{pattern.blocks_text()}") }
  for number, fill in @fills { text.add(fill.text("f{number}")) }
  text + play_text(@words())
}

// A song's hits: each different bar once, in order of first playing, and the order of the bars.
pub data Played { bars: List<List<Tap>> = [], order: List<Int> = [] }

pub fn Played.number(edit self, bar: [Tap]) -> Int {
  if @bars.find_where(known => known == bar) is some(number) { return number }
  @bars.push(bar.list())
  @bars.size - 1
}

fn Typed.bars(self, word: Word) -> List<List<Tap>> {
  var bars = @patterns[word.pattern].bars()
  if @is_plain { return bars }
  last = bars.size - 1
  for number in word.fills { bars[last] = @fills[number].over(bars[last]) }
  bars
}

pub fn Typed.played(self) -> Played {
  words = @words()
  var played = Played {}, group_starts = List<Int>()
  for index, word in words {
    numbers = @bars(word).map(bar => played.number(bar))
    if @is_plain {
      played.order.append(numbers)
      continue
    }

    group_starts.grow_to(word.depth, played.order.size)
    played.order.append(numbers.repeat(word.extra_times + 1))
    for start in reverse group_starts.split_off(depth_after(words, index)) {
      played.order.append(played.order[start..].repeat(word.extra_group_times))
    }
  }

  played
}

// `reach` has a bit for each limb. They're listed around from `favorite`.
type Reach = Int where 1 <= it <= 15
type LimbNumber = Int where 0 <= it <= 3
data KitLine { reach: Reach, favorite: LimbNumber }
pub data TypedKit { lines: [KitLine; 5], top: Drum }

// The drums, in the order that the kit lists them.
pub fn TypedKit.drums(self) -> List<Text> {
  List.filled_by(drums.size, row => Text(drums[(@top + row) % drums.size]))
}

// The limbs that reach a drum, as indexes into `limb_codes`, favorite first.
pub fn TypedKit.limbs(self, drum: Str) -> List<Int> {
  line = @lines[drum[0] - 'a']
  List.filled_by(4, at => (line.favorite + at) % 4).filter(limb => ((line.reach >> limb) & 1) == 1)
}

pub fn TypedKit.codes(self, drum: Str) -> Text {
  @limbs(drum).map(limb => limb_codes[limb]).join(" ")
}

pub fn TypedKit.text(self) -> Text { @drums().map(drum => "{drum}: {@codes(drum)}\n").join("") }
