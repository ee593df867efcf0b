// Songs and kits for Stet to generate. Each can be typed out, and a song also says what it plays,
// in whole ticks. Nothing here uses the program.

// Every count of steps that's generated divides this: 64, 97 and all of 1 to 32.
const ticks_per_twelfth = 64 * 27 * 25 * 7 * 11 * 13 * 17 * 19 * 23 * 29 * 31 * 97
pub const ticks_per_bar = 12 * ticks_per_twelfth
pub const drums = ["a", "b", "c", "d", "e"]
pub const limb_codes = ["RH", "LH", "RF", "LF"]

// A tick, an instrument and a mark.
pub type Tap = (Int, Text, Text)

type Few = Int where 0 <= it <= 2
type Drum = Int where 0 <= it <= 4
type Twelfth = Int where 0 <= it <= 11
type Steps = Int where 1 <= it <= 32

// The last four are around the finest grid that a chart draws.
const named_steps = [4, 8, 12, 16, 48, 64, 96, 97]
type NamedSteps = Int where 0 <= it <= 7
type Division = any_steps(Steps) | named(NamedSteps)
type Style = tight | spaced | timed

// One row in one bar. The bits of `hits` and `accents` go around again after 16 steps.
data Part { division: Division, hits: u16, accents: u8, style: Style }

fn Part.steps(self) -> Int {
  match @division {
    :any_steps(steps) => steps
    :named(index) => named_steps[index]
  }
}

fn Part.mark(self, step: Int) -> Text? {
  if ((@hits >> (step % 16)) & 1) == 0 { return none }
  if ((@accents >> (step % 8)) & 1) == 0 { "x" } else { "X" }
}

fn Part.taps(self, drum: Str, start: Int, end: Int) -> List<Tap> {
  var taps = List<Tap>()
  for step in 0..@steps() {
    if @mark(step) is some(mark) {
      taps.push((start + (end - start) / @steps() * step, drum, mark))
    }
  }

  taps
}

fn Part.text(self, start: Int, end: Int) -> Text {
  match @style {
    :tight => List.filled_by(@steps(), step => @mark(step) else ".").join("")
    :spaced => List.filled_by(@steps(), step => @mark(step) else "-").join(" ")
    :timed => {
      words = @taps("", start, end).map(tap => "{tap.2}@{tap.0}/{ticks_per_bar}")
      if words.is_empty() { "." } else { words.join(" ") }
    }
  }
}

// A part for each drum.
type Parts = [Part; 5]

fn taps_of(parts: Parts, start: Int, end: Int) -> List<Tap> {
  List.filled_by(drums.size, drum => parts[drum].taps(drums[drum], start, end)).flatten().sorted()
}

// The rows go around from the one for `top`, so they aren't always in order of their names.
fn rows_text(bars: [Parts], top: Drum, start: Int, end: Int, kept: [Text] = []) -> Text {
  var text = ""
  for row in 0..drums.size {
    drum = (top + row) % drums.size
    if kept.has(drums[drum]) { continue }
    text.add("{drums[drum]} |{bars.map(parts => parts[drum].text(start, end)).join("|")}|\n")
  }

  text
}

// Under a heading, a new block starts at the bar `then_at`, unless that's the first or past the
// end.
data Pattern { all_bars: [Parts; 3], extra_bars: Few, top: Drum, then_at: Few }

fn Pattern.text(self) -> Text { rows_text(@all_bars[..=@extra_bars], @top, 0, ticks_per_bar) }

fn Pattern.blocks_text(self) -> Text {
  if not (0 < @then_at <= @extra_bars) { return @text() }
  first = rows_text(@all_bars[..@then_at], @top, 0, ticks_per_bar)
  "{first}then\n{rows_text(@all_bars[@then_at..=@extra_bars], 0, 0, ticks_per_bar)}"
}

fn Pattern.bars(self) -> List<List<Tap>> {
  @all_bars[..=@extra_bars].map(parts => taps_of(parts, 0, ticks_per_bar))
}

// A drum that's kept has no row.
type Keeps = List<Drum> where it.size <= 6
data Fill { one_end: Twelfth, other_end: Twelfth, parts: Parts, top: Drum, keeps: Keeps }

fn Fill.from(self) -> Int { min(@one_end, @other_end) }
fn Fill.to(self) -> Int { max(@one_end, @other_end) + 1 }

fn Fill.kept(self) -> List<Text> { Set.of(@keeps).keys().map(drum => Text(drums[drum])) }

fn Fill.keep_text(self) -> Text {
  if @keeps.is_empty() { "" } else { " keep {@kept().join(" ")}" }
}

fn Fill.text(self, name: Str) -> Text {
  to = if @to() == 12 { "" } else { " to {@to()}/12" }
  rows = rows_text([@parts], @top, @from() * ticks_per_twelfth, @to() * ticks_per_twelfth, @kept())
  "fill {name} from {@from()}/12{to}{@keep_text()}\n{rows}"
}

fn Fill.taps(self) -> List<Tap> {
  kept = @kept()
  taps_of(@parts, @from() * ticks_per_twelfth, @to() * ticks_per_twelfth)
    .filter(tap => not kept.has(tap.1))
}

fn Fill.covers(self, tap: Tap) -> Bool { @from() <= tap.0 / ticks_per_twelfth < @to() }

fn Fill.leaves(self, tap: Tap) -> Bool {
  not @covers(tap) or @keeps.any(drum => drums[drum] == tap.1)
}

fn Fill.over(self, bar: [Tap]) -> List<Tap> { (bar.filter(tap => @leaves(tap)) + @taps()).sorted() }

// A word of a play line. It's in `depth` groups: it opens those that it needs, and closes those
// that the next word doesn't, or all of its own if `ends_groups`. A group has its last word's
// count. It only shows its label if it starts a line outside every group.
type Depth = Int where 0 <= it <= 3
type Fills = List<Few> where it.size <= 3

data Word {
  pattern: Few,
  fills: Fills,
  extra_times: Few,
  depth: Depth,
  ends_groups: Bool,
  extra_group_times: Few,
  ends_line: Bool,
  label: Few?,
}

// A plain song has no headings, and is each word's pattern as a block of rows.
type Words = List<Word> where it.size <= 16

pub data Typed {
  patterns: [Pattern; 3],
  fills: [Fill; 3],
  first: Word,
  rest: Words,
  is_plain: Bool,
}

fn Typed.words(self) -> List<Word> { [@first] + @rest }

// How many groups are still open after the word at `index`.
fn depth_after(words: [Word], index: Int) -> Int {
  next = words.get(index + 1) else return 0
  if words[index].ends_groups { 0 } else { min(words[index].depth, next.depth) }
}

fn label_at(words: [Word], index: Int) -> Int? {
  may_have_one = index == 0 or (words[index - 1].ends_line and depth_after(words, index - 1) == 0)
  if may_have_one { words[index].label } else { none }
}

fn count_text(extra_times: Int) -> Text {
  if extra_times == 0 { "" } else { " x{extra_times + 1}" }
}

fn play_text(words: [Word]) -> Text {
  var text = "play", depth = 0
  for index, word in words {
    if label_at(words, index) is some(label) { text.add(" p{label}:") }
    fills = word.fills.map(fill => "+f{fill}").join("")
    text.add(" {"(".repeat(word.depth - depth)}p{word.pattern}{fills} x{word.extra_times + 1}")
    depth = depth_after(words, index)
    text.add("){count_text(word.extra_group_times)}".repeat(word.depth - depth))
    if word.ends_line and index + 1 < words.size { text.add("\nplay") }
  }

  text
}

pub fn Typed.text(self) -> Text {
  if @is_plain {
    return @words().map(word => @patterns[word.pattern].text()).join("\n")
  }

  var text = ""
  for number, pattern in @patterns { text.add("pattern p{number}\n{pattern.blocks_text()}") }
  for number, fill in @fills { text.add(fill.text("f{number}")) }
  text + play_text(@words())
}

// A song's hits: each different bar once, in order of first playing, and the order of the bars.
pub data Played { bars: List<List<Tap>> = [], order: List<Int> = [] }

pub fn Played.number(edit self, bar: [Tap]) -> Int {
  if @bars.find_where(known => known == bar) is some(number) { return number }
  @bars.push(bar.list())
  @bars.size - 1
}

fn Typed.bars(self, word: Word) -> List<List<Tap>> {
  var bars = @patterns[word.pattern].bars()
  if @is_plain { return bars }
  last = bars.size - 1
  for number in word.fills { bars[last] = @fills[number].over(bars[last]) }
  bars
}

// The index of a word for each time that one is played, in order.
fn Typed.word_order(self) -> List<Int> {
  words = @words()
  if @is_plain { return List.filled_by(words.size, index => index) }

  var order = List<Int>(), group_starts = List<Int>()
  for index, word in words {
    group_starts.grow_to(word.depth, order.size)
    order.grow_by(word.extra_times + 1, index)
    for start in reverse group_starts.split_off(depth_after(words, index)) {
      order.append(order[start..].repeat(word.extra_group_times))
    }
  }

  order
}

pub fn Typed.played(self) -> Played {
  var played = Played {}
  numbers = @words().map(word => @bars(word).map(bar => played.number(bar)))
  played.order = @word_order().flat_map(index => numbers[index])
  played
}

pub fn time_text(tick: Int) -> Text {
  common = tick.gcd(ticks_per_bar)
  if tick == 0 { "0" } else { "{tick / common}/{ticks_per_bar / common}" }
}

// The play lines, each with its section's bars if it starts one.
pub fn Typed.play_lines(self) -> List<Text> {
  words = @words()
  word_of_bar = @word_order().flat_map(index => {
    List.filled(@patterns[words[index].pattern].extra_bars + 1, index)
  })

  indexes = List.filled_by(words.size, index => index)
  line_starts = indexes.filter(index => index == 0 or words[index - 1].ends_line)
  section_starts = indexes.filter(index => index == 0 or label_at(words, index) is not none)
  text = play_text(words)
  var lines = text.lines().map(line => Text(line))
  for line, start in line_starts {
    section = section_starts.find(start) else continue
    end = section_starts.get(section + 1) else words.size
    first = (word_of_bar.find(start) else panic("every word is played")) + 1
    last =
      (word_of_bar.find_last_where(index => index < end) else panic("every word is played")) + 1
    lines[line].add(if first == last { "  # bar {first}" } else { "  # bars {first}-{last}" })
  }

  lines
}

// A pattern or a fill as it's written. `starts` has the number of the bar for each time that it's
// started or put on.
pub data Written { title: Text, bars: List<List<Tap>>, starts: List<Int> = [] }

fn Fill.written(self, number: Int) -> Written {
  (start, end) = (@from() * ticks_per_twelfth, @to() * ticks_per_twelfth)
  to = if @to() == 12 { "" } else { " to {time_text(end)}" }
  Written { title: "fill f{number} from {time_text(start)}{to}{@keep_text()}", bars: [@taps()] }
}

// What's played, in the named chart's order.
pub fn Typed.written(self) -> List<Written> {
  words = @words()
  var patterns =
    List.filled_by(3, n => Written { title: "pattern p{n}", bars: @patterns[n].bars() })
  var fills = List.filled_by(3, n => @fills[n].written(n))

  var bars_played = 0, pattern_order = List<Int>(), fill_order = List<Int>()
  for index in @word_order() {
    word = words[index]
    pattern_order.push_unique(word.pattern)
    patterns[word.pattern].starts.push(bars_played + 1)
    bars_played += patterns[word.pattern].bars.size
    for number in word.fills {
      fill_order.push_unique(number)
      fills[number].starts.push_unique(bars_played)
    }
  }

  pattern_order.map(number => patterns[number]) + fill_order.map(number => fills[number])
}

pub fn Typed.keeping_nothing(take self) -> Typed {
  for edit fill in @fills { fill.keeps = [] }
  self
}

// Hits seldom meet by chance. This puts them all on twelfths of the bar, has each fill cover the
// middle of it and keep three drums, and plays every pattern with one fill and with two.
pub fn Typed.crowded(take self) -> Typed {
  for edit pattern in @patterns {
    for edit parts in pattern.all_bars {
      for edit part in parts { part.division = :any_steps(12) }
    }
  }

  for edit fill in @fills {
    fill.one_end = fill.one_end / 3
    fill.other_end = 11 - fill.other_end / 3
    fill.keeps = [fill.top, (fill.top + 1) % 5, (fill.top + 2) % 5]
    steps = fill.to() - fill.from()
    for edit part in fill.parts { part.division = :any_steps(steps) }
  }

  var words = @rest.first_items(4).list()
  for pattern in 0..3 {
    words.push(Word { ..@first, pattern, fills: [0] })
    words.push(Word { ..@first, pattern, fills: [1, 2] })
  }

  @rest = words
  self
}

// A hit that's played, and the name and the bar of the pattern or the fill where it's written.
// `kept_by` has the fills that were put over it.
pub data Source { tap: Tap, name: Text, bar: Int, kept_by: List<Text> = [] }

// What one word plays at one tick of one bar, in order of the drums.
pub data Sound { word: Text, hits: List<Source> }

pub fn Typed.sounds(self) -> List<Sound> {
  var sounds = List<Sound>()
  for word in @words() {
    name = "p{word.pattern}"
    bars = @patterns[word.pattern].bars()
    for bar, taps in bars {
      var hits = taps.map(tap => Source { tap, name, bar })
      if bar == bars.size - 1 {
        for number in word.fills {
          hits.retain(hit => @fills[number].leaves(hit.tap))
          for edit hit in hits {
            if @fills[number].covers(hit.tap) { hit.kept_by.push("f{number}") }
          }

          hits.append(@fills[number].taps().map(tap => Source { tap, name: "f{number}", bar: 0 }))
        }
      }

      text = name + word.fills.map(fill => "+f{fill}").join("")
      for _, together in hits.sorted_by(hit => hit.tap).group_by(hit => hit.tap.0) {
        sounds.push(Sound { word: text, hits: together })
      }
    }
  }

  sounds
}

// `reach` has a bit for each limb. They're listed around from `favorite`.
type Reach = Int where 1 <= it <= 15
type LimbNumber = Int where 0 <= it <= 3
data KitLine { reach: Reach, favorite: LimbNumber }
pub data TypedKit { lines: [KitLine; 5], top: Drum }

// The drums, in the order that the kit lists them.
pub fn TypedKit.drums(self) -> List<Text> {
  List.filled_by(drums.size, row => Text(drums[(@top + row) % drums.size]))
}

// The limbs that reach a drum, as indexes into `limb_codes`, favorite first.
pub fn TypedKit.limbs(self, drum: Str) -> List<Int> {
  line = @lines[drum[0] - 'a']
  List.filled_by(4, at => (line.favorite + at) % 4).filter(limb => ((line.reach >> limb) & 1) == 1)
}

pub fn TypedKit.codes(self, drum: Str) -> Text {
  @limbs(drum).map(limb => limb_codes[limb]).join(" ")
}

pub fn TypedKit.text(self) -> Text { @drums().map(drum => "{drum}: {@codes(drum)}\n").join("") }
