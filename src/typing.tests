// Makes slips in generated songs and kits, and adds comments and pasted spaces to them.
import ./charts
import ./generated { Typed, TypedKit }
import ./kits
import ./source { Mistake }

// What's added to the end of a row, or in front of it.
table Slip         | before: Str | after: Str {
  bad_step         | ""          | "?|"
  bad_time         | ""          | "x@2|"
  no_last_bar_line | ""          | "x"
  bad_name         | "my "       | ""
  not_in_kit       | "z"         | ""
}

test "a slip in any row is refused with that row's line" (
  song: Typed,
  kit: TypedKit,
  slip: Slip,
  position: u16,
  has_cr: Bool,
) {
  text = song.text()
  var lines = text.lines().flat_map(line => [Text(line), "  # a comment | with a bar line"])
  rows = List.filled_by(lines.size / 2, index => 2 * index).filter(index => lines[index].has('|'))
  at = rows[position % rows.size]
  lines[at] = slip.before + lines[at] + slip.after
  expect charts.make(
    kits.read(kit.text()),
    lines.join(if has_cr { "\r\n" } else { "\n" }),
  ) fails Mistake { line: at + 1, .. }
}

// What the chart command says of these texts: the chart, or the line of a mistake.
type Answer = charted(Text) | refused(Int)

fn answer(song: Str, kit: Str) -> Answer {
  chart = charts.make(kits.read(kit), song) catch mistake { return :refused(mistake.line) }
  :charted(chart.text)
}

test "a # anywhere in a song or a kit is refused, unless it's set apart from the text before it" (
  song: Typed,
  kit: TypedKit,
  is_in_kit: Bool,
  position: u16,
) {
  text = if is_in_kit { kit.text() } else { song.text() }
  at = Int(position) % (text.size + 1)
  (before, after) = (text[..at], text[at..])
  typed = "{before}#{after}"
  found = if is_in_kit { answer(song.text(), typed) } else { answer(typed, kit.text()) }
  if at > 0 and text[at - 1] is not ' ' | '\n' {
    expect found == :refused(before.count("\n") + 1)
  } else {
    erased = "{before}#\n{after.cut('\n').1 else ""}"
    expect found == if is_in_kit { answer(song.text(), erased) } else { answer(erased, kit.text()) }
  }
}

// Unicode's spaces, and a tab.
const spaces = " \t\u{a0}\u{1680}\u{2000}\u{2001}\u{2002}\u{2003}\u{2004}\u{2005}\u{2006}"
  + "\u{2007}\u{2008}\u{2009}\u{200a}\u{202f}\u{205f}\u{3000}"

data Ending { spaces: [u8; 2], has_comment: Bool, has_cr: Bool }

// A blank line gets no comment, since it would no longer end a block.
fn with_endings(text: Str, endings: [Ending]) -> Text {
  all = spaces.char_list()
  var typed = ""
  for index, line in text.lines() {
    ending = endings[index % endings.size]
    typed.add(line)
    for number in ending.spaces { typed.push_char(all[number % all.size]) }
    if ending.has_comment and not line.is_empty() { typed.add("# note") }
    typed.add(if ending.has_cr { "\r\n" } else { "\n" })
  }

  typed
}

test "spaces of any kind at the ends of a song's and a kit's lines don't change its chart" (
  song: Typed,
  kit: TypedKit,
  endings: [Ending; 7],
) {
  pasted_kit = kits.read(with_endings("\n{kit.text()}", endings))
  expect charts.make(pasted_kit, with_endings(song.text(), endings), :named)
    == charts.make(kits.read(kit.text()), song.text(), :named)
}

table Gap | text: Str {
  nothing | ""
  spaces  | "  "
  tab     | "\t"
  wide    | "\u{a0}\u{3000}"
}

test "a line break that's lost between any two rows is refused with their line" (
  song: Typed,
  kit: TypedKit,
  position: u16,
  gap: Gap,
) {
  text = song.text()
  var lines = text.lines().map(line => Text(line))
  joints = List
    .filled_by(lines.size - 1, index => index)
    .filter(index => lines[index].has('|') and lines[index + 1].has('|'))
  at = joints[position % joints.size]
  below = lines.remove(at + 1)
  lines[at].add(gap.text + below)
  expect charts.make(kits.read(kit.text()), lines.join("\n")) fails Mistake {
    line: at + 1,
    message: "{below[..1]} is an instrument, not a bar: each row needs its own line",
  }
}

test "a damaged song is refused or charted, and never crashes" (position: u16, byte: u8?) {
  var text = copy "pattern p\na |xx|X.o|\nb |x@1/7|.|\nfill f from 1/3 to 3/4 # c\nb |xxx|\nplay (p x2 p+f) x3".bytes
  at = Int(position) % text.size
  if byte is some(new) { text[at] = new } else { _ = text.remove(at) }
  _ = charts.make(kits.read("a: RH\nb: RH LH"), text) catch mistake {
    expect 1 <= mistake.line <= 7
  }
}
