// What songs and kits have in common: numbered lines, comments, names, times and mistakes.
import unicode
import ./fraction { Fraction }

pub data Mistake { line: Int, message: Text }

// `text` has no comment, no ASCII space at its start, and no space of any kind at its end.
pub data Line { number: Int, text: Text }

pub fn Line.mistake(self, message: Str) -> Mistake { Mistake { line: @number, message } }

// An instrument, and a line of a song that names it.
pub data Mention { line: Int, instrument: Text }

pub fn Line.mention(self, take instrument: Text) -> Mention {
  Mention { line: @number, instrument }
}

// An editor may show a new line after any of these. Rows that they split would pass for one long
// row, a row that follows a comment would be lost in it, and one at either end of a row would hide
// a blank line.
const other_line_breaks = ["\r", "\u{b}", "\u{c}", "\u{85}", "\u{2028}", "\u{2029}"]

// A CR or a form feed in a blank line hides nothing, since two blank lines mean the same as one.
fn hides_a_line_break(text: Str) -> Bool {
  not text.trim().is_empty() and other_line_breaks.any(line_break => text.contains(line_break))
}

fn ends_with_space(text: Str) -> Bool {
  var rest = text
  rest.next_back() is some(last) and last.is_space()
}

// Keeps blank lines, since they end a block of rows, and drops those that only have a comment.
pub fn lines(input: [u8]) -> List<Line> {
  var kept = List<Line>(), number = 0
  for bytes in (input.strip_prefix("\u{feff}") else input).split('\n') {
    number += 1
    text = bytes.utf8() else fail Mistake { line: number, message: "the line isn't UTF-8" }

    if hides_a_line_break(text.trim_suffix("\r")) {
      fail Mistake { line: number, message: "lines have to end with LF or CR LF" }
    }

    (content, comment) = text.cut('#')
    if comment is not none {
      if content.is_blank() { continue }

      // Otherwise `|x|#...|` or `verse#1 x4` would lose the rest of its line.
      if not ends_with_space(content) {
        fail Mistake { line: number, message: "a comment needs a space before its #" }
      }
    }

    (words, _) = unicode.split_suffix_where(content, c => c.is_space())
    kept.push(Line { number, text: words.trim_start() })
  }

  kept
}

fn is_name_char(c: Char) -> Bool {
  c is 'a'..='z' | 'A'..='Z' | '0'..='9' | '_' | '-' or (Int(c) > 127 and unicode.is_printable(c))
}

pub fn is_name(text: Str) -> Bool { not text.is_empty() and text.char_list().all(is_name_char) }

// Reads the name of an instrument, a pattern or a fill.
pub fn Line.read_name(self, text: Str) -> Text {
  name = text.trim()
  if name.is_empty() { fail @mistake("a name is missing") }
  if not is_name(name) {
    fail @mistake("'{name}' isn't a name: use one word of letters, digits, - and _")
  }

  name
}

pub fn Line.read_time(self, text: Str) -> Fraction {
  fraction.parse(text)
    else fail @mistake("'{text}' isn't a time in a bar: use a fraction from 0 to 1, such as 3/4")
}

test "lines keep their numbers, and lose their comments" {
  expect lines("\u{feff}a # one # more\r\n  # two\r\n\r\n b")
    == [Line { number: 1, text: "a" }, Line { number: 3, text: "" }, Line { number: 4, text: "b" }]
  expect lines(['a', '\n', 0xff]) fails Mistake { line: 2, .. }
  expect lines("a |x|\rb |x|\r") fails Mistake { line: 1, .. }
}

test "a row can't hide behind another kind of line break" {
  line_break = each("\r", "\u{b}", "\u{85}", "\u{2028}", "\u{2029}")
  expect lines("\n{each("a |x|", "# verse")}{line_break}b |x|") fails Mistake {
    line: 2,
    message: "lines have to end with LF or CR LF",
  }
}

test "a name is one word, in any language" {
  line = Line { number: 7, text: "" }
  expect line.read_name(" große_Trommel-2 ") == "große_Trommel-2"
  expect line.read_name(each("", "floor tom", "a+b", "a\u{1b}", "a\u{202e}")) fails Mistake {
    line: 7,
    ..,
  }
}
