// Unicode's white space is tabs, spaces and line breaks. So this doesn't rely on the program's
// list.
fn breaks_a_line(c: Char) -> Bool {
  c.is_space() and c != '\t' and unicode.category(c) != :space_separator
}

fn every_char() -> List<Char> {
  List.filled_by(0x110000, code => u32(code)).filter_map(Char.of)
}

// The lines' text, in the groups that blank lines divide it into.
fn blocks(input: Str) -> List<Text> {
  lines(input)
    .split_where(line => line.text.is_empty())
    .filter(block => not block.is_empty())
    .map(block => block.map(line => line.text).join("\n"))
}

test "any line break, anywhere, is refused or is read as an editor shows it" {
  sample = "a |x|\r\nb |x| # c\n# d\n e |x| \r\n\r\nf |x|\n \ng |x|"
  for line_break in every_char().filter(breaks_a_line) {
    for at in 0..=sample.size {
      typed = "{sample[..at]}{line_break}{sample[at..]}"
      found = blocks(typed) catch mistake {
        expect mistake == Mistake {
          line: sample[..at].count("\n") + 1,
          message: "lines have to end with LF or CR LF",
        }

        continue
      }

      expect found == blocks(typed.replace("\r\n", "\n").replace("{line_break}", "\n"))
    }
  }
}

test "a comment can have any character but a line break" {
  comment = every_char().filter(c => not breaks_a_line(c)).map(c => "{c}").join("")
  expect blocks("a |x| #{comment}\r\nb |x|") == ["a |x|\nb |x|"]
}

test "a page break on a line of its own is a blank line" {
  expect blocks("a |x|\n\u{c}{each("\n", "\r\n")}b |x|") == ["a |x|", "b |x|"]
}

test "a # after any character is a comment if that's white space, and is refused if not" {
  for c in every_char().filter(c => c != '#' and not breaks_a_line(c)) {
    typed = "\na{c}#b"
    if c == '\t' or unicode.category(c) == :space_separator {
      expect lines(typed) == lines("\na")
    } else {
      expect lines(typed) fails Mistake { line: 2, message: "a comment needs a space before its #" }
    }
  }
}

test "a line that shows nothing before its # is a comment" {
  indent = each("", " ", "\t", "\u{a0}", "\u{3000}", "\u{200b}", "\u{feff}")
  expect blocks("a |x|\n{indent}#b#c\nd |x|") == ["a |x|\nd |x|"]
}

test "any space at the end of a line is ignored, and no other character is" {
  for c in every_char().filter(c => c != '#' and not breaks_a_line(c)) {
    is_space = c == '\t' or unicode.category(c) == :space_separator
    expect lines("a{c}\u{a0}")[0].text == if is_space { "a" } else { "a{c}" }
    expect lines("\n{c}\u{3000}\r\n")[1].text.is_empty() == is_space
  }
}

test "a line break beside a pasted space is refused" {
  line_break = each("\r", "\u{b}", "\u{c}", "\u{85}", "\u{2028}", "\u{2029}")
  typed = "{each("", "a")}{each("\u{a0}{line_break}", "{line_break}\u{a0}")}\r\n"
  expect lines(typed) fails Mistake { line: 1, message: "lines have to end with LF or CR LF" }
}
