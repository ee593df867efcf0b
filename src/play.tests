// Each word stands for one bar for each of its digits.
fn read_digits(text: Str) -> Order {
  read(source.lines(text), (_, word) => word.bytes.map(digit => Int(digit - '0')))
}

fn order(text: Str) -> List<Int> { form.expand(read_digits(text).parts) }

// Each section's line, first bar and last bar.
fn sections(text: Str) -> List<(Int, Int, Int)> {
  read_digits(text).sections.map(section => (section.line, section.first, section.last))
}

test "a count repeats the word or the group before it" {
  expect order("1 2 x3 4") == [1, 2, 2, 2, 4]
  expect order("12 x2") == [1, 2, 1, 2]
  expect order("0 (1 x2 2)x2") == [0, 1, 1, 2, 1, 1, 2]
  expect order("(1\n2) x2 x1 x2") == [1, 2, 1, 2, 1, 2, 1, 2]
}

test "deep groups don't overflow the stack" {
  expect order("(".repeat(100_000) + "1" + ") x1".repeat(100_000)) == [1]
}

test "a label changes no bar" {
  label = each("Verse-1: ", "a:", "x2:\t", "1: ", "间奏:  ")
  expect order("{label}1 x2\n{label}(2 3)\nx2") == [1, 1, 2, 3, 2, 3]
}

test "a section runs to the next label, and one comes before the first" {
  expect sections("1\n22\nA: 1\nA: (12\n3) x2\nx2\nB: 1")
    == [(1, 1, 3), (3, 4, 4), (4, 5, 16), (7, 17, 17)]
  expect sections("A: 1 x3") == [(1, 1, 3)]
  expect sections("(\n1\n) x2") == [(1, 1, 2)]
}

test "a label is refused inside a group" {
  expect order("A: {each("(1", "(", "((1)")}\nB: {each("1)", ")", "(1))")}") fails Mistake {
    line: 2,
    message: "a label can't be inside a group",
  }
}

table Wrong | text: Str                   | message: Str {
  empty     | ""                          | "there's nothing after play"
  unopened  | "1)"                        | "this ) has no ( before it"
  unclosed  | "(1 (2)\n3"                 | "this ( is never closed"
  hollow    | "() x2"                     | "there's nothing between ( and )"
  early     | "(x2 1)"                    | "x2 has nothing before it to repeat"
  bare      | "A:"                        | "there's nothing after the label A"
  next_line | "A: # later\n1"             | "there's nothing after the label A"
  counted   | "A: x2"                     | "x2 can't come straight after a label"
  touching  | "A:x1(1)"                   | "x1 can't come straight after a label"
  zero      | "1 x0"                      | "a repeat has to be x1 or more"
  huge      | "1 x99999999999999999999"   | "the song has too many bars to count"
  one_more  | "1 x72057594037927935 1"    | "the song has too many bars to count"
  product   | "1 x9999999999 x9999999999" | "the song has too many bars to count"
}

test "a wrong play line is refused" {
  wrong = each(Wrong.all)
  expect order("1\n{wrong.text}") fails Mistake { line: 2, message: wrong.message }
}

test "of several groups that aren't closed, the innermost is named" {
  expect order("(1\n2\n(3\n(4)") fails Mistake { line: 3, message: "this ( is never closed" }
}

fn rewritten(text: Str) -> Text { write(source.lines(text), read_digits(text).sections) }

test "lines are written one for one, with each section's bars" {
  expect rewritten("1 # count in\nA:22   x02\n1\nA:\t( 1\n)\nx1000") == """
    play 1  # bar 1
    play A: 22 x02  # bars 2-6
    play 1
    play A: (1  # bars 7-1006
    play )
    play x1000

    """
}

test tidy {
  "a\t + b +c  d"      => "a+b+c d"
  "( ( a )x2)(b)c(d )" => "((a) x2) (b) c (d)"
  "A:("                => "A: ("
  ") ) x1 ( ("         => ")) x1 (("
}
