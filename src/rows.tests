import ./source { Mistake }

fn block(text: Str) -> List<Bar> { read_block(source.lines(text), fraction.whole_bar) }

fn describe(bar: Bar) -> Text {
  bar.instants
    .map(instant => {
      hits = instant.hits.map(hit => "{hit.instrument}:{hit.mark}").join("+")
      "{instant.time} {hits}"
    })
    .join(", ")
}

test "three is lined up against four" {
  expect block("tom |x x x|\nkick |Xxxx|").map(describe)
    == ["0 kick:X+tom:x, 1/4 kick:x, 1/3 tom:x, 1/2 kick:x, 2/3 tom:x, 3/4 kick:x"]
}

test "each bar of a row has its own subdivision" {
  expect block("sn |-o|..g|.|").map(describe) == ["1/2 sn:o", "2/3 sn:g", ""]
}

test "the same hits make the same bar, however they're typed" {
  expect block("a |x.x.|\nb |.x|") == block("c |...|\nb |---x--|\na |x x|")
  expect block("a |x|") != block(each("a |X|", "b |x|", "a |.x|"))
}

test "any letter is a hit that's kept as typed, and tabs don't count" {
  letters = "abcdefghijklmnopqrstuvwxyzABCDEFGHIJKLMNOPQRSTUVWXYZ"
  expect block("a |{letters}|")[0].hits().map(hit => hit.mark) == letters.char_list()
  expect block("a\t|x\t.\tx|") == block("a |x.x|")
}

test "a hit can give its own time" { expect block("a |X@0 o@2/6|x|") == block("a |Xo.|x|") }

table Wrong  | text: Str         | message: Str {
  unclosed   | "b |xx"           | "a row has to end with |"
  one_line   | "b |"             | "a row has to end with |"
  unnamed    | "|xx|"            | "a name is missing"
  empty      | "b | |"           | "a bar has no steps: write |.| for a silent one"
  digit      | "b |x1|"          | "'1' isn't a step: use a letter for a hit, and . or - for a rest"
  twice      | "a |.x|"          | "a already has a row in this block"
  longer     | "b |x|x|"         | "this row has 2 bars, but the one above has 1"
  mixed      | "b |x x@1/2|"     | "'x' isn't a timed hit, such as x@3/4"
  timed_rest | "b |.@1/2|"       | "'.@1/2' isn't a timed hit, such as x@3/4"
  too_late   | "b |x@1|"         | "x@1 has to be at 0 or later, and before 1"
  two_marks  | "b |xo@1/2|"      | "'xo@1/2' isn't a timed hit, such as x@3/4"
  backward   | "b |x@1/2 x@1/4|" | "x@1/4 has to be later than the hit before it"
  same_time  | "b |x@1/2 x@2/4|" | "x@2/4 has to be later than the hit before it"
}

test "a second row for an instrument is refused, wherever its first is" {
  name = each("a", "b", "c")
  expect block("a |x|\nb |x|\nc |x|\n{name} |x|") fails Mistake {
    line: 4,
    message: "{name} already has a row in this block",
  }
}

test "a row with fewer bars than the one above is refused" {
  expect block("a |x|x|x|\nb |x|x|x|\nc |x|x|") fails Mistake {
    line: 3,
    message: "this row has 2 bars, but the one above has 3",
  }
}

test "a wrong row is refused with its line" {
  wrong = each(Wrong.all)
  expect block("a |x|\n{wrong.text}") fails Mistake { line: 2, message: wrong.message }
}
