import ./source { Mistake }

test "blocks are played one after another, and equal bars share a number" {
  song = read("hh |xx|xxx|\nsn |.x|.|\n\n\nsn |..x.|\n# the same again\nhh |x-x-|\n")
  expect song.order == [0, 1, 0]
  expect song.bars.map(bar => bar.hits().size) == [3, 3]
}

test "an empty song has no bars" {
  expect read(each("", "\n# nothing yet\n")) == Song { bars: [], order: [] }
}

test "a line that isn't understood is refused" {
  expect read("hh |x|\n\nsn x.x.") fails Mistake { line: 3, .. }
}
