import ./songs

fn drawn(text: Str, span: Span = fraction.whole_bar) -> List<Text> {
  parts = songs.read(text).bars[0].hits().group_by(hit => hit.instrument).values()
  rows = parts.map(hits => cells(span, hits))
  grid = Grid(span, rows.flatten())
  rows.map(row => grid.draw(row))
}

fn drawn_fill(from: Str, to: Str, rows: Str) -> List<Text> {
  start = fraction.parse(from) else panic("from is a time")
  end = fraction.parse(to) else panic("to is a time")
  drawn("pattern p\nfill f from {from} to {to}\n{rows}\nplay p+f", Span { start, end })
}

test "three against four is drawn to scale, each row in its own steps" {
  expect drawn("a |X.x.x.x.|\nb |x.o|") == [
    "X           x           x           x           ",
    "x               .               o               ",
  ]
}

test "a grid that doesn't divide the usual width is widened, to stay to scale" {
  expect drawn("a |xxxxx|") == ["x         ".repeat(5)]
}

test "rows end together, even if timed hits need more than the usual width" {
  expect drawn("a |x|\nb |x@96/97|") == ["x".pad_end(55), "x@96/97 ".pad_start(55)]
}

test "rows with no readable grid in common are still in order" {
  expect drawn("a |xxxxxxxxxxx|\nb |xxxxxxxxxxxxx|") == [
    "x   x   x    x   x   x    x   x   x    x   x    ",
    "x  x   x   x  x   x   x  x   x   x  x   x   x   ",
  ]
}

test "a row with no readable grid lists its times" {
  expect drawn("a |x@0 o@1/1000 x@1/2|\nb |xx|") == [
    "x@0 o@1/1000            x@1/2                   ",
    "x                       x                       ",
  ]
}

test "a fill is stretched to the width of a bar, in the fewest steps of its span" {
  (from, to) = each(("0", "1"), ("0", "1/8"), ("3/4", "1"), ("1/7", "5/11"), ("1/1009", "2/1013"))
  rows = each("a |X.x.x.x.|\nb |x.o|", "a |xxxxx|", "a |xxxxxxxxxxx|\nb |xxxxxxxxxxxxx|")
  expect drawn_fill(from, to, rows) == drawn(rows)
}

test "a fill's row of more than 96 steps lists its times in the bar" {
  expect drawn_fill("1/2", "1", "a |x@97/192|") == [".x" + ".".repeat(94)]
  expect drawn_fill("1/2", "1", "a |x@1/2 x@146/194|")
    == ["x@1/2".pad_end(24) + "x@73/97".pad_end(24)]
}

test "a fill whose steps would need more than 64 bits lists its times" {
  expect drawn_fill("1/4000000001", "1/4000000000", "a |x@1/4000000001|")
    == ["x@1/4000000001".pad_end(48)]
}

test "a time is in the right column even if its share of the fill needs more than 64 bits" {
  (early, late) =
    ("6000000000000000000/9000000000000000001", "6000000000000000001/9000000000000000001")
  expect drawn_fill("1/3", "1", "a |x@{early}|")[0].find('x') == 23
  expect drawn_fill("1/3", "1", "a |x@{late}|")[0].find('x') == 24
}
