import ./songs

fn drawn(text: Str) -> List<Text> {
  rows = songs.read(text).bars[0].hits().group_by(hit => hit.instrument).values().map(cells)
  grid = Grid(rows.flatten())
  rows.map(row => grid.draw(row))
}

test "three against four is drawn to scale, each row in its own steps" {
  expect drawn("a |X.x.x.x.|\nb |x.o|") == [
    "X           x           x           x           ",
    "x               .               o               ",
  ]
}

test "a grid that doesn't divide the usual width is widened, to stay to scale" {
  expect drawn("a |xxxxx|") == ["x         ".repeat(5)]
}

test "rows end together, even if timed hits need more than the usual width" {
  expect drawn("a |x|\nb |x@96/97|") == ["x".pad_end(55), "x@96/97 ".pad_start(55)]
}

test "rows with no readable grid in common are still in order" {
  expect drawn("a |xxxxxxxxxxx|\nb |xxxxxxxxxxxxx|") == [
    "x   x   x    x   x   x    x   x   x    x   x    ",
    "x  x   x   x  x   x   x  x   x   x  x   x   x   ",
  ]
}

test "a row with no readable grid lists its times" {
  expect drawn("a |x@0 o@1/1000 x@1/2|\nb |xx|") == [
    "x@0 o@1/1000            x@1/2                   ",
    "x                       x                       ",
  ]
}
