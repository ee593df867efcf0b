fn chart_of(song: Str) -> Text {
  make(kits.read("crash: RH LH\nhihat: RH LH\nsnare: LH RH\ntöm: RH LH\nkick: RF"), song).text
}

test "bars are folded by their hits, and rows are in the kit's order" {
  expect chart_of("kick |x.x.|xx|.|\ntöm |xxx|x.x.x.|.|") == """
    # 3 bars, 2 different
    play A x2 B

    pattern A  # 2 times, first at bar 1
      töm  |x               x               x               |
      kick |x                       x                       |

    pattern B  # bar 3

    """
}

test "an empty song has an empty chart" { expect chart_of("") == "# 0 bars, 0 different\n" }

test "bars after Z have longer names" {
  expect [0, 25, 26, 27, 701, 702].map(bar_name) == ["A", "Z", "AA", "AB", "ZZ", "AAA"]
}

test "a long form goes on over several lines" {
  bars = List.filled_by(60, rests => "|x{".".repeat(rests)}x").join("")
  lines = chart_of("kick {bars}{bars}|")
    .lines()
    .filter(line => line.starts_with("play"))
    .map(line => Text(line))
  expect lines.size == 3 and lines.all(line => line.size <= page_width)
  expect lines[0].starts_with("play (A B C") and lines[2].ends_with("BH) x2")
}
