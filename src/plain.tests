import ./charts { make }
import ./kits

fn chart_of(song: Str) -> Text {
  make(kits.read("crash: RH LH\nhihat: RH LH\nsnare: LH RH\ntöm: RH LH\nkick: RF"), song).text
}

test "bars are folded by their hits, and rows are in the kit's order" {
  expect chart_of("kick |x.x.|xx|.|\ntöm |xxx|x.x.x.|.|") == """
    # 3 bars, 2 different
    play A x2 B

    pattern A  # 2 times, first at bar 1
      töm  |x               x               x               |  # right hand
      kick |x                       x                       |  # right foot

    pattern B  # bar 3

    """
}

test "a row with two limbs has its sticking, and an impossible moment is marked" {
  expect chart_of("crash |x|.x|\nhihat |xx|xx|\nsnare |.|xx|") == """
    # 2 bars, 2 different
    # ! marks impossible moments in B
    play A B

    pattern A  # bar 1
      crash |x                                               |  # right hand
      hihat |x                       x                       |  # R right hand, L left hand
      #      L                       R

    pattern B  # bar 2
      crash |.                       x                       |
      hihat |x                       x                       |  # right hand
      snare |x                       x                       |  # left hand
      #                              !
      # impossible at 1/2: crash (RH LH), hihat (RH LH), snare (LH RH)

    """
}

test "every impossible moment is explained, and every pattern that has one is named" {
  expect chart_of("crash |xxx|.|x@1/97|\nhihat |xxx|x|x@1/97|\nsnare |x.x|.|x@1/97|") == """
    # 3 bars, 3 different
    # ! marks impossible moments in A, C
    play A B C

    pattern A  # bar 1
      crash |x               x               x               |  # right hand
      hihat |x               x               x               |  # left hand
      snare |x               .               x               |
      #      !                               !
      # impossible at 0: crash (RH LH), hihat (RH LH), snare (LH RH)
      # impossible at 2/3: crash (RH LH), hihat (RH LH), snare (LH RH)

    pattern B  # bar 2
      hihat |x                                               |  # right hand

    pattern C  # bar 3
      crash |x@1/97                                          |
      hihat |x@1/97                                          |
      snare |x@1/97                                          |
      #      !
      # impossible at 1/97: crash (RH LH), hihat (RH LH), snare (LH RH)

    """
}

test "rows line up after a name in wide characters" {
  chart = make(kits.read("太鼓: RH\nbd: RF"), "太鼓 |x|\nbd |x|")
  expect chart.text.contains("\n  太鼓 |x") and chart.text.contains("\n  bd   |x")
}

test "an empty song has an empty chart" { expect chart_of("") == "# 0 bars, 0 different\n" }

test "bars after Z have longer names" {
  expect [0, 25, 26, 27, 701, 702].map(bar_name) == ["A", "Z", "AA", "AB", "ZZ", "AAA"]
}

test "a long form goes on over several lines" {
  bars = List.filled_by(60, rests => "|x{".".repeat(rests)}x").join("")
  lines = chart_of("kick {bars}{bars}|")
    .lines()
    .filter(line => line.starts_with("play"))
    .map(line => Text(line))
  expect lines.size == 3 and lines.all(line => line.size <= page_width)
  expect lines[0].starts_with("play (A B C") and lines[2].ends_with("BH) x2")
}
