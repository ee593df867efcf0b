import ./source { Mistake }

fn chart_of(song: Str) -> Text {
  make(kits.read("crash: RH LH\nhihat: RH LH\nsnare: LH RH\ntöm: RH LH\nkick: RF"), song).text
}

test "bars are folded by their hits, and rows are in the kit's order" {
  expect chart_of("kick |x.x.|xx|.|\ntöm |xxx|x.x.x.|.|") == """
    # 3 bars, 2 different
    play A x2 B

    pattern A  # 2 times, first at bar 1
      töm  |x               x               x               |  # right hand
      kick |x                       x                       |  # right foot

    pattern B  # bar 3

    """
}

test "a row with two limbs has its sticking, and an impossible moment is marked" {
  expect chart_of("crash |x|.x|\nhihat |xx|xx|\nsnare |.|xx|") == """
    # 2 bars, 2 different
    # ! marks impossible moments in B
    play A B

    pattern A  # bar 1
      crash |x                                               |  # right hand
      hihat |x                       x                       |  # R right hand, L left hand
      #      L                       R

    pattern B  # bar 2
      crash |.                       x                       |
      hihat |x                       x                       |  # right hand
      snare |x                       x                       |  # left hand
      #                              !
      # impossible at 1/2: crash (RH LH), hihat (RH LH), snare (LH RH)

    """
}

test "every impossible moment is explained, and every pattern that has one is named" {
  expect chart_of("crash |xxx|.|x@1/97|\nhihat |xxx|x|x@1/97|\nsnare |x.x|.|x@1/97|") == """
    # 3 bars, 3 different
    # ! marks impossible moments in A, C
    play A B C

    pattern A  # bar 1
      crash |x               x               x               |  # right hand
      hihat |x               x               x               |  # left hand
      snare |x               .               x               |
      #      !                               !
      # impossible at 0: crash (RH LH), hihat (RH LH), snare (LH RH)
      # impossible at 2/3: crash (RH LH), hihat (RH LH), snare (LH RH)

    pattern B  # bar 2
      hihat |x                                               |  # right hand

    pattern C  # bar 3
      crash |x@1/97                                          |
      hihat |x@1/97                                          |
      snare |x@1/97                                          |
      #      !
      # impossible at 1/97: crash (RH LH), hihat (RH LH), snare (LH RH)

    """
}

test "rows line up after a name in wide characters" {
  chart = make(kits.read("太鼓: RH\nbd: RF"), "太鼓 |x|\nbd |x|")
  expect chart.text.contains("\n  太鼓 |x") and chart.text.contains("\n  bd   |x")
}

test "an empty song has an empty chart" { expect chart_of("") == "# 0 bars, 0 different\n" }

test "bars after Z have longer names" {
  expect [0, 25, 26, 27, 701, 702].map(bar_name) == ["A", "Z", "AA", "AB", "ZZ", "AAA"]
}

test "a long form goes on over several lines" {
  bars = List.filled_by(60, rests => "|x{".".repeat(rests)}x").join("")
  lines = chart_of("kick {bars}{bars}|")
    .lines()
    .filter(line => line.starts_with("play"))
    .map(line => Text(line))
  expect lines.size == 3 and lines.all(line => line.size <= page_width)
  expect lines[0].starts_with("play (A B C") and lines[2].ends_with("BH) x2")
}

// Where else the word `sn` is found. The row that's tried goes between `above` and `below`.
table Elsewhere | above: Str            | below: Str                  | has_row: Bool {
  nowhere       | ""                    | ""                          | false
  row_above     | "sn |x|\n\n"          | ""                          | true
  row_below     | ""                    | "\nsn|x|"                   | true
  played        | "pattern p\n"         | "pattern q\nsn |x|\nplay q" | true
  unplayed      | "pattern p\n"         | "pattern q\nsn |x|\nplay p" | true
  in_a_fill     | "play p\npattern p\n" | "fill f from 0\nsn |x|"     | true
  in_a_comment  | "# sn |x|\n"          | ""                          | false
  in_a_heading  | "pattern sn\n"        | "play sn"                   | false
}

// A bar's text, and the same steps in a form that can't be taken for a name.
table Spelling | text: Str          | apart: Str | is_name: Bool {
  bare         | "sn"               | "s n"      | true
  padded       | " \tsn  "          | "s n"      | true
  wide_spaces  | "\u{a0}sn\u{3000}" | "s n"      | true
  spaced       | "s n"              | "s  n"     | false
  capital      | "Sn"               | "S n"      | false
  shorter      | "s"                | "s@0"      | false
  longer       | "sn."              | "s n ."    | false
  twice        | "sn sn"            | "s n s n"  | false
}

test "a bar is refused just when it's between two others, and is a known instrument's name" {
  (elsewhere, spelling) = (each(Elsewhere.all), each(Spelling.all))
  (before, after) = ("x|".repeat(each(0..3)), "x|".repeat(each(0..3)))
  is_in_kit = each(false, true)
  kit = kits.read(if is_in_kit or elsewhere.has_row { "bd: RF\nsn: LH" } else { "bd: RF" })
  typed = "{elsewhere.above}bd |{before}{spelling.text}|{after}\n{elsewhere.below}"
  meant = "{elsewhere.above}bd |{before}{spelling.apart}|{after}\n{elsewhere.below}"

  looks_joined = spelling.is_name and before != "" and after != ""
  mistake = Mistake {
    line: elsewhere.above.count("\n") + 1,
    message: "sn is an instrument, not a bar: each row needs its own line",
  }

  if looks_joined and elsewhere.has_row {
    expect songs.read(typed) fails mistake
  } else {
    expect songs.read(typed) == songs.read(meant)
  }

  if looks_joined and kit.reach.has("sn") {
    expect make(kit, typed) fails mistake
  } else {
    expect make(kit, typed) == make(kit, meant)
  }
}

test "joined rows are named as such, whatever else they make wrong" {
  name = each("sn", "tom1", "töm", "hi-hat", "_")
  kit = kits.read("bd: RF\nhh: RH\n{name}: LH")
  song = each(
    "\nbd |x| {name} |x|\nhh |x|",
    "hh |x|\nbd |x| {name} |x|",
    "fill f from 0\nbd |x| {name} |x|\nplay f",
    "\n{name} |x| {name} |x|",
  )

  expect make(kit, song) fails Mistake {
    line: 2,
    message: "{name} is an instrument, not a bar: each row needs its own line",
  }
}

test "a chart is a song even if its marks spell an instrument's name" {
  song = "hh |h h|h h|h h|\nx |x.|x.|x.|"
  chart = make(kits.read("hh: RH\nx: LH"), song)
  expect songs.read(chart.text) == songs.read(song)
  expect make(kits.read("hh: RH\nx: LH"), chart.text) == chart
}
