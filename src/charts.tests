import ./kits
import ./source { Mistake }

// Where else the word `sn` is found. The row that's tried goes between `above` and `below`.
table Elsewhere | above: Str            | below: Str                  | has_row: Bool {
  nowhere       | ""                    | ""                          | false
  row_above     | "sn |x|\n\n"          | ""                          | true
  row_below     | ""                    | "\nsn|x|"                   | true
  played        | "pattern p\n"         | "pattern q\nsn |x|\nplay q" | true
  unplayed      | "pattern p\n"         | "pattern q\nsn |x|\nplay p" | true
  in_a_fill     | "play p\npattern p\n" | "fill f from 0\nsn |x|"     | true
  in_a_comment  | "# sn |x|\n"          | ""                          | false
  in_a_heading  | "pattern sn\n"        | "play sn"                   | false
}

// A bar's text, and the same steps in a form that can't be taken for a name.
table Spelling | text: Str          | apart: Str | is_name: Bool {
  bare         | "sn"               | "s n"      | true
  padded       | " \tsn  "          | "s n"      | true
  wide_spaces  | "\u{a0}sn\u{3000}" | "s n"      | true
  spaced       | "s n"              | "s  n"     | false
  capital      | "Sn"               | "S n"      | false
  shorter      | "s"                | "s@0"      | false
  longer       | "sn."              | "s n ."    | false
  twice        | "sn sn"            | "s n s n"  | false
}

test "a bar is refused just when it's between two others, and is a known instrument's name" {
  (elsewhere, spelling) = (each(Elsewhere.all), each(Spelling.all))
  (before, after) = ("x|".repeat(each(0..3)), "x|".repeat(each(0..3)))
  is_in_kit = each(false, true)
  kit = kits.read(if is_in_kit or elsewhere.has_row { "bd: RF\nsn: LH" } else { "bd: RF" })
  typed = "{elsewhere.above}bd |{before}{spelling.text}|{after}\n{elsewhere.below}"
  meant = "{elsewhere.above}bd |{before}{spelling.apart}|{after}\n{elsewhere.below}"

  looks_joined = spelling.is_name and before != "" and after != ""
  mistake = Mistake {
    line: elsewhere.above.count("\n") + 1,
    message: "sn is an instrument, not a bar: each row needs its own line",
  }

  if looks_joined and elsewhere.has_row {
    expect songs.read(typed) fails mistake
  } else {
    expect songs.read(typed) == songs.read(meant)
  }

  if looks_joined and kit.reach.has("sn") {
    expect make(kit, typed) fails mistake
  } else {
    expect make(kit, typed) == make(kit, meant)
  }
}

test "joined rows are named as such, whatever else they make wrong" {
  name = each("sn", "tom1", "töm", "hi-hat", "_")
  kit = kits.read("bd: RF\nhh: RH\n{name}: LH")
  song = each(
    "\nbd |x| {name} |x|\nhh |x|",
    "hh |x|\nbd |x| {name} |x|",
    "fill f from 0\nbd |x| {name} |x|\nplay f",
    "\n{name} |x| {name} |x|",
  )

  expect make(kit, song) fails Mistake {
    line: 2,
    message: "{name} is an instrument, not a bar: each row needs its own line",
  }
}

test "a chart is a song even if its marks spell an instrument's name" {
  song = "hh |h h|h h|h h|\nx |x.|x.|x.|"
  chart = make(kits.read("hh: RH\nx: LH"), song)
  expect songs.read(chart.text) == songs.read(song)
  expect make(kits.read("hh: RH\nx: LH"), chart.text) == chart
}
