import ./source { Mistake }

test "a kit keeps the order of its instruments and their limbs" {
  kit = read("# mine\nsnare: LH RH\n\nkick :RF LF  # double pedal\n")
  expect kit.reach.keys() == ["snare", "kick"]
  expect kit.reach.values() == [[:left_hand, :right_hand], [:right_foot, :left_foot]]
}

table Wrong | text: Str     | message: Str {
  no_colon  | "kick RF"     | "expected an instrument and its limbs, such as snare: LH RH"
  no_name   | ": RF"        | "a name is missing"
  no_limb   | "kick:"       | "an instrument needs at least one limb"
  unknown   | "kick: knee"  | "'knee' isn't a limb: use RH, LH, RF or LF"
  same_limb | "kick: RF RF" | "RF is listed twice"
  same_name | "snare: RH"   | "snare is already in the kit"
}

test "a wrong kit is refused with its line" {
  wrong = each(Wrong.all)
  expect read("snare: LH\n{wrong.text}") fails Mistake { line: 2, message: wrong.message }
}

test "the first instrument that the kit lacks is refused, whether it's kept or has a row" {
  kit = read("kick: RF\nfill: RH")
  expect kit.check_instruments("fill f from 0 to 1/2 keep kick gong bell\ntom |x|") fails Mistake {
    line: 1,
    message: "gong isn't in the kit",
  }

  expect kit.check_instruments(
    "pattern keep\nfill |x|\ntom |x|\nfill f from 0 keep gong"
  ) fails Mistake { line: 3, message: "tom isn't in the kit" }
}
