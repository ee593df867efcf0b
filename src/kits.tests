test "a kit keeps the order of its instruments and their limbs" {
  kit = read("# mine\nsnare: LH RH\n\nkick :RF LF  # double pedal\n")
  expect kit.reach.keys() == ["snare", "kick"]
  expect kit.reach.values() == [[:left_hand, :right_hand], [:right_foot, :left_foot]]
}

table Wrong | text: Str     | message: Str {
  no_colon  | "kick RF"     | "expected an instrument and its limbs, such as snare: LH RH"
  no_name   | ": RF"        | "a name is missing"
  no_limb   | "kick:"       | "an instrument needs at least one limb"
  unknown   | "kick: knee"  | "'knee' isn't a limb: use RH, LH, RF or LF"
  same_limb | "kick: RF RF" | "RF is listed twice"
  same_name | "snare: RH"   | "snare is already in the kit"
}

test "a wrong kit is refused with its line" {
  wrong = each(Wrong.all)
  expect read("snare: LH\n{wrong.text}") fails Mistake { line: 2, message: wrong.message }
}
