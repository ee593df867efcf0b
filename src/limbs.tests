import ./fraction { Fraction }
import ./samples { rock_kit }
import ./songs

// Shows each instant's limbs, in order of their instruments' names.
fn stickings(rows: Str) -> Text {
  assign(kits.read(rock_kit), songs.read(rows).bars[0])
    .map(sticking => sticking.map(limbs => limbs.map(limb => "{limb.code}").join("+")) else "!")
    .join(" ")
}

test "each instrument gets its favorite limb if it can" {
  expect stickings("hihat |xx|\nsnare |.x|\nkick |x.|") == "RH+RF RH+LH"
  expect stickings("hihat |x|\nkick |x|\npedal |x|\nsnare |x|") == "RH+RF+LF+LH"
}

test "a favorite is given up when another instrument needs it" {
  expect stickings("crash |xx|\nride |.x|") == "RH LH+RH"
}

test "three hands are only needed where the rows meet" {
  expect stickings("crash |xx|\nsnare |xxx|\ntom |xxxx|") == "! RH LH RH+LH LH RH"
}

test "notes that are faster than eighths alternate, if the kit allows" {
  expect stickings("snare |xxxx....|") == "LH LH LH LH"
  expect stickings("snare |xxx......|") == "LH RH LH"
  expect stickings("snare |xxxx{".".repeat(28)}|") == "LH RH LH RH"
  expect stickings("ride |xxx......|") == "RH RH RH"
  expect stickings("tom |xx.......|\nkick |.x................|") == "RH RF LH"
}

// Hall's theorem gives the answer with no search: the hits can be played unless some of them have
// fewer limbs between them than there are hits. Each instrument's limbs are the bits of a number.
fn has_enough_limbs(masks: [Int]) -> Bool {
  for subset in 0..(1 << masks.size) {
    var limbs = 0
    for index, mask in masks {
      if ((subset >> index) & 1) == 1 { limbs |= mask }
    }

    if u64(limbs).count_ones() < u64(subset).count_ones() { return false }
  }

  true
}

test "every kit of up to four instruments agrees with Hall's theorem" {
  for code in 0..(1 << 16) {
    masks = [0, 4, 8, 12].map(shift => (code >> shift) & 15).filter(mask => mask != 0)
    var kit = Kit { reach: Map() }, hits = List<Hit>()
    for index, mask in masks {
      kit.reach["{index}"] = Limb.all.filter(limb => ((mask >> Int(limb)) & 1) == 1)
      hits.push(Hit { time: Fraction(0, 1), instrument: "{index}", mark: 'x' })
    }

    expect assign(kit, Bar(hits)).has(none) == not has_enough_limbs(masks)
  }
}

test "five hits at once are too many for any kit" {
  names = ["a", "b", "c", "d", "e"]
  kit = kits.read(names.map(name => "{name}: RH LH RF LF").join("\n"))
  expect assign(kit, songs.read(names.map(name => "{name} |x|").join("\n")).bars[0]) == [none]
}
