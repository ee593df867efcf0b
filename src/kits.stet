// A kit description: which limbs can reach each instrument.
import ./source { Line, Mention, Mistake }

// A kit names a limb by its code, and a chart by its title or its letter.
pub table Limb | code: Str | title: Str   | letter: Str {
  right_hand   | "RH"      | "right hand" | "R"
  left_hand    | "LH"      | "left hand"  | "L"
  right_foot   | "RF"      | "right foot" | "r"
  left_foot    | "LF"      | "left foot"  | "l"
}

// Each instrument's limbs, with the drummer's favorite first, in the order that the kit lists them.
pub data Kit { reach: Map<Text, List<Limb>> }

fn read_limbs(line: Line, text: Str) -> List<Limb> {
  var limbs = List<Limb>()
  for word in text.words() {
    limb = Limb.all.first_where(limb => limb.code == word)
      else fail line.mistake("'{word}' isn't a limb: use RH, LH, RF or LF")
    if limbs.has(limb) { fail line.mistake("{word} is listed twice") }
    limbs.push(limb)
  }

  if limbs.is_empty() { fail line.mistake("an instrument needs at least one limb") }
  limbs
}

// Reads lines such as `snare: LH RH`.
pub fn read(input: [u8]) -> Kit {
  var reach = Map<Text, List<Limb>>()
  for line in source.lines(input) {
    if line.text.is_empty() { continue }
    (name, some(limbs)) = line.text.cut(':')
      else fail line.mistake("expected an instrument and its limbs, such as snare: LH RH")
    instrument = line.read_name(name)
    if reach.has(instrument) { fail line.mistake("{instrument} is already in the kit") }
    reach[instrument] = read_limbs(line, limbs)
  }

  Kit { reach }
}

// Refuses a song's first row or heading with an instrument that isn't in the kit. It's likelier to
// be a slip in typing than an impossible moment.
pub fn Kit.check_instruments(self, mentions: [Mention]) {
  missing = mentions.filter(mention => not @reach.has(mention.instrument))
  if missing.min_by(mention => mention.line) is some(first) {
    fail Mistake { line: first.line, message: "{first.instrument} isn't in the kit" }
  }
}
