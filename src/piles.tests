// Generates piles of fills whose hits all sound at once, which few of generated.tests' songs have.
import ./brute_force { has_assignment }
import ./charts
import ./generated
import ./kits

// An instrument that's struck once, in a pattern or one of the three fills that are piled on it.
// It has a foot or else one or both hands, so that most piles have several clashes.
type Layer = Int where 0 <= it <= 3
data Piled { layer: Layer, striker: Striker, is_replaced: Bool }

table Striker | limbs: List<Int> {
  right       | [0]
  either      | [0, 1]
  foot        | [2]
}

// A last fill, with no rows, keeps all but the hits that are replaced.
fn pile_text(pile: [Piled]) -> Text {
  var text = "", names = List<Text>()
  for layer in 0..=4 {
    var kept = " keep spare", rows = ""
    for number, hit in pile {
      if hit.layer == layer { rows.add("i{number} |x|\n") }
      if hit.layer < layer and not (layer == 4 and hit.is_replaced) { kept.add(" i{number}") }
    }

    text.add(if layer == 0 { "pattern b0\n{rows}" } else { "fill b{layer} from 0{kept}\n{rows}" })
    names.push("b{layer}")
  }

  "{text}play {names.join("+")}"
}

test "each block whose own played hits are impossible is flagged, however many there are" (
  pile: [Piled; 12],
) {
  var kit = "spare: RH\n"
  for number, hit in pile {
    kit.add("i{number}: {hit.striker.limbs.map(limb => generated.limb_codes[limb]).join(" ")}\n")
  }

  played = pile.filter(hit => not hit.is_replaced)
  var layers = [0, 1, 2, 3].filter(layer => {
    not has_assignment(played.filter(hit => hit.layer == layer).map(hit => hit.striker.limbs), [])
  })

  if layers.is_empty() and not has_assignment(played.map(hit => hit.striker.limbs), []) {
    layers.push(played.map(hit => hit.layer).max() else panic("a clash has hits"))
  }

  text = charts.make(kits.read(kit), pile_text(pile), :named).text
  listed = text.lines()[1].strip_prefix("# ! marks impossible moments in ") else ""
  expect listed == layers.map(layer => "b{layer}").join(", ")
  for layer, block in text.split_text("\n\n").list()[1..] {
    expect block.has('!') == layers.has(layer)
    expect block.count("# impossible at 0: ") == Int(layers.has(layer))
  }
}
