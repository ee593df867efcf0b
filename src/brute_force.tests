// Tries every choice of limbs, with none of the program's code. `needs` has the limbs that reach
// each hit, best first, and `busy` has those that are taken.

// Each way to give the hits different limbs, best first.
pub fn assignments(needs: [List<Int>], busy: [Int]) -> List<List<Int>> {
  first = needs.first() else return [busy.list()]
  first.filter(limb => not busy.has(limb)).flat_map(limb => assignments(needs[1..], busy + [limb]))
}

pub fn has_assignment(needs: [List<Int>], busy: [Int]) -> Bool {
  not assignments(needs, busy).is_empty()
}
