// An effect's chain is its causes, their causes, and so on. Listing every chain of a move would
// take the square of its size, so this only searches for the links that it's asked about.

import ./effects { Effect, has_causes_first }

pub type Chains {
  pub readonly effects: [Effect],
  // The pairs that `leads_to` has found. A search stops at one of these, so a long chain that keeps
  // asking about its first effect isn't followed again each time.
  found: Set<(Int, Int)> = Set(),
}
  claim has_causes_first(@effects)

pub fn Chains.new(effects: [Effect]) -> Chains {
  proved require has_causes_first(effects)

  Chains { effects }
}

// Says whether one effect is in another's chain, or is that effect.
pub fn Chains.leads_to(edit self, earlier: Int, later: Int) -> Bool {
  proved require 0 <= later < @effects.size

  if earlier == later { return true }
  var to_visit: List<Int> = [later], seen = Set<Int>()
  while to_visit.pop() is some(index) {
    causes = @effects[index].causes
    if @found.has((earlier, index)) or causes.has(earlier) {
      @found.add((earlier, later))
      return true
    }

    for cause in causes {
      if cause > earlier and not seen.has(cause) {
        seen.add(cause)
        to_visit.push(cause)
      }
    }
  }

  false
}
