// An effect's chain is its causes, their causes, and so on. Listing every chain of a move would
// take the square of its size, so this only searches for the links that it's asked about.

import ./effects { Effect, has_causes_first }

// Says whether one effect is in another's chain, or is that effect.
pub spec fn is_in_chain(effects: [Effect], earlier: Int, later: Int) -> Bool {
  decreases later

  if earlier == later { return true }
  0 <= later < effects.size and any cause in effects[later].causes {
    0 <= cause < later and is_in_chain(effects, earlier, cause)
  }
}

pub proof fn chains_join(effects: [Effect], first: Int, middle: Int, last: Int) {
  require is_in_chain(effects, first, middle), is_in_chain(effects, middle, last)
  decreases last
  claim is_in_chain(effects, first, last)

  if middle != last {
    causes = effects[last].causes
    if causes.first_where(cause => 0 <= cause < last and is_in_chain(effects, middle, cause))
        is some(cause) {
      chains_join(effects, first, middle, cause)
    }
  }
}

pub type Chains {
  pub readonly effects: [Effect],
  // The pairs that `leads_to` has found. A search stops at one of these, so a long chain that keeps
  // asking about its first effect isn't followed again each time.
  found: Set<(Int, Int)> = Set(),
}
  claim has_causes_first(@effects)
  claim every pair in @found { is_in_chain(@effects, pair.0, pair.1) }

pub fn Chains.new(effects: [Effect]) -> Chains {
  proved require has_causes_first(effects)

  Chains { effects }
}

pub fn Chains.leads_to(edit self, earlier: Int, later: Int) -> Bool {
  proved require 0 <= later < @effects.size
  claim @effects == old @effects
  claim if result { is_in_chain(@effects, earlier, later) }

  if earlier == later { return true }
  var to_visit: List<Int> = [later], seen = Set<Int>()
  while to_visit.pop() is some(index) {
    invariant every it in to_visit { 0 <= it < @effects.size and is_in_chain(@effects, it, later) }

    causes = @effects[index].causes
    if @found.has((earlier, index)) or causes.has(earlier) {
      proof chains_join(@effects, earlier, index, later)
      @found.add((earlier, later))
      return true
    }

    for cause in causes {
      if cause > earlier and not seen.has(cause) {
        proof chains_join(@effects, cause, index, later)
        seen.add(cause)
        to_visit.push(cause)
      }
    }
  }

  false
}
