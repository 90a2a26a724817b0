fn with_causes(causes: [List<Int>]) -> List<Effect> {
  causes.map(list => Effect { causes: list, duration: 0s })
}

test "a chain has an effect's causes and theirs, but not their other effects" {
  effects = with_causes([[], [0], [0], [], [1, 3], [4]])
  var chains = Chains.new(effects)
  for _ in 0..2 {
    expect [0, 1, 2, 3, 4, 5].filter(index => chains.leads_to(index, 5)) == [0, 1, 3, 4, 5]
    expect [0, 1, 2, 3, 4, 5].filter(index => chains.leads_to(index, 2)) == [0, 2]
  }
}

test "a search doesn't follow each of the many ways to the same cause" {
  ladder: List<List<Int>> = List.filled_by(100, index => [index + 1, index + 2])
  effects = with_causes([[], [], []] + ladder)
  var chains = Chains.new(effects)
  expect not chains.leads_to(0, 102) and chains.leads_to(1, 102)
}
