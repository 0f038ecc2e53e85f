// Each pair is a design's work and its weight.
fn efforts(pairs: [(EquivalentTiles, Weight)]) -> List<Effort> {
  List.filled_by(pairs.size, at => {
    Effort { design_id: at + 1, stage: :painting, work: pairs[at].0, weight: pairs[at].1 }
  })
}

fn amounts(amount: Euros, pairs: [(EquivalentTiles, Weight)]) -> List<Euros> {
  share(amount, efforts(pairs)).map(each => each.amount)
}

test "a bill is shared by work times weight, and stages with no work are left out" {
  expect share(3500, efforts([(1000, 1), (0, 1000), (250, 3)])) == [
    Share { design_id: 1, stage: :painting, work: 1000, weight: 1, amount: 2000 },
    Share { design_id: 3, stage: :painting, work: 250, weight: 3, amount: 1500 },
  ]

  expect amounts(500, [(0, 1)]).is_empty() and amounts(500, []).is_empty()
}

test "odd cents go to the shares that lost the most, and in a tie to the first" {
  expect amounts(100, [(100, 1), (100, 1), (100, 1)]) == [33.34, 33.33, 33.33]
  expect amounts(0.02, [(2, 1), (1, 2), (4, 0.5)]) == [0.01, 0.01, 0]
  expect amounts(1, [(2, 1), (1, 1), (4, 1)]) == [0.29, 0.14, 0.57]
  expect amounts(0.01, [(0.01, 0.01), (0.01, 0.02)]) == [0, 0.01]
}

test "the largest bill is shared among stages that each did 900 billion tiles at the most weight" {
  pairs = List.filled(4, (EquivalentTiles(900_000_000_000), Weight(1000)))
  expect amounts(100_000_000, pairs).all(amount => amount == 25_000_000)
}
