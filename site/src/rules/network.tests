fn network_of(size: Size, limits: [(Size, Size, Separation)]) -> Network {
  var network = Network(size)
  for source, (from, to, least) in limits { network.add(Limit { from, to, least, source }) }
  network
}

test "bounds add up along a chain, in whatever order its limits came" {
  network = network_of(4, [(2, 3, 7), (0, 1, 10), (1, 2, -4)])
  expect network.least(0, 3) == 13
  expect network.chain(0, 3).map(limit => limit.source) == [1, 2, 0]
  expect network.soonest_schedule(0) == [0, 10, 6, 13]
}

test "the stronger of two ways gives the bound" {
  network = network_of(3, [(0, 2, 5), (0, 1, 3), (1, 2, 3)])
  expect network.least(0, 2) == 6
  expect network.chain(0, 2).map(limit => limit.source) == [1, 2]
}

test "points that nothing connects are bounded only by the horizon" {
  network = network_of(3, [(0, 1, 0)])
  expect network.least(0, 2) == -horizon
  expect network.chain(0, 2).is_empty()
}

test "a way round that only ties doesn't put a loop in the chain" {
  network = network_of(4, [(0, 1, 5), (1, 2, 5), (1, 3, 0), (3, 1, 0)])
  expect network.chain(0, 2).map(limit => limit.source) == [0, 1]
}
