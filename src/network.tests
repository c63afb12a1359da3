fn path(pairs: [(Size, Size)], goal: Size) -> List<Size>? {
  network = Network.of(5, pairs.map(pair => Edge { from: pair.0, to: pair.1 }))
  path_to(network.edges, 0, network.search(0), goal)
}

test "a path takes the fewest edges, and only goes their way" {
  expect path([(0, 1), (1, 2), (2, 3), (1, 3), (4, 0)], 3) is some([0, 3])
  expect path([(0, 1), (1, 2), (2, 3), (1, 3), (4, 0)], 4) is none
  expect path([(0, 1), (1, 0), (0, 0)], 0) is some([])
}

test "of two paths that tie, the one through the lower node is taken" {
  expect path([(0, 2), (0, 1), (2, 3), (1, 3), (1, 3)], 3) is some([1, 3])
}
