fn at(x: Int, y: Int) -> Spot { Spot { x: x * 1000, y: y * 1000 } }

// The last ledge is too far from the others to be sensed.
fn colony_of(spots: [Spot]) -> Colony {
  places = [at(0, 0), at(200, 0), at(-150, 140), at(0, 900)]
  Colony(places.map(spot => Ledge { spot, half_width: 60.0 }), spots)
}

// Which ledge each neighbor holds after ten seconds.
fn settle(edit colony: Colony, worths: [Int]) -> List<Int?> {
  for _ in 0..500 { colony.move_all(worths, 20) }

  colony.neighbors.map(neighbor => neighbor.ledge)
}

test "a neighbor goes to the best ledge that it senses, and not to a better one far away" {
  var colony = colony_of([at(0, 0)])
  expect settle(edit colony, [1, 2, 3, 9]) == [2]
}

test "a neighbor doesn't leave for a ledge that's only as good" {
  var colony = colony_of([at(200, 0)])
  expect settle(edit colony, [2, 2, 2, 2]) == [1]
}

test "when three race for one ledge, the nearest gets it and the others take what's left" {
  var colony = colony_of([at(190, 0), at(30, 0), at(-100, 100)])
  expect settle(edit colony, [5, 1, 1, 0]) == [1, 0, 2]
}

test "the player and a neighbor can't take each other's ledges" {
  var colony = colony_of([at(10, 0)])
  expect colony.grip(0)
  expect settle(edit colony, [5, 2, 1, 0]) == [1]
  expect not colony.grip(1)
  colony.let_go()
  expect settle(edit colony, [5, 2, 1, 0]) == [0]
}

test "a neighbor walks at its own pace, and waits if it senses no ledge" {
  var colony = colony_of([at(0, 0), at(0, 2000)])
  for who in 0..2 { _ = colony.move(who, [0, 0, 1, 0], 10) }
  expect colony.neighbors.map(neighbor => neighbor.spot) == [Spot { x: -1100, y: 700 }, at(0, 2000)]
}

test "of two that could reach a ledge in the same step, the first gets it and the other turns away" {
  var colony = colony_of([at(-1, 0), at(1, 0)])
  colony.move_all([2, 1, 0, 0], 20)
  expect colony.neighbors
    == [Neighbor { spot: at(0, 0), ledge: 0 }, Neighbor { spot: Spot { x: 3200, y: 0 } }]
}
