import ./testing/rosters { roster_with }

test "hearing works one way" {
  roster = roster_with(3, [(0, 1), (1, 2)])
  expect shortest_route(roster, 0, 2) == [0, 1, 2]
  expect shortest_route(roster, 2, 0) is none
}

test "the way back may be longer than the way there" {
  roster = roster_with(4, [(0, 1), (1, 2), (2, 3), (3, 0)])
  expect shortest_route(roster, 0, 1) == [0, 1]
  expect shortest_route(roster, 1, 0) == [1, 2, 3, 0]
}

test "a station that has signed off doesn't send, relay or receive" {
  var roster = roster_with(3, [(0, 1), (1, 2)])
  roster[each(0..3)].is_on_air = false
  expect shortest_route(roster, 0, 2) is none
}

test "of two equal relays either will do, and the one that can be heard is preferred" {
  roster = roster_with(5, [(0, 1), (0, 2), (2, 0), (1, 3), (2, 3), (0, 4), (4, 1)])
  expect shortest_route(roster, 0, 3) == [0, 2, 3]
  expect [-1, 0, 1, 2, 3, 4, 5].filter(relay => is_on_the_way(roster, 0, relay, 3)) == [1, 2]
}

test "a free relay is preferred to a busy one, even a two-way one, but never a longer way" {
  roster =
    roster_with(6, [(0, 1), (0, 2), (0, 3), (2, 0), (3, 0), (1, 4), (2, 4), (3, 4), (0, 5), (5, 1)])

  expect shortest_route(roster, 0, 4, busy: [2]) == [0, 3, 4]
  expect shortest_route(roster, 0, 4, busy: [2, 3, 4]) == [0, 1, 4]
  expect shortest_route(roster, 0, 4, busy: [1, 2, 3]) == [0, 2, 4]
}

test "a route can go through every station of a full net" {
  roster = roster_with(100, List.filled_by(99, id => (Int(id), id + 1)))
  expect shortest_route(roster, 0, 99) == List.filled_by(100, id => Int(id))
}

type SmallId = Int where 0 <= it < 6

test "a route is as short as trying every relay finds" (hops: List<(SmallId, SmallId)>) {
  roster = roster_with(6, hops.map(((sender, receiver)) => (Int(sender), Int(receiver))))
  var fewest = List.filled_by(6, from => List.filled_by(6, to => if from == to { 0 } else { 99 }))
  for (from, to) in hops { fewest[from][to] = min(fewest[from][to], 1) }
  for relay in 0..6 {
    for from in 0..6 {
      for to in 0..6 {
        fewest[from][to] = min(fewest[from][to], fewest[from][relay] + fewest[relay][to])
      }
    }
  }

  for from in 0..6 {
    for to in 0..6 {
      expect (shortest_route(roster, from, to).map(route => route.size - 1) else 99)
        == fewest[from][to]
    }
  }
}
