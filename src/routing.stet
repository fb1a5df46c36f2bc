// Finds the ways from one station to another. A route lists each station on the way, including the
// first and the last.
import ./station { Station, StationId }

// ## What a route is
// Only claims use these, so a slip in the search below can't change what it has to prove.

// One hop needs the receiver to hear the sender. What the sender hears doesn't matter.
pub spec fn is_hop(roster: [Station], sender: Int, receiver: Int) -> Bool {
  0 <= sender < roster.size
    and 0 <= receiver < roster.size
    and roster[sender].is_on_air
    and roster[receiver].is_on_air
    and roster[receiver].hears.has(sender)
}

pub spec fn is_route(roster: [Station], route: [Int], from: Int, to: Int) -> Bool {
  route.size > 0
    and route[0] == from
    and route[route.size - 1] == to
    and 0 <= to < roster.size
    and every i in 1..route.size { is_hop(roster, route[i - 1], route[i]) }
}

pub spec fn is_shortest_route(roster: [Station], route: [Int], from: Int, to: Int) -> Bool {
  is_route(roster, route, from, to) and every other: List<Int> {
    if is_route(roster, other, from, to) { route.size <= other.size }
  }
}

pub spec fn has_route(roster: [Station], from: Int, to: Int) -> Bool {
  any route: List<Int> { is_route(roster, route, from, to) }
}

// ## The search

pub fn can_pass(roster: [Station], sender: StationId, receiver: StationId) -> Bool {
  claim result == is_hop(roster, sender, receiver)

  sending = roster.get(sender) else return false
  receiving = roster.get(receiver) else return false
  sending.is_on_air and receiving.is_on_air and receiving.hears.has(sender)
}

// Every count of hops is one more than that of a station that can be passed to.
spec fn counts_are_real(roster: [Station], hops: [Int?], to: Int) -> Bool {
  hops.size == roster.size
    and 0 <= to < roster.size
    and hops[to] == some(0)
    and every sender in 0..hops.size {
      if sender != to and hops[sender] is some(count) {
        count > 0 and any receiver in 0..hops.size {
          is_hop(roster, sender, receiver) and hops[receiver] == some(count - 1)
        }
      }
    }
}

// Passing to `receiver` is no shortcut for any station.
spec fn is_no_shortcut(roster: [Station], hops: [Int?], receiver: Int) -> Bool {
  every sender in 0..roster.size {
    if is_hop(roster, sender, receiver) and hops.get(receiver) is some(some(after)) {
      hops.get(sender) is some(some(count)) and count <= after + 1
    }
  }
}

spec fn counts_are_fewest(roster: [Station], hops: [Int?]) -> Bool {
  every receiver in 0..roster.size { is_no_shortcut(roster, hops, receiver) }
}

// Each lower count is some station's too, so the search runs out of levels.
proof fn levels_are_few(roster: [Station], hops: [Int?], to: Int, level: Int) {
  require counts_are_real(roster, hops, to) and hops.has(some(level)) and level >= 0
  claim hops.count(count => count is some(n) and n <= level) > level

  if level > 0 {
    prove hops.has(some(level - 1))
    levels_are_few(roster, hops, to, level - 1)
  }

  prove hops.count(count => count is some(n) and n <= level)
    == hops.count(count => count is some(n) and n <= level - 1)
      + hops.count(count => count == some(level))
  prove hops.count(count => count == some(level)) > 0
}

// Returns how many hops each station is from `to`, or none for one that has no route. It spreads
// out from `to`, a hop at a time.
fn hops_to(roster: [Station], to: StationId) -> List<Int?> {
  require 0 <= to < roster.size
  claim counts_are_real(roster, result, to) and counts_are_fewest(roster, result)
  claim every count in result { (count else 0) < roster.size }

  var hops: List<Int?> = List.filled(roster.size, none)
  hops[to] = 0
  var level = 0
  loop {
    decreases roster.size - level
    invariant level <= roster.size
    invariant level >= 0 and counts_are_real(roster, hops, to)
    invariant every id in 0..hops.size {
      if hops[id] is some(count) {
        count <= level and (count == level or is_no_shortcut(roster, hops, id))
      }
    }

    if not hops.has(some(level)) { return hops }
    proof levels_are_few(roster, hops, to, level)
    prove level < roster.size
    for receiver in 0..roster.size {
      invariant counts_are_real(roster, hops, to)
      invariant every id in 0..hops.size {
        if hops[id] is some(count) {
          count <= level + 1
            and if count < level or (count == level and id < receiver) {
              is_no_shortcut(roster, hops, id)
            }
        }
      }

      if hops[receiver] == some(level) { count_senders(roster, edit hops, receiver, level + 1) }
    }

    level += 1
  }
}

// Gives `count` to each station that can pass to `receiver` and has no count yet.
fn count_senders(roster: [Station], edit hops: List<Int?>, receiver: StationId, count: Int) {
  require hops.size == roster.size
  claim hops.size == roster.size
  claim every id in 0..hops.size {
    hops[id]
      == if (old hops)[id] is none and is_hop(roster, id, receiver) {
        some(count)
      } else {
        (old hops)[id]
      }
  }

  for sender in 0..roster.size {
    if hops[sender] is none and can_pass(roster, sender, receiver) { hops[sender] = count }
  }
}

// No route is shorter than its first station's count.
proof fn route_is_counted(roster: [Station], hops: [Int?], route: [Int], from: Int, to: Int) {
  require counts_are_real(roster, hops, to) and counts_are_fewest(roster, hops)
  require is_route(roster, route, from, to)
  claim hops.get(from) is some(some(count)) and count < route.size

  if route.size > 1 { route_is_counted(roster, hops, route[1..], route[1], to) }
}

// Its first hop avoids the `busy` stations, unless that would make it longer.
pub fn shortest_route(
  roster: [Station],
  from: StationId,
  to: StationId,
  busy: [StationId] = [],
) -> List<StationId>? {
  claim if result is some(route) { is_shortest_route(roster, route, from, to) }
  claim (result is not none) == has_route(roster, from, to)
  claim if result is some(route) and route.get(1) is some(relay) and busy.has(relay) {
    every other: List<Int> {
      if is_shortest_route(roster, other, from, to) { busy.has(other[1]) }
    }
  }

  claim never panics
  claim terminates

  if not (0 <= to < roster.size) { return none }
  hops = hops_to(roster, to)
  prove every other: List<Int> {
    if is_route(roster, other, from, to) {
      hops.get(from) is some(some(count)) and count < other.size
    }
  } by {
    if is_route(roster, other, from, to) { route_is_counted(roster, hops, other, from, to) }
  }

  total = try try hops.get(from)
  prove every other: List<Int> {
    if is_route(roster, other, from, to) and 2 <= other.size <= total + 1 {
      is_step(roster, hops, from, other[1])
    }
  } by {
    if is_route(roster, other, from, to) and other.size >= 2 {
      route_is_counted(roster, hops, other[1..], other[1], to)
    }
  }

  var route: List<StationId> = [from], at = from
  while at != to {
    decreases total + 1 - route.size
    invariant is_route(roster, route, from, at)
    invariant hops.get(at) is some(some(left)) and route.size + left == total + 1
    invariant if route.size > 1 and busy.has(route[1]) {
      every id in 0..hops.size {
        if is_step(roster, hops, from, id) { busy.has(id) }
      }
    }

    at = one_hop_nearer(roster, hops, at, if route.size == 1 { busy } else { [] })
    route.push(at)
  }

  route
}

spec fn is_step(roster: [Station], hops: [Int?], sender: Int, receiver: Int) -> Bool {
  is_hop(roster, sender, receiver)
    and hops.get(receiver) is some(some(count))
    and hops.get(sender) is some(some(before))
    and before == count + 1
}

// Of the stations that are equally near, this prefers one that isn't busy, and then one whose
// acknowledgement the sender will hear.
fn one_hop_nearer(
  roster: [Station],
  hops: [Int?],
  sender: StationId,
  busy: [StationId],
) -> StationId {
  proved require hops.size == roster.size and every count in hops { (count else 0) < roster.size }
  proved require any receiver in 0..hops.size { is_step(roster, hops, sender, receiver) }
  claim is_hop(roster, sender, result)
  claim hops.get(result) is some(some(count))
    and hops.get(sender) is some(some(before))
    and before == count + 1
  claim if busy.has(result) {
    every id in 0..hops.size {
      if is_step(roster, hops, sender, id) { busy.has(id) }
    }
  }

  var nearer = List<StationId>()
  for receiver, count in hops {
    invariant every id in nearer { is_step(roster, hops, sender, id) }
    invariant every id in 0..receiver {
      if is_step(roster, hops, sender, id) { nearer.has(id) }
    }

    if count is some(left)
        and hops[sender] == some(left + 1)
        and can_pass(roster, sender, receiver) {
      if not busy.has(receiver) and can_pass(roster, receiver, sender) { return receiver }
      nearer.push(receiver)
    }
  }

  nearer.min_by(id => (busy.has(id), not can_pass(roster, id, sender)))
    else panic("a station is only counted from one that it can pass to")
}

// Whether a message that's passed to `relay` next can still arrive in the fewest hops.
pub fn is_on_the_way(roster: [Station], from: StationId, relay: StationId, to: StationId) -> Bool {
  claim result == any route: List<Int> {
    is_shortest_route(roster, route, from, to) and route.get(1) == some(relay)
  }

  if not can_pass(roster, from, relay) { return false }
  prove every route: List<Int> {
    if is_route(roster, route, from, to) and route.get(1) == some(relay) {
      is_route(roster, route[1..], relay, to)
    }
  }

  whole = shortest_route(roster, from, to) else return false
  rest = shortest_route(roster, relay, to) else return false
  prove is_route(roster, [from] + rest, from, to)
  prove if whole.size == rest.size + 1 { is_shortest_route(roster, [from] + rest, from, to) }
  whole.size == rest.size + 1
}
