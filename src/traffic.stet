// Decides which message goes next, whether a hop may be called, and on which frequency.
import ./message { Message }
import ./net { Call, Net }
import ./routing { has_route, is_shortest_route }
import ./station { Station, StationId }

pub spec fn could_move(roster: [Station], message: Message) -> Bool {
  message.is_waiting() and has_route(roster, message.holder(), message.destination)
}

// The most urgent comes first, and then the oldest.
spec fn may_precede(first: Message, second: Message) -> Bool {
  first.urgency.rank > second.urgency.rank
    or (first.urgency == second.urgency and first.number <= second.number)
}

// ## The hops that are under way

pub fn uncalled(messages: [Message], calls: [Call]) -> List<Message> {
  claim every message: Message {
    result.has(message)
      == (messages.has(message) and every call in calls { call.number != message.number })
  }

  claim if messages.all_distinct(message => message.number) {
    result.all_distinct(message => message.number)
  }

  messages.filter(message => not calls.any(call => call.number == message.number))
}

pub spec fn is_busy(messages: [Message], calls: [Call], station: Int) -> Bool {
  any call in calls {
    call.receiver == station or any message in messages {
      message.number == call.number and message.holder() == station
    }
  }
}

// Returns the call that a station is sending or receiving in.
pub fn call_at(messages: [Message], calls: [Call], station: StationId) -> Call? {
  claim (result is not none) == is_busy(messages, calls, station)

  calls.first_where(call => {
    call.receiver == station
      or messages.any(message => message.number == call.number and message.holder() == station)
  })
}

// Returns the stations that a message may have to wait for. With no side frequencies there are
// none, since every message waits for the one hop.
pub fn busy_stations(messages: [Message], net: Net) -> List<StationId> {
  claim every id: StationId {
    result.has(id) == (net.details.side_frequencies.size > 0 and is_busy(messages, net.calls, id))
  }

  if net.details.side_frequencies.is_empty() { return [] }
  called = messages.filter(message => net.call_of(message.number) is not none)
  called.map(message => message.holder()) + net.calls.map(call => call.receiver)
}

// ## Which frequency

// `side` is none for the main frequency.
pub spec fn is_its_frequency(
  roster: [Station],
  net: Net,
  message: Message,
  receiver: Int,
  side: Text?,
) -> Bool {
  listed = net.details.side_frequencies
  needs_main =
    message.urgency is :emergency or not routing.is_hop(roster, receiver, message.holder())
  name = side else return needs_main or every other in listed { is_in_use(net, other) }
  not needs_main and not is_in_use(net, name) and any at in 0..listed.size {
    listed[at] == name and every earlier in 0..at { is_in_use(net, listed[earlier]) }
  }
}

spec fn is_in_use(net: Net, side: Text) -> Bool {
  any call in net.calls { call.side == some(side) }
}

// Returns the side frequency that a hop would be called on now, or none for the main one.
pub fn side_for(roster: [Station], net: Net, message: Message, receiver: StationId) -> Text? {
  claim is_its_frequency(roster, net, message, receiver, result)

  if message.urgency is :emergency or not routing.can_pass(roster, receiver, message.holder()) {
    return none
  }

  Text(try net.details.side_frequencies.first_where(side => net.call_on(side) is none))
}

// ## The queue

pub data Routed { message: Message, route: List<StationId>, waits_for: StationId? }

// A message waits just if its holder is busy, or else every station that it could go to next is.
pub spec fn is_true_wait(
  roster: [Station],
  busy: [Int],
  message: Message,
  relay: Int,
  waits_for: Int?,
) -> Bool {
  if busy.has(message.holder()) { return waits_for == some(message.holder()) }
  if not busy.has(relay) { return waits_for is none }
  waits_for == some(relay) and every route: List<Int> {
    if is_shortest_route(roster, route, message.holder(), message.destination) {
      busy.has(route[1])
    }
  }
}

// Returns none unless the message is waiting, and has a route.
pub fn plan(roster: [Station], message: Message, busy: [StationId]) -> Routed? {
  claim (result is not none) == could_move(roster, message)
  claim if result is some(it) {
    it.message == message
      and is_shortest_route(roster, it.route, message.holder(), message.destination)
      and is_true_wait(roster, busy, message, it.route[1], it.waits_for)
  }

  if not message.is_waiting() { return none }
  route = try routing.shortest_route(roster, message.holder(), message.destination, busy: busy)
  Routed { message, waits_for: route[..2].first_where(id => busy.has(id)), route }
}

// Returns the waiting messages that have a route, in the order that they should go.
pub fn queue(roster: [Station], messages: [Message], busy: [StationId] = []) -> List<Routed> {
  claim every routed in result {
    messages.has(routed.message)
      and routed.message.is_waiting()
      and is_shortest_route(
        roster,
        routed.route,
        routed.message.holder(),
        routed.message.destination,
      )
      and is_true_wait(roster, busy, routed.message, routed.route[1], routed.waits_for)
  }

  claim every message in messages {
    if could_move(roster, message) { result.any(routed => routed.message == message) }
  }

  // No message is listed twice.
  claim if messages.all_distinct(message => message.number) {
    result.all_distinct(routed => routed.message.number)
  }

  claim every later in 0..result.size {
    every earlier in 0..later { may_precede(result[earlier].message, result[later].message) }
  }

  // The harm to rule out is an emergency that could move, and isn't what the controller is told.
  claim if any message in messages {
    message.urgency is :emergency and could_move(roster, message)
  } {
    result.first()?.message.urgency == some(:emergency)
  }

  var found = List<Routed>()
  for message in messages {
    if plan(roster, message, busy) is some(routed) { found.push(routed) }
  }

  found.sort_by(routed => (-routed.message.urgency.rank, routed.message.number))
  found
}

// Returns the waiting messages that have no route, with the most urgent first.
pub fn stranded(roster: [Station], messages: [Message]) -> List<Message> {
  claim every message: Message {
    result.has(message)
      == (messages.has(message) and message.is_waiting() and not could_move(roster, message))
  }

  claim if messages.all_distinct(message => message.number) {
    result.all_distinct(message => message.number)
  }

  // The board's warning goes by the first.
  claim every later in 0..result.size {
    every earlier in 0..later { may_precede(result[earlier], result[later]) }
  }

  messages
    .filter(message => message.is_waiting() and route_of(roster, message) is none)
    .sorted_by(message => (-message.urgency.rank, message.number))
}

fn route_of(roster: [Station], message: Message) -> List<StationId>? {
  routing.shortest_route(roster, message.holder(), message.destination)
}

// ## Calling a hop

pub type Objection = not_heard | not_on_the_way | outranked(by: Message)

// Returns why `message` shouldn't be passed to `receiver` now, or none if it may be. That leaves
// the controller a choice among equally urgent messages, and among equally short routes.
// `messages` leaves out those that are under way.
pub fn objection(
  roster: [Station],
  messages: [Message],
  message: Message,
  receiver: StationId,
) -> Objection? {
  spec is_fewest_hops = any route: List<Int> {
    is_shortest_route(roster, route, message.holder(), message.destination)
      and route.get(1) == some(receiver)
  }

  spec is_its_turn = every other in messages {
    if could_move(roster, other) { other.urgency.rank <= message.urgency.rank }
  }

  claim (result is none) == (is_fewest_hops and is_its_turn)

  // The harm to rule out is a message that's recorded as being at a station that couldn't hear it.
  claim if result is none {
    roster.get(receiver)?.hears.has(message.holder()) == some(true)
  }

  holder = message.holder()
  if not routing.can_pass(roster, holder, receiver) { return :not_heard }
  if not routing.is_on_the_way(roster, holder, receiver, message.destination) {
    return :not_on_the_way
  }

  if outranking(roster, messages, message) is some(other) { :outranked(other) } else { none }
}

// Returns the message that goes next, if it's more urgent than this one.
pub fn outranking(roster: [Station], messages: [Message], message: Message) -> Message? {
  next = (try queue(roster, messages).first()).message
  if next.urgency.rank > message.urgency.rank { next } else { none }
}

// Returns every station that begins a shortest route from the message's holder.
pub fn relays(roster: [Station], message: Message) -> List<StationId> {
  var found = List<StationId>()
  for id in 0..roster.size {
    if routing.is_on_the_way(roster, message.holder(), id, message.destination) { found.push(id) }
  }

  found
}
