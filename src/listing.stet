// A message as the page is sent it, with call signs in place of stations' ids.
import ../share/urgency { Urgency }
import ./message { Message }
import ./net { Call, Net }
import ./routing { is_shortest_route }
import ./station { Station, StationId }
import ./traffic

// A station that a message is at, or on its way to.
pub data Stop { key id: StationId, call_sign: Text }

// Where a message was when a person decided what to do with it.
pub data Position { net_id: Text, number: Int, revision: Int, holder: StationId }

pub fn Position.key(self) -> (Text, Int) { (@net_id, @number) }

// Names one saved `Call`, so that a controller can say which she means to end.
pub data CallId { net_id: Text, number: Int, line: Int }

pub fn CallId.key(self) -> (Text, Int) { (@net_id, @number) }

pub data ListedMessage {
  key number: Int,
  urgency: Urgency,
  origin: Stop,
  destination: Stop,
  holder: Stop,
  logged_at: Moment,
  last_moved_at: Moment,
  position: Position,
}

// ## What it means to show something truly
// Only claims use these.

pub spec fn is_named(roster: [Station], shown: Stop, id: StationId) -> Bool {
  shown.id == id
    and roster.get(id) is some(station)
    and shown.call_sign == station.details.call_sign
}

pub spec fn shows(shown: ListedMessage, net_id: Str, roster: [Station], message: Message) -> Bool {
  shown.number == message.number
    and shown.urgency == message.urgency
    and is_named(roster, shown.origin, message.origin)
    and is_named(roster, shown.destination, message.destination)
    and is_named(roster, shown.holder, message.holder())
    and shown.position.net_id == net_id
    and shown.position.number == message.number
    and shown.position.revision == message.revision
    and shown.position.holder == message.holder()
}

pub spec fn shows_route(shown: [Stop], roster: [Station], message: Message) -> Bool {
  is_shortest_route(roster, shown.map(it => it.id), message.holder(), message.destination)
    and every it in shown { is_named(roster, it, it.id) }
}

// ## Showing it

pub fn stop(roster: [Station], id: StationId) -> Stop {
  claim is_named(roster, result, id)

  Stop { id, call_sign: roster[id].call_sign() }
}

pub fn stops(roster: [Station], ids: [StationId]) -> List<Stop> {
  claim result.map(it => it.id) == ids
  claim every it in result { is_named(roster, it, it.id) }

  ids.map(id => stop(roster, id))
}

pub fn position(net_id: Str, message: Message) -> Position {
  Position { net_id, number: message.number, revision: message.revision, holder: message.holder() }
}

pub fn call_id(net_id: Str, call: Call) -> CallId {
  CallId { net_id, number: call.number, line: call.line }
}

pub fn listed(net_id: Str, roster: [Station], message: Message) -> ListedMessage {
  claim shows(result, net_id, roster, message)

  ListedMessage {
    number: message.number,
    urgency: message.urgency,
    origin: stop(roster, message.origin),
    destination: stop(roster, message.destination),
    holder: stop(roster, message.holder()),
    logged_at: message.logged_at,
    last_moved_at: message.last_moved_at(),
    position: position(net_id, message),
  }
}

pub type Progress =
  | under_way(receiver: Stop)
  | routed(route: List<Stop>)
  | stranded(reason: Text)
  | delivered
  | withdrawn

pub fn progress(roster: [Station], net: Net, message: Message, busy: [StationId] = []) -> Progress {
  claim (result is :under_way(_)) == (net.call_of(message.number) is not none)
  claim match result {
    :under_way(receiver) =>
      net.call_of(message.number) is some(it) and is_named(roster, receiver, it.receiver)
    :routed(route) => message.is_waiting() and shows_route(route, roster, message)
    :stranded(_) => message.is_waiting() and not traffic.could_move(roster, message)
    :delivered => message.holder() == message.destination
    :withdrawn => message.is_withdrawn
  }

  if net.call_of(message.number) is some(current) {
    return :under_way(stop(roster, current.receiver))
  }

  if message.is_withdrawn { return :withdrawn }
  if message.is_delivered() { return :delivered }
  route =
    traffic.plan(roster, message, busy)?.route else return :stranded(why_stranded(roster, message))
  :routed(stops(roster, route))
}

pub data MessageSummary { message: ListedMessage, progress: Progress }

pub fn summary(net_id: Str, roster: [Station], net: Net, message: Message) -> MessageSummary {
  MessageSummary {
    message: listed(net_id, roster, message),
    progress: progress(roster, net, message),
  }
}

pub fn whereabouts(roster: [Station], message: Message) -> Text {
  holder = roster[message.holder()].call_sign()
  if message.is_withdrawn {
    "Message {message.number} has been withdrawn."
  } else if message.is_delivered() {
    "Message {message.number} has been delivered to {holder}."
  } else {
    "Message {message.number} is now at {holder}."
  }
}

// For a message that has no route, this names the first thing that the controller could ask about.
pub fn why_stranded(roster: [Station], message: Message) -> Text {
  (holder, destination) = (roster[message.holder()], roster[message.destination])
  if not holder.is_on_air {
    "{holder.call_sign()} has signed off."
  } else if not destination.is_on_air {
    "{destination.call_sign()} has signed off."
  } else if not roster.any(station => station.is_on_air and station.hears.has(message.holder())) {
    "No station on the air hears {holder.call_sign()}."
  } else if not destination.hears.any(id => roster[id].is_on_air) {
    "{destination.call_sign()} hears no station on the air."
  } else {
    "No chain of relays leads from {holder.call_sign()} to {destination.call_sign()}."
  }
}
