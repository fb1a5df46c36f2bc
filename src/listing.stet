// A message as the page is sent it, with call signs in place of stations' ids.
import ../share/urgency { Urgency }
import ./message { Message }
import ./station { Station, StationId }
import ./traffic

// A station that a message is at, or on its way to.
pub data Stop { key id: StationId, call_sign: Text }

// Where a message was when a person decided what to do with it.
pub data Position { net_id: Text, number: Int, revision: Int, holder: StationId }

pub fn Position.key(self) -> (Text, Int) { (@net_id, @number) }

pub data ListedMessage {
  key number: Int,
  urgency: Urgency,
  origin: Stop,
  destination: Stop,
  holder: Stop,
  logged_at: Moment,
  last_moved_at: Moment,
  position: Position,
}

pub fn stop(roster: [Station], id: StationId) -> Stop {
  Stop { id, call_sign: roster[id].call_sign() }
}

pub fn stops(roster: [Station], ids: [StationId]) -> List<Stop> { ids.map(id => stop(roster, id)) }

pub fn position(net_id: Str, message: Message) -> Position {
  Position { net_id, number: message.number, revision: message.revision, holder: message.holder() }
}

pub fn listed(net_id: Str, roster: [Station], message: Message) -> ListedMessage {
  ListedMessage {
    number: message.number,
    urgency: message.urgency,
    origin: stop(roster, message.origin),
    destination: stop(roster, message.destination),
    holder: stop(roster, message.holder()),
    logged_at: message.logged_at,
    last_moved_at: message.last_moved_at(),
    position: position(net_id, message),
  }
}

pub type Progress = routed(route: List<Stop>) | stranded(reason: Text) | delivered | withdrawn

pub fn progress(roster: [Station], message: Message) -> Progress {
  if message.is_withdrawn { return :withdrawn }
  if message.is_delivered() { return :delivered }
  route = traffic.route_of(roster, message) else return :stranded(why_stranded(roster, message))
  :routed(stops(roster, route))
}

pub fn whereabouts(roster: [Station], message: Message) -> Text {
  holder = roster[message.holder()].call_sign()
  if message.is_withdrawn {
    "Message {message.number} has been withdrawn."
  } else if message.is_delivered() {
    "Message {message.number} has been delivered to {holder}."
  } else {
    "Message {message.number} is now at {holder}."
  }
}

// For a message that has no route, this names the first thing that the controller could ask about.
pub fn why_stranded(roster: [Station], message: Message) -> Text {
  (holder, destination) = (roster[message.holder()], roster[message.destination])
  if not holder.is_on_air {
    "{holder.call_sign()} has signed off."
  } else if not destination.is_on_air {
    "{destination.call_sign()} has signed off."
  } else if not roster.any(station => station.is_on_air and station.hears.has(message.holder())) {
    "No station on the air hears {holder.call_sign()}."
  } else if not destination.hears.any(id => roster[id].is_on_air) {
    "{destination.call_sign()} hears no station on the air."
  } else {
    "No chain of relays leads from {holder.call_sign()} to {destination.call_sign()}."
  }
}
