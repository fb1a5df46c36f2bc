// A message as the page is sent it, with call signs in place of stations' ids.
import ../share/urgency { Urgency }
import ./message { Message }
import ./station { Station, StationId }

// A station that a message is at, or on its way to.
pub data Stop { key id: StationId, call_sign: Text }

pub data ListedMessage {
  key number: Int,
  urgency: Urgency,
  origin: Stop,
  destination: Stop,
  logged_at: Moment,
}

pub fn stop(roster: [Station], id: StationId) -> Stop {
  Stop { id, call_sign: roster[id].call_sign() }
}

pub fn listed(roster: [Station], message: Message) -> ListedMessage {
  ListedMessage {
    number: message.number,
    urgency: message.urgency,
    origin: stop(roster, message.origin),
    destination: stop(roster, message.destination),
    logged_at: message.logged_at,
  }
}
