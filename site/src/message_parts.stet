// Small pieces that every screen with a message on it shares.
import ../../share/urgency { Urgency }
import ../../src/listing { ListedMessage, Stop }
import ../../src/net { Channel }

pub view UrgencyBadge(urgency: Urgency) {
  <span class="urgency urgency-{urgency.name}">{urgency.label}</span>
}

pub view Addresses(message: ListedMessage) {
  "From " <span class="call">{message.origin.call_sign}</span>
  " for " <span class="call">{message.destination.call_sign}</span>
}

// The first stop is the holder, so it stands out.
pub view RouteLine(route: [Stop]) {
  <span class="route">
    for position, stop in route {
      if position > 0 { " → " }
      <span class="call" class.ahead={position > 0}>{stop.call_sign}</span>
    }
  </span>
}

pub view ChannelLine(channel: Channel) {
  match channel {
    :only => {}
    :main(name) => <p class="channel">"Main frequency " <span class="frequency">{name}</span></p>
    :side(name) => <p class="channel">"Side frequency " <span class="frequency">{name}</span></p>
  }
}
