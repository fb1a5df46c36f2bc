// Small pieces that every screen with a message on it shares.
import ../../share/urgency { Urgency }
import ../../src/listing { ListedMessage }

pub view UrgencyBadge(urgency: Urgency) {
  <span class="urgency urgency-{urgency.name}">{urgency.label}</span>
}

pub view Addresses(message: ListedMessage) {
  "From " <span class="call">{message.origin.call_sign}</span>
  " for " <span class="call">{message.destination.call_sign}</span>
}
