// What a panel shows of a hop. A steady panel doesn't grow, so see panel.css before adding a line.
import icons { Icon }
import ../../src/listing { ListedMessage }
import ./hops { ShownHop }
import ./message_parts { ChannelLine, RouteLine, UrgencyBadge }
import ./script

// The hop in the prompt.
pub view LeadHop(net_id: Str, hop: ShownHop, own_station: Int?) {
  is_called = hop.stage is :called

  <Script net_id={net_id} title={if is_called { "Under way" } else { "Next to pass" }} hop={hop}/>
  <ChannelLine channel={hop.channel}/>
  <p class="remaining">
    match hop.stage {
      _ if hop.delivers() => "This hop delivers it."
      :prompted(route) => { "{route.size - 1} hops to go: " <RouteLine route={route}/> }
      :called => "It will be routed afresh from {hop.receiver.call_sign}."
    }
  </p>

  // Once it's called, CallAlerts has this instead.
  if hop.is_one_way and not is_called { <OneWayCaution hop={hop}/> }
  <Cue hop={hop} own_station={own_station}/>
}

pub view SideHop(net_id: Str, side: Str, hop: ShownHop, own_station: Int?) {
  <Script net_id={net_id} title={side} hop={hop}/>
  <Cue hop={hop} own_station={own_station}/>
  if hop.outranked_by is some(other) {
    <Outranked net_id={net_id} other={other}>"."</Outranked>
  }
  if hop.is_one_way { <OneWayCaution hop={hop}/> }
}

// What can come or go during a call on the main frequency.
pub view CallAlerts(net_id: Str, hop: ShownHop) {
  if hop.is_one_way { <OneWayCaution hop={hop} role="alert"/> }
  if hop.outranked_by is some(other) {
    <Outranked net_id={net_id} other={other} role="alert">
      ", and is waiting at {other.holder.call_sign}."
    </Outranked>
  }
}

// The hop, and the words for the controller to read out.
view Script(net_id: Str, title: Str, hop: ShownHop) {
  (message, sender, receiver) = (hop.message, hop.sender(), hop.receiver)

  <header class="row">
    <h2>{title}</h2>
    <a class="end" href="/nets/{net_id}/messages/{message.number}">"Message {message.number}"</a>
    <UrgencyBadge urgency={message.urgency}/>
  </header>
  <p class="hop" style.--letters={sender.call_sign.size + receiver.call_sign.size}>
    <span class="call">{sender.call_sign}</span>
    <Icon name={icons.move_right}/>
    <span class="sr-only">" to "</span>
    <span class="call">{receiver.call_sign}</span>
  </p>
  <p class="script">{script.read_out(hop)}</p>
}

view Cue(hop: ShownHop, own_station: Int?) {
  if hop.part_of(own_station) is some(part) {
    <p class="yours">{script.cue(part, hop.stage, hop.channel)}</p>
  }
}

view Outranked(net_id: Str, other: ListedMessage, children: view(), ...p) {
  <p class="outranked urgency-{other.urgency.name}" ...>
    <a href="/nets/{net_id}/messages/{other.number}">
      "{other.urgency.label} message {other.number}"
    </a>
    " is more urgent"
    children()
  </p>
}

view OneWayCaution(hop: ShownHop, ...p) {
  <p class="caution" ...>
    <Icon name={icons.ear_off}/>
    "{hop.sender().call_sign} can't hear {hop.receiver.call_sign}, so won't hear the acknowledgement."
  </p>
}
