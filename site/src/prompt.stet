// The panel that says which message goes next, and through which station.
import icons { Icon }
import ../../src/access { Standing }
import ../../src/board { Board, Queued, UnderWay }
import ../../src/listing { ListedMessage, Stop }
import ./hop_buttons { HopButtons }
import ./message_parts { RouteLine, UrgencyBadge }

pub view Prompt(net_id: Str, board: Board, standing: Standing, is_open: Bool) {
  <section
    class="prompt dark"
    class.under-way={board.under_way is not none}
    aria-label="Next to pass"
  >
    <div class="stack" aria-live="polite">
      if not is_open {
        <h2>"Net closed"</h2>
        <p class="idle">
          "{board.delivered_count} delivered, and {board.queue.size + board.stranded.size} undelivered."
        </p>
      } else if board.under_way is some(hop) {
        <CalledHop net_id={net_id} hop={hop} own_station={standing.own_station}/>
      } else if board.next is some(next) {
        <NextHop net_id={net_id} next={next} own_station={standing.own_station}/>
      } else if board.queue.first() is some(first) and first.waits_for is some(busy) {
        <h2>"Nothing to call yet"</h2>
        <p class="idle">
          "Message {first.message.number} is first, and waits for {busy.call_sign}."
        </p>
      } else if board.stranded.is_empty() {
        <h2>"Nothing to pass"</h2>
        <p class="idle">"No message is waiting."</p>
      } else {
        <h2>"Nothing to pass"</h2>
        <p class="idle">
          "No waiting message has a route. Ask the stations who else they can hear."
        </p>
      }
    </div>
    if standing.may_direct { <HopButtons board={board}/> }

    // This follows the buttons, so that they don't move as the controller reaches for one.
    if board.under_way?.outranked_by is some(other) {
      <p class="outranked urgency-{other.urgency.name}" role="alert">
        <a href="/nets/{net_id}/messages/{other.number}">
          "{other.urgency.label} message {other.number}"
        </a>
        " is more urgent, and is waiting at {other.holder.call_sign}."
      </p>
    }
  </section>
}

view NextHop(net_id: Str, next: Queued, own_station: Int?) {
  (message, receiver) = (next.message, next.route[1])

  <Script net_id={net_id} title="Next to pass" message={message} receiver={receiver}/>
  <p class="remaining">
    if receiver == message.destination {
      "This hop delivers it."
    } else {
      "{next.route.size - 1} hops to go: " <RouteLine route={next.route}/>
    }
  </p>
  if next.is_one_way {
    <OneWayCaution sender={message.holder} receiver={receiver}/>
  }
  if own_station == some(message.holder.id) {
    <p class="yours">"You have this one. Send it when the controller calls you."</p>
  } else if own_station == some(receiver.id) {
    <p class="yours">"This one comes to you. Get ready to copy."</p>
  }
}

view CalledHop(net_id: Str, hop: UnderWay, own_station: Int?) {
  (message, receiver) = (hop.message, hop.receiver)

  <Script net_id={net_id} title="Under way" message={message} receiver={receiver}/>
  <p class="remaining">
    if receiver == message.destination {
      "This hop delivers it."
    } else {
      "It will be routed afresh from {receiver.call_sign}."
    }
  </p>
  if hop.is_one_way {
    <OneWayCaution sender={message.holder} receiver={receiver}/>
  }
  if own_station == some(message.holder.id) {
    <p class="yours">"You've been called to send this one."</p>
  } else if own_station == some(receiver.id) {
    <p class="yours">"This one is coming to you now."</p>
  }
}

// The hop, and the words for the controller to read out.
view Script(net_id: Str, title: Str, message: ListedMessage, receiver: Stop) {
  (sender, addressee) = (message.holder, message.destination)

  <header class="row">
    <h2>{title}</h2>
    <a class="end" href="/nets/{net_id}/messages/{message.number}">"Message {message.number}"</a>
    <UrgencyBadge urgency={message.urgency}/>
  </header>
  <p class="hop">
    <span class="call">{sender.call_sign}</span>
    <Icon name={icons.move_right}/>
    <span class="sr-only">" to "</span>
    <span class="call">{receiver.call_sign}</span>
  </p>
  <p class="script">
    "“{sender.call_sign}, pass your {message.urgency.name} number {message.number} to {receiver.call_sign}"
    if receiver == addressee { ".”" } else { ", for relay to {addressee.call_sign}.”" }
  </p>
}

view OneWayCaution(sender: Stop, receiver: Stop) {
  <p class="caution">
    <Icon name={icons.ear_off}/>
    "{sender.call_sign} can't hear {receiver.call_sign}, so won't hear the acknowledgement."
  </p>
}
