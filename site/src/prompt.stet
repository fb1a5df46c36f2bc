// The panel that says which message goes next, and through which station.
import icons { Icon }
import ../../src/access { Standing }
import ../../src/board { Board, Queued }
import ./hop_buttons { HopButtons }
import ./message_parts { RouteLine, UrgencyBadge }

pub view Prompt(net_id: Str, board: Board, standing: Standing, is_open: Bool) {
  <section class="prompt dark" aria-label="Next to pass">
    <div class="stack" aria-live="polite">
      if not is_open {
        <h2>"Net closed"</h2>
        <p class="idle">
          "{board.delivered_count} delivered, and {board.queue.size + board.stranded.size} undelivered."
        </p>
      } else if board.queue.first() is some(next) {
        <NextHop net_id={net_id} next={next} own_station={standing.own_station}/>
      } else if board.stranded.is_empty() {
        <h2>"Nothing to pass"</h2>
        <p class="idle">"No message is waiting."</p>
      } else {
        <h2>"Nothing to pass"</h2>
        <p class="idle">
          "No waiting message has a route. Ask the stations who else they can hear."
        </p>
      }
    </div>
    if standing.may_direct and board.queue.first() is some(next) {
      <HopButtons net_id={net_id} next={next}/>
    }
  </section>
}

view NextHop(net_id: Str, next: Queued, own_station: Int?) {
  (message, sender, receiver) = (next.message, next.route[0], next.route[1])
  is_last_hop = next.route.size == 2

  <header class="row">
    <h2>"Next to pass"</h2>
    <a class="end" href="/nets/{net_id}/messages/{message.number}">"Message {message.number}"</a>
    <UrgencyBadge urgency={message.urgency}/>
  </header>
  <p class="hop">
    <span class="call">{sender.call_sign}</span>
    <Icon name={icons.move_right}/>
    <span class="sr-only">" to "</span>
    <span class="call">{receiver.call_sign}</span>
  </p>
  <p class="script">
    "“{sender.call_sign}, pass your {message.urgency.name} number {message.number} to {receiver.call_sign}"
    if is_last_hop { ".”" } else { ", for relay to {message.destination.call_sign}.”" }
  </p>
  <p class="remaining">
    if is_last_hop {
      "This hop delivers it."
    } else {
      "{next.route.size - 1} hops to go: " <RouteLine route={next.route}/>
    }
  </p>
  if next.is_one_way {
    <p class="caution">
      <Icon name={icons.ear_off}/>
      "{sender.call_sign} can't hear {receiver.call_sign}, so won't hear the acknowledgement."
    </p>
  }
  if own_station == some(sender.id) {
    <p class="yours">"You have this one. Send it when the controller calls you."</p>
  } else if own_station == some(receiver.id) {
    <p class="yours">"This one comes to you. Get ready to copy."</p>
  }
}
