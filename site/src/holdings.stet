// The messages that a station has yet to pass on.
import ../../src/board { Board, UnderWay }
import ../../src/listing { ListedMessage }

pub fn hops_under_way(traffic: Board) -> List<UnderWay> {
  on_main: List<UnderWay> = if traffic.under_way is some(hop) { [hop] } else { [] }
  on_main + traffic.sides.filter_map(side => copy side.under_way)
}

// Those under way come first, and then those with a route, in the queue's order.
pub fn undelivered(traffic: Board) -> List<ListedMessage> {
  called = hops_under_way(traffic).map(it => copy it.message)
  called + traffic.queue.map(it => copy it.message) + traffic.stranded.map(it => copy it.message)
}

pub fn held_by(traffic: Board, station_id: Int) -> List<ListedMessage> {
  undelivered(traffic).filter(message => message.holder.id == station_id)
}

// This grows and shrinks, so it goes after a station's boxes.
pub view Holdings(net_id: Str, held: [ListedMessage]) {
  <div class="row holdings">
    if held.is_empty() {
      <span class="muted">"Holding no messages"</span>
    } else {
      <strong>"Holding"</strong>
    }
    for message in held {
      <a
        class="urgency urgency-{message.urgency.name}"
        href="/nets/{net_id}/messages/{message.number}"
      >
        "#{message.number} {message.urgency.label} for {message.destination.call_sign}"
      </a>
    }
  </div>
}
