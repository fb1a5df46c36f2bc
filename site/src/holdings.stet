// The messages that a station has yet to pass on.
import ../../src/board { Board }
import ../../src/listing { ListedMessage }
import ./hops

// Those under way come first, and then those with a route, in the queue's order.
pub fn undelivered(board: Board) -> List<ListedMessage> {
  called = hops.under_way(board).map(it => copy it.message)
  called + board.queue.map(it => copy it.message) + board.stranded.map(it => copy it.message)
}

pub fn held_by(board: Board, station_id: Int) -> List<ListedMessage> {
  undelivered(board).filter(message => message.holder.id == station_id)
}

// This grows and shrinks, so it goes after a station's boxes.
pub view Holdings(net_id: Str, held: [ListedMessage]) {
  <div class="row holdings">
    if held.is_empty() {
      <span class="muted">"Holding no messages"</span>
    } else {
      <strong>"Holding"</strong>
    }
    for message in held {
      <a
        class="urgency urgency-{message.urgency.name}"
        href="/nets/{net_id}/messages/{message.number}"
      >
        "#{message.number} {message.urgency.label} for {message.destination.call_sign}"
      </a>
    }
  </div>
}
