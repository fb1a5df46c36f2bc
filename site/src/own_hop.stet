// Tells an operator that a hop is hers, since in one column the prompt may be far down.
import ../../src/board { Board }
import ../../src/listing { ListedMessage, Stop }
import ../../src/net { Channel }
import ./holdings

pub view OwnHop(board: Board, station_id: Int) {
  live duty = what_to_do(board, station_id)

  <p class="own-hop" class.is-hers={@duty is not none}>
    <span>{@duty else "No hop is yours to send or copy."}</span>
  </p>
}

// A station is in at most one hop under way, and the prompt offers it no other meanwhile.
fn what_to_do(board: Board, station_id: Int) -> Text? {
  for hop in holdings.hops_under_way(board) {
    if part_in(hop.message, hop.receiver, station_id) is some(part) {
      return "{part} now{on_frequency(hop.channel)}."
    }
  }

  next = try board.next
  "{try part_in(next.message, next.route[1], station_id)} when the controller calls you."
}

fn part_in(message: ListedMessage, receiver: Stop, station_id: Int) -> Text? {
  if station_id == message.holder.id {
    "Send message {message.number} to {receiver.call_sign}"
  } else if station_id == receiver.id {
    "Copy message {message.number} from {message.holder.call_sign}"
  } else {
    none
  }
}

fn on_frequency(channel: Channel) -> Text {
  match channel {
    :only => ""
    :main(_) => ", on the main frequency"
    :side(name) => ", on {name}"
  }
}
