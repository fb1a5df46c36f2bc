// Tells an operator that a hop is hers, since in one column the prompt may be far down.
import ../../src/board { Board }
import ../../src/net { Channel }
import ./hops { ShownHop }
import ./steady { Notice }

pub view OwnHop(board: Board, station_id: Int) {
  live duty = what_to_do(board, station_id)

  <Notice steady_height={:three_lines} class="own-hop" class.is-hers={@duty is not none}>
    {@duty else "No hop is yours to send or copy."}
  </Notice>
}

// A station is in at most one hop under way, and the prompt offers it no other meanwhile.
fn what_to_do(board: Board, station_id: Int) -> Text? {
  for hop in hops.under_way(board) {
    if duty_in(hop, station_id) is some(duty) { return "{duty} now{on_frequency(hop.channel)}." }
  }

  "{try duty_in(hops.prompted(try board.next), station_id)} when the controller calls you."
}

fn duty_in(hop: ShownHop, station_id: Int) -> Text? {
  match try hop.part_of(station_id) {
    :sends => "Send message {hop.message.number} to {hop.receiver.call_sign}"
    :copies => "Copy message {hop.message.number} from {hop.sender().call_sign}"
  }
}

fn on_frequency(channel: Channel) -> Text {
  match channel {
    :only => ""
    :main(_) => ", on the main frequency"
    :side(name) => ", on {name}"
  }
}
