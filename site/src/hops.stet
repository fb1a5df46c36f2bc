// The hops that a board has: the one that it prompts, and those that are under way.
import ../../src/board { Board, Queued, ListedCall }
import ../../src/listing { ListedMessage, Stop }
import ../../src/net { Channel }

pub type Stage = prompted(route: List<Stop>) | called

// What's said and drawn about a hop goes by this, whichever stage it's at.
pub data ShownHop {
  message: ListedMessage,
  receiver: Stop,
  channel: Channel,
  is_one_way: Bool,
  stage: Stage,
  outranked_by: ListedMessage? = none,
}

pub fn prompted(next: Queued) -> ShownHop {
  Queued { message, route, channel, is_one_way, .. } = next
  ShownHop { message, receiver: route[1], channel, is_one_way, stage: :prompted(route) }
}

pub fn called(call: ListedCall) -> ShownHop {
  ListedCall { message, receiver, channel, is_one_way, outranked_by, .. } = call
  ShownHop { message, receiver, channel, is_one_way, stage: :called, outranked_by }
}

pub fn ShownHop.sender(self) -> Stop { @message.holder }

pub fn ShownHop.delivers(self) -> Bool { @receiver == @message.destination }

pub type Part = sends | copies

// Returns what a station has to do in this hop, or none if it isn't in it.
pub fn ShownHop.part_of(self, station_id: Int?) -> Part? {
  if station_id == some(@sender().id) { return :sends }
  if station_id == some(@receiver.id) { :copies } else { none }
}

// The one on the main frequency comes first.
pub fn under_way(board: Board) -> List<ShownHop> {
  on_main: List<ListedCall> = if board.under_way is some(hop) { [hop] } else { [] }
  (on_main + board.sides.filter_map(side => copy side.under_way)).map(called)
}

// The hop that's under way on the main frequency, or else the one that's prompted.
pub fn leading(board: Board) -> ShownHop? {
  if board.under_way is some(hop) { called(hop) } else { board.next.map(prompted) }
}
