// What the board shows: the hops that are under way, the messages that are next, those with no
// route, and those that arrived.
import ./access
import ./invariants
import ./listing { CallId, ListedMessage, Stop }
import ./message { Message }
import ./net { Call, Channel, Net }
import ./routing
import ./state { State }
import ./station { Station, StationId }
import ./traffic

// `is_one_way` says that the holder can't hear the next station, and so won't hear its
// acknowledgement.
pub data Queued {
  message: ListedMessage,
  route: List<Stop>,
  is_one_way: Bool,
  channel: Channel,
  waits_for: Stop?,
}

pub data Stranded { message: ListedMessage, reason: Text }

// A saved `Call` as the page is sent it, with all that the board shows of its hop.
pub data ListedCall {
  call: CallId,
  message: ListedMessage,
  receiver: Stop,
  is_one_way: Bool,
  channel: Channel,
  outranked_by: ListedMessage?,  // The most urgent message with a route, if that's more urgent.
}

pub data Side { name: Text, under_way: ListedCall? }

// A message that's under way isn't in any of the lists. `delivered` has only the latest few, newest
// first.
pub data Board {
  under_way: ListedCall?,  // on the main frequency
  sides: List<Side>,
  next: Queued?,  // The one in `queue` that the prompt offers, if any can be called now.
  queue: List<Queued>,
  stranded: List<Stranded>,
  delivered: List<ListedMessage>,
  delivered_count: Int,
}

const recent_deliveries = 3

// This doesn't take the user, so the server works it out once for all the pages that follow it.
export query of(db: State, net_id: Text) -> Board {
  spec is_valid = invariants.is_valid(db)
  claim if is_valid or db.nets.row(net_id)?.calls.is_empty() != false {
    succeeds == (db.nets.row(net_id) is not none)
  }

  claim if succeeds and is_valid { has_true_calls(result, db, net_id) }
  claim if succeeds and is_valid { has_true_queue(result, db, net_id) }
  claim if succeeds and is_valid { has_true_waits(result, db, net_id) }
  claim if succeeds and is_valid { has_true_stranded(result, db, net_id) }
  claim if succeeds and is_valid { has_each_waiting_message(result, db, net_id) }
  claim if succeeds and is_valid { has_no_repeats(result) }
  claim if succeeds and db.nets.row(net_id) is some(saved) {
    every call in saved.calls { is_unlisted(result, call.number) }
  }

  claim if succeeds and is_valid { has_true_deliveries(result, db, net_id) }
  claim if succeeds { is_sorted_by_urgency(result.queue.map(it => it.message)) }
  claim if succeeds { is_sorted_by_urgency(result.stranded.map(it => it.message)) }
  claim if succeeds { has_true_prompt(result) }

  (roster, messages) = (access.roster(db, net_id), access.messages(db, net_id))
  delivered = messages.filter(message => message.is_delivered())
  prove delivered.size == messages.count(message => message.holder() == message.destination)
  net = access.net(db, net_id)
  uncalled = traffic.uncalled(messages, net.calls)
  queue = all_queued(net_id, roster, net, uncalled, traffic.busy_stations(messages, net))
  sides = net.details.side_frequencies.map(name => Side {
    name,
    under_way: under_way(db, net_id, roster, name, queue),
  })

  // Each call has a listed frequency to itself, so going through those finds them all.
  prove if is_valid {
    every call in net.calls { net.call_on(call.side)?.number == some(call.number) }
  }

  prove if is_valid {
    every call in net.calls {
      call.side is none or sides.any(it => it.under_way?.message.number == some(call.number))
    }
  }

  Board {
    under_way: under_way(db, net_id, roster, none, queue),
    sides,
    next: if net.call_on(none) is none { first_free(queue) } else { none },
    queue,
    stranded: all_stranded(net_id, roster, uncalled),
    delivered: latest(net_id, roster, delivered),
    delivered_count: delivered.size,
  }
}

// A message that waits for a busy station still holds up those that are less urgent.
fn first_free(queue: [Queued]) -> Queued? {
  queue.first_where(it => it.waits_for is none and it.message.urgency == queue[0].message.urgency)
}

fn under_way(
  db: State,
  net_id: Str,
  roster: [Station],
  side: Text?,
  queue: [Queued],
) -> ListedCall? {
  net = access.net(db, net_id)
  call = try net.call_on(side)
  message = access.message(db, net_id, call.number)
  is_outranked = queue.first() is some(next) and next.message.urgency.rank > message.urgency.rank
  ListedCall {
    call: listing.call_id(net_id, call),
    message: listing.listed(net_id, roster, message),
    receiver: listing.stop(roster, call.receiver),
    is_one_way: not roster[message.holder()].hears.has(call.receiver),
    channel: net.channel(side),
    outranked_by: if is_outranked { queue[0].message } else { none },
  }
}

fn all_queued(
  net_id: Str,
  roster: [Station],
  net: Net,
  messages: [Message],
  busy: [StationId],
) -> List<Queued> {
  claim every it in result {
    any message in messages {
      message.number == it.message.number and traffic.could_move(roster, message)
    }
  }

  claim every message in messages {
    if traffic.could_move(roster, message) { result.any(it => it.message.number == message.number) }
  }

  claim if messages.all_distinct(message => message.number) {
    result.all_distinct(it => it.message.number)
  }

  claim is_sorted_by_urgency(result.map(it => it.message))

  traffic.queue(roster, messages, busy: busy).map(routed => queued(net_id, roster, net, routed))
}

fn all_stranded(net_id: Str, roster: [Station], messages: [Message]) -> List<Stranded> {
  claim every it in result {
    any message in messages {
      message.is_waiting()
        and listing.shows(it.message, net_id, roster, message)
        and not traffic.could_move(roster, message)
    }
  }

  claim every message in messages {
    if message.is_waiting() and not traffic.could_move(roster, message) {
      result.any(it => it.message.number == message.number)
    }
  }

  claim if messages.all_distinct(message => message.number) {
    result.all_distinct(it => it.message.number)
  }

  claim is_sorted_by_urgency(result.map(it => it.message))

  traffic.stranded(roster, messages).map(message => Stranded {
    message: listing.listed(net_id, roster, message),
    reason: listing.why_stranded(roster, message),
  })
}

fn latest(net_id: Str, roster: [Station], delivered: [Message]) -> List<ListedMessage> {
  claim every it in result {
    any message in delivered { listing.shows(it, net_id, roster, message) }
  }

  newest_first = delivered.sorted_by(message => message.last_moved_at()).reversed()
  newest_first[..min(recent_deliveries, delivered.size)].map(
    message => listing.listed(net_id, roster, message)
  )
}

fn queued(net_id: Str, roster: [Station], net: Net, routed: traffic.Routed) -> Queued {
  claim listing.shows(result.message, net_id, roster, routed.message)
  claim result.route.map(stop => stop.id) == routed.route
  claim every stop in result.route { listing.is_named(roster, stop, stop.id) }
  claim result.is_one_way == not routing.is_hop(roster, routed.route[1], routed.route[0])

  Queued {
    message: listing.listed(net_id, roster, routed.message),
    route: listing.stops(roster, routed.route),
    is_one_way: not routing.can_pass(roster, routed.route[1], routed.route[0]),
    channel: net.channel(traffic.side_for(roster, net, routed.message, routed.route[1])),
    waits_for: routed.waits_for.map(id => listing.stop(roster, id)),
  }
}

// ## What the board has to show
// These compare it with the saved rows. Only claims use them.

spec fn has_true_calls(board: Board, db: State, net_id: Str) -> Bool {
  db.nets.row(net_id) is some(net)
    and is_true_call(board.under_way, db, net_id, none, board.queue)
    and board.sides.size == net.details.side_frequencies.size
    and every at, side in board.sides {
      side.name == net.details.side_frequencies[at]
        and is_true_call(side.under_way, db, net_id, side.name, board.queue)
    }
}

// `shown` is what's under way on this frequency.
spec fn is_true_call(
  shown: ListedCall?,
  db: State,
  net_id: Str,
  side: Text?,
  queue: [Queued],
) -> Bool {
  roster = db.roster(net_id)
  net = db.nets.row(net_id) else return false
  call = net.call_on(side) else return shown is none
  shown is some(it)
    and it.call == CallId { net_id, number: call.number, line: call.line }
    and it.channel == net.channel(call.side)
    and db.messages.row((net_id, call.number)) is some(message)
    and listing.shows(it.message, net_id, roster, message)
    and listing.is_named(roster, it.receiver, call.receiver)
    and match it.outranked_by {
      some(other) =>
        queue.first()?.message == some(other) and other.urgency.rank > message.urgency.rank
      none => every other in queue { other.message.urgency.rank <= message.urgency.rank }
    }
}

spec fn has_true_queue(board: Board, db: State, net_id: Str) -> Bool {
  roster = db.roster(net_id)
  every it in board.queue {
    db.messages.row((net_id, it.message.number)) is some(message)
      and message.is_waiting()
      and listing.shows(it.message, net_id, roster, message)
      and listing.shows_route(it.route, roster, message)
      and db.nets.row(net_id) is some(net)
      and it.channel == net.channel(traffic.side_for(roster, net, message, it.route[1].id))
      and it.is_one_way == not routing.is_hop(roster, it.route[1].id, it.route[0].id)
  }
}

spec fn has_true_waits(board: Board, db: State, net_id: Str) -> Bool {
  net = db.nets.row(net_id) else return false
  busy = traffic.busy_stations(db.messages_in(net_id), net)
  every it in board.queue {
    db.messages.row((net_id, it.message.number)) is some(message)
      and traffic.is_true_wait(db.roster(net_id), busy, message, it.route[1].id, it.waits_for?.id)
      and if it.waits_for is some(stop) { listing.is_named(db.roster(net_id), stop, stop.id) }
  }
}

// Of the most urgent messages in the queue, the prompt offers the oldest that can be called now.
spec fn has_true_prompt(board: Board) -> Bool {
  next = board.next else return every it in board.queue { not can_go(board, it) }
  board.queue.has(next) and can_go(board, next) and every it in board.queue {
    if can_go(board, it) { next.message.number <= it.message.number }
  }
}

spec fn can_go(board: Board, it: Queued) -> Bool {
  board.under_way is none
    and it.waits_for is none
    and every other in board.queue { other.message.urgency.rank <= it.message.urgency.rank }
}

spec fn has_true_stranded(board: Board, db: State, net_id: Str) -> Bool {
  roster = db.roster(net_id)
  every it in board.stranded {
    db.messages.row((net_id, it.message.number)) is some(message)
      and message.is_waiting()
      and listing.shows(it.message, net_id, roster, message)
      and not traffic.could_move(roster, message)
  }
}

spec fn has_each_waiting_message(board: Board, db: State, net_id: Str) -> Bool {
  every number: Int {
    if db.messages.row((net_id, number)) is some(message) and message.is_waiting() {
      board.under_way?.message.number == some(number)
        or board.sides.any(it => it.under_way?.message.number == some(number))
        or board.queue.any(it => it.message.number == number)
        or board.stranded.any(it => it.message.number == number)
    }
  }
}

spec fn has_no_repeats(board: Board) -> Bool {
  board.queue.all_distinct(it => it.message.number)
    and board.stranded.all_distinct(it => it.message.number)
    and every it in board.queue {
      not board.stranded.any(other => other.message.number == it.message.number)
    }
}

spec fn is_unlisted(board: Board, number: Int) -> Bool {
  not board.queue.any(it => it.message.number == number)
    and not board.stranded.any(it => it.message.number == number)
}

spec fn has_true_deliveries(board: Board, db: State, net_id: Str) -> Bool {
  board.delivered_count
      == db.messages_in(net_id).count(message => message.holder() == message.destination)
    and every it in board.delivered {
      db.messages.row((net_id, it.number)) is some(message)
        and message.holder() == message.destination
        and listing.shows(it, net_id, db.roster(net_id), message)
    }
}

// The most urgent comes first, and then the oldest.
spec fn is_sorted_by_urgency(shown: [ListedMessage]) -> Bool {
  every later in 0..shown.size {
    every earlier in 0..later {
      (first, second) = (shown[earlier], shown[later])
      first.urgency.rank > second.urgency.rank
        or (first.urgency == second.urgency and first.number <= second.number)
    }
  }
}
