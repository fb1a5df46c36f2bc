// Calling a hop, and ending the call: the message was passed on, or wasn't heard, or neither.
import calls { Seen }
import server/backend { Staff, Tx }
import ./access
import ./board
import ./hearing { Path }
import ./invariants
import ./listing { CallId, Position }
import ./message { Handoff, Message }
import ./net { Call, Channel, Net }
import ./routing { is_shortest_route }
import ./state { State, changes_only_message, keeps_traffic }
import ./station { Station, StationId }
import ./traffic { Objection }

pub data Hop { from: Position, receiver: StationId, channel: Channel = :only }

// ## Calling

// This is the only moment at which a hop is judged. Changes are saved one at a time, so if two
// controllers call hops at once, the second finds the first one's stations and frequency taken.
// Returns the call, so that her page can tell it from any that has replaced it.
export mutation call(_: Staff, edit db: State, edit tx: Tx, seen: Seen<Hop>) -> CallId {
  spec seen_at = seen.value.from
  claim if succeeds {
    changed_calls(old db, db, seen_at.net_id) is some((earlier, now))
      and now.last() is some(begun)
      and now[..now.size - 1] == earlier
      and (begun.number, begun.receiver) == (seen_at.number, seen.value.receiver)
      and result == CallId { net_id: seen_at.net_id, number: begun.number, line: begun.line }
      and db.nets.row(seen_at.net_id)?.channel(begun.side) == some(seen.value.channel)
      and db.messages.row(seen_at.key()) is some(message)
      and (message.revision, message.holder()) == (seen_at.revision, seen_at.holder)
      and keeps_traffic(old db, db)
  }

  // The harm to rule out, in terms of the saved rows: a station that's told to copy a message
  // which it can't hear.
  claim if succeeds and invariants.is_valid(old db) {
    (old db).stations.row((seen_at.net_id, seen_at.holder)) is some(sending)
      and (old db).stations.row((seen_at.net_id, seen.value.receiver)) is some(receiving)
      and sending.is_on_air
      and receiving.is_on_air
      and receiving.hears.has(seen_at.holder)
  }

  // Nor is a pair sent out of the controller's hearing with an emergency, or with a sender that
  // can't hear whether the message arrived.
  claim if succeeds and invariants.is_valid(old db) and seen.value.channel is :side(_) {
    (old db).messages.row(seen_at.key())?.urgency != some(:emergency)
      and (old db).stations.row((seen_at.net_id, seen_at.holder)) is some(sending)
      and sending.hears.has(seen.value.receiver)
  }

  // A server that refused every call would keep all of the above.
  claim if invariants.is_valid(old db) { succeeds == may_be_called(old db, seen.value) }

  Hop { from, receiver, .. } = seen.value
  access.check_open(db, from.net_id)
  net = access.net(db, from.net_id)
  access.check_no_call(db, from.net_id, net.call_on(none))
  _ = access.station(db, from.net_id, receiver)
  (roster, messages) = (access.roster(db, from.net_id), access.messages(db, from.net_id))
  message = access.message(db, from.net_id, from.number)
  seen.check_unchanged(
    Hop { ..seen.value, from: listing.position(from.net_id, message) },
    message: "Nothing was called. {listing.whereabouts(roster, message)}",
  )

  if not message.is_waiting() { fail calls.invalid(listing.whereabouts(roster, message)) }
  access.check_no_call(db, from.net_id, traffic.call_at(messages, net.calls, from.holder))
  access.check_no_call(db, from.net_id, traffic.call_at(messages, net.calls, receiver))
  uncalled = traffic.uncalled(messages, net.calls)
  if traffic.objection(roster, uncalled, message, receiver) is some(objection) {
    fail calls.invalid(in_words(objection, roster[message.holder()], roster[receiver]))
  }

  side = traffic.side_for(roster, net, message, receiver)
  seen.check_unchanged(
    Hop { ..seen.value, channel: net.channel(side) },
    message: "Nothing was called. That hop would now go on {side else "the main frequency"}.",
  )

  line = db.next_line(from.net_id)
  db.add_call(from.net_id, Call { number: from.number, receiver, line, side })
  event =
    "was called, to go from {roster[from.holder].call_sign()} to {roster[receiver].call_sign()}"
  db.log_event(tx, from.key(), if side is some(name) { "{event} on {name}" } else { event })
  CallId { net_id: from.net_id, number: from.number, line }
}

spec fn may_be_called(db: State, hop: Hop) -> Bool {
  Position { net_id, number, revision, holder } = hop.from
  message = db.messages.row((net_id, number)) else return false
  roster = db.roster(net_id)
  db.nets.row(net_id) is some(net)
    and net.is_open
    and (every other in net.calls {
      other.side is not none
        and not invariants.is_in_hop(db, net_id, other, holder)
        and not invariants.is_in_hop(db, net_id, other, hop.receiver)
    })
    and hop.channel == net.channel(traffic.side_for(roster, net, message, hop.receiver))
    and message.revision == revision
    and message.holder() == holder
    and message.is_waiting()
    and (any route: List<Int> {
      is_shortest_route(roster, route, holder, message.destination)
        and route.get(1) == some(hop.receiver)
    })
    and every other_number: Int {
      if db.messages.row((net_id, other_number)) is some(other)
          and traffic.could_move(roster, other) {
        other.urgency.rank <= message.urgency.rank or net.calls.any(it => it.number == other_number)
      }
    }
}

// Until something changes, a controller can always call the hop that the board prompts.
pub proof fn the_prompt_can_be_called(db: State, net_id: Text) {
  require invariants.is_valid(db) and db.nets.row(net_id)?.is_open == some(true)
  claim if board.of(db, net_id) returns shown {
    if shown.next is some(next) {
      next.route.size >= 2 and may_be_called(db, Hop {
        from: next.message.position,
        receiver: next.route[1].id,
        channel: next.channel,
      })
    }
  }

  if board.of(db, net_id) returns shown
      and shown.next is some(next)
      and db.nets.row(net_id) is some(net) {
    (roster, messages) = (db.roster(net_id), db.messages_in(net_id))
    prove shown.queue.has(next) and next.waits_for is none
    prove every other in net.calls { other.side is not none }
    prove next.route.size >= 2
    prove net.calls.size == 0 or net.details.side_frequencies.size > 0
    prove not traffic.is_busy(messages, net.calls, next.message.position.holder)
    prove not traffic.is_busy(messages, net.calls, next.route[1].id)
    prove every other in net.calls {
      not invariants.is_in_hop(db, net_id, other, next.message.position.holder)
        and not invariants.is_in_hop(db, net_id, other, next.route[1].id)
    }

    prove next.route.map(stop => stop.id).get(1) == some(next.route[1].id)
    prove every number: Int {
      if shown.sides.any(it => it.under_way?.message.number == some(number)) {
        net.calls.any(it => it.number == number)
      }
    }

    prove every number: Int {
      if db.messages.row((net_id, number)) is some(other) and traffic.could_move(roster, other) {
        other.urgency.rank <= next.message.urgency.rank or net.calls.any(it => it.number == number)
      }
    }
  }
}

fn in_words(objection: Objection, holder: Station, receiver: Station) -> Text {
  match objection {
    :not_heard if not holder.is_on_air => "{holder.call_sign()} has signed off."
    :not_heard if not receiver.is_on_air => "{receiver.call_sign()} has signed off."
    :not_heard => "{receiver.call_sign()} isn't ticked as hearing {holder.call_sign()}."
    :not_on_the_way => "{receiver.call_sign()} isn't on a shortest route for this message."
    :outranked(other) => "Message {other.number} is more urgent, so it goes first."
  }
}

// ## Ending a call
// Each of these succeeds just if the call that was seen is still under way, whatever else has been
// saved since. It ends that call and no other, so of two presses at once only one can succeed.

// Returns the message's new position, for Undo.
export mutation record(_: Staff, edit db: State, edit tx: Tx, seen: Seen<CallId>) -> Position {
  claim if invariants.is_valid(old db) { succeeds == is_under_way(old db, seen.value) }
  claim if succeeds {
    ended(old db, db, seen.value) is some((was, called_to))
      and db.messages.row(seen.value.key()) is some(now)
      and now.revision > was.revision
      and now.holder() == called_to
      and now == Message { ..was, handoffs: now.handoffs, revision: now.revision }
      and changes_only_message(old db, db, seen.value.key())
  }

  CallId { net_id, number, .. } = seen.value
  (was, receiver) = end_call(edit db, seen)
  (roster, sender) = (access.roster(db, net_id), was.holder())
  if not was.is_waiting() { fail calls.invalid(listing.whereabouts(roster, was)) }

  var message = was
  message.handoffs.push(Handoff { sender, receiver, at: tx.now })
  verb = if message.is_delivered() { "delivered by" } else { "passed from" }
  event = "was {verb} {roster[sender].call_sign()} to {roster[receiver].call_sign()}"
  db.revise_message(tx, (net_id, number), message, event)
  listing.position(net_id, access.message(db, net_id, number))
}

// Unticks the hop that was tried. Returns that direction for Undo, or none if it wasn't ticked.
export mutation not_heard(_: Staff, edit db: State, edit tx: Tx, seen: Seen<CallId>) -> Path? {
  claim if invariants.is_valid(old db) { succeeds == is_under_way(old db, seen.value) }
  claim if succeeds {
    ended(old db, db, seen.value) is some((tried, called_to))
      and hearing.sets_only(
        old db,
        db,
        Path { net_id: seen.value.net_id, listener: called_to, speaker: tried.holder() },
        false,
      )
  }

  // Undo is given the tick that this removed, and never one that wasn't there.
  claim if succeeds {
    every path: Path {
      (result == some(path)) == (is_ticked(old db, path) and not is_ticked(db, path))
    }
  }

  net_id = seen.value.net_id
  (message, receiver) = end_call(edit db, seen)
  sender = access.roster(db, net_id)[message.holder()]
  var listener = access.station(db, net_id, receiver)
  event = "stays at {sender.call_sign()}, since it wasn't heard by {listener.call_sign()}"
  db.log_event(tx, seen.value.key(), event)
  was_ticked = listener.hears.has(message.holder())
  listener.set_heard(message.holder(), false)
  db.stations.put((net_id, receiver), listener)
  if was_ticked {
    Path { net_id, listener: receiver, speaker: message.holder() }
  } else {
    none
  }
}

export mutation cancel(_: Staff, edit db: State, edit tx: Tx, seen: Seen<CallId>) {
  claim if invariants.is_valid(old db) { succeeds == is_under_way(old db, seen.value) }
  claim if succeeds {
    ended(old db, db, seen.value) is not none and keeps_traffic(old db, db)
  }

  (message, receiver) = end_call(edit db, seen)
  roster = access.roster(db, seen.value.net_id)
  event = "stays at {roster[message.holder()].call_sign()}, since its call to {roster[receiver].call_sign()} was cancelled"
  db.log_event(tx, seen.value.key(), event)
}

// Returns the call's message and its receiver. The caller logs how it ended.
fn end_call(edit db: State, seen: Seen<CallId>) -> (Message, StationId) {
  CallId { net_id, number, .. } = seen.value
  access.check_open(db, net_id)
  message = access.message(db, net_id, number)
  whereabouts = listing.whereabouts(access.roster(db, net_id), message)
  refusal = "That call has already ended. Nothing was recorded. {whereabouts}"

  // Another call may have taken this one's place on her screen. With the code that
  // `check_unchanged` uses, the page knows that she has been told, and doesn't stop her again.
  current = access.net(db, net_id).call_of(number)
    else fail calls.invalid(refusal).with_code("changed_elsewhere")
  seen.check_unchanged(listing.call_id(net_id, current), message: refusal)
  db.remove_call(net_id, number)
  (message, current.receiver)
}

// ## What a mutation may change
// Only claims use these.

spec fn is_under_way(db: State, meant: CallId) -> Bool {
  db.nets.row(meant.net_id) is some(net)
    and any current in net.calls { (current.number, current.line) == (meant.number, meant.line) }
}

spec fn is_ticked(db: State, path: Path) -> Bool {
  db.stations.row((path.net_id, path.listener)) is some(row) and row.hears.has(path.speaker)
}

// A net's calls before and after a change. It's none if anything else about a net has changed too.
spec fn changed_calls(before: State, after: State, net_id: Text) -> (List<Call>, List<Call>)? {
  (was, now) = (try before.nets.row(net_id), try after.nets.row(net_id))
  if after.nets.differs_only_at(before.nets, net_id) and now == Net { ..was, calls: now.calls } {
    (was.calls, now.calls)
  } else {
    none
  }
}

// The message as it was, and its receiver. It's none unless this change ended that very call, and
// left those of other messages alone.
spec fn ended(before: State, after: State, meant: CallId) -> (Message, StationId)? {
  (earlier, now) = try changed_calls(before, after, meant.net_id)
  was = try earlier.first_where(it => it.number == meant.number)
  if was.line != meant.line or now != earlier.filter(it => it.number != meant.number) {
    return none
  }

  (try before.messages.row(meant.key()), was.receiver)
}
