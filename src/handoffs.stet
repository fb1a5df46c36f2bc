// Calling a hop, and ending the call: the message was passed on, or wasn't heard, or neither.
import calls { Seen }
import server/backend { Staff, Tx }
import ./access
import ./board
import ./hearing { Path }
import ./invariants
import ./listing { Called, Position }
import ./message { Handoff, Message }
import ./net { Call }
import ./routing { is_shortest_route }
import ./state { State, changes_only_message }
import ./station { Station, StationId }
import ./traffic { Objection }

pub data Hop { from: Position, receiver: StationId }

// Changes are saved one at a time. So if two controllers call hops at once, the second finds that
// one is under way.
export mutation call(_: Staff, edit db: State, edit tx: Tx, seen: Seen<Hop>) {
  Hop { from, receiver } = seen.value
  access.check_open(db, from.net_id)
  access.check_nothing_under_way(db, from.net_id)
  _ = access.station(db, from.net_id, receiver)
  (roster, messages) = (access.roster(db, from.net_id), access.messages(db, from.net_id))
  message = as_seen(db, roster, seen)
  if not message.is_waiting() { fail calls.invalid(listing.whereabouts(roster, message)) }
  if traffic.objection(roster, messages, message, receiver) is some(objection) {
    fail calls.invalid(in_words(objection, roster[message.holder()], roster[receiver]))
  }

  begun = Call { number: from.number, receiver, line: db.next_line(from.net_id) }
  event =
    "was called, to go from {roster[from.holder].call_sign()} to {roster[receiver].call_sign()}"
  db.set_call(tx, from.key(), begun, event)
}

export mutation cancel(_: Staff, edit db: State, edit tx: Tx, seen: Seen<Called>) {
  (message, receiver) = under_way_as_seen(db, seen)
  roster = access.roster(db, seen.value.net_id)
  event = "stays at {roster[message.holder()].call_sign()}, since its call to {roster[receiver].call_sign()} was cancelled"
  db.set_call(tx, seen.value.key(), none, event)
}

// Returns the call's message and receiver, unless that call has ended.
fn under_way_as_seen(db: State, seen: Seen<Called>) -> (Message, StationId) {
  Called { net_id, number, .. } = seen.value
  access.check_open(db, net_id)
  message = access.message(db, net_id, number)
  whereabouts = listing.whereabouts(access.roster(db, net_id), message)
  refusal = "That call has already ended. Nothing was recorded. {whereabouts}"
  current = access.net(db, net_id).call else fail calls.invalid(refusal)
  seen.check_unchanged(listing.called(net_id, current), message: refusal)
  (message, current.receiver)
}

// A hop that's under way is the only one that can be answered, and that ends its call.
fn end_any_call(edit db: State, hop: Hop) {
  current = access.net(db, hop.from.net_id).call else return
  if (current.number, current.receiver) != (hop.from.number, hop.receiver) {
    access.check_nothing_under_way(db, hop.from.net_id)
  }

  _ = db.nets.update(hop.from.net_id, net => { net.call = none })
}

// Changes are saved one at a time. So if two controllers record a hop at once, the second finds
// that the message is no longer where she saw it. This returns its new position, for Undo.
export mutation record(_: Staff, edit db: State, edit tx: Tx, seen: Seen<Hop>) -> Position {
  // Of two handoffs that were decided on from the same screen, only one can succeed: the first
  // needs the revision that was seen, and leaves a later one.
  spec seen_at = seen.value.from
  claim if succeeds {
    (old db).messages.row(seen_at.key()) is some(was)
      and db.messages.row(seen_at.key()) is some(now)
      and was.revision == seen_at.revision
      and now.revision > was.revision
      and was.holder() == seen_at.holder
      and now.holder() == seen.value.receiver
      and now == Message { ..was, handoffs: now.handoffs, revision: now.revision }
  }

  // The harm to rule out, in terms of the saved rows: a station that's recorded as having a message
  // which it couldn't hear, or a change to any station or any other message.
  claim if succeeds and invariants.is_valid(old db) {
    (old db).stations.row((seen_at.net_id, seen_at.holder)) is some(sending)
      and (old db).stations.row((seen_at.net_id, seen.value.receiver)) is some(receiving)
      and sending.is_on_air
      and receiving.is_on_air
      and receiving.hears.has(seen_at.holder)
  }

  claim if succeeds {
    changes_only_message(old db, db, (seen_at.net_id, seen_at.number))
  }

  // A hop that's under way can be recorded, whatever else has been saved since it was called.
  claim if invariants.is_valid(old db)
      and (old db).nets.row(seen_at.net_id)?.call is some(current)
      and (current.number, current.receiver) == (seen_at.number, seen.value.receiver)
      and (old db).messages.row(seen_at.key()) is some(was)
      and seen_at == listing.position(seen_at.net_id, was) {
    succeeds
  }

  // A server that refused every handoff would keep all of the above.
  claim if invariants.is_valid(old db) { succeeds == is_in_order(old db, seen.value) }

  Hop { from, receiver } = seen.value
  access.check_open(db, from.net_id)
  _ = access.station(db, from.net_id, receiver)
  (roster, messages) = (access.roster(db, from.net_id), access.messages(db, from.net_id))
  var message = as_seen(db, roster, seen)
  if not message.is_waiting() { fail calls.invalid(listing.whereabouts(roster, message)) }
  if traffic.objection(roster, messages, message, receiver) is some(objection) {
    fail calls.invalid(in_words(objection, roster[message.holder()], roster[receiver]))
  }

  end_any_call(edit db, seen.value)
  message.handoffs.push(Handoff { sender: from.holder, receiver, at: tx.now })
  verb = if message.is_delivered() { "delivered by" } else { "passed from" }
  event = "was {verb} {roster[from.holder].call_sign()} to {roster[receiver].call_sign()}"
  db.revise_message(tx, from.key(), message, event)
  listing.position(from.net_id, access.message(db, from.net_id, from.number))
}

// Unticks the hop that was tried. That's refused if the message has changed since, as when another
// controller heard the hop succeed.
export mutation not_heard(_: Staff, edit db: State, seen: Seen<Hop>) {
  spec hop = seen.value
  claim if succeeds {
    (old db).messages.row((hop.from.net_id, hop.from.number)) is some(message)
      and message.revision == hop.from.revision
      and message.holder() == hop.from.holder
      and hearing.sets_only(
        old db,
        db,
        Path { net_id: hop.from.net_id, listener: hop.receiver, speaker: hop.from.holder },
        false,
      )
  }

  Hop { from, receiver } = seen.value
  access.check_open(db, from.net_id)
  var listener = access.station(db, from.net_id, receiver)
  _ = as_seen(db, access.roster(db, from.net_id), seen)
  end_any_call(edit db, seen.value)
  listener.set_heard(from.holder, false)
  db.stations.put((from.net_id, receiver), listener)
}

fn as_seen(db: State, roster: [Station], seen: Seen<Hop>) -> Message {
  Hop { from, receiver } = seen.value
  message = access.message(db, from.net_id, from.number)
  seen.check_unchanged(
    Hop { from: listing.position(from.net_id, message), receiver },
    message: "Nothing was recorded. {listing.whereabouts(roster, message)}",
  )

  message
}

spec fn is_in_order(db: State, hop: Hop) -> Bool {
  Position { net_id, number, revision, holder } = hop.from
  message = db.messages.row((net_id, number)) else return false
  roster = db.roster(net_id)
  db.nets.row(net_id)?.is_open == some(true)
    and message.revision == revision
    and message.holder() == holder
    and message.is_waiting()
    and (any route: List<Int> {
      is_shortest_route(roster, route, holder, message.destination)
        and route.get(1) == some(hop.receiver)
    })
    and every other_number: Int {
      if db.messages.row((net_id, other_number)) is some(other)
          and traffic.could_move(roster, other) {
        other.urgency.rank <= message.urgency.rank
      }
    }
}

// Until something changes, a controller can always record the hop that the board prompts.
pub proof fn the_prompt_can_be_recorded(db: State, net_id: Text) {
  require invariants.is_valid(db) and db.nets.row(net_id)?.is_open == some(true)
  claim if board.of(db, net_id) returns shown {
    if shown.queue.first() is some(next) {
      next.route.size >= 2
        and is_in_order(db, Hop { from: next.message.position, receiver: next.route[1].id })
    }
  }
}

fn in_words(objection: Objection, holder: Station, receiver: Station) -> Text {
  match objection {
    :not_heard if not holder.is_on_air => "{holder.call_sign()} has signed off."
    :not_heard if not receiver.is_on_air => "{receiver.call_sign()} has signed off."
    :not_heard => "{receiver.call_sign()} isn't ticked as hearing {holder.call_sign()}."
    :not_on_the_way => "{receiver.call_sign()} isn't on a shortest route for this message."
    :outranked(other) => "Message {other.number} is more urgent, so it goes first."
  }
}
