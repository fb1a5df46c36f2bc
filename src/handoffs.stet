// Recording that a message has been passed on.
import calls { Seen }
import server/backend { Staff, Tx }
import ./access
import ./listing { Position }
import ./message { Handoff, Message }
import ./state { State }
import ./station { Station, StationId }
import ./traffic { Objection }

pub data Hop { from: Position, receiver: StationId }

// Changes are saved one at a time. So if two controllers record a hop at once, the second finds
// that the message is no longer where she saw it. This returns its new position, for Undo.
export mutation record(_: Staff, edit db: State, edit tx: Tx, seen: Seen<Hop>) -> Position {
  // Of two handoffs that were decided on from the same screen, only one can succeed: the first
  // needs the revision that was seen, and leaves a later one.
  spec seen_at = seen.value.from
  claim if succeeds {
    (old db).messages.row(seen_at.key()) is some(was)
      and db.messages.row(seen_at.key()) is some(now)
      and was.revision == seen_at.revision
      and now.revision > was.revision
      and was.holder() == seen_at.holder
      and now.holder() == seen.value.receiver
  }

  Hop { from, receiver } = seen.value
  access.check_open(db, from.net_id)
  _ = access.station(db, from.net_id, receiver)
  (roster, messages) = (access.roster(db, from.net_id), access.messages(db, from.net_id))
  var message = access.message(db, from.net_id, from.number)
  seen.check_unchanged(
    Hop { from: listing.position(from.net_id, message), receiver },
    message: "Nothing was recorded. {listing.whereabouts(roster, message)}",
  )

  if not message.is_waiting() { fail calls.invalid(listing.whereabouts(roster, message)) }
  if traffic.objection(roster, messages, message, receiver) is some(objection) {
    fail calls.invalid(in_words(objection, roster[message.holder()], roster[receiver]))
  }

  message.handoffs.push(Handoff { sender: from.holder, receiver, at: tx.now })
  verb = if message.is_delivered() { "delivered by" } else { "passed from" }
  event = "was {verb} {roster[from.holder].call_sign()} to {roster[receiver].call_sign()}"
  db.revise_message(tx, from.key(), message, event)
  listing.position(from.net_id, access.message(db, from.net_id, from.number))
}

fn in_words(objection: Objection, holder: Station, receiver: Station) -> Text {
  match objection {
    :not_heard if not holder.is_on_air => "{holder.call_sign()} has signed off."
    :not_heard if not receiver.is_on_air => "{receiver.call_sign()} has signed off."
    :not_heard => "{receiver.call_sign()} isn't ticked as hearing {holder.call_sign()}."
    :not_on_the_way => "{receiver.call_sign()} isn't on a shortest route for this message."
    :outranked(other) => "Message {other.number} is more urgent, so it goes first."
  }
}
