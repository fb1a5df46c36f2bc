// Putting mistakes right: a handoff that didn't happen, a wrong urgency, or a message that
// shouldn't be sent.
import calls { Seen }
import server/backend { Staff, Tx, User }
import ../share/urgency { Urgency }
import ./access
import ./listing { Position }
import ./message { Message }
import ./state { State, changes_only_message }

// Returns the message to the station that last passed it on, even from its addressee.
export mutation take_back(_: Staff, edit db: State, edit tx: Tx, seen: Seen<Position>) {
  claim if succeeds {
    revised(old db, db, seen.value) is some((was, now))
      and now.is_one_hop_back_from(was)
      and now == Message { ..was, handoffs: now.handoffs, revision: now.revision }
  }

  var message = as_seen(db, seen)
  if message.is_withdrawn { fail calls.invalid("That message has been withdrawn.") }
  undone = message.handoffs.pop() else fail calls.invalid("That message hasn't been passed on yet.")
  roster = access.roster(db, seen.value.net_id)
  event = "was taken back from {roster[undone.receiver].call_sign()} to {roster[undone.sender].call_sign()}"
  db.revise_message(tx, seen.value.key(), message, event)
}

export mutation set_urgency(
  _: Staff,
  edit db: State,
  edit tx: Tx,
  seen: Seen<Position>,
  urgency: Urgency,
) {
  claim if succeeds {
    revised(old db, db, seen.value) is some((was, now))
      and now == Message { ..was, urgency, revision: now.revision }
  }

  message = waiting_as_seen(db, seen)
  if urgency == message.urgency { return }
  event = "was changed from {message.urgency.name} to {urgency.name}"
  db.revise_message(tx, seen.value.key(), Message { ..message, urgency }, event)
}

export mutation withdraw(user: User, edit db: State, edit tx: Tx, seen: Seen<Position>) {
  claim if succeeds {
    revised(old db, db, seen.value) is some((was, now))
      and now == Message { ..was, is_withdrawn: true, revision: now.revision }
  }

  Position { net_id, number, .. } = seen.value
  access.check_may_withdraw(db, user, net_id, number)
  message = waiting_as_seen(db, seen)
  access.check_line_left(db, user, net_id)
  db.revise_message(
    tx,
    (net_id, number),
    Message { ..message, is_withdrawn: true },
    "was withdrawn",
  )
}

// The message before and after a correction. It's none if that was decided on from a screen that's
// out of date, or if a station or another message has changed too.
spec fn revised(before: State, after: State, seen: Position) -> (Message, Message)? {
  key = (seen.net_id, seen.number)
  (was, now) = (try before.messages.row(key), try after.messages.row(key))
  if was.revision == seen.revision and changes_only_message(before, after, key) {
    (was, now)
  } else {
    none
  }
}

fn as_seen(db: State, seen: Seen<Position>) -> Message {
  Position { net_id, number, .. } = seen.value
  access.check_open(db, net_id)
  access.check_no_call(db, net_id, access.net(db, net_id).call_of(number))
  message = access.message(db, net_id, number)
  seen.check_unchanged(
    listing.position(net_id, message),
    message: "Someone else got there first. {listing.whereabouts(access.roster(db, net_id), message)}",
  )

  message
}

fn waiting_as_seen(db: State, seen: Seen<Position>) -> Message {
  message = as_seen(db, seen)
  if not message.is_waiting() { fail calls.invalid("That message is no longer waiting.") }
  message
}
