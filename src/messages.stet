// Logging messages and replies, and listing them.
import calls
import server/backend { Tx, User }
import server/private_rows { Private }
import ../share/urgency { Urgency }
import ./access
import ./invariants
import ./listing { MessageSummary }
import ./message { Message, MessageText, max_messages }
import ./state { State, changes_only_message }
import ./station { StationId }

export query list(db: State, net_id: Text) -> List<MessageSummary> {
  (roster, net) = (access.roster(db, net_id), access.net(db, net_id))
  access.messages(db, net_id).map(message => listing.summary(net_id, roster, net, message))
}

pub data NewMessage {
  origin: StationId,
  destination: StationId,
  urgency: Urgency,
  text: MessageText,
}

// Returns the message's number.
export mutation log(user: User, edit db: State, edit tx: Tx, net_id: Text, new: NewMessage) -> Int {
  // It's saved as it was asked for, at its origin, and is the newest in its net.
  claim if succeeds {
    db.messages.row((net_id, result)) is some(saved)
      and (saved.origin, saved.destination, saved.urgency)
        == (new.origin, new.destination, new.urgency)
      and saved.reply_to is none
      and saved.holder() == new.origin
      and saved.is_waiting()
      and changes_only_message(old db, db, (net_id, result))
  }

  claim if succeeds and invariants.is_valid(old db) {
    every number: Int {
      if (old db).messages.row((net_id, number)) is not none { number < result }
    }
  }

  claim succeeds
    == (access.is_free_to_work(old db, user, net_id, new.origin)
      and access.has_line_left(old db, user, net_id)
      and (old db).stations.row((net_id, new.destination)) is not none
      and new.destination != new.origin
      and (old db).messages.count_in(:under(net_id)) < 999)

  _ = access.station_to_work(db, user, net_id, new.origin)
  access.check_line_left(db, user, net_id)
  add(edit db, tx, net_id, new)
}

// A reply's sender and addressee follow from the message that it answers.
pub data NewReply { urgency: Urgency, text: MessageText }

// Returns the reply's number. This doesn't take a `Seen`, since it doesn't matter what happened to
// the original while the reply was being typed, so long as it's delivered now.
export mutation reply(
  user: User,
  edit db: State,
  edit tx: Tx,
  net_id: Text,
  reply_to: Int,
  new: NewReply,
) -> Int {
  claim if succeeds {
    (old db).messages.row((net_id, reply_to)) is some(answered)
      and db.messages.row((net_id, result)) is some(saved)
      and (saved.origin, saved.destination, saved.urgency)
        == (answered.destination, answered.origin, new.urgency)
      and saved.reply_to == some(reply_to)
      and saved.holder() == answered.destination
      and saved.is_waiting()
  }

  // No other message changes, and no call.
  claim if succeeds {
    (old db).messages.row((net_id, result)) is none
      and changes_only_message(old db, db, (net_id, result))
      and identical(db.nets, (old db).nets)
  }

  claim if succeeds and invariants.is_valid(old db) {
    every number: Int {
      if (old db).messages.row((net_id, number)) is not none { number < result }
    }
  }

  claim succeeds
    == ((old db).messages.row((net_id, reply_to)) is some(answered)
      and answered.holder() == answered.destination
      and access.is_free_to_work(old db, user, net_id, answered.destination)
      and access.has_line_left(old db, user, net_id)
      and (old db).stations.row((net_id, answered.origin)) is not none
      and (old db).messages.count_in(:under(net_id)) < 999)

  original = access.message(db, net_id, reply_to)
  (origin, destination) = (original.destination, original.origin)
  _ = access.station_to_work(db, user, net_id, origin)
  if not original.is_delivered() {
    whereabouts = listing.whereabouts(access.roster(db, net_id), original)
    fail calls.invalid("Only a delivered message can be replied to. {whereabouts}")
  }

  access.check_line_left(db, user, net_id)
  answer = NewMessage { origin, destination, urgency: new.urgency, text: new.text }
  add(edit db, tx, net_id, answer, reply_to: reply_to)
}

pub fn add(edit db: State, tx: Tx, net_id: Str, new: NewMessage, reply_to: Int? = none) -> Int {
  NewMessage { origin, destination, urgency, text } = new
  (sender, addressee) =
    (access.station(db, net_id, origin), access.station(db, net_id, destination))
  if origin == destination {
    fail calls.invalid("A station can't send a message to itself.", field: "destination")
  }

  number = db.messages.count_under(net_id) + 1
  if number > max_messages {
    fail calls.invalid(
      "This net is full, with {max_messages} messages. A controller can open another."
    )
  }

  in_reply: Text = if reply_to is some(original) { ", in reply to message {original}" } else { "" }
  event =
    "was logged as {urgency.name}, from {sender.call_sign()} for {addressee.call_sign()}{in_reply}"
  db.log_event(tx, (net_id, number), event)
  db.messages.insert((net_id, number), Message {
    number,
    origin,
    destination,
    urgency,
    logged_at: tx.now,
    reply_to,
  })

  db.texts.insert((net_id, number), Private(net_id, text))
  number
}
