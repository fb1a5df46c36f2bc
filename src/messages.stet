// Logging messages and listing them.
import calls
import server/backend { Tx, User }
import server/private_rows { Private }
import ../share/urgency { Urgency }
import ./access
import ./invariants
import ./listing { ListedMessage, Progress }
import ./message { Message, MessageText, max_messages }
import ./state { State, changes_only_message }
import ./station { StationId }

pub data MessageSummary { message: ListedMessage, progress: Progress }

export query list(db: State, net_id: Text) -> List<MessageSummary> {
  (roster, net) = (access.roster(db, net_id), access.net(db, net_id))
  access.messages(db, net_id).map(message => MessageSummary {
    message: listing.listed(net_id, roster, message),
    progress: listing.progress(roster, net, message),
  })
}

pub data NewMessage {
  origin: StationId,
  destination: StationId,
  urgency: Urgency,
  text: MessageText,
}

// Returns the message's number.
export mutation log(user: User, edit db: State, edit tx: Tx, net_id: Text, new: NewMessage) -> Int {
  // It's saved as it was asked for, at its origin, and is the newest in its net.
  claim if succeeds {
    db.messages.row((net_id, result)) is some(saved)
      and (saved.origin, saved.destination, saved.urgency)
        == (new.origin, new.destination, new.urgency)
      and saved.holder() == new.origin
      and saved.is_waiting()
      and changes_only_message(old db, db, (net_id, result))
  }

  claim if succeeds and invariants.is_valid(old db) {
    every number: Int {
      if (old db).messages.row((net_id, number)) is not none { number < result }
    }
  }

  claim succeeds
    == (access.is_free_to_work(old db, user, net_id, new.origin)
      and access.has_line_left(old db, user, net_id)
      and (old db).stations.row((net_id, new.destination)) is not none
      and new.destination != new.origin
      and (old db).messages.count_in(:under(net_id)) < 999)

  _ = access.station_to_work(db, user, net_id, new.origin)
  access.check_line_left(db, user, net_id)
  add(edit db, tx, net_id, new)
}

pub fn add(edit db: State, tx: Tx, net_id: Str, new: NewMessage) -> Int {
  NewMessage { origin, destination, urgency, text } = new
  (sender, addressee) =
    (access.station(db, net_id, origin), access.station(db, net_id, destination))
  if origin == destination {
    fail calls.invalid("A station can't send a message to itself.", field: "destination")
  }

  number = db.messages.count_under(net_id) + 1
  if number > max_messages {
    fail calls.invalid(
      "This net is full, with {max_messages} messages. A controller can open another."
    )
  }

  event = "Message {number} was logged as {urgency.name}, from {sender.call_sign()} for {addressee.call_sign()}."
  db.add_to_log(tx, net_id, :messages, event)
  db.messages.insert((net_id, number), Message {
    number,
    origin,
    destination,
    urgency,
    logged_at: tx.now,
  })

  db.texts.insert((net_id, number), Private(net_id, text))
  number
}
