// Proves that nobody can learn anything about a message's text before it has reached them. Nothing
// calls this code.
import server/backend { Tx, User }
import server/private_rows { Private }
import ./board
import ./logbook
import ./message { MessageText }
import ./message_detail
import ./messages { NewMessage, NewReply }
import ./nets
import ./roles { Role }
import ./state { InNet, State }
import ./stations

// This doesn't call access.stet, or a mistake there would change the rule along with the code.
spec fn may_read(db: State, user: User, key: InNet) -> Bool {
  user.role >= Role.controller.rank() or any id: Int {
    db.stations.row((key.0, id))?.operator_id == some(user.id)
      and db.messages.row(key) is some(message)
      and (message.origin == id or message.handoffs.any(handoff => handoff.receiver == id))
  }
}

type Outcome<T, E> = replied(T) | refused(E)

fn outcome<T, E>(call: fn() -> T fails E) -> Outcome<T, E> {
  :replied(call() catch refusal { return :refused(refusal) })
}

// Whether the reply, or the refusal, is the same after one message has been reworded.
fn ignores<T, E>(
  db: State,
  key: InNet,
  other_text: MessageText,
  ask: fn(State) -> T fails E,
) -> ProofOnly<Bool> {
  var reworded = copy db

  // allow(lost-edit): This copy is only compared with the original.
  reworded.texts.put(key, Private(key.0, other_text))
  (reply, other_reply) = (outcome(() => ask(db)), outcome(() => ask(reworded)))
  proof_only(identical(reply, other_reply))
}

pub fn a_message_screen_hides_the_text(
  db: State,
  user: User,
  net_id: Text,
  number: Int,
  key: InNet,
  text: MessageText,
) -> ProofOnly<Bool> fails nothing {
  claim result

  is_ignored = ignores(db, key, text, it => message_detail.one(user, it, net_id, number))
  proof_only(may_read(db, user, key) or is_ignored)
}

// Every other query about nets. privacy.tests fails until a new one has a row here.
pub table Query | route: Str {
  board         | "board/of"
  messages      | "messages/list"
  log           | "logbook/list"
  spreadsheet   | "logbook/spreadsheet"
  roster        | "stations/roster"
  nets          | "nets/list"
  net           | "nets/one"
  standing      | "nets/my_standing"
}

pub fn no_other_query_shows_a_text(
  db: State,
  user: User,
  query: Query,
  net_id: Text,
  key: InNet,
  text: MessageText,
) -> ProofOnly<Bool> fails nothing {
  claim result

  match query {
    :board => ignores(db, key, text, it => board.of(it, net_id))
    :messages => ignores(db, key, text, it => messages.list(it, net_id))
    :log => ignores(db, key, text, it => logbook.list(it, net_id))
    :spreadsheet => ignores(db, key, text, it => logbook.spreadsheet(it, net_id))
    :roster => ignores(db, key, text, it => stations.roster(it, net_id))
    :nets => ignores(db, key, text, it => nets.list(it))
    :net => ignores(db, key, text, it => nets.one(it, net_id))
    :standing => ignores(db, key, text, it => nets.my_standing(user, it, net_id))
  }
}

// A new message's text makes no difference to any table but `texts`, so it isn't in the log.
pub fn logging_copies_no_text(
  edit db: State,
  edit twin: State,
  edit tx: Tx,
  user: User,
  net_id: Text,
  new: NewMessage,
  text: MessageText,
) -> ProofOnly<Bool> fails nothing {
  claim result

  twin = copy db
  _ = outcome(() => messages.log(user, edit db, edit tx, net_id, new))
  _ = outcome(() => messages.log(user, edit twin, edit tx, net_id, NewMessage { ..new, text }))
  twin.texts = copy db.texts
  proof_only(identical(db, twin))
}

// Nor does a reply's.
pub fn replying_copies_no_text(
  edit db: State,
  edit twin: State,
  edit tx: Tx,
  user: User,
  net_id: Text,
  reply_to: Int,
  new: NewReply,
  text: MessageText,
) -> ProofOnly<Bool> fails nothing {
  claim result

  twin = copy db
  reworded = NewReply { ..new, text }
  _ = outcome(() => messages.reply(user, edit db, edit tx, net_id, reply_to, new))
  _ = outcome(() => messages.reply(user, edit twin, edit tx, net_id, reply_to, reworded))
  twin.texts = copy db.texts
  proof_only(identical(db, twin))
}
