// What the server saves, and the rules that it follows. Rows are held in memory, and each change is
// synced to a log on disk before the reply is sent.
import server/members
import server/private_rows { Private }
import server/saved_state
import server/store
import ./message { Message, MessageText }
import ./net { LogEntry, Net, Topic }
import ./roles { Role }
import ./station { Station }
import ./traffic

// A form shows the message that follows each `where`.
pub type UserName = Text
  where not it.is_blank() and it.char_count() <= 100, "Enter a name of up to 100 characters."

// A net's id, and then the number of one of its rows. That keeps each net's rows together.
pub type InNet = (Text, Int)

pub data StationIndexes {
  call_sign: store.Index<(Text, Text)>,
  operator: store.Index<(Text, Text)>,
}

// In one net, no two stations have the same call sign or the same operator.
pub StationIndexes is store.Indexes<InNet, Station> {
  fn add_keys(edit self, key: InNet, station: Station) {
    @call_sign.add_unique((key.0, station.call_sign().upper_ascii()))
    if station.operator_id is some(operator_id) { @operator.add_unique((key.0, operator_id)) }
  }
}

pub type State {
  // By user id. Show these to others, and not email addresses.
  pub names: store.Table<Text, UserName> = store.Table(),
  pub nets: store.Table<Text, Net> = store.Table(),  // by id
  pub stations: store.Table<InNet, Station, store.InMemory, StationIndexes> = store.Table(),
  pub messages: store.Table<InNet, Message> = store.Table(),
  pub log: store.Table<InNet, LogEntry> = store.Table(),

  // Each has its message's key, and is owned by its net. Only `access.message_text` can read one.
  pub texts: store.Table<InNet, Private<MessageText>> = store.Table(),
}

pub State is store.Tables

fn State.is_open(self, net_id: Str) -> Bool { @nets.get(net_id)?.is_open == true }

pub fn State.roster(self, net_id: Str) -> List<Station> { @stations.all().under(net_id).values() }

pub fn State.messages_in(self, net_id: Str) -> List<Message> {
  @messages.all().under(net_id).values()
}

pub fn State.add_to_log(edit self, tx: saved_state.Tx, net_id: Str, topic: Topic, text: Str) {
  line = @log.count_under(net_id) + 1
  @log.insert((net_id, line), LogEntry { at: tx.now, author_id: tx.user_id, topic, text })
}

// Saves a changed message, and logs what happened to it, such as "was withdrawn".
pub fn State.revise_message(
  edit self,
  tx: saved_state.Tx,
  key: InNet,
  take message: Message,
  event: Str,
) {
  @add_to_log(tx, key.0, :messages, "Message {message.number} {event}.")
  message.revision += 1
  @messages.put(key, message)
}

pub const database = saved_state.Database<State>.new()

// Users sign in with an email address that they've shown is theirs. Their session is in a cookie.
pub const store_options: saved_state.Options = saved_state.Options {
  members: members.Options {
    token_transport: :cookie,
    names: :confirmed_emails,
    // So that an admin who leaves can be removed by another. Any admin can then demote or disable
    // the rest, so say that in your README.
    top_role: Role.admin.rank(),
  },
}

pub State is saved_state.Stored {
  keeps_members = true
  keeps_jobs = true
  staff_role = Role.controller.rank()  // The lowest rank for an export that takes `Staff`.

  // This runs after every change, and nothing is saved if a rule is broken. Each `proved require`
  // has the prover show that no mutation can break that rule. state.tests breaks each on purpose.
  fn rules(before: State, after: State, edit tx: saved_state.Tx) {
    State { names, nets, stations, messages, log, texts } = after
    is_controller = tx.role >= Role.controller.rank()

    only_own_name = names.all_changes(before.names, (member_id, _, _) => member_id == tx.user_id)
    tx.guard_rule("only a controller can set someone else's name", only_own_name or is_controller)

    kept_nets = tx.keeps_rule(
      "only a controller opens or changes a net, and none is deleted",
      nets.all_changes(before.nets, (_, _, net) => is_controller and net is not none),
    )
    proved require kept_nets

    only_own_station = stations.all_changes(before.stations, (_, old_station, station) => {
      station?.operator_id == some(tx.user_id)
        and (old_station is none or old_station?.operator_id == some(tx.user_id))
    })

    kept_own_station =
      tx.keeps_rule("an operator changes only their own station", only_own_station or is_controller)
    proved require kept_own_station

    has_no_gaps = stations.all_changes(before.stations, ((net_id, id), _, station) => {
      station is not none and 0 <= id < stations.count_under(net_id)
    })

    tx.guard_rule("a net's stations are numbered from 0, with no gaps", has_no_gaps)

    only_own_messages = messages.all_changes(
      before.messages,
      ((net_id, _), old_message, message) => {
        now = message else return false
        stations.get((net_id, now.origin))?.operator_id == some(tx.user_id)
          and now.handoffs.is_empty()
          and (old_message.map(
            was => now == Message { ..was, is_withdrawn: true, revision: now.revision }
          ) else true)
      },
    )

    kept_own_messages = tx.keeps_rule(
      "an operator only logs or withdraws a message, at their own station",
      only_own_messages or is_controller,
    )
    proved require kept_own_messages

    keeps_addresses = messages.all_changes(before.messages, (_, old_message, message) => {
      was = old_message else return true
      message is some(now) and now.origin == was.origin and now.destination == was.destination
    })

    kept_messages = tx.keeps_rule(
      "a message is never deleted, readdressed or reworded",
      keeps_addresses and texts.all_old_rows(before.texts, _ => false),
    )
    proved require kept_messages

    moves_from_holder = messages.all_changes(before.messages, (_, old_message, message) => {
      now = message else return true
      was = old_message else return now.handoffs.is_empty()
      now.handoffs == was.handoffs or now.is_one_hop_past(was) or now.is_one_hop_back_from(was)
    })

    kept_one_holder =
      tx.keeps_rule("a message moves one hop at a time, from its holder", moves_from_holder)
    proved require kept_one_holder

    is_in_order = messages.all_changes(before.messages, ((net_id, _), old_message, message) => {
      (some(was), some(now)) = (old_message, message) else return true
      now.handoffs.size <= was.handoffs.size
        or traffic.objection(before.roster(net_id), before.messages_in(net_id), was, now.holder())
          is none
    })

    kept_order =
      tx.keeps_rule("a handoff is heard, by the fewest hops, and in its turn", is_in_order)
    proved require kept_order

    is_logged = messages.all_changes(before.messages, ((net_id, _), _, _) => {
      log.count_under(net_id) > before.log.count_under(net_id)
    })

    kept_log = tx.keeps_rule(
      "every change to a message is logged, and the log is never changed",
      is_logged and log.all_old_rows(before.log, _ => false),
    )
    proved require kept_log

    is_frozen = stations.all_changes(before.stations, ((net_id, _), _, _) => after.is_open(net_id))
      and messages.all_changes(before.messages, ((net_id, _), _, _) => after.is_open(net_id))
      and nets.all_changes(
        before.nets,
        (_, old_net, net) => old_net?.is_open != false or net?.is_open == true,
      )

    kept_closed = tx.keeps_rule("nothing in a closed net changes until it's reopened", is_frozen)
    proved require kept_closed
  }
}
