// What the server saves, and the rules that it follows. Rows are held in memory, and each change is
// synced to a log on disk before the reply is sent.
import server/members
import server/private_rows { Private }
import server/saved_state
import server/store
import ./invariants
import ./message { Message, MessageText }
import ./net { Call, LogEntry, Net, Topic }
import ./roles { Role }
import ./rules
import ./station { Station }

// A form shows the message that follows each `where`.
pub type UserName = Text
  where not it.is_blank() and it.char_count() <= 100, "Enter a name of up to 100 characters."

// A net's id, and then the number of one of its rows. That keeps each net's rows together.
pub type InNet = (Text, Int)

pub data StationIndexes {
  call_sign: store.Index<(Text, Text)>,
  operator: store.Index<(Text, Text)>,
}

// In one net, no two stations have the same call sign or the same operator.
pub StationIndexes is store.Indexes<InNet, Station> {
  fn add_keys(edit self, key: InNet, station: Station) {
    @call_sign.add_unique((key.0, station.call_sign().upper_ascii()))
    if station.operator_id is some(operator_id) { @operator.add_unique((key.0, operator_id)) }
  }
}

pub data LogIndexes { author: store.Index<(Text, Text)> }

pub LogIndexes is store.Indexes<InNet, LogEntry> {
  fn add_keys(edit self, key: InNet, entry: LogEntry) { @author.add((key.0, entry.author_id)) }
}

pub type State {
  // By user id. Show these to others, and not email addresses.
  pub names: store.Table<Text, UserName> = store.Table(),
  pub nets: store.Table<Text, Net> = store.Table(),  // by id
  pub stations: store.Table<InNet, Station, store.InMemory, StationIndexes> = store.Table(),
  pub messages: store.Table<InNet, Message> = store.Table(),
  pub log: store.Table<InNet, LogEntry, store.InMemory, LogIndexes> = store.Table(),

  // Each has its message's key, and is owned by its net. Only `access.message_text` can read one.
  pub texts: store.Table<InNet, Private<MessageText>> = store.Table(),
}

pub State is store.Tables

// The mutations and the rules that check them both call these two, so only their claims would
// notice a mistake in one.

pub fn State.roster(self, net_id: Str) -> List<Station> {
  claim if invariants.has_numbered_stations(self) {
    every id: Int { result.get(id) == @stations.row((net_id, id)) }
  }

  rows = @stations.all().under(net_id).to_list()
  spec ids = rows.map(row => row.0.1)
  prove rows.size == @stations.count_in(:under(net_id))
  prove every i in 1..rows.size { rows[i - 1].0 < rows[i].0 }
  prove every i in 1..ids.size { ids[i - 1] < ids[i] }
  prove if invariants.has_numbered_stations(self) {
    every i in 0..ids.size { ids[i] == i }
  } by {
    counts_up(ids)
  }

  rows.map(((_, station)) => station)
}

// The only way to put n different numbers from 0..n in order.
proof fn counts_up(ids: [Int]) {
  require every i in 1..ids.size { ids[i - 1] < ids[i] }
  require every id in ids { 0 <= id < ids.size }
  claim every i in 0..ids.size { ids[i] == i }

  prove every i in 0..ids.size { ids[i] >= i }
  prove every i in 0..ids.size { ids[ids.size - 1 - i] <= ids.size - 1 - i }
}

pub fn State.messages_in(self, net_id: Str) -> List<Message> {
  claim if invariants.has_numbered_messages(self) {
    every message: Message {
      result.has(message) == (@messages.row((net_id, message.number)) == some(message))
    }
  }

  claim if invariants.has_numbered_messages(self) { result.all_distinct(message => message.number) }

  rows = @messages.all().under(net_id).to_list()
  prove rows.all_distinct(row => row.0)
  prove if invariants.has_numbered_messages(self) {
    every i in 0..rows.size { rows[i].0.0 == net_id and rows[i].0.1 == rows[i].1.number }
  }

  rows.map(((_, message)) => message)
}

pub fn State.count_lines_by(self, net_id: Str, author_id: Str) -> Int {
  @log.count_by(it => it.author, (net_id, author_id))
}

pub fn State.next_line(self, net_id: Str) -> Int { @log.count_under(net_id) + 1 }

pub fn State.add_to_log(edit self, tx: saved_state.Tx, net_id: Str, topic: Topic, text: Str) {
  line = @next_line(net_id)
  @log.insert((net_id, line), LogEntry { at: tx.now, author_id: tx.user_id, topic, text })
}

// Logs what happened to a message, such as "was withdrawn".
pub fn State.log_event(edit self, tx: saved_state.Tx, key: InNet, event: Str) {
  @add_to_log(tx, key.0, :messages, "Message {key.1} {event}.")
}

pub fn State.add_call(edit self, net_id: Str, call: Call) {
  _ = @nets.update(net_id, net => net.calls.push(call))
}

pub fn State.remove_call(edit self, net_id: Str, number: Int) {
  _ = @nets.update(net_id, net => net.calls.retain(call => call.number != number))
}

// Saves a changed message, and logs what happened to it.
pub fn State.revise_message(
  edit self,
  tx: saved_state.Tx,
  key: InNet,
  take message: Message,
  event: Str,
) {
  @log_event(tx, key, event)
  message.revision += 1
  @messages.put(key, message)
}

// No station changes, so nobody is taken to hear anyone, and nor does any other message.
pub spec fn changes_only_message(before: State, after: State, key: InNet) -> Bool {
  after.messages.differs_only_at(before.messages, key)
    and identical(after.stations, before.stations)
}

pub spec fn changes_only_station(before: State, after: State, key: InNet) -> Bool {
  after.stations.differs_only_at(before.stations, key)
    and identical(after.messages, before.messages)
}

pub spec fn keeps_traffic(before: State, after: State) -> Bool {
  identical(after.stations, before.stations) and identical(after.messages, before.messages)
}

pub const database = saved_state.Database<State>.new()

// Users sign in with an email address that they've shown is theirs. Their session is in a cookie.
pub const store_options: saved_state.Options = saved_state.Options {
  members: members.Options {
    token_transport: :cookie,
    names: :confirmed_emails,
    // So that an admin who leaves can be removed by another. Any admin can then demote or disable
    // the rest, so say that in your README.
    top_role: Role.admin.rank(),
  },
}

pub State is saved_state.Stored {
  keeps_members = true
  keeps_jobs = true
  staff_role = Role.controller.rank()  // The lowest rank for an export that takes `Staff`.

  // This runs after every change, and nothing is saved if a rule is broken. Each `proved require`
  // has the prover show that no mutation can break that rule. state.tests breaks each on purpose.
  fn rules(before: State, after: State, edit tx: saved_state.Tx) {
    // A new table won't compile until it's listed here, as a reminder to give it rules.
    State { names, nets, stations: _, messages: _, log: _, texts: _ } = after
    is_controller = tx.role >= Role.controller.rank()

    only_own_name = names.all_changes(before.names, (member_id, _, _) => member_id == tx.user_id)
    tx.guard_rule("only a controller can set someone else's name", only_own_name or is_controller)

    kept_nets = tx.keeps_rule(
      "only a controller opens or changes a net, and none is deleted",
      nets.all_changes(before.nets, (_, _, net) => is_controller and net is not none),
    )
    proved require kept_nets

    kept_own_station = tx.keeps_rule(
      "an operator changes only their own station",
      is_controller or rules.changes_only_own_station(before, after, tx.user_id),
    )
    proved require kept_own_station

    kept_own_messages = tx.keeps_rule(
      "an operator only logs or withdraws a message, at their own station",
      is_controller or rules.only_logs_or_withdraws(before, after, tx.user_id),
    )
    proved require kept_own_messages

    kept_messages = tx.keeps_rule(
      "a message is never deleted, readdressed, redated or reworded",
      rules.keeps_messages(before, after),
    )
    proved require kept_messages

    kept_replies = tx.keeps_rule(
      "a reply goes back to the sender of a delivered message, and always answers that one",
      rules.keeps_replies(before, after),
    )
    proved require kept_replies

    kept_one_holder = tx.keeps_rule(
      "a message moves one hop at a time, from its holder",
      rules.moves_from_holder(before, after),
    )
    proved require kept_one_holder

    kept_order = tx.keeps_rule(
      "a hop is called only if it's heard, by the fewest hops, in its turn and on its frequency",
      rules.calls_in_order(before, after),
    )
    proved require kept_order

    kept_to_call = tx.keeps_rule(
      "a message moves forward only by the hop that's under way, which ends its call",
      rules.passes_as_called(before, after),
    )
    proved require kept_to_call

    kept_withdrawn = tx.keeps_rule(
      "a withdrawn message never changes again",
      rules.leaves_withdrawn_messages(before, after),
    )
    proved require kept_withdrawn

    kept_delivered = tx.keeps_rule(
      "a delivered message isn't withdrawn or given another urgency",
      rules.leaves_delivered_messages(before, after),
    )
    proved require kept_delivered

    kept_called = tx.keeps_rule(
      "a message that's under way changes only by being handed off",
      rules.leaves_called_messages(before, after),
    )
    proved require kept_called

    kept_revisions = tx.keeps_rule(
      "every change to a message raises its revision",
      rules.raises_revisions(before, after),
    )
    proved require kept_revisions

    kept_logged = tx.keeps_rule(
      "every change to a message is logged, in a line about that message",
      rules.logs_each_message(before, after),
    )
    proved require kept_logged

    kept_calls_logged = tx.keeps_rule(
      "a call has a line of its own in the log, and so does its end",
      rules.logs_each_call(before, after),
    )
    proved require kept_calls_logged

    kept_log = tx.keeps_rule(
      "a line of the log has its true author and time, and is never changed",
      rules.only_adds_signed_lines(before, after, tx.user_id, tx.now),
    )
    proved require kept_log

    kept_share = tx.keeps_rule(
      "an operator adds no more than their share of a net's log",
      is_controller or rules.keeps_to_share_of_log(before, after, tx.user_id),
    )
    proved require kept_share

    kept_closed = tx.keeps_rule(
      "nothing in a closed net changes until it's reopened",
      rules.leaves_closed_nets(before, after),
    )
    proved require kept_closed

    // No mutation can break what the first four invariants below test.
    if not tx.skips_proof {
      proved require if invariants.is_valid(before) { invariants.is_valid(after) }
    }
  }

  // These hold of every row, so a release also tests them on the rows that it starts with.
  fn invariants(before: State, after: State, edit checks: saved_state.Checks) {
    checks.guard_rule(
      "a net's stations are numbered from 0, with no gaps",
      invariants.numbers_stations(before, after),
    )

    checks.guard_rule(
      "a net's messages are numbered from 1 as they're logged, and keep their numbers",
      invariants.numbers_messages(before, after),
    )

    checks.guard_rule(
      "a hop that's under way is in an open net, of a waiting message, and to one of its stations",
      invariants.keeps_calls_recordable(before, after),
    )

    checks.guard_rule(
      "each hop that's under way has two stations and one of its net's frequencies to itself",
      invariants.keeps_calls_apart(before, after),
    )

    checks.guard_rule(
      "a call sign has no spaces around it",
      invariants.trims_call_signs(before, after),
    )
    checks.guard_rule(
      "a side frequency is trimmed, and differs from its net's other frequencies",
      invariants.keeps_frequencies_distinct(before, after),
    )
    checks.guard_rule(
      "a tick or a message names only stations of its own net",
      invariants.names_known_stations(before, after),
    )
  }
}
