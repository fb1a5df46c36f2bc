// Who may see and do what. Queries and mutations get their rows from these functions, and don't
// test the user themselves. Those that are only for controllers take a `Staff`.
import calls
import server/backend { User }
import server/private_rows
import ./message { Message }
import ./net { Call, LogEntry, Net, max_lines_per_operator }
import ./roles { Role }
import ./state { InNet, State }
import ./station { Station, StationId }

pub fn is_controller(user: User) -> Bool { user.role >= Role.controller.rank() }

// ## What everyone who is signed in may see

pub fn nets(db: State) -> List<(Text, Net)> { db.nets.all().reversed().to_list() }

pub fn net(db: State, net_id: Str) -> Net {
  db.nets.get(net_id) else fail calls.not_found("There's no such net.")
}

pub fn roster(db: State, net_id: Str) -> List<Station> {
  _ = net(db, net_id)
  db.roster(net_id)
}

pub fn station(db: State, net_id: Str, id: StationId) -> Station {
  db.stations.get((net_id, id)) else fail calls.not_found("This net has no such station.")
}

pub fn station_of(db: State, net_id: Str, operator_id: Str) -> (StationId, Station)? {
  ((_, id), found) = try db.stations.find(it => it.operator, (net_id, operator_id))
  (id, found)
}

pub fn messages(db: State, net_id: Str) -> List<Message> { db.messages_in(net_id) }

pub fn message(db: State, net_id: Str, number: Int) -> Message {
  db.messages.get((net_id, number)) else fail calls.not_found("This net has no such message.")
}

pub fn log(db: State, net_id: Str) -> List<(InNet, LogEntry)> {
  _ = net(db, net_id)
  db.log.all().under(net_id).to_list()
}

// ## What only some may see

// Returns none unless the user is a controller, or works a station that the message has been at.
pub fn message_text(db: State, user: User, net_id: Str, number: Int) -> Text? {
  claim if result is not none and user.role < Role.controller.rank() {
    any id: Int {
      db.stations.row((net_id, id))?.operator_id == some(user.id)
        and db.messages.row((net_id, number))?.has_been_at(id) == true
    }
  }

  if not is_controller(user) {
    (own_id, _) = try station_of(db, net_id, user.id)
    if not (try db.messages.get((net_id, number))).has_been_at(own_id) { return none }
  }

  stored = try db.texts.get((net_id, number))
  Text(try stored.read(private_rows.read_as(net_id)))
}

// ## Who may change what

pub fn check_open(db: State, net_id: Str) {
  if not net(db, net_id).is_open {
    fail calls.invalid("This net has closed. A controller can reopen it.")
  }
}

// Refuses a request that a call is in the way of, and names its hop.
pub fn check_no_call(db: State, net_id: Str, in_the_way: Call?) {
  call = in_the_way else return
  stations = roster(db, net_id)
  (sender, receiver) =
    (stations[message(db, net_id, call.number).holder()], stations[call.receiver])
  hop = "Message {call.number} is under way from {sender.call_sign()} to {receiver.call_sign()}"
  on_side: Text = if call.side is some(name) { " on {name}" } else { "" }
  fail calls.invalid("{hop}{on_side}. A controller has to end the call first.")
}

// To work a station is to speak for it in the app.
fn may_work(user: User, worked: Station) -> Bool {
  is_controller(user) or worked.operator_id == some(user.id)
}

pub spec fn is_free_to_work(db: State, user: User, net_id: Str, id: StationId) -> Bool {
  db.nets.row(net_id)?.is_open == some(true)
    and db.stations.row((net_id, id)) is some(worked)
    and (user.role >= Role.controller.rank() or worked.operator_id == some(user.id))
}

pub fn station_to_work(db: State, user: User, net_id: Str, id: StationId) -> Station {
  claim succeeds == is_free_to_work(db, user, net_id, id)

  check_open(db, net_id)
  found = station(db, net_id, id)
  if not may_work(user, found) {
    fail calls.forbidden("Only that station's operator or a controller can do that.")
  }

  found
}

pub spec fn has_line_left(db: State, user: User, net_id: Str) -> Bool {
  user.role >= Role.controller.rank() or db.count_lines_by(net_id, user.id) < 400
}

// A mutation that an operator can call asks this before it adds a line to the log.
pub fn check_line_left(db: State, user: User, net_id: Str) {
  claim succeeds == has_line_left(db, user, net_id)

  if not is_controller(user) and db.count_lines_by(net_id, user.id) >= max_lines_per_operator {
    fail calls.forbidden(
      "You've made {max_lines_per_operator} entries in this net's log, so ask a controller to do this."
    )
  }
}

// Returns why the user may not withdraw this message, or none if they may.
pub fn withdrawal_refusal(db: State, user: User, net_id: Str, withdrawn: Message) -> Str? {
  if is_controller(user) { return none }
  if not may_work(user, station(db, net_id, withdrawn.origin)) {
    return "Only its sender or a controller can withdraw a message."
  }

  if withdrawn.handoffs.is_empty() {
    none
  } else {
    "It has left your station, so ask a controller."
  }
}

pub fn check_may_withdraw(db: State, user: User, net_id: Str, number: Int) {
  if withdrawal_refusal(db, user, net_id, message(db, net_id, number)) is some(reason) {
    fail calls.forbidden(reason)
  }
}

// What one person may do in one net. The page goes by this, and doesn't test roles itself.
pub data Standing {
  own_station: StationId?,
  may_check_in: Bool = false,
  may_work: List<StationId> = [],
  may_direct: Bool = false,
  may_reopen: Bool = false,
}

pub fn standing(db: State, user: User, net_id: Str) -> Standing {
  own_station = station_of(db, net_id, user.id).map(((id, _)) => id)
  if not net(db, net_id).is_open {
    return Standing { own_station, may_reopen: is_controller(user) }
  }

  var worked = List<StationId>()
  for id, listed in roster(db, net_id) {
    if may_work(user, listed) { worked.push(id) }
  }

  Standing {
    own_station,
    may_check_in: own_station is none,
    may_work: worked,
    may_direct: is_controller(user),
  }
}
