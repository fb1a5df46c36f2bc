// These tests break each rule in `State.rules` on purpose. The mutations never do, so nothing else
// would notice if a rule were weakened or removed.
import ../share/urgency { Urgency }
import ./message { Handoff }
import ./net { NetDetails, SideFrequencies }
import ./station { StationDetails }

const drill = Net {
  details: NetDetails { name: "Drill", frequency: "" },
  opened_at: Moment.epoch(),
}

fn station_for(operator_id: Str) -> Station {
  Station { details: StationDetails { call_sign: "K7{operator_id}", location: "" }, operator_id }
}

const cots = Message {
  number: 1,
  origin: 0,
  destination: 2,
  urgency: :routine,
  logged_at: Moment.epoch(),
}

// The stations 0, 1 and 2 are Ann's, Bo's and Cy's. Ann has a message for Cy, which has to go
// through Bo. Ann hears both of the others.
fn sample_state(first: Message = cots) -> State {
  var sample = State {}
  sample.nets.insert("drill", drill)
  sample.stations.insert(("drill", 0), Station { ..station_for("ann"), hears: [1, 2] })
  sample.stations.insert(("drill", 1), Station { ..station_for("bo"), hears: [0] })
  sample.stations.insert(("drill", 2), Station { ..station_for("cy"), hears: [1] })
  sample.messages.insert(("drill", 1), first)
  sample.texts.insert(("drill", 1), Private("drill", "Send cots"))
  sample.log.insert(("drill", 1), LogEntry {
    at: Moment.epoch(),
    author_id: "cora",
    topic: :net,
    text: "Open.",
  })

  sample.nets.insert("closed", Net { ..drill, is_open: false })
  sample
}

test "a net has only its own stations and messages, even if another's id begins with its own" {
  var db = sample_state()
  db.stations.insert(("drill2", 0), station_for("di"))
  db.messages.insert(("drill2", 1), Message { ..cots, urgency: :emergency })
  expect db.roster("drill").map(station => Text(station.call_sign())) == ["K7ann", "K7bo", "K7cy"]
  expect db.messages_in("drill") == [cots]
  expect db.roster("dril") == [] and db.messages_in("dril") == []
}

// Returns the rule that this edit of the sample breaks, or "" if there's none. Cora is a
// controller, and anyone else is an operator.
fn broken_by(user_id: Str, is_logged: Bool = true, make_edit: fn(edit State)) -> Text {
  broken_in(sample_state(), user_id, is_logged: is_logged, make_edit)
}

fn broken_in(
  before: State,
  user_id: Str,
  is_logged: Bool = true,
  make_edit: fn(edit State),
) -> Text {
  role = if user_id == "cora" { Role.controller } else { :operator }
  var after = copy before, tx = saved_state.fake_tx(user_id, Moment.epoch(), role.rank())
  make_edit(edit after)
  if is_logged {
    for key in after.messages.all().keys() {
      is_call_changed =
        before.nets.get(key.0)?.call_of(key.1) != after.nets.get(key.0)?.call_of(key.1)
      if after.messages.get(key) != before.messages.get(key) or is_call_changed {
        after.add_to_log(tx, key.0, :messages, "Message {key.1} was changed.")
      }
    }
  }

  saved_state.run_rules(before, after, edit tx)
  if tx.broken_rule is some(rule) { "{rule.text()}" } else { "" }
}

// Returns the rule that's broken if a controller turns the first message from `was` into `now`.
fn broken_by_revising(was: Message, now: Message) -> Text {
  revised = Message { ..now, revision: was.revision + 1 }
  broken_in(sample_state(first: was), "cora", db => db.messages.put(("drill", 1), revised))
}

test "only a controller can set someone else's name" {
  expect broken_by(each("ann", "cora"), db => db.names.put("ann", "Ann")) == ""
  expect broken_by("bo", db => db.names.put("ann", "Ann")).contains("someone else's name")
}

test "only a controller opens or changes a net, and none is deleted" {
  expect broken_by("cora", db => db.nets.put("another", drill)) == ""
  expect broken_by("ann", db => db.nets.put("another", drill)).contains("opens or changes a net")
  expect broken_by("cora", db => db.nets.remove("drill")).contains("none is deleted")
}

test "an operator changes only their own station" {
  signed_off = Station { ..station_for("ann"), is_on_air: false }
  expect broken_by(each("ann", "cora"), db => db.stations.put(("drill", 0), signed_off)) == ""
  expect broken_by("bo", db => db.stations.put(("drill", 0), signed_off)).contains("their own")

  dis = station_for("di")
  expect broken_by("di", db => db.stations.put(("drill", 3), dis)) == ""
  expect broken_by("di", db => db.stations.put(("drill", 0), dis)).contains("their own")
  expect broken_by("ann", db => db.stations.put(("drill", each(0, 3)), dis)).contains("their own")
}

test "a net's stations are numbered from 0, with no gaps" {
  dis = station_for("di")
  expect broken_by("cora", db => db.stations.put(("drill", each(-1, 4)), dis)).contains("no gaps")
  expect broken_by("cora", db => db.stations.remove(("drill", 1))).contains("no gaps")
}

test "a net's messages are numbered from 1 as they're logged, and keep their numbers" {
  expect broken_by("cora", db => db.messages.put(("drill", 2), Message { ..cots, number: 2 })) == ""
  (key, number) = each((2, 1), (2, 3), (3, 3), (0, 0), (1, 2))
  misnumbered = Message { ..cots, number, revision: 1 }
  expect broken_by("cora", db => db.messages.put(("drill", key), misnumbered))
    .contains("keep their numbers")
}

test "no two stations in a net share a call sign, however it's written, or an operator" {
  (stations, dis) = (sample_state().stations, station_for("di"))
  same_sign = Station { ..dis, details: StationDetails { call_sign: "k7ANN", location: "" } }
  expect not stations.has_conflict(("drill", 3), dis)
  expect stations.has_conflict(("drill", 3), each(same_sign, Station { ..dis, operator_id: "ann" }))
  expect not stations.has_conflict(("other", 0), station_for("ann"))

  padded = Station { ..dis, details: StationDetails { call_sign: "K7ann ", location: "" } }
  expect broken_by("cora", db => db.stations.put(("drill", 3), padded)).contains("no spaces")
}

test "a side frequency is trimmed, and differs from its net's other frequencies" {
  sides: SideFrequencies = ["Tac 1", each("Tac 2 ", "tac 1", "MAIN")]
  details = NetDetails { name: "Drill", frequency: "Main", side_frequencies: sides }
  expect broken_by("cora", db => db.nets.put("drill", Net { ..drill, details }))
    .contains("a side frequency is trimmed")
}

test "a tick or a message names only stations of its own net" {
  ticking = Station { ..station_for("ann"), hears: [1, each(-1, 0, 3)] }
  expect broken_by("ann", db => db.stations.put(("drill", 0), ticking)).contains("its own net")

  second = Message { ..cots, number: 2 }
  astray = each(Message { ..second, origin: 3 }, Message { ..second, destination: 3 })
  expect broken_by("cora", db => db.messages.put(("drill", 2), astray)).contains("its own net")
}

test "an operator only logs or withdraws a message, at their own station" {
  second = Message { ..cots, number: 2 }
  expect broken_by(each("ann", "cora"), db => db.messages.put(("drill", 2), second)) == ""
  expect broken_by("bo", db => db.messages.put(("drill", 2), second)).contains("an operator")

  (withdrawn, raised) = (
    Message { ..cots, is_withdrawn: true, revision: 1 },
    Message { ..cots, urgency: :emergency, revision: 1 },
  )
  expect broken_by("ann", db => db.messages.put(("drill", 1), withdrawn)) == ""
  expect broken_by("bo", db => db.messages.put(("drill", 1), withdrawn)).contains("an operator")
  expect broken_by("ann", db => db.messages.put(("drill", 1), raised)).contains("an operator")
}

test "a message is never deleted, readdressed, redated or reworded" {
  readdressed = each(Message { ..cots, origin: 1 }, Message { ..cots, destination: 1 })
  expect broken_by("cora", db => db.messages.put(("drill", 1), readdressed)).contains("readdressed")
  expect broken_by("cora", db => db.messages.remove(("drill", 1))).contains("never deleted")
  expect broken_by("cora", db => db.texts.put(("drill", 1), Private("drill", "No")))
    .contains("reworded")
  expect broken_by("cora", db => db.texts.remove(("drill", 1))).contains("reworded")
  expect broken_by_revising(cots, Message { ..cots, logged_at: Moment.epoch() + 1s })
    .contains("redated")
}

test "a text is only saved along with its new message" {
  text: Private<MessageText> = Private("drill", "Send water")
  expect broken_by("bo", db => db.texts.put(("drill", 2), text)).contains("reworded")
  expect broken_by("ann", db => {
    db.messages.put(("drill", 2), Message { ..cots, number: 2 })
    db.texts.put(("drill", 2), text)
  }) == ""

  var textless = sample_state()
  textless.messages.insert(("drill", 2), Message { ..cots, number: 2 })
  expect broken_in(textless, "cora", db => db.texts.put(("drill", 2), text)).contains("reworded")
}

fn after_hops(hops: [(Int, Int)]) -> Message {
  Message {
    ..cots,
    revision: 1,
    handoffs: hops.map(((sender, receiver)) => Handoff { sender, receiver, at: Moment.epoch() }),
  }
}

test "a reply goes back to the sender of a delivered message, and always answers that one" {
  delivered = sample_state(first: after_hops([(0, 1), (1, 2)]))
  reply = Message { ..cots, number: 2, origin: 2, destination: 0, reply_to: 1 }
  expect broken_in(delivered, "cy", db => db.messages.put(("drill", 2), reply)) == ""
  expect broken_by("cy", db => db.messages.put(("drill", 2), reply)).contains("a reply goes back")

  astray = each(
    Message { ..reply, origin: 1 },
    Message { ..reply, destination: 1 },
    Message { ..reply, reply_to: 2 },
  )
  expect broken_in(delivered, "cora", db => db.messages.put(("drill", 2), astray))
    .contains("a reply goes back")
}

test "which message a reply answers never changes" {
  (was, now): (Int?, Int?) = each((none, some(2)), (some(2), none), (some(2), some(3)))
  expect broken_by_revising(Message { ..cots, reply_to: was }, Message { ..cots, reply_to: now })
    .contains("always answers that one")
}

// Returns the sample with a call of the first message.
fn calling_state(first: Message = cots, to: Int = 1) -> State {
  var sample = sample_state(first: first)
  sample.add_call("drill", Call { number: 1, receiver: to, line: 1 })
  sample
}

// Returns the rule that's broken if a controller ends the call, and saves the first message.
fn broken_by_recording(before: State, now: Message) -> Text {
  broken_in(before, "cora", db => {
    db.nets.put("drill", drill)
    db.messages.put(("drill", 1), Message { ..now, revision: 9 })
  })
}

fn broken_by_calling(before: State, receiver: Int) -> Text {
  broken_in(before, "cora", db => db.add_call("drill", Call { number: 1, receiver, line: 2 }))
}

test "a message moves one hop at a time, from its holder" {
  expect broken_by_recording(calling_state(), after_hops([(0, 1)])) == ""
  wrong = each(after_hops([(2, 1)]), after_hops([(0, 1), (1, 2)]), after_hops([(0, 1), (0, 1)]))
  expect broken_by("cora", db => db.messages.put(("drill", 1), wrong)).contains("from its holder")
  expect broken_by("cora", db => db.messages.put(("drill", 2), after_hops([(0, 1)])))
    .contains("from its holder")
}

test "a hop is called only if it's heard, and none is under way on the main frequency" {
  expect broken_by_calling(sample_state(), 1) == ""
  expect broken_by_calling(sample_state(), 2).contains("it's heard")
  expect broken_by_calling(calling_state(), 1).contains("a hop is called only if")
}

test "a call that's heard is still refused if it's the long way, or out of turn" {
  var direct = sample_state()
  _ = direct.stations.update(("drill", 2), cys => cys.set_heard(0, true))
  expect broken_by_calling(direct, 1).contains("fewest hops")

  (urgency, rule) = each(
    (Urgency.routine, ""),
    (
      Urgency.welfare,
      "a hop is called only if it's heard, by the fewest hops, in its turn and on its frequency",
    ),
  )
  var busy = sample_state()
  busy.messages.insert(("drill", 2), Message { ..cots, number: 2, urgency })
  expect broken_by_calling(busy, 1) == rule
}

const on_tac_1 = Call { number: 1, receiver: 1, line: 1, side: "Tac 1" }

// The first message is under way on Tac 1. The second is at Cy's station for Di's, which is 3, and
// those two hear each other.
fn state_with_sides() -> State {
  var sample = sample_state()
  details = NetDetails { ..drill.details, side_frequencies: ["Tac 1", "Tac 2", "Tac 3"] }
  sample.nets.put("drill", Net { ..drill, details, calls: [on_tac_1] })
  sample.stations.put(("drill", 2), Station { ..station_for("cy"), hears: [1, 3] })
  sample.stations.insert(("drill", 3), Station { ..station_for("di"), hears: [2] })
  sample.messages.insert(("drill", 2), Message { ..cots, number: 2, origin: 2, destination: 3 })
  sample
}

test "a hop is called only on the first side frequency that's free" {
  second = Call { number: 2, receiver: 3, line: 2, side: "Tac 2" }
  expect broken_in(state_with_sides(), "cora", db => db.add_call("drill", second)) == ""
  sides: List<Text?> = [none, "Tac 1", "Tac 3"]
  for side in sides {
    expect broken_in(state_with_sides(), "cora", db => db.add_call("drill", Call {
      ..second,
      side,
    })).contains("on its frequency")
  }
}

test "each hop that's under way has two stations and one of its net's frequencies to itself" {
  var before = state_with_sides()
  before.messages.insert(("drill", 3), Message { ..cots, number: 3, origin: each(0, 1) })
  second = Call { number: 2, receiver: 3, line: 2, side: "Tac 2" }
  for call in [
    copy second,
    Call { ..second, receiver: 0 },
    Call { ..second, receiver: 1 },
    Call { ..second, number: 1 },
    Call { ..second, number: 3 },
    Call { ..second, side: "Tac 1" },
    Call { ..second, side: "Tac 4" },
  ] {
    var after = copy before
    after.add_call("drill", call)
    expect invariants.keeps_calls_apart(before, after) == (call == second)
  }

  expect broken_in(before, "cora", db => db.nets.put("drill", Net { ..drill, calls: [on_tac_1] }))
    .contains("one of its net's frequencies")
}

test "a message moves forward only by the hop that's under way, which ends its call" {
  passed = after_hops([(0, 1)])
  var other_called = sample_state()
  other_called.messages.insert(("drill", 2), Message { ..cots, number: 2 })
  other_called.add_call("drill", Call { number: 2, receiver: 1, line: 1 })
  for before in [sample_state(), calling_state(to: 2), other_called] {
    expect broken_by_recording(before, passed).contains("moves forward only")
  }

  expect broken_in(calling_state(), "cora", db => db.messages.put(("drill", 1), passed))
    .contains("ends its call")
}

test "a hop that's under way is in an open net, of a waiting message, and to one of its stations" {
  (before, call) = (calling_state(), Call { number: 1, receiver: 1, line: 2 })
  expect invariants.keeps_calls_recordable(State {}, before)

  var after = copy before
  match each(0..5) {
    0 => after.nets.put("drill", Net { ..drill, calls: [call], is_open: false })
    1 => after.nets.put("drill", Net { ..drill, calls: [Call { ..call, number: 2 }] })
    2 => after.nets.put("drill", Net { ..drill, calls: [Call { ..call, receiver: 3 }] })
    3 => after.messages.put(("drill", 1), Message { ..cots, is_withdrawn: true })
    else => after.messages.put(("drill", 1), after_hops([(0, 1), (1, 2)]))
  }

  expect not invariants.keeps_calls_recordable(before, after)
}

test "a message that's under way changes only by being handed off" {
  relayed = after_hops([(0, 1)])
  (before, rule) = (calling_state(first: relayed, to: 0), "only by being handed off")
  sent_back = after_hops([(0, 1), (1, 0)])
  expect broken_by_recording(before, sent_back) == ""

  // Nor can that be slipped in with the end of its call, or with the start.
  changed = each(
    cots,
    Message { ..relayed, is_withdrawn: true },
    Message { ..relayed, urgency: :priority },
    Message { ..sent_back, urgency: :priority },
  )
  expect broken_by_recording(before, changed).contains(rule)
  raised = Message { ..cots, urgency: :priority, revision: 1 }
  expect broken_in(calling_state(), "cora", db => db.messages.put(("drill", 1), raised))
    .contains(rule)
  expect broken_by("cora", db => {
    db.add_call("drill", Call { number: 1, receiver: 1, line: 2 })
    db.messages.put(("drill", 1), raised)
  }).contains(rule)
}

test "a call has a line of its own in the log, and so does its end" {
  rule = "a call has a line of its own"
  expect broken_in(calling_state(), "cora", db => db.remove_call("drill", 1)) == ""
  expect broken_in(calling_state(), "ann", db => db.remove_call("drill", 1))
    .contains("only a controller")
  expect broken_in(calling_state(), "cora", is_logged: false, db => db.remove_call("drill", 1))
    .contains(rule)

  misplaced = Call { number: 1, receiver: 1, line: each(1, 3) }
  expect broken_by("cora", db => db.add_call("drill", misplaced)).contains(rule)
}

test "only the last handoff is taken back, and none is rewritten" {
  (relayed, delivered) = (after_hops([(0, 1)]), after_hops([(0, 1), (1, 2)]))
  expect broken_by_revising(delivered, relayed) == ""
  wrong = each(
    cots,
    after_hops([(1, 2)]),
    after_hops([(0, 1), (1, 0)]),
    after_hops([(0, 1), (1, 2), (2, 0)]),
  )
  expect broken_by_revising(delivered, wrong).contains("from its holder")
}

test "a withdrawn message never changes again" {
  relayed = after_hops([(0, 1)])
  withdrawn = Message { ..relayed, is_withdrawn: true }
  expect broken_by_revising(relayed, withdrawn) == ""
  changed = each(
    relayed,
    Message { ..withdrawn, urgency: :emergency },
    Message { ..withdrawn, handoffs: [] },
  )
  expect broken_by_revising(withdrawn, changed).contains("a withdrawn message")
}

test "a delivered message isn't withdrawn or given another urgency" {
  (relayed, delivered) = (after_hops([(0, 1)]), after_hops([(0, 1), (1, 2)]))
  last_hop = calling_state(first: relayed, to: 2)
  expect broken_by_recording(last_hop, delivered) == ""

  // Nor can that be slipped in with the delivery, or with taking it back.
  (before, now) = each(
    (sample_state(first: delivered), delivered),
    (last_hop, delivered),
    (sample_state(first: delivered), relayed),
  )
  changed = each(Message { ..now, is_withdrawn: true }, Message { ..now, urgency: :emergency })
  expect broken_by_recording(before, changed).contains("a delivered message")
}

test "an operator can't withdraw a message that has left their station" {
  relayed = after_hops([(0, 1)])
  withdrawn = Message { ..relayed, is_withdrawn: true, revision: 2 }
  expect broken_in(
    sample_state(first: relayed),
    each("ann", "bo"),
    db => db.messages.put(("drill", 1), withdrawn),
  ).contains("an operator")
}

test "an operator can't record a handoff" {
  expect broken_by("ann", db => db.messages.put(("drill", 1), after_hops([(0, 1)])))
    .contains("an operator")
}

test "every change to a message is logged, and the log is never changed" {
  raised = Message { ..cots, urgency: :emergency, revision: 1 }
  expect broken_by("cora", db => db.messages.put(("drill", 1), raised)) == ""
  expect broken_by("cora", is_logged: false, db => db.messages.put(("drill", 1), raised))
    .contains("is logged")
  expect broken_by("cora", db => db.log.remove(("drill", 1))).contains("never changed")
  expect broken_by("cora", db => _ = db.log.update(("drill", 1), entry => { entry.text = "" }))
    .contains("never changed")
}

fn by_cora(text: Str) -> LogEntry {
  LogEntry { at: Moment.epoch(), author_id: "cora", topic: :messages, text }
}

// Returns the rule that's broken if a change to the messages 1 and 2 adds just these lines.
fn broken_by_logging(net_id: Str, lines: [Str]) -> Text {
  var before = sample_state()
  before.nets.insert("other", drill)
  before.log.insert(("drill", 2), by_cora("Message 1 was logged."))
  broken_in(before, "cora", is_logged: false, db => {
    db.messages.put(("drill", 1), Message { ..cots, urgency: :emergency, revision: 1 })
    db.messages.put(("drill", 2), Message { ..cots, number: 2 })
    for line in lines {
      db.log.insert((net_id, db.log.count_under(net_id) + 1), by_cora(line))
    }
  })
}

test "each message that changes needs a new line of its own, in its own net" {
  (first, second) = ("Message 1 was changed.", "Message 2 was logged.")
  expect broken_by_logging("drill", [first, second]) == ""
  expect broken_by_logging("other", [first, second]).contains("about that message")
  expect broken_by_logging("drill", [each(first, second)]).contains("about that message")
  wrong = each(second, "Message 12 was changed.", "K7A checked in.")
  expect broken_by_logging("drill", [wrong, second]).contains("about that message")
}

test "a line of the log has its true author and time" {
  line = by_cora("K7A signed off.")
  expect broken_by("cora", db => db.log.put(("drill", 2), line)) == ""
  expect broken_by("ann", db => db.log.put(("drill", 2), line)).contains("true author")
  expect broken_by("cora", db => db.log.put(("drill", 2), LogEntry { ..line, at: line.at + 1s }))
    .contains("author and time")
}

fn add_lines(edit db: State, net_id: Str, author_id: Str, count: Int) {
  line = LogEntry { at: Moment.epoch(), author_id, topic: :stations, text: "K7A signed off." }
  for _ in 0..count {
    db.log.insert((net_id, db.log.count_under(net_id) + 1), line)
  }
}

test "an operator adds no more than their share of a net's log" {
  var before = sample_state()
  before.nets.insert("other", drill)
  for author_id in ["ann", "cora"] { add_lines(edit before, "drill", author_id, 399) }
  expect broken_in(before, "ann", db => add_lines(edit db, "drill", "ann", 1)) == ""
  expect broken_in(before, "ann", db => add_lines(edit db, "drill", "ann", 2))
    .contains("their share")

  (net_id, author_id) = each(("other", "ann"), ("drill", "bo"), ("drill", "cora"))
  expect broken_in(before, author_id, db => add_lines(edit db, net_id, author_id, 2)) == ""
}

test "a closed net's log takes no line after the one that closes it" {
  expect broken_by("cora", db => db.log.put(("closed", 1), by_cora("Late."))).contains("closed net")
  expect broken_by("cora", db => {
    db.nets.put("drill", Net { ..drill, is_open: false })
    db.log.put(("drill", 2), by_cora("The net closed."))
  }) == ""
}

test "nothing in a closed net changes until it's reopened" {
  renamed = Net { ..drill, details: NetDetails { name: "New", frequency: "" }, is_open: false }
  expect broken_by("cora", db => db.nets.put("closed", drill)) == ""
  expect broken_by("cora", db => db.nets.put("closed", renamed)).contains("closed net")
  expect broken_by("cora", db => db.stations.put(("closed", 0), station_for("di")))
    .contains("closed net")
  expect broken_by("cora", db => {
    db.nets.put("drill", Net { ..drill, is_open: false })
    db.messages.put(("drill", 1), Message { ..cots, urgency: :emergency, revision: 1 })
  }).contains("closed net")
}

test "every change to a message raises its revision" {
  raised = Message { ..cots, urgency: :emergency }
  expect broken_by("cora", db => db.messages.put(("drill", 1), raised)).contains("its revision")
}
