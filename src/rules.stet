// The tests that `State.rules` makes of every change. Each compares the State before and after it.
import ./message { Message }
import ./net { Call, max_lines_per_operator }
import ./state { State }
import ./traffic

// ## What an operator may change

pub fn changes_only_own_station(before: State, after: State, user_id: Str) -> Bool {
  after.stations.all_changes(before.stations, (_, old_station, station) => {
    station?.operator_id == some(user_id)
      and (old_station is none or old_station?.operator_id == some(user_id))
  })
}

pub fn only_logs_or_withdraws(before: State, after: State, user_id: Str) -> Bool {
  after.messages.all_changes(before.messages, ((net_id, _), old_message, message) => {
    now = message else return false
    origin = after.stations.get((net_id, now.origin)) else return false
    if origin.operator_id != some(user_id) or not now.handoffs.is_empty() { return false }

    was = old_message else return true
    now == Message { ..was, is_withdrawn: true, revision: now.revision }
  })
}

// ## How a message moves

pub fn keeps_messages(before: State, after: State) -> Bool {
  keeps_headings = after.messages.all_changes(before.messages, (_, old_message, message) => {
    was = old_message else return true
    now = message else return false
    now.origin == was.origin
      and now.destination == was.destination
      and now.logged_at == was.logged_at
  })

  // A text can only be saved along with its new message.
  keeps_headings and after.texts.all_changes(before.texts, (key, old_text, _) => {
    old_text is none and not before.messages.has(key) and after.messages.has(key)
  })
}

pub fn leaves_withdrawn_messages(before: State, after: State) -> Bool {
  after.messages.all_old_rows(before.messages, was => not was.is_withdrawn)
}

// A controller who takes back a delivery can then do either, in another change.
pub fn leaves_delivered_messages(before: State, after: State) -> Bool {
  after.messages.all_changes(before.messages, (_, old_message, message) => {
    (some(was), some(now)) = (old_message, message) else return true
    if was.holder() != was.destination and now.holder() != now.destination { return true }
    not now.is_withdrawn and now.urgency == was.urgency
  })
}

pub fn raises_revisions(before: State, after: State) -> Bool {
  after.messages.all_changes(before.messages, (_, old_message, message) => {
    (some(was), some(now)) = (old_message, message) else return true
    now.revision > was.revision
  })
}

pub fn moves_from_holder(before: State, after: State) -> Bool {
  after.messages.all_changes(before.messages, (_, old_message, message) => {
    now = message else return true
    was = old_message else return now.handoffs.is_empty()
    now.handoffs == was.handoffs or now.is_one_hop_past(was) or now.is_one_hop_back_from(was)
  })
}

// Nothing is ever readdressed, so a reply stays the way that it's checked here.
pub fn keeps_replies(before: State, after: State) -> Bool {
  after.messages.all_changes(before.messages, ((net_id, _), old_message, message) => {
    now = message else return true
    if old_message is some(was) { return now.reply_to == was.reply_to }

    number = now.reply_to else return true
    original = before.messages.get((net_id, number)) else return false
    original.holder() == original.destination
      and (now.origin, now.destination) == (original.destination, original.origin)
  })
}

// ## Calls

pub fn calls_in_order(before: State, after: State) -> Bool {
  after.nets.all_changes(before.nets, (net_id, old_net, net) => {
    now = net else return true
    was = old_net else return now.calls.is_empty()
    if now.calls.all(call => was.calls.has(call)) { return true }

    begun = now.calls[now.calls.size - 1]
    message = before.messages.get((net_id, begun.number)) else return false
    roster = before.roster(net_id)
    uncalled = traffic.uncalled(before.messages_in(net_id), was.calls)
    now.calls[..now.calls.size - 1] == was.calls
      and was.calls.all(call => call.side is not none)
      and begun.side == traffic.side_for(roster, was, message, begun.receiver)
      and traffic.objection(roster, uncalled, message, begun.receiver) is none
  })
}

fn call_of(db: State, net_id: Str, number: Int) -> Call? {
  (try db.nets.get(net_id)).call_of(number)
}

pub fn passes_as_called(before: State, after: State) -> Bool {
  after.messages.all_changes(before.messages, ((net_id, number), old_message, message) => {
    (some(was), some(now)) = (old_message, message) else return true
    if now.handoffs.size <= was.handoffs.size { return true }
    call = call_of(before, net_id, number) else return false
    call.receiver == now.holder() and call_of(after, net_id, number) is none
  })
}

pub fn leaves_called_messages(before: State, after: State) -> Bool {
  after.messages.all_changes(before.messages, ((net_id, number), old_message, message) => {
    (some(was), some(now)) = (old_message, message) else return true
    if call_of(after, net_id, number) is not none { return false }
    if call_of(before, net_id, number) is none { return true }
    now.handoffs.size > was.handoffs.size
      and (now.urgency, now.is_withdrawn) == (was.urgency, was.is_withdrawn)
  })
}

// ## The record

pub fn logs_each_message(before: State, after: State) -> Bool {
  after.messages.all_changes(before.messages, ((net_id, number), _, _) => {
    has_new_line_about(before, after, net_id, number)
  })
}

// No line is ever removed. So a call that's known by a new one can't be taken for an earlier call.
pub fn logs_each_call(before: State, after: State) -> Bool {
  after.nets.all_changes(before.nets, (net_id, old_net, net) => {
    (some(was), some(now)) = (old_net, net) else return true
    logs_ends = was.calls.all(call => {
      now.calls.has(call) or has_new_line_about(before, after, net_id, call.number)
    })

    logs_ends and now.calls.all(call => {
      was.calls.has(call)
        or (not before.log.has((net_id, call.line))
          and after.log.get((net_id, call.line)) is some(line)
          and line.text.starts_with("Message {call.number} "))
    })
  })
}

fn has_new_line_about(before: State, after: State, net_id: Str, number: Int) -> Bool {
  // The last space keeps a line about message 12 from counting for message 1.
  opening: Text = "Message {number} "
  not after.log.all_changes(before.log, (key, _, entry) => {
    not (key.0 == net_id and entry is some(line) and line.text.starts_with(opening))
  })
}

pub fn only_adds_signed_lines(before: State, after: State, user_id: Str, now: Moment) -> Bool {
  after.log.all_changes(before.log, (_, old_entry, entry) => {
    old_entry is none and entry is some(line) and line.author_id == user_id and line.at == now
  })
}

// Every change to a message is logged, so this limits an operator's messages too.
pub fn keeps_to_share_of_log(before: State, after: State, user_id: Str) -> Bool {
  after.log.all_changes(before.log, ((net_id, _), _, _) => {
    after.count_lines_by(net_id, user_id) <= max_lines_per_operator
  })
}

pub fn leaves_closed_nets(before: State, after: State) -> Bool {
  only_reopens = after.nets.all_changes(before.nets, (_, old_net, net) => {
    old_net?.is_open != false or net?.is_open == true
  })

  only_reopens
    and after.stations.all_changes(before.stations, ((net_id, _), _, _) => is_open(after, net_id))
    and after.messages.all_changes(before.messages, ((net_id, _), _, _) => is_open(after, net_id))
    and after.log.all_changes(
      before.log,
      ((net_id, _), _, _) => is_open(before, net_id) or is_open(after, net_id),
    )
}

fn is_open(db: State, net_id: Str) -> Bool { db.nets.get(net_id)?.is_open == true }
