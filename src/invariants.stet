// What's true of all the saved rows. `State.invariants` makes these tests after every change, and
// of all the rows that a new release starts with.
import ./net { Call }
import ./state { InNet, State }

// ## What the proofs rely on

// A station's id is its position in the roster, which is how routing finds it.
pub spec fn has_numbered_stations(db: State) -> Bool {
  every key: InNet {
    if db.stations.row(key) is not none { 0 <= key.1 < db.stations.count_in(:under(key.0)) }
  }
}

// "Oldest first" and the page's links go by a message's number.
pub spec fn has_numbered_messages(db: State) -> Bool {
  every key: InNet {
    if db.messages.row(key) is some(message) {
      message.number == key.1 and 1 <= key.1 <= db.messages.count_in(:under(key.0))
    }
  }
}

// Nothing has happened that would keep a hop that's under way from being recorded.
pub spec fn has_recordable_calls(db: State) -> Bool {
  every net_id: Text {
    if db.nets.row(net_id) is some(net) {
      every call in net.calls {
        net.is_open
          and db.messages.row((net_id, call.number))?.is_waiting() == some(true)
          and db.stations.row((net_id, call.receiver)) is not none
      }
    }
  }
}

pub spec fn is_in_hop(db: State, net_id: Str, call: Call, station: Int) -> Bool {
  call.receiver == station or db.messages.row((net_id, call.number))?.holder() == some(station)
}

// No message, no station and no frequency is in two hops under way.
pub spec fn has_calls_apart(db: State) -> Bool {
  every net_id: Text {
    if db.nets.row(net_id) is some(net) {
      net.calls.all_distinct(call => call.number) and every call in net.calls {
        every other in net.calls {
          if call.number != other.number {
            call.side != other.side
              and not is_in_hop(db, net_id, other, call.receiver)
              and db.messages.row((net_id, call.number)) is some(message)
              and not is_in_hop(db, net_id, other, message.holder())
          }
        }
      }
    }
  }
}

pub spec fn has_listed_sides(db: State) -> Bool {
  every net_id: Text {
    if db.nets.row(net_id) is some(net) {
      every call in net.calls {
        if call.side is some(side) {
          any listed in net.details.side_frequencies { listed == side }
        }
      }
    }
  }
}

pub spec fn is_valid(db: State) -> Bool {
  has_numbered_stations(db)
    and has_numbered_messages(db)
    and has_recordable_calls(db)
    and has_calls_apart(db)
    and has_listed_sides(db)
}

pub proof fn a_new_state_is_valid() { claim is_valid(State {}) }

// ## The tests that keep it true

pub fn numbers_stations(before: State, after: State) -> Bool {
  after.stations.all_changes(before.stations, ((net_id, id), _, station) => {
    station is not none and 0 <= id < after.stations.count_under(net_id)
  })
}

pub fn numbers_messages(before: State, after: State) -> Bool {
  after.messages.all_changes(before.messages, ((net_id, number), _, message) => {
    message?.number == some(number) and 1 <= number <= after.messages.count_under(net_id)
  })
}

// No station is ever removed, so only a change to a net or to a message could break this.
pub fn keeps_calls_recordable(before: State, after: State) -> Bool {
  after.nets.all_changes(before.nets, (net_id, _, _) => is_recordable(after, net_id))
    and after.messages.all_changes(
      before.messages,
      ((net_id, _), _, _) => is_recordable(after, net_id),
    )
}

fn is_recordable(db: State, net_id: Str) -> Bool {
  net = db.nets.get(net_id) else return true
  net.calls.all(call => {
    net.is_open
      and db.messages.get((net_id, call.number))?.is_waiting() == some(true)
      and db.stations.has((net_id, call.receiver))
  })
}

pub fn keeps_calls_apart(before: State, after: State) -> Bool {
  after.nets.all_changes(before.nets, (net_id, _, _) => are_apart(after, net_id))
    and after.messages.all_changes(before.messages, ((net_id, _), _, _) => are_apart(after, net_id))
}

fn are_apart(db: State, net_id: Str) -> Bool {
  net = db.nets.get(net_id) else return true
  senders = net.calls.filter_map(call => db.messages.get((net_id, call.number))?.holder())
  busy = senders + net.calls.map(call => call.receiver)
  Set.of(busy).size == busy.size
    and net.calls.all(call => net.calls.count(other => other.side == call.side) == 1)
    and net.unlisted_call() is none
}

// ## What's only checked as it's saved

// The index that keeps call signs apart would take "K7A " for a different one from "K7A".
pub fn trims_call_signs(before: State, after: State) -> Bool {
  after.stations.all_new_values(
    before.stations,
    station => Text(station.call_sign()),
    call_sign => call_sign.trim() == call_sign,
  )
}

// A call names its side frequency, so two spellings of one would let two hops share it.
pub fn keeps_frequencies_distinct(before: State, after: State) -> Bool {
  after.nets.all_new_values(
    before.nets,
    net => copy net.details,
    details => details == details.tidied() and details.repeated_side() is none,
  )
}

// The board looks up each of these stations, so one that's missing would take it down for everyone.
pub fn names_known_stations(before: State, after: State) -> Bool {
  hears_others = after.stations.all_changes(before.stations, ((net_id, own_id), _, station) => {
    listener = station else return true
    listener.hears.all(id => id != own_id and after.stations.has((net_id, id)))
  })

  hears_others and after.messages.all_changes(before.messages, ((net_id, _), _, message) => {
    now = message else return true
    after.stations.has((net_id, now.origin))
      and after.stations.has((net_id, now.destination))
      and now.handoffs.all(handoff => after.stations.has((net_id, handoff.receiver)))
  })
}
