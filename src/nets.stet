// Listing nets, and opening and closing them.
import calls { Edit, Seen }
import server/backend { Staff, Tx, User }
import ./access
import ./net { Net, NetDetails }
import ./state { State, keeps_traffic }

// What a controller is told before she closes a net.
pub data Tally { net_id: Text, undelivered: Int }

pub data NetSummary {
  key id: Text,
  details: NetDetails,
  opened_at: Moment,
  is_open: Bool,
  station_count: Int,
  message_count: Int,
}

pub data NetHeading { summary: NetSummary, tally: Tally }

fn summary(db: State, id: Str, net: Net) -> NetSummary {
  NetSummary {
    id,
    details: net.details,
    opened_at: net.opened_at,
    is_open: net.is_open,
    station_count: db.stations.count_under(id),
    message_count: db.messages.count_under(id),
  }
}

fn tally(db: State, net_id: Str) -> Tally {
  Tally { net_id, undelivered: access.messages(db, net_id).count(message => message.is_waiting()) }
}

// The newest comes first.
export query list(db: State) -> List<NetSummary> {
  access.nets(db).map(((id, net)) => summary(db, id, net))
}

export query one(db: State, id: Text) -> NetHeading {
  NetHeading { summary: summary(db, id, access.net(db, id)), tally: tally(db, id) }
}

export query my_standing(user: User, db: State, id: Text) -> access.Standing {
  access.standing(db, user, id)
}

// Returns the new net's id.
export mutation open(_: Staff, edit db: State, edit tx: Tx, details: NetDetails) -> Text {
  claim if succeeds { keeps_traffic(old db, db) }

  (id, saved) = (tx.new_id(), checked(details))
  db.nets.insert(id, Net { details: saved, opened_at: tx.now })
  db.add_to_log(tx, id, :net, "The net opened{on_frequency(saved)}{with_sides(saved)}.")
  id
}

// Returns the details as they're saved.
fn checked(typed: NetDetails) -> NetDetails {
  details = typed.tidied()
  if details.repeated_side() is some(at) {
    fail calls.invalid(
      "A side frequency has to differ from the others and from the main one.",
      field: "side_frequencies[{at}]",
    )
  }

  details
}

fn on_frequency(details: NetDetails) -> Text {
  if details.frequency.is_blank() { "" } else { " on {details.frequency}" }
}

fn with_sides(details: NetDetails, had_any: Bool = false) -> Text {
  listed = details.side_frequencies.map(side => "“{side}”").join(", ")
  match details.side_frequencies.size {
    0 => if had_any { ", with no side frequencies" } else { "" }
    1 => ", with the side frequency {listed}"
    else => ", with the side frequencies {listed}"
  }
}

export mutation update(
  _: Staff,
  edit db: State,
  edit tx: Tx,
  id: Text,
  change: Edit<NetDetails>,
) -> NetDetails {
  claim if succeeds { keeps_traffic(old db, db) }

  access.check_open(db, id)
  net = access.net(db, id)
  details = checked(change.over(net.details))
  access.check_no_call(db, id, Net { ..net, details }.unlisted_call())
  if details != net.details {
    sides = with_sides(details, had_any: not net.details.side_frequencies.is_empty())
    db.add_to_log(tx, id, :net, "The net is now “{details.name}”{on_frequency(details)}{sides}.")
    db.nets.put(id, Net { ..net, details })
  }

  details
}

export mutation close(_: Staff, edit db: State, edit tx: Tx, seen: Seen<Tally>) {
  claim if succeeds { keeps_traffic(old db, db) }

  id = seen.value.net_id
  net = access.net(db, id)
  if not net.is_open { return }

  access.check_no_call(db, id, net.calls.first())
  current = tally(db, id)
  seen.check_unchanged(
    current,
    message: "The net is still open, since its waiting messages changed while you decided.",
  )
  db.add_to_log(tx, id, :net, "The net closed, with {current.undelivered} undelivered.")
  db.nets.put(id, Net { ..net, is_open: false })
}

export mutation reopen(_: Staff, edit db: State, edit tx: Tx, id: Text) {
  claim if succeeds { keeps_traffic(old db, db) }

  net = access.net(db, id)
  if net.is_open { return }

  db.add_to_log(tx, id, :net, "The net reopened.")
  db.nets.put(id, Net { ..net, is_open: true })
}
