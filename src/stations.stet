// Checking stations in to a net, and keeping their details.
import calls { Edit }
import server/backend { Staff, Tx, User }
import ./access
import ./account
import ./state { InNet, State, changes_only_station }
import ./station { Station, StationDetails, StationId, max_stations }

pub data ListedStation {
  key id: StationId,
  details: StationDetails,
  link: Link,
  operator: Text?,  // their name
  is_on_air: Bool,
  hears: List<StationId>,
}

// The account that works a station, if any does.
pub data Link { operator_id: Text? }

// An invitation can be deleted after a station was linked to it, even in a net that has closed.
fn link_of(db: State, station: Station) -> Link {
  has_account = station.operator_id is some(operator_id) and db.names.has(operator_id)
  Link { operator_id: if has_account { station.operator_id } else { none } }
}

export query roster(db: State, net_id: Text) -> List<ListedStation> {
  // The map and the ticks are drawn from this.
  spec saved = db.roster(net_id)
  claim if succeeds {
    result.size == saved.size and every id in 0..saved.size { shows(result[id], db, id, saved[id]) }
  }

  var listed = List<ListedStation>()
  for id, station in access.roster(db, net_id) {
    invariant listed.size == id and every i in 0..id { shows(listed[i], db, i, saved[i]) }

    link = link_of(db, station)
    listed.push(ListedStation {
      id,
      details: station.details,
      link,
      operator: link.operator_id.map(operator_id => account.name_of(db, operator_id)),
      is_on_air: station.is_on_air,
      hears: station.hears,
    })
  }

  listed
}

// A station is shown with an account, and its name, just if that account exists.
spec fn shows(shown: ListedStation, db: State, id: StationId, station: Station) -> Bool {
  shown.id == id
    and shown.details == station.details
    and shown.is_on_air == station.is_on_air
    and shown.hears == station.hears
    and if station.operator_id is some(operator_id) and db.names.row(operator_id) is some(name) {
      shown.link.operator_id == some(operator_id) and shown.operator == some(name)
    } else {
      shown.link.operator_id is none and shown.operator is none
    }
}

export mutation check_in(
  user: User,
  edit db: State,
  edit tx: Tx,
  net_id: Text,
  details: StationDetails,
) {
  claim if succeeds { checks_in(old db, db, net_id, user.id) }

  access.check_open(db, net_id)
  if access.station_of(db, net_id, user.id) is some((_, own)) {
    fail calls.invalid("You've already checked in, as {own.call_sign()}.")
  }

  access.check_line_left(db, user, net_id)
  add(edit db, tx, net_id, Station { details: details.tidied(), operator_id: user.id })
}

// This is for an operator who has a radio but can't reach the app.
export mutation check_in_by_voice(
  _: Staff,
  edit db: State,
  edit tx: Tx,
  net_id: Text,
  details: StationDetails,
) {
  claim if succeeds { checks_in(old db, db, net_id, none) }

  access.check_open(db, net_id)
  add(edit db, tx, net_id, Station { details: details.tidied(), operator_id: none })
}

pub fn add(edit db: State, tx: Tx, net_id: Str, take station: Station) {
  id = db.stations.count_under(net_id)
  if id >= max_stations {
    fail calls.invalid("This net is full, with {max_stations} stations.")
  }

  check_call_sign_is_free(db, net_id, station.call_sign())
  manner = if station.operator_id is none { " by voice" } else { "" }
  db.add_to_log(tx, net_id, :stations, "{station.call_sign()} checked in{manner}.")
  db.stations.insert((net_id, id), station)
}

fn check_call_sign_is_free(db: State, net_id: Str, call_sign: Str) {
  if db.stations.find(it => it.call_sign, (net_id, call_sign)) is none { return }
  fail calls.invalid(
    "{call_sign} is already in this net. A controller can link that station to its operator.",
    field: "call_sign",
  )
}

export mutation update(
  user: User,
  edit db: State,
  edit tx: Tx,
  net_id: Text,
  id: StationId,
  change: Edit<StationDetails>,
) -> StationDetails {
  claim if succeeds {
    changed(old db, db, (net_id, id)) is some((was, now))
      and now == Station { ..was, details: result }
  }

  station = access.station_to_work(db, user, net_id, id)
  details = change.over(station.details).tidied()
  if details.call_sign != station.call_sign() {
    check_call_sign_is_free(db, net_id, details.call_sign)
    access.check_line_left(db, user, net_id)
    db.add_to_log(tx, net_id, :stations, "{station.call_sign()} is now called {details.call_sign}.")
  }

  db.stations.put((net_id, id), Station { ..station, details })
  details
}

export mutation set_on_air(
  user: User,
  edit db: State,
  edit tx: Tx,
  net_id: Text,
  id: StationId,
  is_on_air: Bool,
) {
  claim if succeeds {
    changed(old db, db, (net_id, id)) is some((was, now)) and now == Station { ..was, is_on_air }
  }

  station = access.station_to_work(db, user, net_id, id)
  if is_on_air == station.is_on_air { return }
  access.check_line_left(db, user, net_id)
  event = if is_on_air { "came back on the air" } else { "signed off" }
  db.add_to_log(tx, net_id, :stations, "{station.call_sign()} {event}.")
  db.stations.put((net_id, id), Station { ..station, is_on_air })
}

// An operator can't claim a station, since that would let anyone speak for it.
export mutation link(
  _: Staff,
  edit db: State,
  edit tx: Tx,
  net_id: Text,
  id: StationId,
  change: Edit<Link>,
) -> Link {
  claim if succeeds {
    changed(old db, db, (net_id, id)) is some((was, now))
      and now == Station { ..was, operator_id: now.operator_id }
  }

  access.check_open(db, net_id)
  station = access.station(db, net_id, id)
  current = link_of(db, station)
  chosen = change.over(current)
  if chosen == current { return chosen }

  name = if chosen.operator_id is some(operator_id) {
    free_operator(db, net_id, operator_id)
  } else {
    "no account"
  }

  db.add_to_log(tx, net_id, :stations, "{station.call_sign()} is now linked to {name}.")
  db.stations.put((net_id, id), Station { ..station, operator_id: chosen.operator_id })
  chosen
}

// Returns the name of someone who has no station in this net yet.
fn free_operator(db: State, net_id: Str, operator_id: Str) -> Text {
  name = db.names.get(operator_id) else fail calls.invalid("There's no such account.")
  if access.station_of(db, net_id, operator_id) is some((_, other)) {
    fail calls.invalid("{name} already works {other.call_sign()} in this net.")
  }

  name
}

// ## What a mutation may change
// Only claims use these.

// The new station is on the air, and hears nobody until that's ticked.
spec fn checks_in(before: State, after: State, net_id: Text, operator_id: Text?) -> Bool {
  key = (net_id, before.stations.count_in(:under(net_id)))
  changes_only_station(before, after, key)
    and after.stations.row(key) is some(added)
    and added.operator_id == operator_id
    and added.is_on_air
    and added.hears.is_empty()
}

// The station before and after a change. It's none if a message or another station has changed too.
spec fn changed(before: State, after: State, key: InNet) -> (Station, Station)? {
  (was, now) = (try before.stations.row(key), try after.stations.row(key))
  if changes_only_station(before, after, key) { (was, now) } else { none }
}
