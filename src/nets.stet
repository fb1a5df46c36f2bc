// Listing nets and opening them.
import server/backend { Staff, Tx, User }
import ./access
import ./net { Net, NetDetails }
import ./state { State }

pub data NetSummary { key id: Text, details: NetDetails, opened_at: Moment, is_open: Bool }

fn summary(id: Str, net: Net) -> NetSummary {
  NetSummary { id, details: net.details, opened_at: net.opened_at, is_open: net.is_open }
}

// The newest comes first.
export query list(db: State) -> List<NetSummary> {
  access.nets(db).map(((id, net)) => summary(id, net))
}

export query one(db: State, id: Text) -> NetSummary { summary(id, access.net(db, id)) }

export query my_standing(user: User, db: State, id: Text) -> access.Standing {
  access.standing(db, user, id)
}

// Returns the new net's id.
export mutation open(_: Staff, edit db: State, edit tx: Tx, details: NetDetails) -> Text {
  id = tx.new_id()
  db.nets.insert(id, Net { details, opened_at: tx.now })
  db.add_to_log(tx, id, :net, "The net opened.")
  id
}
