// Listing nets and opening them.
import server/backend { Staff, Tx }
import ./access
import ./net { Net, NetDetails }
import ./state { State }

pub data NetSummary { key id: Text, details: NetDetails, opened_at: Moment, is_open: Bool }

fn summary(id: Str, net: Net) -> NetSummary {
  NetSummary { id, details: net.details, opened_at: net.opened_at, is_open: net.is_open }
}

// The newest comes first.
export query list(db: State) -> List<NetSummary> {
  access.nets(db).map(((id, net)) => summary(id, net))
}

// Returns the new net's id.
export mutation open(_: Staff, edit db: State, edit tx: Tx, details: NetDetails) -> Text {
  id = tx.new_id()
  db.nets.insert(id, Net { details, opened_at: tx.now })
  id
}
