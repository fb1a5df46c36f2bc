// Who can hear whom.
import calls
import server/backend { User }
import ./access
import ./state { State }
import ./station { StationId }

// One direction between two stations. The other direction is a different Path.
pub data Path { net_id: Text, listener: StationId, speaker: StationId }

export mutation set_heard(user: User, edit db: State, path: Path, is_heard: Bool) {
  var listener = access.station_to_work(db, user, path.net_id, path.listener)
  _ = access.station(db, path.net_id, path.speaker)
  if path.speaker == path.listener { fail calls.invalid("A station can't tick itself.") }

  listener.set_heard(path.speaker, is_heard)
  db.stations.put((path.net_id, path.listener), listener)
}
