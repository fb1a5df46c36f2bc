// Who can hear whom.
import calls
import server/backend { User }
import ./access
import ./state { State, changes_only_station }
import ./station { Station, StationId }

// One direction between two stations. The other direction is a different Path.
pub data Path { net_id: Text, listener: StationId, speaker: StationId }

export mutation set_heard(user: User, edit db: State, path: Path, is_heard: Bool) {
  claim if succeeds { sets_only(old db, db, path, is_heard) }
  claim succeeds
    == (access.is_free_to_work(old db, user, path.net_id, path.listener)
      and (old db).stations.row((path.net_id, path.speaker)) is not none
      and path.speaker != path.listener)

  var listener = access.station_to_work(db, user, path.net_id, path.listener)
  _ = access.station(db, path.net_id, path.speaker)
  if path.speaker == path.listener { fail calls.invalid("A station can't tick itself.") }

  listener.set_heard(path.speaker, is_heard)
  db.stations.put((path.net_id, path.listener), listener)
}

// The one direction that `path` names is set, and nothing else about a station or a message
// changes.
pub spec fn sets_only(before: State, after: State, path: Path, is_heard: Bool) -> Bool {
  key = (path.net_id, path.listener)
  changes_only_station(before, after, key)
    and before.stations.row(key) is some(was)
    and after.stations.row(key) is some(now)
    and now == Station { ..was, hears: now.hears }
    and every id: StationId {
      now.hears.has(id) == if id == path.speaker { is_heard } else { was.hears.has(id) }
    }
}
