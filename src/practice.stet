// A made-up net, for a controller to learn on.
import server/backend { Staff, Tx }
import ./invariants
import ./messages { NewMessage }
import ./net { Net, NetDetails }
import ./state { InNet, State }
import ./station { CallSign, Location, Station, StationDetails, StationId }
import ./stations

fn by_voice(call_sign: CallSign, location: Location, hears: List<StationId>) -> Station {
  Station { details: StationDetails { call_sign, location }, operator_id: none, hears }
}

// Amateurs aren't given call signs of this form, with an X after the digit. The shelter can hear
// the ridge but can't reach it, and nobody hears the marina.
const roster: List<Station> = [
  by_voice("KE7XOC", "County EOC", [1, 7]),
  by_voice("WA7XMH", "Mercy Hospital", [0, 2]),
  by_voice("KB7XRT", "Ridge Top", [1, 3, 7]),
  by_voice("KD7XFS", "Fire Station 4", [2, 4]),
  by_voice("WB7XHS", "School shelter", [2, 3]),
  by_voice("KF7XMA", "Harbor Marina", [4]),
  by_voice("KG7XWP", "Water plant", [7]),
  by_voice("KC7XAP", "Airfield", [0, 2, 6]),
]

const samples: List<NewMessage> = [
  NewMessage {
    origin: 6,
    destination: 0,
    urgency: :routine,
    text: "Pumps 1 and 2 are running on the generator.",
  },
  NewMessage {
    origin: 0,
    destination: 4,
    urgency: :welfare,
    text: "Is Edith Park at your shelter? Her son is asking.",
  },
  NewMessage {
    origin: 4,
    destination: 1,
    urgency: :emergency,
    text: "Man, 70, with chest pain. We need an ambulance.",
  },
  NewMessage {
    origin: 5,
    destination: 0,
    urgency: :priority,
    text: "Diesel is leaking from dock B. We need booms.",
  },
  NewMessage {
    origin: 1,
    destination: 7,
    urgency: :priority,
    text: "Expect 12 units of blood on the 14:30 flight.",
  },
]

// Returns the new net's id.
export mutation open(_: Staff, edit db: State, edit tx: Tx) -> Text {
  net_id = tx.new_id()
  details = NetDetails {
    name: "Practice: winter storm",
    frequency: "146.520 MHz simplex",
    side_frequencies: ["146.550", "146.580"],
  }

  db.nets.insert(net_id, Net { details, opened_at: tx.now })
  db.add_to_log(tx, net_id, :net, "The net opened, with made-up stations and messages.")
  fill(edit db, tx, net_id)
  net_id
}

fn fill(edit db: State, tx: Tx, net_id: Str) {
  claim if succeeds { only_adds_to(net_id, tx, old db, db) }

  for station in roster {
    invariant only_adds_to(net_id, tx, old db, db)

    stations.add(edit db, tx, net_id, station)
  }

  for sample in samples {
    invariant only_adds_to(net_id, tx, old db, db)

    _ = messages.add(edit db, tx, net_id, sample)
  }
}

// This is what the proofs of `State.rules` need to know about the loops above.
spec fn only_adds_to(net_id: Str, tx: Tx, before: State, after: State) -> Bool {
  identical(after.names, before.names)
    and identical(after.nets, before.nets)
    and after.stations.has_same_origin(before.stations)
    and after.messages.has_same_origin(before.messages)
    and after.texts.has_same_origin(before.texts)
    and after.log.has_same_origin(before.log)
    and (if invariants.is_valid(before) { invariants.is_valid(after) })
    and (every key: InNet {
      identical(after.stations.row(key), before.stations.row(key))
        or (key.0 == net_id and before.stations.row(key) is none)
    })
    and (every key: InNet {
      identical(after.messages.row(key), before.messages.row(key))
        or (key.0 == net_id
          and before.messages.row(key) is none
          and after.messages.row(key) is some(added)
          and added.handoffs.size == 0
          and added.reply_to is none
          and any line: InNet {
            line.0 == net_id
              and before.log.row(line) is none
              and after.log.row(line) is some(entry)
              and entry.text.starts_with("Message {key.1} ")
          })
    })
    and (every key: InNet {
      identical(after.texts.row(key), before.texts.row(key))
        or (before.texts.row(key) is none
          and before.messages.row(key) is none
          and after.messages.row(key) is not none)
    })
    and (every key: InNet {
      identical(after.log.row(key), before.log.row(key))
        or (key.0 == net_id
          and before.log.row(key) is none
          and after.log.row(key) is some(entry)
          and entry.author_id == tx.user_id
          and entry.at == tx.now)
    })
}
