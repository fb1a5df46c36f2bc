// Requests about a net, sent as whoever is given. drills.tests builds whole nets with these.
import json
import server/scenarios { Reply, TestClient }
import ../../share/urgency { Urgency }
import ../hearing { Path }
import ../messages { NewMessage }
import ../net { NetDetails }
import ../nets
import ../station { StationDetails }
import ../stations

pub fn open_net(controller: TestClient, name: Str = "Storm drill") -> Text {
  controller.send(Server.nets.open(NetDetails { name, frequency: "146.520 MHz" }))
}

// Edits the net as someone would who has just looked at it. This writes the JSON itself, so that it
// can send what the types rule out.
pub fn set_frequencies(client: TestClient, id: Str, main: Str, sides: List<Text>) -> Reply {
  was = client.post_call(Server.nets.one(id)).json_at("summary.details")
  now =
    "\{\"name\":\"Storm drill\",\"frequency\":\"{main}\",\"side_frequencies\":{json.encode(sides)}}"
  client.post("/_calls/nets/update", "\{\"id\":\"{id}\",\"change\":\{\"was\":{was},\"now\":{now}}}")
}

pub fn station_named(call_sign: Str) -> StationDetails {
  StationDetails { call_sign, location: "" }
}

pub fn check_in_as(operator: TestClient, net_id: Str, call_sign: Str) {
  operator.send(Server.stations.check_in(net_id, station_named(call_sign)))
}

pub fn add_by_voice(controller: TestClient, net_id: Str, call_sign: Str) {
  controller.send(Server.stations.check_in_by_voice(net_id, station_named(call_sign)))
}

pub fn tick(worker: TestClient, net_id: Str, listener: Int, speaker: Int, is_heard: Bool = true) {
  worker.send(Server.hearing.set_heard(Path { net_id, listener, speaker }, is_heard))
}

// The stations that each station hears.
pub fn heard_by_each(viewer: TestClient, net_id: Str) -> List<List<Int>> {
  viewer.send(Server.stations.roster(net_id)).map(station => station.hears.sorted())
}

pub fn new_message(origin: Int, destination: Int, urgency: Urgency = :routine) -> NewMessage {
  NewMessage { origin, destination, urgency, text: "Send 20 cots" }
}
