// Builds stations for the tests that need no server.
import ../station { Station, StationDetails }

// Each pair is a sender, and then a station that hears it.
pub fn roster_with(size: Int, hops: [(Int, Int)]) -> List<Station> {
  details = StationDetails { call_sign: "K7A", location: "" }
  var roster = List.filled(size, Station { details, operator_id: none })
  for (sender, receiver) in hops { roster[receiver].set_heard(sender, true) }
  roster
}
