// A station is one radio in one net.

// Stations are numbered from 0 as they check in, and are never removed. So a station's id is also
// its position in the net's roster.
pub type StationId = Int

// Routing and drawing both take longer with each pair of stations.
pub const max_stations = 100

// This also fits a portable call such as VE3/K7ABC/P, or a tactical one such as SHELTER-2.
pub type CallSign = Text
  where 2 <= it.trim().size <= 12
      and it.trim().bytes.all(c => c is 'A'..='Z' | 'a'..='z' | '0'..='9' | '/' | '-'),
    "Enter a call sign of 2 to 12 letters and digits, with no spaces."

pub type Location = Text where it.char_count() <= 40, "Keep the location to 40 characters."

pub data StationDetails { call_sign: CallSign, location: Location }

pub data Station {
  details: StationDetails,
  operator_id: Text?,  // This is none if a controller checked it in by voice.
  is_on_air: Bool = true,
  hears: List<StationId> = [],
}

pub fn Station.call_sign(self) -> Str { @details.call_sign }

pub fn Station.set_heard(edit self, speaker: StationId, is_heard: Bool) {
  @hears.retain(heard => heard != speaker)
  if is_heard { @hears.push(speaker) }
}

// Call signs are shown and compared in capitals.
pub fn StationDetails.tidied(self) -> StationDetails {
  call_sign = CallSign.of(@call_sign.trim().upper_ascii()) else panic("capitals are allowed")
  StationDetails { call_sign, location: @location }
}

expect StationDetails { call_sign: " k7abc/p ", location: "" }.tidied().call_sign == "K7ABC/P"
expect CallSign.of(each("", "K", "K7 ABC", "K7ÅBC", "ABCDEFGHIJKLM")) is none
