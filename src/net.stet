// A net is one session of an exercise, on one main frequency.
import unicode
import server/store
import ../share/frequencies { max_side_frequencies }
import ./station { StationId }

pub type NetName = Text
  where not it.is_blank() and it.char_count() <= 80, "Enter a name of up to 80 characters."

// This is free text, since a net may be on a repeater or a talk group.
pub type Frequency = Text where it.char_count() <= 40, "Keep this to 40 characters."

// A pair of stations can be sent off to one of these, while the controller carries on.
pub type SideFrequency = Text
  where 1 <= unicode.trim(it).char_count() <= 40, "Enter a side frequency of 1 to 40 characters."

pub type SideFrequencies = List<SideFrequency>
  where it.size <= max_side_frequencies, "List up to four side frequencies."

pub data NetDetails { name: NetName, frequency: Frequency, side_frequencies: SideFrequencies = [] }

pub fn NetDetails.tidied(self) -> NetDetails {
  trimmed = @side_frequencies.map(side => {
    SideFrequency.of(unicode.trim(side)) else panic("its length was counted without the spaces")
  })

  NetDetails { ..self, side_frequencies: trimmed }
}

// Returns the position of a side frequency that's the same as the main one, or as an earlier one.
pub fn NetDetails.repeated_side(self) -> Int? {
  var keys: List<Text> = [unicode.name_key(@frequency)]
  for at, side in @side_frequencies {
    key = unicode.name_key(side)
    if keys.has(key) { return at }
    keys.push(key)
  }

  none
}

// A hop that a controller has called, as it's saved until the call ends. Its sender is the
// message's holder. A request names it by a `listing.CallId`, and the page is sent a
// `board.ListedCall`.
pub data Call {
  number: Int,  // the message's
  receiver: StationId,
  line: Int,           // Its line in the log tells it from any other call, even of the same hop.
  side: Text? = none,  // This is none for a hop on the main frequency.
}

pub data Net {
  details: NetDetails,
  opened_at: Moment,
  is_open: Bool = true,
  calls: List<Call> = [],  // The hops that are under way, oldest first.
}

pub Net is store.Row {
  version = 2

  fn upgrade(take old: NetV1) -> Net {
    calls: List<Call> = if old.call is some(call) { [call] } else { [] }
    Net { details: old.details, opened_at: old.opened_at, is_open: old.is_open, calls }
  }
}

// A net as it was saved when it had room for only one call.
data NetV1 { details: NetDetails, opened_at: Moment, is_open: Bool = true, call: Call? = none }

pub NetV1 is store.Row

pub fn Net.call_of(self, number: Int) -> Call? {
  claim match result {
    some(call) => @calls.has(call) and call.number == number
    none => every call in @calls { call.number != number }
  }

  @calls.first_where(call => call.number == number)
}

// This keeps one operator from using up a net's messages, or from making its log too long to read.
// Each message that they log takes a line.
pub const max_lines_per_operator = 400

pub type Topic = net | stations | messages

// A line of a net's log. It's saved in words, so it stays as it was if a call sign is corrected.
pub data LogEntry { at: Moment, author_id: Text, topic: Topic, text: Text }

pub fn Net.call_on(self, side: Text?) -> Call? {
  claim match result {
    some(call) => @calls.has(call) and call.side == side
    none => every call in @calls { call.side != side }
  }

  @calls.first_where(call => call.side == side)
}

// Returns a call whose side frequency isn't in the net's list.
pub fn Net.unlisted_call(self) -> Call? {
  @calls.first_where(call => {
    call.side is some(side) and not @details.side_frequencies.any(listed => listed == side)
  })
}

// A hop's frequency, as a screen shows it. That names none if the net has only one.
pub type Channel = only | main(name: Text) | side(name: Text)

pub fn Net.channel(self, side: Text?) -> Channel {
  claim match result {
    :only => side is none and @details.side_frequencies.size == 0
    :main(name) => side is none and name == @details.frequency
    :side(name) => side == some(name)
  }

  if side is some(name) { return :side(name) }
  if @details.side_frequencies.is_empty() { :only } else { :main(@details.frequency) }
}
