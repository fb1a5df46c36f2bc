// A message, and where it has got to. Its text is saved apart, since not everyone may read that.
import ../share/urgency { Urgency }
import ./station { StationId }

// The board finds a route for every waiting message after each change.
pub const max_messages = 999

pub type MessageText = Text where it.char_count() <= 1_000, "Keep the text to 1,000 characters."

pub data Handoff { sender: StationId, receiver: StationId, at: Moment }

pub data Message {
  number: Int,  // A net's messages are numbered from 1 as they're logged.
  origin: StationId,
  destination: StationId,
  urgency: Urgency,
  logged_at: Moment,
  handoffs: List<Handoff> = [],
  is_withdrawn: Bool = false,
  reply_to: Int? = none,  // The number of the message that this one answers.

  // Each change adds one, so a screen that's out of date is noticed even if the message has come
  // back.
  revision: Int = 0,
} where origin != destination

// The holder isn't saved, but follows from the handoffs. So there can't be two, or none.
pub fn Message.holder(self) -> StationId {
  claim result == if @handoffs.size == 0 { @origin } else { @handoffs[@handoffs.size - 1].receiver }

  @handoffs.last()?.receiver else @origin
}

pub fn Message.last_moved_at(self) -> Moment { @handoffs.last()?.at else @logged_at }

pub fn Message.is_delivered(self) -> Bool { @holder() == @destination }

pub fn Message.is_waiting(self) -> Bool {
  claim result == (@holder() != @destination and not @is_withdrawn)

  not @is_delivered() and not @is_withdrawn
}

pub fn Message.has_been_at(self, station: StationId) -> Bool {
  // Being a message's addressee isn't enough.
  claim if result and station != @origin {
    any handoff in @handoffs { handoff.receiver == station }
  }

  station == @origin or @handoffs.any(handoff => handoff.receiver == station)
}

// Whether this is `earlier` after its holder has passed it on, once.
pub fn Message.is_one_hop_past(self, earlier: Message) -> Bool {
  last = @handoffs.last() else return false
  @handoffs[..@handoffs.size - 1] == earlier.handoffs
    and last.sender == earlier.holder()
    and earlier.is_waiting()
}

// Whether this is `later` with its last handoff taken back.
pub fn Message.is_one_hop_back_from(self, later: Message) -> Bool {
  not later.handoffs.is_empty() and @handoffs == later.handoffs[..later.handoffs.size - 1]
}
