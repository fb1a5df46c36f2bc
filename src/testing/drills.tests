// A small net for a scene, with what's done in it and what can be read back.
import calls { Edit, Seen }
import server/scenarios { TestClient }
import ../../share/urgency { Urgency }
import ../board { Board, ListedCall }
import ../corrections
import ../handoffs { Hop }
import ../listing { CallId, ListedMessage, Position }
import ../logbook
import ../message_detail
import ../messages { NewReply }
import ../net { Channel, NetDetails, SideFrequencies }
import ../nets
import ../stations
import ./accounts { invited, signed_in }
import ./requests {
  add_by_voice, check_in_as, heard_by_each, new_message, open_net, station_named, tick,
}

// Ann works K7A, which is the station 0, and Bo works K7B.
pub data Drill { net: Text, controller: TestClient, ann: TestClient, bo: TestClient }

pub const call_signs: List<Str> = [
  "K7A", "K7B", "K7C", "K7D", "K7E", "K7F", "K7G", "K7H", "K7I", "K7J",
]

pub const on_main: Channel = :main("146.520")
pub const on_550: Channel = :side("146.550")
pub const on_580: Channel = :side("146.580")

pub const question_text = "Is Edith Park at your shelter?"
pub const answer_text = "Yes, she's here."

// ## Starting one

// Messages can go K7A → K7B → K7C → K7D, and only K7B → K7A goes back. There are no side
// frequencies.
pub fn start_drill() -> Drill {
  (controller, ann, bo) = (signed_in("admin"), invited("ann"), invited("bo"))
  net = open_net(controller)
  check_in_as(ann, net, "K7A")
  check_in_as(bo, net, "K7B")
  for call_sign in ["K7C", "K7D"] { add_by_voice(controller, net, call_sign) }
  for (listener, speaker) in [(1, 0), (0, 1), (2, 1), (3, 2)] {
    tick(controller, net, listener, speaker)
  }

  Drill { net, controller, ann, bo }
}

// In that net, message 1 is routine, from K7A for K7D, and its hop to K7B has just been called.
pub fn start_call() -> Drill {
  drill = start_drill()
  drill.log(0, 3)
  drill.call(1, to: 1)
  drill
}

// The stations lie in a line, and each hears just its neighbors. Each of `messages` is the origin
// and the addressee of a routine one.
pub fn start_line(
  messages: [(Int, Int)],
  size: Int = 8,
  sides: SideFrequencies = ["146.550", "146.580"],
) -> Drill {
  (controller, ann, bo) = (signed_in("admin"), invited("ann"), invited("bo"))
  details = NetDetails { name: "Storm drill", frequency: "146.520", side_frequencies: sides }
  drill = Drill { net: controller.send(Server.nets.open(details)), controller, ann, bo }
  check_in_as(ann, drill.net, "K7A")
  check_in_as(bo, drill.net, "K7B")
  for call_sign in call_signs[2..size] { add_by_voice(controller, drill.net, call_sign) }
  for id in 1..size { drill.tick_both_ways(id - 1, id) }
  for (origin, destination) in messages { drill.log(origin, destination) }
  drill
}

// ## What's done in it
// The controller does each of these, unless it's given an author.

pub fn Drill.tick_both_ways(self, first: Int, second: Int) {
  tick(@controller, @net, listener: first, speaker: second)
  tick(@controller, @net, listener: second, speaker: first)
}

pub fn Drill.rename(self, id: Int, was: Str, now: Str) {
  renaming = Edit.of(station_named(was), station_named(now))
  _ = @controller.send(Server.stations.update(@net, id, renaming))
}

pub fn Drill.log(self, origin: Int, destination: Int, urgency: Urgency = :routine) {
  _ = @controller.send(Server.messages.log(@net, new_message(origin, destination, urgency)))
}

// Returns the reply's number.
pub fn Drill.reply(self, author: TestClient, to: Int) -> Int {
  author.send(Server.messages.reply(@net, to, NewReply { urgency: :welfare, text: answer_text }))
}

pub fn Drill.call(self, number: Int, to: Int, channel: Channel = :only) {
  _ = @controller.send(Server.handoffs.call(@hop(number, to, channel)))
}

pub fn Drill.record(self, number: Int) {
  _ = @controller.send(Server.handoffs.record(@call_of(number)))
}

pub fn Drill.cancel(self, number: Int) {
  @controller.send(Server.handoffs.cancel(@call_of(number)))
}

// Calls a hop, and records its handoff.
pub fn Drill.pass(self, number: Int, to: Int) {
  @call(number, to)
  @record(number)
}

pub fn Drill.take_back(self, number: Int) {
  @controller.send(Server.corrections.take_back(@seen(number)))
}

// ## What a request decides on
// Each is as someone would see it who has just looked.

pub fn Drill.seen(self, number: Int) -> Seen<Position> { Seen.of(@message(number).position) }

pub fn Drill.hop(self, number: Int, to: Int, channel: Channel = :only) -> Seen<Hop> {
  Seen.of(Hop { from: @message(number).position, receiver: to, channel })
}

pub fn Drill.call_of(self, number: Int) -> Seen<CallId> {
  found = @hops_shown().first_where(it => it.message.number == number)
  Seen.of(found?.call else panic("it isn't under way"))
}

// ## Reading it back

pub fn Drill.message(self, number: Int) -> ListedMessage {
  @controller.send(Server.message_detail.one(@net, number)).message
}

// The stations that have been passed the message, in order.
pub fn Drill.receivers(self, number: Int) -> List<Text> {
  detail = @controller.send(Server.message_detail.one(@net, number))
  detail.trail.map(step => copy step.receiver.call_sign)
}

pub fn Drill.board(self) -> Board { @ann.send(Server.board.of(@net)) }

// The one on the main frequency comes last.
pub fn Drill.hops_shown(self) -> List<ListedCall> {
  shown = @board()
  (shown.sides.map(it => copy it.under_way) + [copy shown.under_way]).filter_map(it => copy it)
}

// Each message that's under way, with its frequency.
pub fn Drill.under_way(self) -> List<(Int, Channel)> {
  @hops_shown().map(it => (it.message.number, copy it.channel))
}

// The message that the prompt offers, with its frequency.
pub fn Drill.offered(self) -> (Int, Channel)? {
  @board().next.map(it => (it.message.number, copy it.channel))
}

pub fn Drill.last_lines(self, count: Int) -> List<Text> {
  lines = @ann.send(Server.logbook.list(@net)).map(line => copy line.text)
  lines[lines.size - count..]
}

pub fn Drill.last_line(self) -> Text { @last_lines(1)[0] }

// All that a press on the prompt could change.
pub fn Drill.snapshot(self) -> (List<List<Int>>, List<ListedMessage>, CallId?) {
  messages = @bo.send(Server.messages.list(@net)).map(it => copy it.message)
  (heard_by_each(@bo, @net), messages, @board().under_way?.call)
}
