// What a controller last pressed, and which call she means to end. Each place on the board has her
// aim.
//
// `calls.deciding_on` won't do for this. It takes whatever comes with the answer to a save for her
// own change, and an answer that was lost can bring another controller's call with it.
import calls { CallError, Seen }
import ../../src/board { Board, ListedCall }
import ../../src/handoffs { Hop }
import ../../src/listing { CallId }
import ../../src/net { Channel, NetDetails }
import ../../src/station { StationDetails }

// A side frequency's place goes by its position, so reordering them puts another call there.
type Place = main | side(position: Int)

// `unknown` is a call of her own that the server never confirmed.
type Aim = call(CallId) | unknown

data OwnCall { net_id: Text, channel: Channel, aim: Aim }

// This is kept until the board takes it, since she may have called from a message's screen.
var own_call: OwnCall? = none

// Calls a hop, and makes that very call the one that she means to end.
pub fn call_hop(seen: Seen<Hop>) {
  (net_id, channel) = (copy seen.value.from.net_id, copy seen.value.channel)
  made = await Server.handoffs.call(seen) catch error {
    if error.kind is :uncertain { @own_call = OwnCall { net_id, channel, aim: :unknown } }
    fail error
  }

  @own_call = OwnCall { net_id, channel, aim: :call(made) }
}

// All that can move a call's buttons.
pub data Setup { net: NetDetails, stations: List<StationDetails>, own_station: Int? }

// A station that checks in goes at the end of the list, and isn't an edit.
fn Setup.is_edited_from(self, earlier: Setup) -> Bool {
  @net != earlier.net
    or @own_station != earlier.own_station
    or earlier.stations != @stations[..min(@stations.size, earlier.stations.size)]
}

pub helper aiming(net_id: Str, board: Board, setup: Setup) {
  // Where she has none, she means whichever call comes next.
  var aims = Map<Place, Aim>()

  // Each press that goes through shows that she has caught up with the prompt.
  pub var saved_presses = 0

  // This is a var so that it's still up to date after a press has waited for its answer.
  var shown = calls_by_place(board)

  // The calls whose buttons an edit may have moved since she was last stopped.
  var moved: List<CallId?> = []
  var last_setup = setup

  task follow_board {
    restart on calls_by_place(board), setup

    if setup.is_edited_from(@last_setup) { @moved = @shown.values() }
    @last_setup = setup
    @shown = calls_by_place(board)

    // An aim outlasts a call that someone else has ended, even through an idle place.
    for place, latest in @shown {
      if not @aims.has(place) and latest is some(call) { @aims[place] = :call(call) }
    }
  }

  task take_own_call {
    restart on @own_call

    own = copy @own_call else return
    if own.net_id != net_id { return }
    @aims[place_of(board, own.channel)] = own.aim
    @own_call = none
  }

  action just_stopped() {
    skip if running

    await sleep(500ms)
  }

  pub fn call_prompted(seen: Seen<Hop>) {
    await call_hop(seen)
    @saved_presses += 1
  }

  // Gives `send` this hop's call, if she means that one and its buttons haven't moved. Otherwise
  // she's stopped once, and a double click, tap or Enter counts as one press.
  pub fn end_call(hop: ListedCall, press: PointerEvent, send: fn(Seen<CallId>) fails CallError) {
    (place, call) = (place_of(board, hop.channel), copy hop.call)
    is_double = just_stopped.running and (press.touch or press.click_count != 1)
    if @aims.get(place) != Aim.call(call) or @moved.has(call) or is_double {
      @aims[place] = :call(call)
      @moved = []
      just_stopped()
      fail changed_elsewhere()
    }

    // allow(unchecked-edit): Her aim has just shown that this is the call that she read.
    await send(Seen.of(call)) catch refusal {
      await next_draw()

      // The server has told her that her call is over.
      if refusal.code == "changed_elsewhere" and @shown.get(place) is some(some(other)) {
        @aims[place] = :call(other)
      }

      fail refusal
    }

    await next_draw()

    // If another call has come with the answer, she never saw this one end.
    if @shown.get(place) == some(none) { _ = @aims.swap_remove(place) }
    @saved_presses += 1
  }
}

fn calls_by_place(board: Board) -> Map<Place, CallId?> {
  var found = Map<Place, CallId?>()
  found[:main] = board.under_way?.call
  for position, side in board.sides { found[:side(position)] = side.under_way?.call }
  found
}

fn place_of(board: Board, channel: Channel) -> Place {
  position = board.sides.find_where(side => channel == Channel.side(side.name)) else return :main
  :side(position)
}

fn changed_elsewhere() -> CallError {
  calls.invalid(
    "That wasn't saved, because this has changed since you opened it. Please check it and try again."
  ).with_code("changed_elsewhere")
}
