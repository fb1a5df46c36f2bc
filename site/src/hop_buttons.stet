// The controller's buttons on the board: one to call a hop, and three to end each call.
import calls { Seen }
import icons { Icon }
import widgets/toasts
import ../../src/board { Board, UnderWay }
import ../../src/corrections
import ../../src/handoffs { Hop }
import ../../src/hearing { Path }
import ../../src/listing { Position, Stop }
import ../../src/net { Channel }

// A press that goes through shows that she has caught up with the prompt and with that frequency,
// so their buttons then start over. `presses` counts them for each place on the board, where the
// main frequency's is 0, and the side frequencies' follow in order.
pub view HopButtons(board: Board, edit presses: List<Int>) {
  <div class="buttons" class.compact={not board.sides.is_empty()} tabindex="-1">
    if prompted_hop(board) is some(hop) {
      <CallButton
        key={@presses.sum()}
        hop={hop}
        is_under_way={board.under_way is not none}
        on.done={@presses[place_of(board, value)] += 1}
      />
    }
    <Ending key={@presses[0]} under_way={board.under_way} on.done={@presses[0] += 1}/>
  </div>
}

pub view SideButtons(under_way: UnderWay?, edit presses: Int) {
  <div class="buttons compact side" tabindex="-1">
    <Ending key={@presses} under_way={under_way} on.done={@presses += 1}/>
  </div>
}

fn place_of(board: Board, channel: Channel) -> Int {
  board.sides.find_where(side => channel == Channel.side(side.name)).map(at => at + 1) else 0
}

fn prompted_hop(board: Board) -> Hop? {
  if board.under_way is some(hop) {
    return Hop { from: hop.message.position, receiver: hop.receiver.id, channel: hop.channel }
  }

  next = try board.next
  Hop { from: next.message.position, receiver: next.route[1].id, channel: next.channel }
}

// This keeps its place during a call. Otherwise a press that came just after another controller's
// would land on "Record handoff".
view CallButton(hop: Hop, is_under_way: Bool, on.done: Channel) {
  // If someone else changes the prompt, the next press is stopped. It may have been meant for the
  // hop that was there before.
  live decision = calls.deciding_on(hop)

  <button
    class="main"
    disabled={is_under_way}
    on.click={
      channel = hop.channel
      await Server.handoffs.call(@decision.seen)
      await on.done(channel)
    }
  >
    <Icon name={icons.megaphone}/>
    "Call"
  </button>
}

// This remembers a call that someone else has ended, even through an idle prompt. If another call
// then comes, the next press is stopped, since it may have been meant for the first.
view Ending(under_way: UnderWay?, on.done) {
  live latest = calls.keep_previous(under_way)

  if @latest.value is some(hop) {
    <EndButtons hop={hop} has_ended={@latest.is_stale} on.done={on.done()}/>
  }
}

view EndButtons(hop: UnderWay, has_ended: Bool, on.done) {
  live decision = calls.deciding_on(hop.call)

  if has_ended { return }
  <div class="row">
    <button
      class="main"
      on.click={
        verb = if hop.receiver == hop.message.destination { "delivered" } else { "passed" }
        done = "Message {hop.message.number} {verb} to {hop.receiver.call_sign}."
        position = await Server.handoffs.record(@decision.seen)
        offer_undo(done, position)
        await on.done()
      }
    >
      <Icon name={icons.check}/>
      "Record handoff"
    </button>
    <button
      on.click={
        (net_id, sender, receiver) = (hop.call.net_id, hop.message.holder, hop.receiver)
        await Server.handoffs.not_heard(@decision.seen)
        offer_to_tick_again(net_id, sender, receiver)
        await on.done()
      }
    >
      <Icon name={icons.ear_off}/>
      "Not heard"
    </button>
    <button
      on.click={
        await Server.handoffs.cancel(@decision.seen)
        await on.done()
      }
    >
      <Icon name={icons.x}/>
      "Cancel call"
    </button>
  </div>
}

// These actions are outside the view, so that Undo is still offered if there's then nothing to
// prompt.

action offer_undo(done: Text, position: Position) {
  restart if running

  if await toasts.show_with_button(done, "Undo", kind: :success) {
    // allow(unchecked-edit): This is where the handoff left the message, and no refresh changes it.
    await Server.corrections.take_back(Seen.of(position))
  }
}

action offer_to_tick_again(net_id: Text, sender: Stop, receiver: Stop) {
  overlap if running

  path = Path { net_id, listener: receiver.id, speaker: sender.id }
  if await toasts.show_with_button(
    "{receiver.call_sign} no longer hears {sender.call_sign}.",
    "Undo",
  ) {
    await Server.hearing.set_heard(path, true)
  }
}
