// The controller's buttons on the board: one to call a hop, and three to end each call.
import calls { Seen }
import icons { Icon }
import widgets/toasts
import ../../src/board { Board, UnderWay }
import ../../src/corrections
import ../../src/handoffs { Hop }
import ../../src/hearing { Path }
import ../../src/listing { Position }
import ./aim { aiming }
import ./hops

// A press that goes through shows that she has caught up with the prompt, so "Call" then starts
// over. `presses` counts them.
pub view HopButtons(board: Board, aims: aiming, edit presses: Int) {
  <div class="buttons" tabindex="-1">
    if hops.leading(board) is some(hop) {
      <CallButton
        key={@presses}
        hop={Hop { from: hop.message.position, receiver: hop.receiver.id, channel: hop.channel }}
        is_under_way={hop.stage is :called}
        on.done={@presses += 1}
      />
    }
    if board.under_way is some(hop) {
      <EndButtons hop={hop} place={0} aims={aims} on.done={@presses += 1}/>
    }
  </div>
}

pub view SideButtons(under_way: UnderWay?, place: Int, aims: aiming, edit presses: Int) {
  <div class="buttons side" tabindex="-1">
    if under_way is some(hop) {
      <EndButtons hop={hop} place={place} aims={aims} on.done={@presses += 1}/>
    }
  </div>
}

// This keeps its place during a call. Otherwise a press that came just after another controller's
// would land on "Record handoff".
view CallButton(hop: Hop, is_under_way: Bool, on.done) {
  // If someone else changes the prompt, the next press is stopped. It may have been meant for the
  // hop that was there before.
  live decision = calls.deciding_on(hop)

  <button
    class="main"
    disabled={is_under_way}
    on.click={
      await aim.call_hop(@decision.seen)
      await on.done()
    }
  >
    <Icon name={icons.megaphone}/>
    "Call"
  </button>
}

view EndButtons(hop: UnderWay, place: Int, aims: aiming, on.done) {
  <div class="row">
    <button
      class="main"
      on.click={
        verb = if hop.receiver == hop.message.destination { "delivered" } else { "passed" }
        done = "Message {hop.message.number} {verb} to {hop.receiver.call_sign}."
        await aims.end_call(place, hop.call, event, seen => {
          offer_undo(done, await Server.handoffs.record(seen))
        })
        await on.done()
      }
    >
      <Icon name={icons.check}/>
      "Record handoff"
    </button>
    <button
      on.click={
        done = "{hop.receiver.call_sign} no longer hears {hop.message.holder.call_sign}."
        await aims.end_call(place, hop.call, event, seen => {
          offer_to_tick_again(done, await Server.handoffs.not_heard(seen))
        })
        await on.done()
      }
    >
      <Icon name={icons.ear_off}/>
      "Not heard"
    </button>
    <button
      on.click={
        await aims.end_call(place, hop.call, event, seen => await Server.handoffs.cancel(seen))
        await on.done()
      }
    >
      <Icon name={icons.x}/>
      "Cancel call"
    </button>
  </div>
}

// These actions are outside the view, so that Undo is still offered if there's then nothing to
// prompt.

action offer_undo(done: Text, position: Position) {
  restart if running

  if await toasts.show_with_button(done, "Undo", kind: :success) {
    // allow(unchecked-edit): This is where the handoff left the message, and no refresh changes it.
    await Server.corrections.take_back(Seen.of(position))
  }
}

action offer_to_tick_again(done: Text, unticked: Path?) {
  overlap if running

  path = unticked else return toasts.show(done)
  if await toasts.show_with_button(done, "Undo") { await Server.hearing.set_heard(path, true) }
}
