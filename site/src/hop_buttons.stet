// The controller's buttons on the board: one to call a hop, and three to end each call.
import calls { Seen }
import icons { Icon }
import widgets/toasts
import ../../src/board { Board, Side, ListedCall }
import ../../src/corrections
import ../../src/handoffs { Hop }
import ../../src/hearing { Path }
import ../../src/listing { Position }
import ./aim { aiming }
import ./hops { ShownHop }

pub view HopButtons(board: Board, aims: aiming) {
  <div class="buttons" tabindex="-1">
    if hops.leading(board) is some(hop) {
      // Once she has caught up with the prompt, "Call" starts over.
      <CallButton key={aims.saved_presses} hop={hop} aims={aims}/>
    }
    if board.under_way is some(hop) { <EndButtons hop={hop} aims={aims}/> }
  </div>
}

pub view SideButtons(side: Side, aims: aiming) {
  <div class="buttons side" tabindex="-1">
    if side.under_way is some(hop) { <EndButtons hop={hop} aims={aims}/> }
  </div>
}

// This keeps its place during a call. Otherwise a press that came just after another controller's
// would land on "Record handoff".
view CallButton(hop: ShownHop, aims: aiming) {
  // If someone else changes the prompt, the next press is stopped. It may have been meant for the
  // hop that was there before.
  live decision = calls.deciding_on(Hop {
    from: hop.message.position,
    receiver: hop.receiver.id,
    channel: hop.channel,
  })

  <button
    class="main"
    disabled={hop.stage is :called}
    on.click={await aims.call_prompted(@decision.seen)}
  >
    <Icon name={icons.megaphone}/>
    "Call"
  </button>
}

view EndButtons(hop: ListedCall, aims: aiming) {
  <div class="row">
    <button
      class="main"
      on.click={
        verb = if hop.receiver == hop.message.destination { "delivered" } else { "passed" }
        done = "Message {hop.message.number} {verb} to {hop.receiver.call_sign}."
        await aims.end_call(hop, event, seen => {
          offer_undo(done, await Server.handoffs.record(seen))
        })
      }
    >
      <Icon name={icons.check}/>
      "Record handoff"
    </button>
    <button
      on.click={
        done = "{hop.receiver.call_sign} no longer hears {hop.message.holder.call_sign}."
        await aims.end_call(hop, event, seen => {
          offer_to_tick_again(done, await Server.handoffs.not_heard(seen))
        })
      }
    >
      <Icon name={icons.ear_off}/>
      "Not heard"
    </button>
    <button on.click={await aims.end_call(hop, event, seen => await Server.handoffs.cancel(seen))}>
      <Icon name={icons.x}/>
      "Cancel call"
    </button>
  </div>
}

// These actions are outside the view, so that Undo is still offered if there's then nothing to
// prompt.

action offer_undo(done: Text, position: Position) {
  restart if running

  if await toasts.show_with_button(done, "Undo", kind: :success) {
    // allow(unchecked-edit): This is where the handoff left the message, and no refresh changes it.
    await Server.corrections.take_back(Seen.of(position))
  }
}

action offer_to_tick_again(done: Text, unticked: Path?) {
  overlap if running

  path = unticked else return toasts.show(done)
  if await toasts.show_with_button(done, "Undo") { await Server.hearing.set_heard(path, true) }
}
