// The controller's two answers to a prompt.
import calls { Seen }
import icons { Icon }
import widgets/toasts
import ../../src/board { Queued }
import ../../src/corrections
import ../../src/handoffs { Hop }
import ../../src/hearing { Path }
import ../../src/listing { Position, Stop }

pub view HopButtons(net_id: Str, next: Queued) {
  // If someone else changes the prompt, the next press is stopped. It may have been meant for the
  // hop that was there before.
  live decision = calls.deciding_on(Hop { from: next.message.position, receiver: next.route[1].id })

  <div class="row">
    <button
      class="record"
      on.click={
        verb = if next.route.size == 2 { "delivered" } else { "passed" }
        done = "Message {next.message.number} {verb} to {next.route[1].call_sign}."
        position = await Server.handoffs.record(@decision.seen)
        offer_undo(done, position)
      }
    >
      <Icon name={icons.check}/>
      "Record handoff"
    </button>
    <button
      on.click={
        (sender, receiver) = (next.route[0], next.route[1])
        await Server.handoffs.not_heard(@decision.seen)
        offer_to_tick_again(net_id, sender, receiver)
      }
    >
      <Icon name={icons.ear_off}/>
      "Not heard"
    </button>
  </div>
}

// These actions are outside the view, so that Undo is still offered if there's then nothing to
// prompt.

action offer_undo(done: Text, position: Position) {
  restart if running

  if await toasts.show_with_button(done, "Undo", kind: :success) {
    // allow(unchecked-edit): This is where the handoff left the message, and no refresh changes it.
    await Server.corrections.take_back(Seen.of(position))
  }
}

action offer_to_tick_again(net_id: Text, sender: Stop, receiver: Stop) {
  overlap if running

  path = Path { net_id, listener: receiver.id, speaker: sender.id }
  if await toasts.show_with_button(
    "{receiver.call_sign} no longer hears {sender.call_sign}.",
    "Undo",
  ) {
    await Server.hearing.set_heard(path, true)
  }
}
