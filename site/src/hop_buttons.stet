// The controller's two answers to a prompt.
import calls
import icons { Icon }
import widgets/toasts
import ../../src/board { Queued }
import ../../src/handoffs { Hop }
import ../../src/hearing { Path }
import ../../src/listing { Stop }

pub view HopButtons(net_id: Str, next: Queued) {
  // If someone else changes the prompt, the next press is stopped. It may have been meant for the
  // hop that was there before.
  live decision = calls.deciding_on(Hop { from: next.message.position, receiver: next.route[1].id })

  <div class="row">
    <button class="record" on.click={await Server.handoffs.record(@decision.seen)}>
      <Icon name={icons.check}/>
      "Record handoff"
    </button>
    <button on.click={untick(net_id, next.route[0], next.route[1])}>
      <Icon name={icons.ear_off}/>
      "Not heard"
    </button>
  </div>
}

// This is outside the view, so that Undo is still offered if there's then nothing to prompt.
action untick(net_id: Text, sender: Stop, receiver: Stop) {
  overlap if running

  path = Path { net_id, listener: receiver.id, speaker: sender.id }
  await Server.hearing.set_heard(path, false)
  if await toasts.show_with_button(
    "{receiver.call_sign} no longer hears {sender.call_sign}.",
    "Undo",
  ) {
    await Server.hearing.set_heard(path, true)
  }
}
