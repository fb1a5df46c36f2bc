// The buttons on a message's own screen.
import calls
import icons { Icon }
import router
import widgets/dialog
import widgets/menus
import ../../share/urgency { Urgency }
import ../../src/corrections
import ../../src/handoffs { Hop }
import ../../src/listing { Position }
import ../../src/message_detail { MessageDetail, Relay }
import ./aim

// This is how a controller picks another of the equally good relays or messages than the prompt's.
pub view RelayButtons(detail: MessageDetail) {
  <div class="row">
    for relay in detail.relays key relay.stop.id {
      <RelayButton
        from={detail.message.position}
        relay={relay}
        must_wait={relay.is_busy or detail.waits_for is not none}
      />
    }
  </div>
}

// One that has to wait can still be pressed, and she's then told which hop is in its way.
view RelayButton(from: Position, relay: Relay, must_wait: Bool) {
  live decision = calls.deciding_on(Hop { from, receiver: relay.stop.id, channel: relay.channel })
  live detail: Text = match relay.channel {
    _ if relay.is_busy => " (busy)"
    :only => ""
    :main(_) => " on the main frequency"
    :side(name) => " on {name}"
  }

  // The board's prompt has the words to read out, and the buttons that end the call.
  <button
    class="relay"
    class.primary={not must_wait}
    on.click={
      await aim.call_hop(@decision.seen)
      router.push("/nets/{from.net_id}")
    }
  >
    "Call hop to {relay.stop.call_sign}{@detail}"
  </button>
}

pub view CorrectionButtons(detail: MessageDetail, may_direct: Bool) {
  live decision = calls.deciding_on(detail.message.position)
  live is_waiting = detail.progress is :under_way(_) | :routed(_) | :stranded(_)

  <div class="row end">
    if may_direct and @is_waiting {
      <menus.Menu class="ghost">
        view label() { "Change urgency" }
        for urgency in Urgency.all {
          <menus.RadioItem
            checked={urgency == detail.message.urgency}
            on.click={await Server.corrections.set_urgency(@decision.seen, urgency)}
          >
            {urgency.label}
          </menus.RadioItem>
        }
      </menus.Menu>
    }
    if may_direct and detail.progress is not :withdrawn and detail.trail.last() is some(step) {
      <button
        class="ghost"
        on.click={
          question = "Take back the handoff to {step.receiver.call_sign}?"
          effect = "{step.sender.call_sign} will hold the message again."
          if await dialog.confirm(question, detail: effect, accept: "Take it back") {
            await Server.corrections.take_back(@decision.seen)
          }
        }
      >
        <Icon name={icons.undo_2}/>
        "Take back"
      </button>
    }
    if detail.may_withdraw {
      <button
        class="ghost"
        on.click={
          question = "Withdraw message {detail.message.number}?"
          effect = "It will never be delivered, and this can't be undone."
          if await dialog.confirm(
            question,
            detail: effect,
            accept: "Withdraw it",
            is_destructive: true,
          ) {
            await Server.corrections.withdraw(@decision.seen)
          }
        }
      >
        <Icon name={icons.ban}/>
        "Withdraw"
      </button>
    }
  </div>
}
