// The boxes that say which stations one station can hear.
import ../../src/hearing { Path }
import ../../src/stations { ListedStation }
import ./steady { SteadyTarget }

pub view HearingTicks(
  net_id: Str,
  listener: ListedStation,
  roster: [ListedStation],
  may_tick: Bool,
) {
  // These stay in the order of checking in, so that a newcomer moves no box from under a finger.
  live others = roster.filter(other => other.id != listener.id)

  <fieldset disabled={not may_tick}>
    <legend>"{listener.details.call_sign} can hear"</legend>
    if @others.is_empty() { <p class="muted">"No other station has checked in yet."</p> }
    <SteadyTarget is_steady={may_tick} class="ticks">
      for speaker in @others {
        <Tick net_id={net_id} listener={listener} speaker={speaker}/>
      }
    </SteadyTarget>
  </fieldset>
}

view Tick(net_id: Str, listener: ListedStation, speaker: ListedStation) {
  live path = Path { net_id, listener: listener.id, speaker: speaker.id }

  // A tick shows at once, and goes back if it can't be saved.
  live is_heard =
    Server.hearing.set_heard.pending_for(@path)?.is_heard else listener.hears.has(speaker.id)

  <label class.off-air={not speaker.is_on_air}>
    <input
      type="checkbox"
      aria-label="Hears {speaker.details.call_sign}"
      checked={@is_heard}
      on.change={Server.hearing.set_heard(@path, checked)}
    />
    <span>
      <span class="call">{speaker.details.call_sign}</span>
      <small>
        if speaker.is_on_air { {speaker.details.location} } else { "Signed off" }
      </small>
    </span>
  </label>
}
